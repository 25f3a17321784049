404 events in 134.519852512 s, at 2.99584 per s
The detector was dead for 0.000% of the time

alpha      = 280379 +/- 34459 per s
1 / alpha  = 3.57 +/- 0.44 us
Y_infinity = 0.991 +/- 0.030
Fitted to 5 widths, from 3.42 to 54.72 us

   width/us     gates  events  Y_measured  Y_corrected     error  Y_fitted
       1.71  78666580     402    0.243776     0.243776  0.034902         -
       3.42  39333290     402    0.373124     0.373124  0.041073  0.353644
       6.84  19666645     402    0.547243     0.547243  0.038276  0.550146
      13.68   9833322     402    0.726327     0.726327  0.035351  0.738155
      27.36   4916661     402    0.855640     0.855640  0.029801  0.861813
      54.72   2458330     402    0.935161     0.935161  0.028608  0.926341
     109.44   1229165     402    0.974799     0.974799  0.024828         -
     218.88    614582     402    1.019250     1.019250  0.016285         -
     437.76    307291     402    1.043475     1.043475  0.024390         -
     875.52    153645     402    1.042173     1.042173  0.024381         -
    1751.04     76822     402    1.079371     1.079371  0.034793         -
    3502.08     38411     402    1.118943     1.118943  0.040282         -
    7004.16     19205     402    1.158285     1.158285  0.061085         -
   14008.32      9602     402    1.137461     1.137461  0.061011         -
   28016.64      4801     402    1.185379     1.185379  0.099549         -
   56033.28      2400     402    1.321029     1.321029  0.117242         -
  112066.56      1200     402    1.453114     1.453114  0.149848         -
  224133.12       600     402    1.677746     1.677746  0.183606         -
  448266.24       300     402    2.227974     2.227974  0.223819         -
  896532.48       150     402    3.033457     3.033457  0.346164         -
 1793064.96        75     402    3.243848     3.243848  0.579934         -
 3586129.92        37     384    1.988860     1.988860         -         -
 7172259.84        18     370    3.305246     3.305246         -         -
14344519.68         9     370    4.062162     4.062162         -         -
28689039.36         4     338    2.420118     2.420118         -         -
57378078.72         2     338    2.420118     2.420118         -         -
