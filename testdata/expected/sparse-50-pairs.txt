404 events in 134.519852512 s, at 2.99584 per s
The detector was dead for 0.000% of the time

alpha      = 286459 +/- 37320 per s
1 / alpha  = 3.49 +/- 0.45 us
Y_infinity = 1.023 +/- 0.019
Fitted to 6 widths, from 1.81 to 57.92 us

   width/us     gates  events  Y_measured  Y_corrected     error  Y_fitted
       1.81  74320360     402    0.248751     0.248751  0.034078  0.224697
       3.62  37160180     402    0.373124     0.373124  0.039159  0.386141
       7.24  18580090     402    0.596993     0.596993  0.042286  0.591607
      14.48   9290045     402    0.766126     0.766126  0.034868  0.780095
      28.96   4645022     402    0.895436     0.895436  0.031324  0.899517
      57.92   2322511     402    0.965002     0.965002  0.019744  0.961130
     115.84   1161255     402    0.994680     0.994680  0.018278         -
     231.68    580627     402    1.019212     1.019212  0.016246         -
     463.36    290313     402    1.043398     1.043398  0.024281         -
     926.72    145156     402    1.061921     1.061921  0.030400         -
    1853.44     72578     402    1.059166     1.059166  0.030379         -
    3706.88     36289     402    1.093458     1.093458  0.037485         -
    7413.76     18144     402    1.082436     1.082436  0.037293         -
   14827.52      9072     402    1.100198     1.100198  0.051211         -
   29655.04      4536     402    1.145680     1.145680  0.066832         -
   59310.08      2268     402    1.176945     1.176945  0.084389         -
  118620.16      1134     402    1.518370     1.518370  0.195530         -
  237240.32       567     402    1.972865     1.972865  0.239189         -
  474480.64       283     400    2.564167     2.564167  0.258290         -
  948961.28       141     396    3.521537     3.521537  0.464910         -
 1897922.56        70     386    3.440339     3.440339  0.741133         -
 3795845.12        35     386    1.562786     1.562786         -         -
 7591690.24        17     370    2.494932     2.494932         -         -
15183380.48         8     350    3.112653     3.112653         -         -
30366760.96         4     350    2.241905     2.241905         -         -
60733521.92         2     350    2.302857     2.302857         -         -
