1600 events in 135.106096917 s, at 11.8351 per s
The detector was dead for 0.000% of the time

  width/us     gates  events  Y_measured  Y_corrected     error  Y_fitted
       9.2  14685445    1599    0.577752     0.577752  0.020938         -
      18.4   7342722    1598    0.777004     0.777004  0.014671         -
      36.8   3671361    1598    0.896937     0.896937  0.011495         -
      73.6   1835680    1598    0.952823     0.952823  0.007087         -
     147.2    917840    1598    0.978236     0.978236  0.004683         -
     294.4    458920    1598    0.986510     0.986510  0.003363         -
     588.8    229460    1598    0.990541     0.990541  0.005933         -
    1177.6    114730    1598    1.027391     1.027391  0.018287         -
    2355.2     57365    1598    1.039763     1.039763  0.019593         -
    4710.4     28682    1598    1.102056     1.102056  0.032137         -
    9420.8     14341    1598    1.126517     1.126517  0.036029         -
   18841.6      7170    1598    1.172924     1.172924  0.054353         -
   37683.2      3585    1598    1.410996     1.410996  0.083663         -
   75366.4      1792    1596    1.940590     1.940590  0.158543         -
  150732.8       896    1596    2.746741     2.746741  0.215545         -
  301465.6       448    1596    4.562699     4.562699  0.398916         -
  602931.2       224    1596    6.696326     6.696326  0.684330         -
 1205862.4       112    1596    9.829145     9.829145  1.104358         -
 2411724.8        56    1596    8.009250     8.009250         -         -
 4823449.6        28    1596    2.360624     2.360624         -         -
 9646899.2        14    1596    4.560054     4.560054         -         -
19293798.4         7    1596    7.140351     7.140351         -         -
38587596.8         3    1346    4.646360     4.646360         -         -
