1987 events in 135.154628066 s, at 14.6943 per s
The detector was dead for 0.000% of the time
Tube 0: 584 events, dead for 0.000%, shortest interval 0.197 us
Tube 1: 617 events, dead for 0.000%, shortest interval 0.059 us
Tube 2: 381 events, dead for 0.000%, shortest interval 0.07 us
Tube 3: 405 events, dead for 0.000%, shortest interval 0.728 us
Tube 100: 33 events, left out

alpha      = 256400 +/- 14363 per s
1 / alpha  = 3.90 +/- 0.22 us
Y_infinity = 1.0022 +/- 0.0087
Fitted to 6 widths, from 2 to 64 us

width/us      gates  events  Y_measured  Y_corrected     error  Y_fitted
       1  135154628    1986    0.114789     0.114790  0.009030         -
       2   67577314    1986    0.207423     0.207424  0.012200  0.210843
       4   33788657    1986    0.367514     0.367516  0.019234  0.367671
       8   16894328    1985    0.575197     0.575199  0.019238  0.568460
      16    8447164    1985    0.755433     0.755435  0.015653  0.753856
      32    4223582    1985    0.868044     0.868047  0.011469  0.871940
      64    2111791    1985    0.934074     0.934076  0.008200  0.932952
     128    1055895    1985    0.962354     0.962356  0.005695         -
     256     527947    1985    0.987680     0.987682  0.006596         -
     512     263973    1985    1.009113     1.009115  0.011220         -
    1024     131986    1985    1.031827     1.031830  0.013999         -
    2048      65993    1985    1.074235     1.074237  0.018703         -
    4096      32996    1985    1.109678     1.109681  0.019839         -
    8192      16498    1985    1.172509     1.172512  0.030813         -
   16384       8249    1985    1.237722     1.237725  0.036607         -
   32768       4124    1985    1.406408     1.406411  0.060221         -
   65536       2062    1985    1.841743     1.841747  0.093866         -
  131072       1031    1985    2.773559     2.773564  0.184562         -
  262144        515    1983    4.384882     4.384890  0.340730         -
  524288        257    1977    6.998099     6.998111  0.617248         -
 1048576        128    1965   11.388479    11.388497  0.969625         -
 2097152         64    1965   12.100036    12.100055  1.790137         -
 4194304         32    1965    0.951949     0.951952         -         -
 8388608         16    1965   -0.000950    -0.000949         -         -
16777216          8    1965    0.051472     0.051473         -         -
33554432          4    1965    0.881425     0.881427         -         -
67108864          2    1965    3.214249     3.214255         -         -
