1202 events in 135.138201847 s, at 8.88720 per s
The detector was dead for 0.000% of the time
Tube 0: 412 events, dead for 0.000%, shortest interval 0.048 us
Tube 1: 412 events, dead for 0.000%, shortest interval 0 us
Tube 2: 378 events, dead for 0.000%, shortest interval 0 us

alpha      = 251837 +/- 18281 per s
1 / alpha  = 3.97 +/- 0.29 us
Y_infinity = 1.001 +/- 0.015
Fitted to 6 widths, from 2 to 64 us

width/us     gates  events  Y_measured  Y_corrected     error  Y_fitted
       2  67569100    1201    0.216469     0.216469  0.021254  0.210693
       4  33784550    1201    0.362995     0.362996  0.020216  0.366183
       8  16892275    1201    0.572785     0.572785  0.017657  0.566312
      16   8446137    1201    0.742572     0.742573  0.017653  0.752813
      32   4223068    1200    0.873050     0.873050  0.013432  0.872595
      64   2111534    1200    0.936099     0.936100  0.011183  0.934636
     128   1055767    1200    0.978865     0.978866  0.010375         -
     256    527883    1200    1.006064     1.006065  0.011553         -
     512    263941    1200    1.008794     1.008795  0.011021         -
    1024    131970    1200    1.030922     1.030923  0.016919         -
    2048     65985    1200    1.075179     1.075180  0.022859         -
    4096     32992    1200    1.083691     1.083691  0.025696         -
    8192     16496    1200    1.120717     1.120718  0.033506         -
   16384      8248    1200    1.166440     1.166440  0.044652         -
   32768      4124    1200    1.314582     1.314582  0.068200         -
   65536      2062    1200    1.630983     1.630984  0.099750         -
  131072      1031    1200    2.150804     2.150805  0.155554         -
  262144       515    1200    3.313278     3.313280  0.233843         -
  524288       257    1194    5.289782     5.289785  0.446575         -
 1048576       128    1170    7.860219     7.860223  0.817212         -
 2097152        64    1170    9.057089     9.057093  1.564127         -
 4194304        32    1170    1.641412     1.641413         -         -
 8388608        16    1170    2.033846     2.033847         -         -
16777216         8    1170    2.762149     2.762150         -         -
33554432         4    1170    1.784046     1.784047         -         -
67108864         2    1170   -0.230769    -0.230769         -         -
