989 events in 135.154625001 s, at 7.31015 per s
The detector was dead for 0.000% of the time
Tube 0: 584 events, dead for 0.000%, shortest interval 0.197 us
Tube 1: 617 events, left out
Tube 2: 381 events, left out
Tube 3: 405 events, dead for 0.000%, shortest interval 0.728 us
Tube 100: 33 events, left out

alpha      = 217766 +/- 24722 per s
1 / alpha  = 4.59 +/- 0.52 us
Y_infinity = 0.515 +/- 0.026
Fitted to 5 widths, from 4 to 64 us

width/us      gates  events  Y_measured  Y_corrected     error  Y_fitted
       1  135154625     988    0.046551     0.046553  0.008595         -
       2   67577312     988    0.091079     0.091080  0.013141         -
       4   33788656     988    0.163938     0.163940  0.017122  0.159902
       8   16894328     988    0.248929     0.248932  0.018954  0.259500
      16    8447164     988    0.370329     0.370331  0.020884  0.359901
      32    4223582     988    0.428916     0.428919  0.020795  0.429264
      64    2111791     988    0.463096     0.463098  0.022258  0.466110
     128    1055895     988    0.474774     0.474777  0.022038         -
     256     527947     988    0.488010     0.488013  0.022223         -
     512     263973     988    0.500311     0.500314  0.024766         -
    1024     131986     988    0.516817     0.516820  0.025025         -
    2048      65993     988    0.533635     0.533638  0.026701         -
    4096      32996     988    0.581441     0.581444  0.031010         -
    8192      16498     988    0.610252     0.610255  0.035998         -
   16384       8249     988    0.643585     0.643588  0.038998         -
   32768       4124     988    0.746680     0.746684  0.048080         -
   65536       2062     988    0.950949     0.950954  0.072385         -
  131072       1031     988    1.408416     1.408421  0.111377         -
  262144        515     986    2.193057     2.193064  0.185184         -
  524288        257     983    3.402809     3.402819  0.322216         -
 1048576        128     978    5.516626     5.516641  0.527383         -
 2097152         64     978    5.939657     5.939673  1.000999         -
 4194304         32     978    0.108121     0.108123         -         -
 8388608         16     978   -0.249898    -0.249897         -         -
16777216          8     978   -0.068069    -0.068067         -         -
33554432          4     978    0.334697     0.334699         -         -
67108864          2     978    0.803681     0.803685         -         -
