600 events in 135.051864844 s, at 4.43533 per s
The detector was dead for 0.000% of the time

alpha      = 898846 +/- 110516 per s
1 / alpha  = 1.11 +/- 0.14 us
Y_infinity = 0.470 +/- 0.027
Fitted to 12 widths, from 1 to 2048 us

width/us      gates  events  Y_measured  Y_corrected     error  Y_fitted
       1  135051864     599    0.166940     0.166940  0.020498  0.160110
       2   67525932     599    0.270442     0.270442  0.023027  0.252131
       4   33762966     599    0.330533     0.330533  0.023527  0.343219
       8   16881483     599    0.380599     0.380599  0.026830  0.405106
      16    8440741     599    0.417291     0.417291  0.028473  0.437771
      32    4220370     599    0.423898     0.423898  0.029094  0.454128
      64    2110185     599    0.427096     0.427096  0.027536  0.462307
     128    1055092     599    0.433490     0.433490  0.027158  0.466396
     256     527546     599    0.449619     0.449619  0.028275  0.468441
     512     263773     599    0.478536     0.478536  0.026865  0.469463
    1024     131886     599    0.526355     0.526355  0.030865  0.469974
    2048      65943     599    0.662060     0.662060  0.039707  0.470230
    4096      32971     598    0.787937     0.787937  0.047875         -
    8192      16485     598    0.903639     0.903639  0.049233         -
   16384       8242     598    0.954438     0.954438  0.043793         -
   32768       4121     598    1.046022     1.046022  0.055707         -
   65536       2060     598    1.189032     1.189032  0.068029         -
  131072       1030     598    1.438507     1.438507  0.101007         -
  262144        515     598    2.075576     2.075576  0.179797         -
  524288        257     598    2.888953     2.888953  0.312800         -
 1048576        128     598    3.601533     3.601533  0.467044         -
 2097152         64     598    4.504804     4.504804  0.834750         -
 4194304         32     598    0.665552     0.665552         -         -
 8388608         16     598    1.764326     1.764326         -         -
16777216          8     598    3.371715     3.371715         -         -
33554432          4     598    5.160535     5.160535         -         -
67108864          2     598   15.060201    15.060201         -         -
