800 events in 134.944915487 s, at 5.92093 per s
The detector was dead for 0.000% of the time

alpha      = 269764 +/- 35432 per s
1 / alpha  = 3.71 +/- 0.49 us
Y_infinity = 1.001 +/- 0.052
Fitted to 5 widths, from 1 to 16 us

width/us      gates  events  Y_measured  Y_corrected     error  Y_fitted
       1  134944915     798    0.125307     0.125307  0.016648  0.123618
       2   67472457     798    0.233071     0.233071  0.021059  0.227310
       4   33736228     798    0.383435     0.383435  0.026110  0.388558
       8   16868114     798    0.586419     0.586419  0.024638  0.590598
      16    8434057     798    0.774342     0.774342  0.023639  0.771968
      32    4217028     798    0.884523     0.884523  0.015789         -
      64    2108514     798    0.921928     0.921928  0.013563         -
     128    1054257     798    0.964157     0.964157  0.009749         -
     256     527128     798    0.980946     0.980946  0.006031         -
     512     263564     798    0.984448     0.984448  0.005299         -
    1024     131782     798    0.998972     0.998972  0.010787         -
    2048      65891     798    1.017995     1.017995  0.016841         -
    4096      32945     798    1.048522     1.048522  0.024046         -
    8192      16472     798    1.109577     1.109577  0.034889         -
   16384       8236     798    1.133944     1.133944  0.050463         -
   32768       4118     798    1.247865     1.247865  0.082030         -
   65536       2059     798    1.535971     1.535971  0.144306         -
  131072       1029     798    1.801147     1.801147  0.211712         -
  262144        514     798    2.260832     2.260832  0.231907         -
  524288        257     798    3.264920     3.264920  0.301611         -
 1048576        128     796    4.654572     4.654572  0.507210         -
 2097152         64     796    5.069395     5.069395  0.859482         -
 4194304         32     796    0.897876     0.897876         -         -
 8388608         16     796    1.228476     1.228476         -         -
16777216          8     796    0.421393     0.421393         -         -
33554432          4     796   -0.055276    -0.055276         -         -
67108864          2     796   -0.678392    -0.678392         -         -
