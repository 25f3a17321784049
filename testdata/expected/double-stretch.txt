1195 events in 120 s, at 9.95000 per s
The detector was dead for 0.000% of the time
Tube 0: 412 events, dead for 0.000%, shortest interval 0.203 us
Tube 1: 405 events, dead for 0.000%, shortest interval 0.013 us
Tube 2: 378 events, dead for 0.000%, shortest interval 0 us

alpha      = 259850 +/- 19784 per s
1 / alpha  = 3.85 +/- 0.29 us
Y_infinity = 0.990 +/- 0.014
Fitted to 6 widths, from 2 to 64 us

width/us     gates  events  Y_measured  Y_corrected     error  Y_fitted
       2  60000000    1195    0.227595     0.227595  0.020511  0.216936
       4  30000000    1195    0.369835     0.369835  0.021020  0.373398
       8  15000000    1195    0.575653     0.575653  0.018055  0.572346
      16   7500000    1195    0.747958     0.747958  0.018137  0.754624
      32   3750000    1195    0.864954     0.864954  0.014680  0.869989
      64   1875000    1195    0.933255     0.933255  0.011316  0.929490
     128    937500    1195    0.984502     0.984502  0.012520         -
     256    468750    1195    1.008334     1.008334  0.014828         -
     512    234375    1195    1.022525     1.022525  0.013744         -
    1024    117187    1195    1.032498     1.032498  0.018166         -
    2048     58593    1195    1.072527     1.072528  0.021069         -
    4096     29296    1195    1.094009     1.094009  0.025906         -
    8192     14648    1195    1.121911     1.121911  0.030117         -
   16384      7324    1195    1.147591     1.147591  0.038766         -
   32768      3662    1195    1.319497     1.319497  0.064379         -
   65536      1831    1195    1.629959     1.629959  0.122527         -
  131072       915    1195    2.247329     2.247329  0.142849         -
  262144       457    1193    3.380641     3.380642  0.254516         -
  524288       228    1189    5.531987     5.531988  0.461738         -
 1048576       114    1189    8.469049     8.469050  0.914411         -
 2097152        57    1189    6.415956     6.415957         -         -
 4194304        28    1179    2.708950     2.708950         -         -
 8388608        14    1179    2.434788     2.434789         -         -
16777216         7    1179    3.025163     3.025163         -         -
33554432         3     977    5.295803     5.295804         -         -
