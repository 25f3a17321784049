1000 events in 2.134188287 s, at 468.094 per s
The detector was dead for 0.000% of the time

alpha      = 230366 +/- 17509 per s
1 / alpha  = 4.34 +/- 0.33 us
Y_infinity = 1.027 +/- 0.025
Fitted to 6 widths, from 2 to 64 us

width/us    gates  events  Y_measured  Y_corrected     error  Y_fitted
       2  1067094     999    0.197263     0.197263  0.016368  0.204054
       4   533547     999    0.340472     0.340472  0.022197  0.355938
       8   266773     999    0.556822     0.556822  0.026321  0.557912
      16   133386     998    0.792131     0.792131  0.023898  0.755263
      32    66693     998    0.884864     0.884864  0.022099  0.887664
      64    33346     998    0.946082     0.946082  0.020085  0.957226
     128    16673     998    1.012408     1.012408  0.029364         -
     256     8336     998    1.094958     1.094958  0.043835         -
     512     4168     998    1.139828     1.139828  0.051745         -
    1024     2084     998    1.309797     1.309797  0.079189         -
    2048     1042     998    1.625909     1.625909  0.109891         -
    4096      521     998    2.064282     2.064282  0.168749         -
    8192      260     996    2.088741     2.088741  0.248134         -
   16384      130     996    0.733321     0.733321  0.167797         -
   32768       65     996    0.690889     0.690889  0.270328         -
   65536       32     982    0.628145     0.628145         -         -
  131072       16     982    0.787644     0.787644         -         -
  262144        8     982    1.960140     1.960140         -         -
  524288        4     982    0.014257     0.014257         -         -
 1048576        2     982   -0.083503    -0.083503         -         -
