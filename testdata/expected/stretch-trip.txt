1340 events in 60 s, at 22.3167 per s
The detector was dead for 0.000% of the time
Tube 0: 429 events, dead for 0.000%, shortest interval 0.267 us
Tube 1: 450 events, dead for 0.000%, shortest interval 0.059 us
Tube 2: 461 events, dead for 0.000%, shortest interval 0.045 us
Tube 100: 3 events, left out

alpha      = 264009 +/- 15000 per s
1 / alpha  = 3.79 +/- 0.22 us
Y_infinity = 1.000 +/- 0.012
Fitted to 6 widths, from 2 to 64 us

width/us     gates  events  Y_measured  Y_corrected     error  Y_fitted
       2  30000000    1340    0.210403     0.210403  0.013477  0.223088
       4  15000000    1340    0.389463     0.389463  0.018564  0.382449
       8   7500000    1340    0.595344     0.595344  0.018769  0.583833
      16   3750000    1340    0.763822     0.763822  0.019848  0.766755
      32   1875000    1340    0.881376     0.881376  0.014905  0.881686
      64    937500    1340    0.940364     0.940364  0.010231  0.940847
     128    468750    1340    0.970280     0.970280  0.007650         -
     256    234375    1340    0.980858     0.980858  0.009040         -
     512    117187    1340    1.010971     1.010971  0.016122         -
    1024     58593    1340    1.060748     1.060748  0.023058         -
    2048     29296    1340    1.112541     1.112541  0.028726         -
    4096     14648    1340    1.248972     1.248972  0.044336         -
    8192      7324    1340    1.354675     1.354675  0.060608         -
   16384      3662    1340    1.386970     1.386970  0.080861         -
   32768      1831    1340    1.804019     1.804019  0.130479         -
   65536       915    1338    2.447302     2.447302  0.189160         -
  131072       457    1332    3.819609     3.819609  0.344862         -
  262144       228    1326    6.438555     6.438555  0.641985         -
  524288       114    1326   11.018340    11.018340  1.297058         -
 1048576        57    1326   16.708145    16.708145         -         -
 2097152        28    1310   25.303308    25.303308         -         -
 4194304        14    1310   -0.117557    -0.117557         -         -
 8388608         7    1310   -0.509415    -0.509415         -         -
16777216         3    1116   -0.827957    -0.827957         -         -
