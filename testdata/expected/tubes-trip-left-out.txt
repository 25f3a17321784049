1248 events in 135.189367271 s, at 9.22410 per s
The detector was dead for 0.000% of the time
Tube 0: 643 events, dead for 0.000%, shortest interval 0.077 us
Tube 1: 605 events, dead for 0.000%, shortest interval 0.013 us
Tube 2: 595 events, left out
Tube 4: 497 events, left out

alpha      = 285566 +/- 38278 per s
1 / alpha  = 3.50 +/- 0.47 us
Y_infinity = 0.373 +/- 0.017
Fitted to 6 widths, from 2 to 64 us

width/us     gates  events  Y_measured  Y_corrected     error  Y_fitted
       2  67594683    1247    0.088193     0.088193  0.011641  0.088942
       4  33797341    1247    0.147517     0.147517  0.017107  0.150842
       8  16898670    1247    0.229277     0.229277  0.018067  0.226634
      16   8449335    1247    0.296565     0.296565  0.016447  0.292573
      32   4224667    1246    0.330363     0.330363  0.015254  0.332599
      64   2112333    1246    0.352541     0.352541  0.015147  0.353029
     128   1056166    1246    0.369608     0.369608  0.016504         -
     256    528083    1246    0.378060     0.378060  0.016521         -
     512    264041    1246    0.394965     0.394965  0.020312         -
    1024    132020    1246    0.403093     0.403093  0.021583         -
    2048     66010    1246    0.430584     0.430584  0.023808         -
    4096     33005    1246    0.472726     0.472726  0.031437         -
    8192     16502    1246    0.513671     0.513671  0.029893         -
   16384      8251    1246    0.540989     0.540989  0.033541         -
   32768      4125    1246    0.653396     0.653396  0.047183         -
   65536      2062    1246    0.927967     0.927967  0.084628         -
  131072      1031    1246    1.490509     1.490509  0.133421         -
  262144       515    1246    2.637405     2.637405  0.219591         -
  524288       257    1243    4.518768     4.518768  0.380227         -
 1048576       128    1228    7.135936     7.135936  0.711863         -
 2097152        64    1228    7.495734     7.495734  1.408135         -
 4194304        32    1228    1.070821     1.070821         -         -
 8388608        16    1228    0.986536     0.986536         -         -
16777216         8    1228    0.425779     0.425779         -         -
33554432         4    1228    0.895765     0.895765         -         -
67108864         2    1228   -0.736156    -0.736156         -         -
