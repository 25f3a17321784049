1600 events in 135.106096917 s, at 11.8351 per s
The detector was dead for 0.000% of the time

alpha      = 239641 +/- 13186 per s
1 / alpha  = 4.17 +/- 0.23 us
Y_infinity = 0.9965 +/- 0.0068
Fitted to 6 widths, from 8.2 to 262.4 us

  width/us     gates  events  Y_measured  Y_corrected     error  Y_fitted
       8.2  16476353    1599    0.547745     0.547745  0.016335  0.560464
      16.4   8238176    1598    0.765764     0.765764  0.015247  0.747930
      32.8   4119088    1598    0.870701     0.870701  0.013555  0.869777
      65.6   2059544    1598    0.929137     0.929137  0.009626  0.933117
     131.2   1029772    1598    0.960903     0.960903  0.006625  0.964812
     262.4    514886    1598    0.985636     0.985636  0.007325  0.980659
     524.8    257443    1598    1.001310     1.001310  0.012864         -
    1049.6    128721    1598    1.025148     1.025148  0.021948         -
    2099.2     64360    1598    1.059058     1.059058  0.024531         -
    4198.4     32180    1598    1.111859     1.111859  0.032151         -
    8396.8     16090    1598    1.171157     1.171157  0.041790         -
   16793.6      8045    1598    1.187121     1.187121  0.050916         -
   33587.2      4022    1598    1.394269     1.394269  0.083121         -
   67174.4      2011    1598    1.713603     1.713603  0.131142         -
  134348.8      1005    1596    2.473040     2.473040  0.200191         -
  268697.6       502    1592    3.571460     3.571460  0.294710         -
  537395.2       251    1592    5.986714     5.986714  0.584700         -
 1074790.4       125    1586   10.751536    10.751536  0.717898         -
 2149580.8        62    1560   20.044809    20.044809         -         -
 4299161.6        31    1560    1.167863     1.167863         -         -
 8598323.2        15    1510    0.865658     0.865658         -         -
17196646.4         7    1394    0.733142     0.733142         -         -
34393292.8         3    1210    2.077686     2.077686         -         -
