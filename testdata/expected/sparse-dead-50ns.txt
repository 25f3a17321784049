404 events in 134.519852512 s, at 2.99584 per s
The detector was dead for 0.000% of the time

alpha      = 242093 +/- 28059 per s
1 / alpha  = 4.13 +/- 0.48 us
Y_infinity = 1.030 +/- 0.026
Fitted to 6 widths, from 2.56 to 81.92 us

   width/us     gates  events  Y_measured  Y_corrected     error  Y_fitted
       2.56  52546817     402    0.273624     0.273625  0.030721  0.250028
       5.12  26273408     402    0.417895     0.417896  0.037459  0.427270
      10.24  13136704     402    0.626835     0.626836  0.039509  0.636960
      20.48   6568352     402    0.795959     0.795960  0.033131  0.811313
      40.96   3284176     402    0.925251     0.925252  0.028197  0.913719
      81.92   1642088     402    0.964931     0.964931  0.024240  0.965644
     163.84    821044     402    0.994538     0.994538  0.020384         -
     327.68    410522     402    0.994050     0.994051  0.020381         -
     655.36    205261     402    1.017952     1.017953  0.028009         -
    1310.72    102630     402    1.070730     1.070731  0.036258         -
    2621.44     51315     402    1.076784     1.076784  0.034619         -
    5242.88     25657     402    1.088891     1.088892  0.047619         -
   10485.76     12828     402    1.078277     1.078278  0.047202         -
   20971.52      6414     402    1.156566     1.156567  0.065791         -
   41943.04      3207     402    1.193741     1.193742  0.074454         -
   83886.08      1603     402    1.516960     1.516961  0.164258         -
  167772.16       801     400    1.904250     1.904251  0.244592         -
  335544.32       400     400    2.428571     2.428573  0.279083         -
  671088.64       200     400    3.010050     3.010052  0.364920         -
 1342177.28       100     400    3.621212     3.621214  0.668975         -
 2684354.56        50     400    2.596939     2.596940         -         -
 5368709.12        25     400    2.223958     2.223960         -         -
10737418.24        12     370    1.894349     1.894350         -         -
21474836.48         6     370    2.772973     2.772975         -         -
42949672.96         3     370    2.708108     2.708110         -         -
