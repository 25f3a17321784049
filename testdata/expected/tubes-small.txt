11 events in 0.000002 s, at 5000000 per s
The detector was dead for 52.653% of the time
Tube 0: 5 events, dead for 68.182%, shortest interval 0.42 us
Tube 1: 5 events, dead for 22.727%, shortest interval 0.2 us
Tube 2: 1 events, dead for 4.545%
Tube 5: 0 events, dead for 0.000%
Tube 9: 3 events, left out

width/us  gates  events  Y_measured  Y_corrected  error  Y_fitted
    0.25      8      10    0.085714     3.134186      -         -
     0.5      4      10   -0.333333     1.185609      -         -
       1      2      10   -1.000000    -2.726151      -         -
