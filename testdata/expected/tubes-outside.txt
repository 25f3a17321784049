11 events in 0.000002 s, at 5000000 per s
The detector was dead for 10.608% of the time
Tube 0: 5 events, dead for 11.364%, shortest interval 0.42 us
Tube 1: 5 events, dead for 11.364%, shortest interval 0.2 us
Tube 2: 1 events, dead for 2.273%
Tube 9: 1 events, left out

width/us  gates  events  Y_measured  Y_corrected  error  Y_fitted
    0.25      8      10    0.085714     0.372637      -         -
     0.5      4      10   -0.333333    -0.200442      -         -
       1      2      10   -1.000000    -1.125931      -         -
