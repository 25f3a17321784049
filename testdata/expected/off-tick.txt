10 events in 0.0000004 s, at 22500000 per s
The detector was dead for 0.000% of the time

width/us  gates  events  Y_measured  Y_corrected  error  Y_fitted
   0.012     33      10    0.750000     0.750000      -         -
   0.024     16      10    2.173333     2.173333      -         -
   0.048      8      10    5.342857     5.342857      -         -
