8 events in 0.000001 s, at 7000000 per s
The detector was dead for 7.000% of the time

width/us  gates  events  Y_measured  Y_corrected  error  Y_fitted
    0.25      4       7   -0.476190    -0.427218      -         -
     0.5      2       7   -0.857143    -0.899247      -         -
