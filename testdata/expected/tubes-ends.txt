400 events in 5.489671502 s, at 72.6819 per s
The detector was dead for 0.000% of the time
Tube 0: 204 events, dead for 0.000%, shortest interval 0.017 us
Tube 1: 196 events, dead for 0.000%, shortest interval 0.208 us
Tube 7: 1 events, left out

width/us  gates  events  Y_measured  Y_corrected  error  Y_fitted
  100000     54     386   12.653925    12.653925      -         -
  200000     27     386   24.777601    24.777601      -         -
  400000     13     344   50.071705    50.071705      -         -
  800000      6     276  113.608696   113.608696      -         -
 1600000      3     276  275.000000   275.000000      -         -
