256 events in 0.008388608 s, at 30398.4 per s
The detector was dead for 0.000% of the time

width/us  gates  events  Y_measured  Y_corrected     error  Y_fitted
  32.768    256     256    0.003922     0.003922  0.088561         -
  65.536    128     256   -1.000000    -1.000000  0.125491         -
 131.072     64     256   -1.000000    -1.000000  0.178174         -
 262.144     32     256   -1.000000    -1.000000         -         -
 524.288     16     256   -1.000000    -1.000000         -         -
1048.576      8     256   -1.000000    -1.000000         -         -
2097.152      4     256   -1.000000    -1.000000         -         -
4194.304      2     256   -1.000000    -1.000000         -         -
