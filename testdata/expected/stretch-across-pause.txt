1538 events in 69.853988445 s, at 22.0030 per s
The detector was dead for 0.000% of the time

width/us  gates  events  Y_measured  Y_corrected      error  Y_fitted
  100000    698    1514   45.708960    45.708960   1.548712         -
  200000    349    1514   88.935438    88.935438   3.855034         -
  400000    174    1424  174.199389   174.199389   4.192294         -
  800000     87    1424  317.182715   317.182715  64.537343         -
 1600000     43    1058  515.561527   515.561527          -         -
 3200000     21     538  537.000000   537.000000          -         -
 6400000     10     538  537.000000   537.000000          -         -
12800000      5     538  537.000000   537.000000          -         -
25600000      2     538  537.000000   537.000000          -         -
