600 events in 134.557782761 s, at 4.45162 per s
The detector was dead for 0.000% of the time

width/us    gates  events  Y_measured  Y_corrected     error  Y_fitted
     100  1345577     598    0.996213     0.996213  0.003358         -
     200   672788     598    0.995770     0.995770  0.003355         -
     400   336394     598    0.998228     0.998228  0.002438         -
     800   168197     598    0.996457     0.996457  0.003448         -
    1600    84098     598    1.046425     1.046425  0.025468         -
    3200    42049     598    1.052717     1.052717  0.027736         -
    6400    21024     598    1.038543     1.038543  0.027689         -
   12800    10512     598    1.023573     1.023573  0.029892         -
   25600     5256     598    1.020389     1.020389  0.044379         -
   51200     2628     598    1.067552     1.067552  0.062548         -
  102400     1314     598    1.282424     1.282424  0.088186         -
  204800      657     598    1.632270     1.632270  0.191846         -
  409600      328     598    2.397891     2.397891  0.269018         -
  819200      164     598    3.885118     3.885118  0.503340         -
 1638400       82     598    4.584789     4.584789  0.729492         -
 3276800       41     598    1.649833     1.649833         -         -
 6553600       20     574    1.013937     1.013937         -         -
13107200       10     574    0.301587     0.301587         -         -
26214400        5     574   -0.710801    -0.710801         -         -
52428800        2     458   -0.292576    -0.292576         -         -
