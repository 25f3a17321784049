1690 events in 135.13818717 s, at 12.4983 per s
The detector was dead for 0.000% of the time

width/us      gates  events  Y_measured  Y_corrected     error  Y_fitted
       1  135138187    1689    0.066299     0.066299  0.013171         -
       2   67569093    1689    0.110099     0.110099  0.018543         -
       4   33784546    1689    0.202437     0.202437  0.035770         -
       8   16892273    1689    0.331457     0.331457  0.059427         -
      16    8446136    1689    0.409510     0.409510  0.069038         -
      32    4223068    1689    0.494568     0.494568  0.090647         -
      64    2111534    1689    0.541534     0.541534  0.098059         -
     128    1055767    1689    0.554944     0.554944  0.099842         -
     256     527883    1689    0.574660     0.574660  0.103247         -
     512     263941    1689    0.582121     0.582121  0.102863         -
    1024     131970    1689    0.608883     0.608883  0.106426         -
    2048      65985    1689    0.626885     0.626885  0.105626         -
    4096      32992    1689    0.686572     0.686572  0.107051         -
    8192      16496    1689    0.728977     0.728977  0.108188         -
   16384       8248    1689    0.765242     0.765242  0.114334         -
   32768       4124    1689    0.937275     0.937275  0.128704         -
   65536       2062    1689    1.363211     1.363211  0.136787         -
  131072       1031    1689    2.047393     2.047393  0.167926         -
  262144        515    1688    3.619926     3.619926  0.282422         -
  524288        257    1675    6.324123     6.324123  0.517819         -
 1048576        128    1653    9.514117     9.514117  0.861911         -
 2097152         64    1653   10.269313    10.269313  1.608333         -
 4194304         32    1653    0.696837     0.696837         -         -
 8388608         16    1653    1.216858     1.216858         -         -
16777216          8    1653    1.168093     1.168093         -         -
33554432          4    1653    1.964106     1.964106         -         -
67108864          2    1653    0.830006     0.830006         -         -
