401 events in 2.114710069 s, at 189.151 per s
The detector was dead for 0.000% of the time

width/us    gates  events  Y_measured  Y_corrected     error  Y_fitted
       2  1057355     400    0.204623     0.204623  0.029144         -
       4   528677     400    0.384246     0.384246  0.034489         -
       8   264338     400    0.578493     0.578493  0.038899         -
      16   132169     400    0.746987     0.746987  0.032289         -
      32    66084     400    0.863975     0.863975  0.022904         -
      64    33042     400    0.932953     0.932953  0.024473         -
     128    16521     400    1.010910     1.010910  0.035223         -
     256     8260     400    1.181838     1.181838  0.063289         -
     512     4130     400    1.298704     1.298704  0.092481         -
    1024     2065     400    1.447481     1.447481  0.107627         -
    2048     1032     400    1.835150     1.835150  0.160214         -
    4096      516     400    2.511612     2.511612  0.265701         -
    8192      258     400    3.045292     3.045292  0.317183         -
   16384      129     400    3.494062     3.494062  0.450163         -
   32768       64     400    6.385397     6.385397  0.861170         -
   65536       32     400   12.543226    12.543226         -         -
  131072       16     400   25.816000    25.816000         -         -
  262144        8     400   55.731429    55.731429         -         -
  524288        4     400  130.013333   130.013333         -         -
 1048576        2     400  391.040000   391.040000         -         -
