300 events in 135.123320636 s, at 2.21279 per s
The detector was dead for 0.000% of the time

alpha      = 246195 +/- 31222 per s
1 / alpha  = 4.06 +/- 0.52 us
Y_infinity = 0.997 +/- 0.026
Fitted to 5 widths, from 4 to 64 us

width/us     gates  events  Y_measured  Y_corrected     error  Y_fitted
       2  67561660     299    0.153842     0.153842  0.031278         -
       4  33780830     299    0.347817     0.347817  0.038205  0.362609
       8  16890415     299    0.541788     0.541788  0.041636  0.561207
      16   8445207     298    0.778488     0.778488  0.032294  0.748540
      32   4222603     298    0.872413     0.872413  0.028395  0.870166
      64   2111301     298    0.926034     0.926034  0.022146  0.933370
     128   1055650     298    0.946028     0.946028  0.019481         -
     256    527825     298    0.965882     0.965882  0.017198         -
     512    263912     298    0.985456     0.985456  0.009310         -
    1024    131956     298    0.991045     0.991045  0.006767         -
    2048     65978     298    0.988802     0.988802  0.006797         -
    4096     32989     298    1.044720     1.044720  0.037971         -
    8192     16494     298    1.062595     1.062595  0.045663         -
   16384      8247     298    1.044650     1.044650  0.045448         -
   32768      4123     298    1.062451     1.062451  0.055205         -
   65536      2061     298    1.151756     1.151756  0.117038         -
  131072      1030     296    1.093032     1.093032  0.118516         -
  262144       515     296    1.321643     1.321643  0.145964         -
  524288       257     292    1.709974     1.709974  0.165715         -
 1048576       128     290    2.124301     2.124301  0.301913         -
 2097152        64     290    2.061412     2.061412  0.460256         -
 4194304        32     290    0.651168     0.651168         -         -
 8388608        16     290    1.220690     1.220690         -         -
16777216         8     290   -0.040394    -0.040394         -         -
33554432         4     290   -0.618391    -0.618391         -         -
67108864         2     290   -0.875862    -0.875862         -         -
