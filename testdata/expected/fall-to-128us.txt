2400 events in 2.137436961 s, at 1122.37 per s
The detector was dead for 0.000% of the time

width/us    gates  events   Y_measured  Y_corrected     error  Y_fitted
       2  1068718    2398     0.217941     0.217941  0.012633         -
       4   534359    2398     0.393347     0.393347  0.018448         -
       8   267179    2398     0.632399     0.632399  0.020749         -
      16   133589    2398     0.863631     0.863631  0.019705         -
      32    66794    2398     1.010834     1.010834  0.019492         -
      64    33397    2398     1.097568     1.097568  0.023195         -
     128    16698    2398     1.276877     1.276877  0.031441         -
     256     8349    2398     1.577142     1.577142  0.050387         -
     512     4174    2398     2.191060     2.191060  0.085628         -
    1024     2087    2398     3.159064     3.159064  0.102291         -
    2048     1043    2398     5.218919     5.218919  0.218508         -
    4096      521    2398     7.993390     7.993390  0.400123         -
    8192      260    2394    10.787519    10.787519  0.997161         -
   16384      130    2394    11.320154    11.320154  1.260244         -
   32768       65    2394    21.640351    21.640351  2.388013         -
   65536       32    2392    42.706117    42.706117         -         -
  131072       16    2392    88.116611    88.116611         -         -
  262144        8    2392   186.646441   186.646441         -         -
  524288        4    2392   435.365663   435.365663         -         -
 1048576        2    2392  1305.782609  1305.782609         -         -
