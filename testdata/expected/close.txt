800 events in 135.11572099 s, at 5.91345 per s
The detector was dead for 0.000% of the time

alpha      = 258664 +/- 19389 per s
1 / alpha  = 3.87 +/- 0.29 us
Y_infinity = 1.036 +/- 0.013
Fitted to 6 widths, from 2 to 64 us

width/us     gates  events  Y_measured  Y_corrected     error  Y_fitted
       2  67557860     799    0.200239     0.200240  0.020407  0.201429
       4  33778930     799    0.357924     0.357926  0.028588  0.364479
       8  16889465     799    0.585685     0.585687  0.021615  0.572425
      16   8444732     799    0.750844     0.750847  0.020501  0.763489
      32   4222366     799    0.885919     0.885922  0.017585  0.884681
      64   2111183     799    0.948308     0.948311  0.012420  0.947226
     128   1055591     798    0.986715     0.986718  0.013359         -
     256    527795     798    0.995986     0.995989  0.012101         -
     512    263897     798    0.996984     0.996987  0.011308         -
    1024    131948     798    1.006499     1.006502  0.014994         -
    2048     65974     798    1.023023     1.023026  0.020046         -
    4096     32987     798    1.033514     1.033517  0.024041         -
    8192     16493     798    1.059510     1.059513  0.033690         -
   16384      8246     798    1.051344     1.051347  0.043160         -
   32768      4123     798    1.085153     1.085156  0.048467         -
   65536      2061     798    1.353300     1.353303  0.087845         -
  131072      1030     798    1.661411     1.661415  0.106282         -
  262144       515     798    2.384375     2.384381  0.212796         -
  524288       257     794    3.540263     3.540270  0.372873         -
 1048576       128     780    5.438603     5.438614  0.770576         -
 2097152        64     780    6.842735     6.842748  1.645017         -
 4194304        32     780    1.831431     1.831435         -         -
 8388608        16     780    2.138462     2.138467         -         -
16777216         8     780    2.548718     2.548724         -         -
33554432         4     780    1.331624     1.331627         -         -
67108864         2     780   -0.261538    -0.261538         -         -
