300 events in 132.961470816 s, at 2.24877 per s
The detector was dead for 0.000% of the time

width/us     gates  events  Y_measured  Y_corrected     error  Y_fitted
       2  66480735     299    0.214042     0.214042  0.033262         -
       4  33240367     298    0.322139     0.322139  0.042640         -
       8  16620183     298    0.550318     0.550318  0.038090         -
      16   8310091     298    0.738219     0.738219  0.033020         -
      32   4155045     298    0.865701     0.865701  0.025642         -
      64   2077522     298    0.946166     0.946166  0.021621         -
     128   1038761     298    0.986292     0.986292  0.009359         -
     256    519380     298    0.999430     0.999430  0.001962         -
     512    259690     298    0.998860     0.998860  0.002775         -
    1024    129845     298    0.997720     0.997720  0.003925         -
    2048     64922     298    0.995441     0.995441  0.005550         -
    4096     32461     298    0.990881     0.990881  0.007849         -
    8192     16230     298    1.035456     1.035456  0.036631         -
   16384      8115     298    1.044067     1.044067  0.042231         -
   32768      4057     298    1.114987     1.114987  0.059268         -
   65536      2028     298    1.176278     1.176278  0.077210         -
  131072      1014     298    1.325858     1.325858  0.145547         -
  262144       507     298    1.975144     1.975144  0.289523         -
  524288       253     296    2.465358     2.465358  0.372897         -
 1048576       126     296    3.306595     3.306595  0.782150         -
 2097152        63     296    3.123801     3.123801         -         -
 4194304        31     296    1.365766     1.365766         -         -
 8388608        15     282    0.969605     0.969605         -         -
16777216         7     264    1.242424     1.242424         -         -
33554432         3     230    2.147826     2.147826         -         -
