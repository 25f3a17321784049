1000 events in 2.138494967 s, at 467.151 per s
The detector was dead for 0.000% of the time

alpha      = 253023 +/- 17891 per s
1 / alpha  = 3.95 +/- 0.28 us
Y_infinity = 1.052 +/- 0.028
Fitted to 6 widths, from 2 to 64 us

width/us    gates  events  Y_measured  Y_corrected     error  Y_fitted
       2  1069247     999    0.245313     0.245313  0.017218  0.226448
       4   534623     999    0.388524     0.388524  0.021509  0.390387
       8   267311     998    0.573427     0.573427  0.022804  0.600984
      16   133655     998    0.812186     0.812186  0.028207  0.796736
      32    66827     998    0.926979     0.926979  0.022517  0.922179
      64    33413     998    0.984219     0.984219  0.023444  0.987109
     128    16706     998    1.038579     1.038579  0.023896         -
     256     8353     998    1.065138     1.065138  0.036700         -
     512     4176     998    1.192402     1.192402  0.064560         -
    1024     2088     998    1.435020     1.435020  0.104486         -
    2048     1044     998    1.864440     1.864440  0.144220         -
    4096      522     998    2.539794     2.539794  0.257038         -
    8192      261     998    2.622992     2.622992  0.266008         -
   16384      130     990    1.250411     1.250411  0.231456         -
   32768       65     990    1.114899     1.114899  0.272718         -
   65536       32     986    1.251783     1.251783         -         -
  131072       16     986    1.598242     1.598242         -         -
  262144        8     986    2.606491     2.606491         -         -
  524288        4     986   -0.822853    -0.822853         -         -
 1048576        2     986   -0.963489    -0.963489         -         -
