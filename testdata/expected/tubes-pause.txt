600 events in 1101.646656475 s, at 0.543732 per s
The detector was dead for 0.000% of the time
Tube 0: 302 events, dead for 0.000%, shortest interval 0.239 us
Tube 1: 298 events, dead for 0.000%, shortest interval 0.016 us
Tube 100: 32 events, left out

 width/us    gates  events  Y_measured  Y_corrected       error  Y_fitted
     1000  1101646     598    1.347285     1.347285    0.076721         -
     2000   550823     598    1.560792     1.560792    0.034909         -
     4000   275411     598    1.934294     1.934294    0.033173         -
     8000   137705     598    2.547523     2.547523    0.044949         -
    16000    68852     598    3.452918     3.452918    0.063785         -
    32000    34426     598    5.598206     5.598206    0.341078         -
    64000    17213     598    9.741803     9.741803    0.193072         -
   128000     8606     594   19.222891    19.222891    0.979754         -
   256000     4303     594   35.927778    35.927778    1.051724         -
   512000     2151     554   69.034932    69.034932    0.739644         -
  1024000     1075     474  133.359161   133.359161   11.691408         -
  2048000      537     330  256.744233   256.744233  225.668466         -
  4096000      268     300  299.000000   299.000000           -         -
  8192000      134     300  299.000000   299.000000           -         -
 16384000       67     300  299.000000   299.000000           -         -
 32768000       33     300  299.000000   299.000000           -         -
 65536000       16     300  299.000000   299.000000           -         -
131072000        8     300  299.000000   299.000000           -         -
262144000        4     300  299.000000   299.000000           -         -
524288000        2     300  299.000000   299.000000           -         -
