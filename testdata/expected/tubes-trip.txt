2340 events in 135.189371916 s, at 17.3017 per s
The detector was dead for 0.000% of the time
Tube 0: 643 events, dead for 0.000%, shortest interval 0.077 us
Tube 1: 605 events, dead for 0.000%, shortest interval 0.013 us
Tube 2: 595 events, dead for 0.000%, shortest interval 0.013 us
Tube 4: 497 events, dead for 0.000%, shortest interval 0.081 us

width/us     gates  events  Y_measured  Y_corrected     error  Y_fitted
       2  67594685    2339    0.144472     0.144472  0.010541         -
       4  33797342    2339    0.253030     0.253030  0.016220         -
       8  16898671    2339    0.396612     0.396612  0.018111         -
      16   8449335    2338    0.547200     0.547200  0.018885         -
      32   4224667    2338    0.658985     0.658985  0.021602         -
      64   2112333    2338    0.699493     0.699493  0.019823         -
     128   1056166    2338    0.727471     0.727471  0.019737         -
     256    528083    2338    0.744079     0.744079  0.019616         -
     512    264041    2338    0.760185     0.760185  0.021957         -
    1024    132020    2338    0.794109     0.794109  0.025359         -
    2048     66010    2338    0.838860     0.838860  0.029005         -
    4096     33005    2338    0.924088     0.924088  0.040157         -
    8192     16502    2338    1.026108     1.026108  0.051702         -
   16384      8251    2338    1.053930     1.053930  0.055793         -
   32768      4125    2338    1.292622     1.292622  0.087233         -
   65536      2062    2338    1.857270     1.857270  0.148574         -
  131072      1031    2338    2.935431     2.935431  0.224474         -
  262144       515    2335    5.007449     5.007449  0.410068         -
  524288       257    2329    8.622243     8.622243  0.687886         -
 1048576       128    2306   13.624212    13.624212  1.312022         -
 2097152        64    2306   15.155261    15.155261  2.746155         -
 4194304        32    2306    2.955292     2.955292         -         -
 8388608        16    2306    3.849378     3.849378         -         -
16777216         8    2306    4.796308     4.796308         -         -
33554432         4    2306    4.089910     4.089910         -         -
67108864         2    2306    4.635733     4.635733         -         -
