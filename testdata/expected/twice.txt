480 events in 6599.165404983 s, at 0.0725849 per s
The detector was dead for 0.000% of the time

  width/us    gates  events  Y_measured  Y_corrected      error  Y_fitted
      1000  6599165     478    1.016664     1.016664   0.019178         -
      2000  3299582     478    1.200693     1.200693   0.052175         -
      4000  1649791     478    1.485067     1.485067   0.090303         -
      8000   824895     478    1.618671     1.618671   0.050575         -
     16000   412447     476    2.225744     2.225744   0.092970         -
     32000   206223     476    3.938892     3.938892   0.110940         -
     64000   103111     476    6.592096     6.592096   0.312390         -
    128000    51555     470   10.676216    10.676216   0.389611         -
    256000    25777     468   18.709105    18.709105   0.754517         -
    512000    12888     448   36.432429    36.432429   1.194631         -
   1024000     6444     448   70.763043    70.763043   2.869009         -
   2048000     3222     448  119.844891   119.844891  20.791857         -
   4096000     1611     448  149.672582   149.672582  11.519492         -
   8192000      805     320  158.800995   158.800995   0.279201         -
  16384000      402     320  158.600998   158.600998   0.559826         -
  32768000      201     320  158.200000   158.200000   1.122532         -
  65536000      100     320  157.383838   157.383838   2.269157         -
 131072000       50     320  155.734694   155.734694          -         -
 262144000       25     320  152.333333   152.333333          -         -
 524288000       12     320  144.454545   144.454545          -         -
1048576000        6     320  127.000000   127.000000          -         -
2097152000        3     320   79.000000    79.000000          -         -
