256 events in 0.05 s, at 5100.00 per s
The detector was dead for 0.000% of the time

width/us  gates  events  Y_measured  Y_corrected  error  Y_fitted
    1000     50     256   24.180485    24.180485      -         -
    2000     25     256   49.889323    49.889323      -         -
    4000     12     256  104.139205   104.139205      -         -
    8000      6     256  229.734375   229.734375      -         -
