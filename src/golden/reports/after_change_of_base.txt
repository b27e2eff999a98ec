Schedule for 2028
amount         2027   2028  change  why
limit           144    148      +4  indexed
never_frozen    144    147      +3  indexed
half          68.50  73.58   +5.08  catch-up

Rounding drift in 2028
amount        unrounded  never rounded    drift  cost this year  cost to date
limit          147.1680       145.4277  +2.5723
never_frozen   146.7347       145.4277  +1.5723
half            73.5840        72.7138  +0.8662
all payments                                               0.00          0.00

Crossed thresholds in 2028
not checked, since the rules have no 'order' line

