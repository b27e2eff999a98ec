Schedule for 2025
amount   2024   2025  change  why
adult   90.50  92.05   +1.55  indexed
widow      40     40       0  indexed

Rounding drift in 2025
amount        unrounded  never rounded    drift  cost this year  cost to date
adult           92.0385        92.0385  +0.0115         +598.00       +598.00
widow           40.6800        40.6800  -0.6800       -3,536.00     -3,536.00
all payments                                          -2,938.00     -2,938.00

Crossed thresholds in 2025
not checked, since the rules have no 'order' line

