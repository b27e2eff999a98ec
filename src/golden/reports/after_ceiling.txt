Schedule for 2026
amount  2025  2026  change  why
care     103   106      +3  ceiling

Rounding drift in 2026
amount        unrounded  never rounded   drift  cost this year  cost to date
care           106.0000       106.0000  0.0000            0.00     -2,080.00
all payments                                              0.00     -2,080.00

Crossed thresholds in 2026
not checked, since the rules have no 'order' line

Schedule for 2027
amount  2026  2027  change  why
care     106   109      +3  indexed

Rounding drift in 2027
amount        unrounded  never rounded    drift  cost this year  cost to date
care           108.6500       108.6500  +0.3500       +1,820.00       -260.00
all payments                                          +1,820.00       -260.00

Crossed thresholds in 2027
not checked, since the rules have no 'order' line

