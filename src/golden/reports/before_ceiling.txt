Schedule for 2025
amount  2024  2025  change  why
care     100   103      +3  indexed

Rounding drift in 2025
amount        unrounded  never rounded    drift  cost this year  cost to date
care           103.4000       103.4000  -0.4000       -2,080.00     -2,080.00
all payments                                          -2,080.00     -2,080.00

Crossed thresholds in 2025
not checked, since the rules have no 'order' line

