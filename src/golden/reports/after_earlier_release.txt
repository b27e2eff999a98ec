Schedule for 2026
amount  2025  2026  change  why
a        100   120     +20  catch-up

Rounding drift in 2026
amount        unrounded  never rounded    drift  cost this year  cost to date
a              121.0000       121.0000  -1.0000
all payments                                               0.00          0.00

Crossed thresholds in 2026
not checked, since the rules have no 'order' line

