Schedule for 2025
amount   2024  2025  change  why
pension   100   105      +5  indexed

Rounding drift in 2025
amount        unrounded  never rounded    drift  cost this year  cost to date
pension        109.0000       109.0000  -4.0000           -4.00         -4.00
all payments                                              -4.00         -4.00

Crossed thresholds in 2025
not checked, since the rules have no 'order' line

Schedule for 2026
amount   2025  2026  change  why
pension   105   105       0  set

Rounding drift in 2026
amount        unrounded  never rounded   drift  cost this year  cost to date
pension        105.0000       105.0000  0.0000            0.00         -4.00
all payments                                              0.00         -4.00

Crossed thresholds in 2026
not checked, since the rules have no 'order' line

