Schedule for 2025
amount     2024    2025  change  why
exact    100.00  104.00   +4.00  indexed
near        100     105      +5  indexed
over        101     105      +4  ceiling
several  100.00  104.00   +4.00  indexed

Rounding drift in 2025
amount        unrounded  never rounded    drift  cost this year  cost to date
exact          104.0000       104.0000   0.0000
near           104.0000       104.0000  +1.0000
over           105.0000       105.0000   0.0000
several        104.0000       104.0000   0.0000
all payments                                               0.00          0.00

Crossed thresholds in 2025
not checked, since the rules have no 'order' line

Schedule for 2026
amount     2025    2026  change  why
exact    104.00  104.00    0.00  ceiling
near        105     105       0  ceiling
over        105     105       0  ceiling
several  104.00  106.00   +2.00  ceiling

Rounding drift in 2026
amount        unrounded  never rounded   drift  cost this year  cost to date
exact          104.0000       104.0000  0.0000
near           105.0000       105.0000  0.0000
over           105.0000       105.0000  0.0000
several        106.0000       106.0000  0.0000
all payments                                              0.00          0.00

Crossed thresholds in 2026
not checked, since the rules have no 'order' line

