Schedule for 2025
amount    2024    2025  change  why
full    100.00  100.00    0.00  frozen
half    100.00  100.00    0.00  frozen

Rounding drift in 2025
amount        unrounded  never rounded   drift  cost this year  cost to date
full           100.0000       100.0000  0.0000
half           100.0000       100.0000  0.0000
all payments                                              0.00          0.00

Crossed thresholds in 2025
not checked, since the rules have no 'order' line

Schedule for 2026
amount    2025    2026  change  why
full    100.00  115.00  +15.00  catch-up
half    100.00  112.50  +12.50  catch-up

Rounding drift in 2026
amount        unrounded  never rounded   drift  cost this year  cost to date
full           115.0000       115.0000  0.0000
half           112.5000       112.5000  0.0000
all payments                                              0.00          0.00

Crossed thresholds in 2026
not checked, since the rules have no 'order' line

