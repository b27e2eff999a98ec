Schedule for 2025
amount         2024   2025  change  why
limit           128    128       0  frozen
never_frozen    128    134      +6  indexed
half          64.00  67.00   +3.00  derived

Rounding drift in 2025
amount        unrounded  never rounded    drift  cost this year  cost to date
limit          128.0000       128.0000   0.0000
never_frozen   133.2480       133.2480  +0.7520
half            67.0000        66.6240  +0.3760
all payments                                               0.00          0.00

Crossed thresholds in 2025
not checked, since the rules have no 'order' line

Schedule for 2026
amount         2025   2026  change  why
limit           128    128       0  frozen
never_frozen    134    137      +3  indexed
half          67.00  68.50   +1.50  derived

Rounding drift in 2026
amount        unrounded  never rounded    drift  cost this year  cost to date
limit          128.0000       128.0000   0.0000
never_frozen   136.5460       135.7797  +1.2203
half            68.5000        67.8899  +0.6101
all payments                                               0.00          0.00

Crossed thresholds in 2026
not checked, since the rules have no 'order' line

Schedule for 2027
amount         2026   2027  change  why
limit           128    144     +16  catch-up
never_frozen    137    144      +7  indexed
half          68.50  68.50    0.00  frozen

Rounding drift in 2027
amount        unrounded  never rounded    drift  cost this year  cost to date
limit          144.0000       142.2971  +1.7029
never_frozen   143.5760       142.2971  +1.7029
half            68.5000        67.8899  +0.6101
all payments                                               0.00          0.00

Crossed thresholds in 2027
not checked, since the rules have no 'order' line

