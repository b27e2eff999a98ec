Schedule for 2025
amount  2024  2025  change  why
limit    100   100       0  frozen
double   200   250     +50  set

Rounding drift in 2025
amount        unrounded  never rounded   drift  cost this year  cost to date
limit          100.0000       100.0000  0.0000
double         250.0000       250.0000  0.0000
all payments                                              0.00          0.00

Crossed thresholds in 2025
not checked, since the rules have no 'order' line

Schedule for 2026
amount  2025  2026  change  why
limit    100   103      +3  set
double   250   206     -44  derived

Rounding drift in 2026
amount        unrounded  never rounded   drift  cost this year  cost to date
limit          103.0000       103.0000  0.0000
double         206.0000       206.0000  0.0000
all payments                                              0.00          0.00

Crossed thresholds in 2026
not checked, since the rules have no 'order' line

Schedule for 2027
amount  2026  2027  change  why
limit    103   115     +12  indexed
double   206   227     +21  derived

Rounding drift in 2027
amount        unrounded  never rounded    drift  cost this year  cost to date
limit          113.3000       113.3000  +1.7000
double         226.6000       226.6000  +0.4000
all payments                                               0.00          0.00

Crossed thresholds in 2027
not checked, since the rules have no 'order' line

