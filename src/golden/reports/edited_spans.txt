Schedule for 2027
amount     2026    2027  change  why
pension  104.04  105.00   +0.96  ceiling
limit    102.00  102.00    0.00  frozen
carer    113.30  115.57   +2.27  indexed

Rounding drift in 2027
amount        unrounded  never rounded    drift  cost this year  cost to date
pension        105.0000       105.0000   0.0000
limit          102.0000       102.0000   0.0000
carer          115.5660       115.5660  +0.0040
all payments                                               0.00          0.00

Crossed thresholds in 2027
not checked, since the rules have no 'order' line

