Schedule for 2025
amount         2024    2025  change  why
rent            100     103      +3  indexed
rent_double  200.00  206.80   +6.80  derived

Rounding drift in 2025
amount        unrounded  never rounded    drift  cost this year  cost to date
rent           103.4000       103.4000  -0.4000       -2,080.00     -2,080.00
rent_double    206.8000       206.8000   0.0000
all payments                                          -2,080.00     -2,080.00

Crossed thresholds in 2025
not checked, since the rules have no 'order' line

Schedule for 2026
amount         2025    2026  change  why
rent            103     105      +2  ceiling
rent_double  206.80  210.00   +3.20  derived

Rounding drift in 2026
amount        unrounded  never rounded   drift  cost this year  cost to date
rent           105.0000       105.0000  0.0000            0.00     -2,080.00
rent_double    210.0000       210.0000  0.0000
all payments                                              0.00     -2,080.00

Crossed thresholds in 2026
not checked, since the rules have no 'order' line

Schedule for 2027
amount         2026    2027  change  why
rent            105     103      -2  indexed
rent_double  210.00  205.80   -4.20  derived

Rounding drift in 2027
amount        unrounded  never rounded    drift  cost this year  cost to date
rent           102.9000       102.9000  +0.1000         +520.00     -1,560.00
rent_double    205.8000       205.8000   0.0000
all payments                                            +520.00     -1,560.00

Crossed thresholds in 2027
not checked, since the rules have no 'order' line

Schedule for 2028
amount         2027    2028  change  why
rent            103     105      +2  ceiling
rent_double  205.80  210.00   +4.20  derived

Rounding drift in 2028
amount        unrounded  never rounded   drift  cost this year  cost to date
rent           105.0000       105.0000  0.0000            0.00     -1,560.00
rent_double    210.0000       210.0000  0.0000
all payments                                              0.00     -1,560.00

Crossed thresholds in 2028
not checked, since the rules have no 'order' line

