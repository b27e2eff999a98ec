Schedule for 2025
amount  2024  2025  change  why
low      100   110     +10  indexed
middle   105     -       -  ended

Rounding drift in 2025
amount         unrounded  never rounded   drift  cost this year  cost to date
low             110.0000       110.0000  0.0000
ended amounts                                                            0.00
all payments                                               0.00          0.00

Crossed thresholds in 2025
none

Schedule for 2026
amount  2025  2026  change  why
low      110   121     +11  indexed
high       -   120       -  new

Rounding drift in 2026
amount         unrounded  never rounded   drift  cost this year  cost to date
low             121.0000       121.0000  0.0000
high            120.0000       120.0000  0.0000
ended amounts                                                            0.00
all payments                                               0.00          0.00

Crossed thresholds in 2026
low (121) has crossed above high (120)

Schedule for 2027
amount  2026  2027  change  why
low      121   133     +12  indexed
high     120   132     +12  indexed

Rounding drift in 2027
amount         unrounded  never rounded    drift  cost this year  cost to date
low             133.1000       133.1000  -0.1000
high            132.0000       132.0000   0.0000
ended amounts                                                             0.00
all payments                                                0.00          0.00

Crossed thresholds in 2027
low (133) is still above high (132)

