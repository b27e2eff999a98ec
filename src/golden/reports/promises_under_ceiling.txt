Schedule for 2025
amount          2024     2025   change  why
rent             100      105       +5  indexed
rent_rising      100      105       +5  indexed
rent_low         100      105       +5  indexed
rent_high        100      105       +5  indexed
care             100      102       +2  indexed
yearly       5200.00  5475.60  +275.60  derived

Rounding drift in 2025
amount        unrounded  never rounded    drift  cost this year  cost to date
rent           105.3000       105.3000  -0.3000
rent_rising    105.3000       105.3000  -0.3000
rent_low       105.3000       105.3000  -0.3000
rent_high      105.3000       105.3000  -0.3000
care           102.3000       102.3000  -0.3000
yearly        5475.6000      5475.6000   0.0000
all payments                                               0.00          0.00

Crossed thresholds in 2025
not checked, since the rules have no 'order' line

Schedule for 2026
amount          2025     2026  change  why
rent             105      105       0  protected
rent_rising      105      105       0  ceiling
rent_low         105      105       0  protected
rent_high        105      105       0  protected
care             102      105      +3  minimum rise
yearly       5475.60  5460.00  -15.60  derived

Rounding drift in 2026
amount        unrounded  never rounded     drift  cost this year  cost to date
rent           105.0000       105.3000   -0.3000
rent_rising    105.0000       105.3000   -0.3000
rent_low       105.0000       105.3000   -0.3000
rent_high      105.3000       105.3000   -0.3000
care           105.0000       105.3000   -0.3000
yearly        5460.0000      5475.6000  -15.6000
all payments                                                0.00          0.00

Crossed thresholds in 2026
not checked, since the rules have no 'order' line

Schedule for 2027
amount          2026     2027   change  why
rent             105      107       +2  indexed
rent_rising      105      107       +2  indexed
rent_low         105      107       +2  indexed
rent_high        105      108       +3  indexed
care             105      107       +2  indexed
yearly       5460.00  5574.66  +114.66  derived

Rounding drift in 2027
amount        unrounded  never rounded     drift  cost this year  cost to date
rent           107.2050       107.5113   -0.5113
rent_rising    107.2050       107.5113   -0.5113
rent_low       107.2050       107.5113   -0.5113
rent_high      107.5113       107.5113   +0.4887
care           107.2050       107.5113   -0.5113
yearly        5574.6600      5590.5876  -15.9276
all payments                                                0.00          0.00

Crossed thresholds in 2027
not checked, since the rules have no 'order' line

