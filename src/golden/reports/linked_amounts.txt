Schedule for 2025
amount          2024    2025  change  why
adult            100     104      +4  indexed
couple        150.00  156.00   +6.00  derived
couple_exact  150.00  156.60   +6.60  derived
limit            104     104       0  derived

Rounding drift in 2025
amount        unrounded  never rounded    drift  cost this year  cost to date
adult          104.4000       104.4000  -0.4000         -208.00       -208.00
couple         156.0000       156.6000  -0.6000
couple_exact   156.6000       156.6000   0.0000
limit          104.0000       104.0000   0.0000
all payments                                            -208.00       -208.00

Crossed thresholds in 2025
adult (104) has met limit (104)

Schedule for 2026
amount          2025    2026  change  why
adult            104     104       0  protected
couple        156.00  156.00    0.00  derived
couple_exact  156.60  156.60    0.00  derived
limit            104     104       0  derived

Rounding drift in 2026
amount        unrounded  never rounded    drift  cost this year  cost to date
adult          104.4000       104.4000  -0.4000         -208.00       -416.00
couple         156.0000       156.6000  -0.6000
couple_exact   156.6000       156.6000   0.0000
limit          104.0000       104.0000   0.0000
all payments                                            -208.00       -416.00

Crossed thresholds in 2026
adult (104) still equals limit (104)

Schedule for 2027
amount          2026    2027  change  why
adult            104     106      +2  indexed
couple        156.00  159.00   +3.00  derived
couple_exact  156.60  159.73   +3.13  derived
limit            104     104       0  derived

Rounding drift in 2027
amount        unrounded  never rounded    drift  cost this year  cost to date
adult          106.4880       106.4880  -0.4880         -253.76       -669.76
couple         159.0000       159.7320  -0.7320
couple_exact   159.7320       159.7320  -0.0020
limit          104.0000       104.0000   0.0000
all payments                                            -253.76       -669.76

Crossed thresholds in 2027
adult (106) has crossed above limit (104)

