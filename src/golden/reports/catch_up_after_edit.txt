Schedule for 2026
amount          2025  2026  change  why
a                100   104      +4  catch-up
a_never_frozen   102   104      +2  indexed
b                100   105      +5  catch-up
b_never_frozen   103   105      +2  indexed

Rounding drift in 2026
amount          unrounded  never rounded    drift  cost this year  cost to date
a                104.0000       104.6528  -0.6528
a_never_frozen   104.2440       104.6528  -0.6528
b                105.2676       105.2676  -0.2676
b_never_frozen   105.2676       105.2676  -0.2676
all payments                                                 0.00          0.00

Crossed thresholds in 2026
not checked, since the rules have no 'order' line

Schedule for 2027
amount          2026  2027  change  why
a                104   106      +2  indexed
a_never_frozen   104   106      +2  indexed
b                105   107      +2  indexed
b_never_frozen   105   107      +2  indexed

Rounding drift in 2027
amount          unrounded  never rounded    drift  cost this year  cost to date
a                106.0800       106.7459  -0.7459
a_never_frozen   106.0800       106.7459  -0.7459
b                107.3730       107.3730  -0.3730
b_never_frozen   107.3730       107.3730  -0.3730
all payments                                                 0.00          0.00

Crossed thresholds in 2027
not checked, since the rules have no 'order' line

