Schedule for 2025
amount    2024    2025  change  why
falls      100     105      +5  minimum rise
held       100     105      +5  minimum rise
paused     100     100       0  frozen
double  200.00  200.00    0.00  frozen

Rounding drift in 2025
amount        unrounded  never rounded    drift  cost this year  cost to date
falls          101.0000       101.0000  +4.0000
held           101.0000       101.0000  +4.0000
paused         100.0000       100.0000   0.0000
double         200.0000       200.0000   0.0000
all payments                                               0.00          0.00

Crossed thresholds in 2025
not checked, since the rules have no 'order' line

Schedule for 2026
amount    2025    2026  change  why
falls      105     110      +5  minimum rise
held       105     110      +5  minimum rise
paused     100     105      +5  minimum rise
double  200.00  220.00  +20.00  derived

Rounding drift in 2026
amount        unrounded  never rounded     drift  cost this year  cost to date
falls          102.0100       102.0100   +7.9900
held           102.0100       102.0100   +7.9900
paused         101.0000       101.0000   +4.0000
double         220.0000       204.0200  +15.9800
all payments                                                0.00          0.00

Crossed thresholds in 2026
not checked, since the rules have no 'order' line

Schedule for 2027
amount    2026    2027  change  why
falls      110     105      -5  indexed
held       110     110       0  protected
paused     105     100      -5  indexed
double  220.00  210.00  -10.00  derived

Rounding drift in 2027
amount        unrounded  never rounded    drift  cost this year  cost to date
falls          103.0301       103.0301  +1.9699
held           103.0301       103.0301  +6.9699
paused         102.0100       102.0100  -2.0100
double         210.0000       206.0602  +3.9398
all payments                                               0.00          0.00

Crossed thresholds in 2027
not checked, since the rules have no 'order' line

