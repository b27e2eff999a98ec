Schedule for 2026
amount   2025    2026  change  why
adult   92.05  100.00   +7.95  set
widow      40       -       -  ended
carer       -   60.00       -  new
child       -      34       -  new

Rounding drift in 2026
amount         unrounded  never rounded    drift  cost this year  cost to date
adult           100.0000       100.0000   0.0000            0.00       +598.00
carer            60.0200        60.0200  -0.0200          -10.40        -10.40
child            33.3333        33.3333  +0.6667         +200.00       +200.00
ended amounts                                                        -3,536.00
all payments                                             +189.60     -2,748.40

Crossed thresholds in 2026
not checked, since the rules have no 'order' line

Schedule for 2027
amount    2026    2027  change  why
adult   100.00  102.00   +2.00  indexed
carer    60.00   61.20   +1.20  indexed
child       34       -       -  ended

Rounding drift in 2027
amount         unrounded  never rounded    drift  cost this year  cost to date
adult           102.0000       102.0000   0.0000            0.00       +598.00
carer            61.2204        61.2204  -0.0204          -10.61        -21.01
ended amounts                                                        -3,336.00
all payments                                              -10.61     -2,759.01

Crossed thresholds in 2027
not checked, since the rules have no 'order' line

