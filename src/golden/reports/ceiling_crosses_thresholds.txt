Schedule for 2025
amount    2024    2025  change  why
grant   200.00  210.00  +10.00  indexed
low     180.00  189.00   +9.00  indexed
family  360.00  378.00  +18.00  derived

Rounding drift in 2025
amount        unrounded  never rounded   drift  cost this year  cost to date
grant          210.0000       210.0000  0.0000
low            189.0000       189.0000  0.0000
family         378.0000       378.0000  0.0000
all payments                                              0.00          0.00

Crossed thresholds in 2025
none

Schedule for 2026
amount    2025    2026  change  why
grant   210.00  190.00  -20.00  ceiling
low     189.00  198.45   +9.45  indexed
family  378.00  385.00   +7.00  ceiling

Rounding drift in 2026
amount        unrounded  never rounded   drift  cost this year  cost to date
grant          190.0000       190.0000  0.0000
low            198.4500       198.4500  0.0000
family         385.0000       385.0000  0.0000
all payments                                              0.00          0.00

Crossed thresholds in 2026
low (198.45) has crossed above grant (190.00)

Schedule for 2027
amount    2026    2027  change  why
grant   190.00  209.00  +19.00  indexed
low     198.45  218.30  +19.85  indexed
family  385.00  436.60  +51.60  derived

Rounding drift in 2027
amount        unrounded  never rounded    drift  cost this year  cost to date
grant          209.0000       209.0000   0.0000
low            218.2950       218.2950  +0.0050
family         436.6000       436.5900  +0.0100
all payments                                               0.00          0.00

Crossed thresholds in 2027
low (218.30) is still above grant (209.00)

