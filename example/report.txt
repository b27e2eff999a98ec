Schedule for 2025
amount                  2024    2025  change  why
pension               221.20  230.25   +9.05  indexed
pension_monthly       958.53  997.75  +39.22  derived
jobseeker              90.50   92.00   +1.50  indexed
jobseeker_couple      144.85  147.30   +2.45  derived
lower_earnings_limit     123     128      +5  indexed
upper_earnings_limit     128     128       0  frozen

Rounding drift in 2025
amount                unrounded  never rounded    drift  cost this year  cost to date
pension                230.2692       230.2692  -0.0192     -119,808.00   -119,808.00
pension_monthly        997.7500       997.8332  -0.0832
jobseeker               92.0702        92.0702  -0.0702      -54,779.71    -54,779.71
jobseeker_couple       147.3124       147.3124  -0.0124
lower_earnings_limit   128.0430       128.0430  -0.0430
upper_earnings_limit   128.0000       128.0000   0.0000
all payments                                                -174,587.71   -174,587.71

Crossed thresholds in 2025
lower_earnings_limit (128) has met upper_earnings_limit (128)

Schedule for 2026
amount                  2025     2026  change  why
pension               230.25   236.05   +5.80  minimum rise
pension_monthly       997.75  1022.88  +25.13  derived
jobseeker              92.00    92.00    0.00  protected
jobseeker_couple      147.30   147.30    0.00  derived
lower_earnings_limit     128      130      +2  indexed
upper_earnings_limit     128      128       0  frozen

Rounding drift in 2026
amount                unrounded  never rounded    drift  cost this year  cost to date
pension                236.0063       236.0259  +0.0241     +150,196.80    +30,388.80
pension_monthly       1022.8833      1022.7790  +0.1010
jobseeker               92.0702        92.0702  -0.0702      -54,779.71   -109,559.42
jobseeker_couple       147.3124       147.3124  -0.0124
lower_earnings_limit   130.4320       130.4758  -0.4758
upper_earnings_limit   128.0000       128.0000   0.0000
all payments                                                 +95,417.09    -79,170.62

Crossed thresholds in 2026
lower_earnings_limit (130) has crossed above upper_earnings_limit (128)

Schedule for 2027
amount                   2026     2027  change  why
pension                236.05   247.40  +11.35  indexed
pension_monthly       1022.88  1072.07  +49.19  derived
jobseeker               92.00    95.50   +3.50  indexed
jobseeker_couple       147.30   152.90   +5.60  derived
lower_earnings_limit      130      136      +6  indexed
upper_earnings_limit      128      144     +16  catch-up

Rounding drift in 2027
amount                unrounded  never rounded    drift  cost this year  cost to date
pension                247.3804       247.3552  +0.0448     +279,710.25   +310,099.05
pension_monthly       1072.0667      1071.8724  +0.1976
jobseeker               95.5689        95.5689  -0.0689      -53,741.34   -163,300.77
jobseeker_couple       152.9102       152.9102  -0.0102
lower_earnings_limit   136.2400       136.7387  -0.7387
upper_earnings_limit   144.0000       142.2971  +1.7029
all payments                                                +225,968.91   +146,798.28

Crossed thresholds in 2027
none

