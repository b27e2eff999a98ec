Schedule for 2025
amount                  2024    2025  change  why
pension               221.20  230.25   +9.05  indexed
pension_monthly       958.53  997.75  +39.22  derived
jobseeker              90.50   92.00   +1.50  indexed
jobseeker_couple      144.85  147.30   +2.45  derived
lower_earnings_limit     123     128      +5  indexed
upper_earnings_limit     128     128       0  frozen

Schedule for 2026
amount                  2025     2026  change  why
pension               230.25   236.05   +5.80  minimum rise
pension_monthly       997.75  1022.88  +25.13  derived
jobseeker              92.00    92.00    0.00  protected
jobseeker_couple      147.30   147.30    0.00  derived
lower_earnings_limit     128      130      +2  indexed
upper_earnings_limit     128      128       0  frozen

Schedule for 2027
amount                   2026     2027  change  why
pension                236.05   247.40  +11.35  indexed
pension_monthly       1022.88  1072.07  +49.19  derived
jobseeker               92.00    95.50   +3.50  indexed
jobseeker_couple       147.30   152.90   +5.60  derived
lower_earnings_limit      130      136      +6  indexed
upper_earnings_limit      128      143     +15  catch-up

