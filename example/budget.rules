# The scheme in benefits.rules, after the budget for 2026.
start 2024

amount pension
  value 221.20
  grow from rounded by earnings
  round nearest 0.05
  minimum rise 2.5%
  protected
  paid 52 times to 120000
  set 240 in 2026

amount pension_monthly
  derive rounded pension * 52 / 12

amount jobseeker
  value 90.50 unrounded 90.5312
  grow from unrounded by cpi
  round down 0.10
  protected
  paid 52 times to 15000
  ends 2025

amount jobseeker_couple
  derive 160% * unrounded jobseeker
  round nearest 0.05
  ends 2025

amount work_support
  begins 2026
  value 98
  grow from unrounded by cpi
  paid 52 times to 15000

amount lower_earnings_limit
  value 123
  grow from rounded by earnings
  round down 1

amount upper_earnings_limit
  value 128
  grow from rounded by earnings
  round up 1
  freeze 2025-2026
  catch up in 2027

order lower_earnings_limit < upper_earnings_limit
