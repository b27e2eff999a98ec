Schedule for 2027
amount        2026  2027  change  why
never_frozen   110   115      +5  indexed
limit          100   110     +10  catch-up

Rounding drift in 2027
amount        unrounded  never rounded    drift  cost this year  cost to date
never_frozen   112.2000       106.1208  +8.8792
limit          108.5000       104.0604  +5.9396
