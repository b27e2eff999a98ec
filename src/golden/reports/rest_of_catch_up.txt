Schedule for 2028
amount        2027  2028  change  why
never_frozen   115   120      +5  indexed
limit          110   120     +10  catch-up

Rounding drift in 2028
amount        unrounded  never rounded     drift  cost this year  cost to date
never_frozen   117.3000       108.2432  +11.7568
limit          120.0000       108.2432  +11.7568
