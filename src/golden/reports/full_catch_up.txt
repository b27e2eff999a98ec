Schedule for 2027
amount        2026  2027  change  why
never_frozen   137   144      +7  indexed
limit          128   144     +16  catch-up
coarse         100   100       0  indexed
floored        100   115     +15  catch-up
hidden_base    128   143     +15  catch-up

Rounding drift in 2027
amount        unrounded  never rounded     drift  cost this year  cost to date
never_frozen   143.5760       142.2971   +1.7029
limit          144.0000       142.2971   +1.7029
coarse         104.8000       111.1696  -11.1696
floored        115.0000       111.1696   +3.8304
hidden_base    142.2971       142.2971   +0.7029
