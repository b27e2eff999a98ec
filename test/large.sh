#!/bin/sh
# Runs 1,000 amounts for a century, at once and in two halves. Half of them form one chain, which is
# written in the reverse of its dependency order.
set -eu

awk 'BEGIN {
  print "start 2000"
  for (i = 500; i >= 1; i--) {
    print "amount link" i
    print "derive unrounded rate" i " * 52 / 12" (i > 1 ? " + rounded link" (i - 1) : "")
    print "amount rate" i "\nvalue " (100 + i) ".35"
    print "grow from " (i % 2 ? "rounded" : "unrounded") " by cpi\nround nearest 0.05"
    print "protected\nminimum rise 0.5%\nfreeze 2010-2012\ncatch up 50% in 2020"
    print "paid 52 times to 100000\norder rate" i " < link" i
  }
}' > rules
awk 'BEGIN {
  print "year,cpi"
  for (year = 2001; year <= 2100; year++) print year "," (year * 37 % 7 - 1) "." (year % 10)
}' > indices

"$PROGRAM" rules indices --save at_once.json > at_once
"$PROGRAM" rules indices --to 2050 --save 2050.json > halves
"$PROGRAM" rules indices --from 2050.json --save halves.json >> halves
cmp at_once halves
cmp at_once.json halves.json

# Each year has a row for each amount in both of its tables.
[ "$(grep -cE '^(link|rate)' at_once)" = 200000 ]

# A budget written after 2050 ends every link, sets every rate and begins 500 more amounts.
awk '{ print }
  /^amount link/ { print "ends 2050" }
  /^amount rate/ { print "set 5000.123 in 2051" }
  END {
    for (i = 1; i <= 500; i++) print "amount extra" i "\nbegins 2051\nderive rounded rate" i " / 3"
  }' rules > budget
"$PROGRAM" budget indices --from 2050.json > after_budget
for why in ended set new; do
  [ "$(grep -c " $why\$" after_budget)" = 500 ]
done

# Ceilings written after 2050 hold every link, and are beaten by every rate's minimum rise.
awk '{ print } /^amount/ { print "ceiling 100000000\nceiling 100 in 2051-2100" }' rules > capped
"$PROGRAM" capped indices --from 2050.json > after_ceilings
[ "$(grep -cE '^link.* 100\.00 .* ceiling$' after_ceilings)" = 25000 ]
[ "$(grep -c '^rate.* minimum rise$' after_ceilings)" = 25000 ]
