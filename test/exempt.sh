#!/bin/sh
# Of 20,000 insured consignments, every one is sacrificed in part and has a damage report. Half are
# small, and half of those are exempt, since nothing is allowed for them. That should take no longer
# than it would with nothing exempt.
set -eu
. "$(dirname "$0")/writer.sh"

write_voyage '
  port("A"); port("B")
  party("club"); owners(3000)
  vessel(6000000)
  exempt_below(2500)
  incident("storm", "A")
  for (i = 0; i < 20000; i++) {
    value = i % 2 ? 2500 : 400
    box(i, i % 3000, value, "B")
    cover(i, "club", value, 100)
    sacrifice(i, 100, i % 4 ? 100 : 0)
  }
  for (i = 0; i < 20000; i++) report(i, "A", 200)
' > exempt.json

# The limit is on processor time, so a busy machine doesn't reach it.
ulimit -t 3
"$PROGRAM" exempt.json > out

# Only the storm has a table of them.
[ "$(grep -c '^Exempt ' out)" = 1 ]
[ "$(grep -c '^box [0-9]*  *owner [0-9]*  *400.00$' out)" = 5000 ]

# The storm takes 5% of the 2,300 that each large box contributes on, and of the 200 of each small
# one that isn't exempt. Their covers recover their 100.
[ "$(grep -c '^box [0-9]*  *owner [0-9]*  *2,500.00  *115.00  *100.00$' out)" = 10000 ]
[ "$(grep -c '^box [0-9]*  *owner [0-9]*  *400.00  *10.00  *100.00$' out)" = 5000 ]
[ "$(grep -c '^box [0-9]*  *owner [0-9]*  *400.00  *-  *-$' out)" = 5000 ]
tail -n 1 out | awk '{ exit !($2 == "1,500,000.00" && $3 == $2 && $7 == $8) }'

"$PROGRAM" --json exempt.json > out
[ "$(grep -c '"sound_value": 400.00$' out)" = 5000 ]
[ "$(grep -c '"exempt": \[\]' out)" = 20000 ]
