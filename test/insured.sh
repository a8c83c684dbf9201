#!/bin/sh
# Bills 200 insurers for 20,000 consignments of 3,000 owners, with two covers on each. That should
# take about a second at most, even if each consignment also has a damage report.
set -eu
. "$(dirname "$0")/writer.sh"

write_voyage '
  port("A"); port("B")
  owners(3000)
  for (i = 0; i < 200; i++) party("insurer " i)
  vessel(4000000)
  incident("storm", "A")
  for (i = 0; i < 20000; i++) {
    box(i, i % 3000, 1000, "B")
    cover(i, "insurer " (i % 100), 500, 500)
    cover(i, "insurer " (100 + i % 100), 250, 10)
    sacrifice(i, 100, 100)
  }
  for (i = 0; i < 20000; i++) report(i, "A", 200)
' > insured.json

# The limit is on processor time, so a busy machine doesn't reach it.
ulimit -t 3
"$PROGRAM" insured.json > out

# The storm takes 10% of the 800 that each box contributes on. One cover has half of that and of the
# sacrifice. The other has a quarter, but recovers only the 10 that it paid. Nothing is left unpaid,
# so the first also recovers the other 40.
[ "$(grep -c '^Insurer: ' out)" = 200 ]
[ "$(grep -c '^box [0-9]*  *owner [0-9]*  *500.00  *40.00  *90.00$' out)" = 20000 ]
[ "$(grep -c '^box [0-9]*  *owner [0-9]*  *250.00  *20.00  *10.00$' out)" = 20000 ]
tail -n 1 out | awk '{ exit !($4 == "3,200,000.00" && $5 == $4 && $7 == $8) }'

"$PROGRAM" --json insured.json > out
[ "$(grep -c '"recovers"' out)" = 40000 ]
