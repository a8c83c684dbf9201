#!/bin/sh
# Bills 200 insurers for 20,000 consignments of 3,000 owners, with two covers on each. That should
# take about a second at most, even if each consignment also has a damage report.
set -eu

awk 'BEGIN {
  printf "{\"name\": \"insured\", \"currency\": \"USD\", \"ports\": [\"A\", \"B\"], "
  printf "\"parties\": [\"line\""
  for (i = 0; i < 3000; i++) printf ", \"owner %d\"", i
  for (i = 0; i < 200; i++) printf ", \"insurer %d\"", i
  printf "], \"vessel\": {\"name\": \"ship\", \"owner\": \"line\", \"value\": 4000000}, \"cargo\": ["
  for (i = 0; i < 20000; i++) {
    printf "%s{\"name\": \"box %d\", \"owner\": \"owner %d\", ", (i ? "," : ""), i, i % 3000
    printf "\"value\": 1000, \"unloaded_at\": \"B\"}\n"
  }
  printf "], \"insurance\": ["
  for (i = 0; i < 20000; i++) {
    printf "%s{\"property\": \"box %d\", \"insurer\": \"insurer %d\", ", (i ? "," : ""), i, i % 100
    printf "\"insured_for\": 500, \"claim_paid\": 500},\n"
    printf "{\"property\": \"box %d\", \"insurer\": \"insurer %d\", ", i, 100 + i % 100
    printf "\"insured_for\": 250, \"claim_paid\": 10}\n"
  }
  printf "], \"incidents\": [{\"name\": \"storm\", \"after\": \"A\", \"sacrifices\": ["
  for (i = 0; i < 20000; i++) {
    printf "%s{\"property\": \"box %d\", \"amount\": 100, \"allowed\": 100}\n", (i ? "," : ""), i
  }
  printf "]}"
  for (i = 0; i < 20000; i++) {
    printf ", {\"name\": \"report %d\", \"after\": \"A\", ", i
    printf "\"accidents\": [{\"property\": \"box %d\", \"amount\": 200}]}\n", i
  }
  print "]}"
}' > insured.json

# The limit is on processor time, so a busy machine doesn't reach it.
ulimit -t 3
"$PROGRAM" insured.json > out

# The storm takes 10% of the 800 that each box contributes on. One cover has half of that and of the
# sacrifice. The other has a quarter, but recovers only the 10 that it paid. Nothing is left unpaid,
# so the first also recovers the other 40.
[ "$(grep -c '^Insurer: ' out)" = 200 ]
[ "$(grep -c '^box [0-9]*  *owner [0-9]*  *500.00  *40.00  *90.00$' out)" = 20000 ]
[ "$(grep -c '^box [0-9]*  *owner [0-9]*  *250.00  *20.00  *10.00$' out)" = 20000 ]
tail -n 1 out | awk '{ exit !($4 == "3,200,000.00" && $5 == $4 && $7 == $8) }'

"$PROGRAM" --json insured.json > out
[ "$(grep -c '"recovers"' out)" = 40000 ]
