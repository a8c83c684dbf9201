#!/bin/sh
# A damage report costs only its own lines. Here 50,000 of them follow one tow, on a ship with
# 50,000 consignments of as many owners. That takes under a second, where a pass over the cargo for
# each report would take minutes.
set -eu

awk 'BEGIN {
  printf "{\"name\": \"reports\", \"currency\": \"USD\", \"ports\": [\"A\", \"B\"], "
  printf "\"parties\": [\"line\""
  for (i = 0; i < 50000; i++) printf ", \"owner %d\"", i
  printf "], \"vessel\": {\"name\": \"ship\", \"owner\": \"line\", \"value\": 1000000}, \"cargo\": ["
  for (i = 0; i < 50000; i++) {
    printf "%s{\"name\": \"box %d\", \"owner\": \"owner %d\", ", (i ? "," : ""), i, i
    printf "\"value\": 100, \"unloaded_at\": \"B\"}\n"
  }
  printf "], \"incidents\": [{\"name\": \"tow\", \"after\": \"A\", \"expenses\": ["
  printf "{\"name\": \"tug\", \"paid_by\": \"line\", \"amount\": 50000, \"allowed\": 50000}]}"
  for (i = 0; i < 50000; i++) {
    printf ", {\"name\": \"report %d\", \"after\": \"A\", ", i
    printf "\"accidents\": [{\"property\": \"box %d\", \"amount\": 20}]}\n", i
  }
  print "]}"
}' > reports.json

# The limit is on processor time, so a busy machine doesn't reach it.
ulimit -t 10
"$PROGRAM" reports.json > out

# Each report has its row, and only the tow has values and shares.
[ "$(grep -c '^box [0-9]* (accident)' out)" = 50000 ]
[ "$(grep -c 'Contributes on' out)" = 2 ]

# The reported damage counts in the tow, which takes 1% of the 80 that's left of each box.
[ "$(grep -c '^owner [0-9]*  *80.00  *0.80  *-$' out)" = 50000 ]

"$PROGRAM" --json reports.json > out
[ "$(grep -c '"shares": \[\]' out)" = 50000 ]
