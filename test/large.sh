#!/bin/sh
# Adjusts a voyage that's larger than any real one: 50,000 consignments of 10,000 owners, 20 ports,
# and 10 incidents that each sacrifice 2,000 consignments in part.
set -eu

awk 'BEGIN {
  printf "{\"name\": \"large\", \"currency\": \"USD\", \"ports\": [\"port 0\""
  for (i = 1; i < 20; i++) printf ", \"port %d\"", i
  printf "], \"parties\": [\"line\""
  for (i = 0; i < 10000; i++) printf ", \"owner %d\"", i
  printf "], \"vessel\": {\"name\": \"ship\", \"owner\": \"line\", \"value\": 200000000}, \"cargo\": ["
  for (i = 0; i < 50000; i++) {
    printf "%s{\"name\": \"box %d\", \"owner\": \"owner %d\", ", (i ? "," : ""), i, i % 10000
    printf "\"value\": %d.%02d, \"unloaded_at\": \"port %d\"}\n", 5000 + i, i % 100, 19 - int(i / 2700)
  }
  printf "], \"incidents\": ["
  for (k = 0; k < 10; k++) {
    printf "%s{\"name\": \"storm %d\", \"after\": \"port %d\", \"sacrifices\": [", (k ? "," : ""), k, k
    for (i = 0; i < 2000; i++) {
      printf "%s{\"property\": \"box %d\", ", (i ? "," : ""), k * 2000 + i
      printf "\"amount\": 2000, \"allowed\": 1000.01}\n"
    }
    printf "]}"
  }
  print "]}"
}' > large.json

"$PROGRAM" large.json > out

# The contributions and the allowed losses both come to 20,000 times 1,000.01, and with no deposits,
# what's paid is what's received.
tail -n 1 out | awk '{ exit !($2 == "20,000,200.00" && $3 == $2 && $4 == "-" && $5 == $6) }'

# No table is cut short. Each sacrifice has a row, and so does each box for each incident before its
# unloading port, and the shares of each incident add up on both sides.
[ "$(grep -c '^box [0-9]* (sacrifice)' out)" = 20000 ]
aboard=$(awk 'BEGIN {
  for (k = 0; k < 10; k++) for (i = 0; i < 50000; i++) count += (k < 19 - int(i / 2700))
  print count
}')
[ "$(grep -c '^box [0-9]*  *owner' out)" = "$aboard" ]
[ "$(grep -c '^Total .* 2,000,020.00  *2,000,020.00$' out)" = 10 ]

"$PROGRAM" --json large.json > out
[ "$(grep -c '"pays"' out)" = 10001 ]
