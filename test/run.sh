#!/bin/sh
# Runs the built program, $PROGRAM, on the examples. It starts in an empty folder.
set -eu
examples=$(dirname "$0")/../examples

"$PROGRAM" plan "$examples/order.json" > plan
[ "$(grep -c 'mm across' plan)" = 10 ]

# Three tables on real sockets, one of which jams. Timing decides which pieces it ruins, so there
# has to be cloth to spare.
sed 's/14000/40000/' "$examples/order.json" > order
tables=
table_options=
for offset in 0 1 2; do
  address=127.0.0.1:$((PORT + offset))
  jams=$([ "$offset" != 2 ] || echo --jam-every 3)
  timeout 60 "$PROGRAM" table --listen "$address" --flaws "$examples/flaws.json" $jams &
  tables="$tables $!"
  table_options="$table_options --table $address"
done

timeout 60 "$PROGRAM" run order $table_options > report 2> log
for table in $tables; do wait "$table"; done
grep -qx 'Incomplete: none' report
[ "$(grep -c ': piece [0-9]*, roll' report)" = 10 ]
grep -q 'it crosses a flaw' report
