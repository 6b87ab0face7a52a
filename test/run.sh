#!/bin/sh
# Runs the built program, $PROGRAM, on the examples. It starts in an empty folder.
set -eu
examples=$(dirname "$0")/../examples

"$PROGRAM" plan "$examples/order.json" > plan
[ "$(grep -c 'mm across' plan)" = 10 ]
