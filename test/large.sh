#!/bin/sh
# Runs a whole night's orders through the built program, and a long backlog through one reconnection.
set -eu

"$PROGRAM" simulate --orders 1000 --loss 40 --finish > report
grep -q '^As known at grill, fryer, salad$' report
grep -q 'Tickets: waiting 0, cooking 0, ready 0, served [0-9]*, remake 0,' report
grep -q 'Served wrong: none' report

# The shift's script has to play to the same report.
"$PROGRAM" simulate --orders 1000 --loss 40 --finish --script | "$PROGRAM" run > played
sed -n '/^As known/,$p' played > replayed
sed 1d report | diff - replayed

{
  printf 'servers ann\nstations grill\nwireless loss=30 delay=3\ndisconnect grill\n'
  awk 'BEGIN { for (i = 0; i < 20000; i++) print "ann: order soup at grill size=cup" }'
  printf 'connect grill\ncrash grill saving 12345\nsync\nrestart grill\nsync\n'
} | "$PROGRAM" run > backlog
grep -q 'Tickets: waiting 20000,' backlog
