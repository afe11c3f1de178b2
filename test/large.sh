#!/bin/sh
# Runs each command on a large book. One owner has half of the items, and one item has a quarter of
# the events, so work that grew with the product of the two would never finish.
set -eu

count=${ITEM_COUNT:-200000}
cp "$(dirname "$0")/../example/policy.json" .
awk -v count="$count" 'BEGIN {
  print "item,owner,type,amount,opened,payable" > "items.csv"
  print "date,owner,event,item,amount,jurisdiction" > "events.csv"
  for (i = 0; i < count; i++) {
    owner = i % 2 ? "owner" i : "big"
    print "S" i "," owner ",savings,99.99,2015-01-01," > "items.csv"
    print "2016-01-01," owner ",address_change,,,South" > "events.csv"
    print (i % 4 ? 2020 : 2015) "-06-01," owner ",returned_mail,,," > "events.csv"
    print "2026-01-05," owner ",final_letter,S" i ",," > "events.csv"
    print "2025-12-31,big,automatic_credit,S0,0.01," > "events.csv"
  }
}'

"$PROGRAM" totals . --as-of 2026-08-15 --csv > totals
grep -qx "to_hand_over,South,${count}00.00" totals

"$PROGRAM" list . --as-of 2026-08-15 > list
test "$(grep -c '^handover' list)" = "$count"

"$PROGRAM" explain . S0 --as-of 2026-08-15 > findings
test "$(grep -c 'yes$' findings)" = $((count / 2))

# Then each owner dies, and each item has a deposit and a partial handover.
awk -v count="$count" 'BEGIN {
  for (i = 0; i < count; i++) {
    owner = i % 2 ? "owner" i : "big"
    print "2026-02-01," owner ",death,,,"
    print "2026-02-02," owner ",deposit,S" i ",1.00,"
    print "2026-02-03," owner ",handover,S" i ",1.00,South"
  }
}' >> events.csv

"$PROGRAM" list . --as-of 2026-08-15 > list
test "$(grep -c '(activity after death)$' list)" = "$count"
test "$(grep -c 'notice ended' list)" = 0
