#!/bin/sh
# Runs each command on a large book of joint items. One owner shares all of them, and has an event
# about each, so work that grew with the product of the two would never finish.
set -eu

count=${ITEM_COUNT:-200000}
cp "$(dirname "$0")/../example/policy.json" .
awk -v count="$count" 'BEGIN {
  print "item,owner,type,amount,opened,payable,joint" > "items.csv"
  print "date,owner,event,item,amount,jurisdiction" > "events.csv"
  for (i = 0; i < count; i++) {
    print "S" i ",owner" i ",savings,100.00,2015-01-01,,big" > "items.csv"
    print "2016-01-01,owner" i ",address_on_file,,,South" > "events.csv"
    print "2016-01-01,big,deposit,S" i ",1.00," > "events.csv"
    print "2020-06-01,owner" i ",returned_mail,,," > "events.csv"
    print (i % 2 ? 2020 : 2015) "-06-01,big,returned_mail,,," > "events.csv"
    print "2021-01-01,big,address_on_file,,,North" > "events.csv"
    print "2026-01-05,big,final_letter,S" i ",," > "events.csv"

    # On every other item, a handover under the other name uses that letter up.
    if (i % 2) print "2026-01-05,owner" i ",handover,S" i ",1.00,South" > "events.csv"
  }
}'

"$PROGRAM" totals . --as-of 2026-08-15 --csv > totals
grep -qx "to_hand_over,South,$((count / 2 * 101)).00" totals

"$PROGRAM" list . --as-of 2026-08-15 --csv > list
test "$(grep -c '^handover,.*;big,' list)" = $((count / 2))
test "$(grep -c '^needs_letter,.*;big,' list)" = $((count / 2))

"$PROGRAM" letters . --as-of 2026-08-15 --csv > letters
test "$(grep -c '^big,' letters)" = $((count / 2))
test "$(grep -c '^owner[0-9]' letters)" = 0

"$PROGRAM" explain . S0 --as-of 2026-08-15 > findings
test "$(grep -c 'yes$' findings)" = "$count"
