#!/bin/sh
# Runs each command on a large book whose one owner has as many returns and mailings as items, so
# work that grew with the product of any two would never finish.
set -eu

count=${ITEM_COUNT:-200000}
cp "$(dirname "$0")/../example/policy.json" .
awk -v count="$count" 'BEGIN {
  print "item,owner,type,amount,opened,payable" > "items.csv"
  print "date,owner,event,item,amount,jurisdiction" > "events.csv"
  print "2000-01-01,big,address_on_file,,,South" > "events.csv"
  for (i = 0; i < count; i++) {
    print "P" i ",big,payroll,100.00,2025-06-02," > "items.csv"

    # Each of these mailings comes back on the same day, so only the one below shows a slip.
    day = sprintf("%d-%02d-%02d", 2001 + i % 25, 1 + i % 12, 1 + i % 23)
    print day ",big,mailing,,," > "events.csv"
    print day ",big,returned_mail,,," > "events.csv"
  }

  print "2026-11-02,big,mailing,P0,," > "events.csv"
}'

"$PROGRAM" list . --as-of 2026-12-02 --csv > list
test "$(grep -c '^handover,.*no working address$' list)" = "$count"

"$PROGRAM" list . --as-of 2026-12-03 --csv > list
test "$(grep -c '^needs_letter,.*write by 2027-01-30$' list)" = "$count"

"$PROGRAM" letters . --as-of 2026-12-03 --csv > letters
test "$(grep -c '^big,.*,2027-01-30,$' letters)" = "$count"

"$PROGRAM" totals . --as-of 2026-12-03 --csv > totals
grep -qx "kept,,${count}00.00" totals

"$PROGRAM" explain . P0 --as-of 2026-12-03 --csv > findings
test "$(grep -c ',returned_mail,' findings)" = "$count"
