# Reviews

## 2027-01-08, at 94a0931
**No bug found.** Nothing that was tried went against SPEC.md, README.md or NOTES.md.

### What was tried
- **Rules.** `list`, `letters`, `totals` and `explain` agreed with a separate model of the written rules
  on 20,000 random books and policies. They had joint items, deaths, slips, ties on one day, gaps of 30
  and 31 days, month ends and 02-29. About 3,700 were overdrawn, and `list` refused each of those.
- **Files.** About 100 odd or damaged inputs: byte-order marks, line endings, encodings, repeated and
  missing columns, short rows, an unclosed quote, a file pasted in twice, odd amounts and dates, misspelled
  and repeated policy keys, huge periods, and names with formulas, line breaks or escape codes. Also a
  linked folder and a full disk. Nothing panicked.
- **Size.** 200,000 items with a million events of three joint owners, with 62 jurisdictions, with 200
  extra columns, or with 1.2 GB of events; and one item with 20,000 owners. No run took over 4 s.
- **The library,** from another program: 400,000 joint items with all their events tied on two days, and
  a refused event after each. The totals, the jurisdiction and the order of letters were right.

### For the owner to decide
Each of these follows a written rule, and could still hurt someone. The worst are first. They were run
with example/policy.json, as of 2026-08-15. The owner has already settled 3, 4, 5 and 7, and they're
here because the risk remains.

1. **A slip can still get savings handed over, with no letter.** Dee has 6,200.00 of savings from
   2015-01-01, and a South address from that day. One statement comes back on 2020-03-01. A mailing
   each 1 June from 2020 to 2026 doesn't, so that was a slip. Then one more comes back on 2026-08-14.
   The next day the item is `handover`, dormant since 2023-03-01, with `no letter: no working address
   (overdue)`. Without the slip it's `active` until 2029-08-14. The ticket says that a slip "no longer
   counts as returned mail", and NOTES.md asks whether it should start a clock. But the comfort given
   there, that the owner "is then owed a letter", ends with their next return. Should a slip start a clock?
2. **A column headed `Joint` drops every joint owner, without a word.** Ann and Bo share 900.00 of
   savings from 2015-01-01. Ann is in North, and had her letter on 2026-06-01. Bo paid into savings of
   his own on 2026-08-01. With the heading `joint`, the shared item is `active` until 2029-08-01. With
   `Joint` or `JOINT`, it's `handover`, and Bo gets no letter. Unknown columns are ignored, and this is
   the only one that may be left out. It's caught only if an event names a dropped owner with that item,
   or one who has no other item. Should a near miss of that heading be refused?
3. **New money can go out on an old letter.** Ann's North savings from 2015-01-01 had a letter on
   2018-06-01, and an `automatic_payment` emptied them on 2018-07-01. An `automatic_credit` of 9,000.00
   on 2026-08-14 is `handover` the next day, with `notice ended 2018-07-31`. A handover uses up a letter.
   Should emptying the item do so too?
4. **An owner who answers can still be listed.** Ann's North paycheck of 2025-03-14 had its letter on
   2026-06-01, and her `contact` on 2026-06-10 names no item. It's `handover`, with no warning. So are
   savings whose letter she answers after a mistaken `death`, though those are marked `(activity after
   death)`. Should the check get a warning too?
5. **Savings can stay `active` for good.** Dee has a South address from 2010, mail came back in 2014, and
   her savings were opened in 2015. If nothing comes back again, as when the company stops writing to a
   bad address, the note stays `no clock until mail comes back`. Should a long wait be flagged?
6. **A joint owner's death can list an item at once.** Ann and Bo share North savings from 2015-01-01.
   Only Ann has had a letter, on 2026-06-01. Bo's death on 2026-08-14 makes it `handover` the next day,
   and neither he nor his estate was ever written to. Should a death start a wait?
7. **An address that's imported again voids a letter.** In 4, put an unchanged `address_on_file` on
   2026-07-01 in place of the contact, and the paycheck is `needs_letter` again. With a monthly import, a
   60-day notice would never end.
8. **One far date stops the whole report.** A `payable` of 9999-12-31, which ledgers often use for "no
   maturity", makes `list` refuse the book. It names the item. Should that item just be `active`?
