# Reviews
The owner has settled every finding below. The second review's bugs 1 and 2 are fixed, and so are risks
2, 11 and 13. The rest stay as the program behaves.

## 2027-01-08, at 94a0931
**No bug found.** Nothing that was tried went against SPEC.md, README.md or NOTES.md.

### What was tried
- **Rules.** `list`, `letters`, `totals` and `explain` agreed with a separate model of the written rules
  on 20,000 random books and policies. They had joint items, deaths, slips, ties on one day, gaps of 30
  and 31 days, month ends and 02-29. About 3,700 were overdrawn, and `list` refused each of those.
- **Files.** About 100 odd or damaged inputs: byte-order marks, line endings, encodings, repeated and
  missing columns, short rows, an unclosed quote, a file pasted in twice, odd amounts and dates, misspelled
  and repeated policy keys, huge periods, and names with formulas, line breaks or escape codes. Also a
  linked folder and a full disk. Nothing panicked.
- **Size.** 200,000 items with a million events of three joint owners, with 62 jurisdictions, with 200
  extra columns, or with 1.2 GB of events; and one item with 20,000 owners. No run took over 4 s.
- **The library,** from another program: 400,000 joint items with all their events tied on two days, and
  a refused event after each. The totals, the jurisdiction and the order of letters were right.

### For the owner to decide
Each of these follows a written rule, and could still hurt someone. The worst are first. They were run
with example/policy.json, as of 2026-08-15. The owner has already settled 3, 4, 5 and 7, and they're
here because the risk remains.

1. **A slip can still get savings handed over, with no letter.** Dee has 6,200.00 of savings from
   2015-01-01, and a South address from that day. One statement comes back on 2020-03-01. A mailing
   each 1 June from 2020 to 2026 doesn't, so that was a slip. Then one more comes back on 2026-08-14.
   The next day the item is `handover`, dormant since 2023-03-01, with `no letter: no working address
   (overdue)`. Without the slip it's `active` until 2029-08-14. The ticket says that a slip "no longer
   counts as returned mail", and NOTES.md asks whether it should start a clock. But the comfort given
   there, that the owner "is then owed a letter", ends with their next return. Should a slip start a clock?
2. **A column headed `Joint` drops every joint owner, without a word.** Ann and Bo share 900.00 of
   savings from 2015-01-01. Ann is in North, and had her letter on 2026-06-01. Bo paid into savings of
   his own on 2026-08-01. With the heading `joint`, the shared item is `active` until 2029-08-01. With
   `Joint` or `JOINT`, it's `handover`, and Bo gets no letter. Unknown columns are ignored, and this is
   the only one that may be left out. It's caught only if an event names a dropped owner with that item,
   or one who has no other item. Should a near miss of that heading be refused?
3. **New money can go out on an old letter.** Ann's North savings from 2015-01-01 had a letter on
   2018-06-01, and an `automatic_payment` emptied them on 2018-07-01. An `automatic_credit` of 9,000.00
   on 2026-08-14 is `handover` the next day, with `notice ended 2018-07-31`. A handover uses up a letter.
   Should emptying the item do so too?
4. **An owner who answers can still be listed.** Ann's North paycheck of 2025-03-14 had its letter on
   2026-06-01, and her `contact` on 2026-06-10 names no item. It's `handover`, with no warning. So are
   savings whose letter she answers after a mistaken `death`, though those are marked `(activity after
   death)`. Should the check get a warning too?
5. **Savings can stay `active` for good.** Dee has a South address from 2010, mail came back in 2014, and
   her savings were opened in 2015. If nothing comes back again, as when the company stops writing to a
   bad address, the note stays `no clock until mail comes back`. Should a long wait be flagged?
6. **A joint owner's death can list an item at once.** Ann and Bo share North savings from 2015-01-01.
   Only Ann has had a letter, on 2026-06-01. Bo's death on 2026-08-14 makes it `handover` the next day,
   and neither he nor his estate was ever written to. Should a death start a wait?
7. **An address that's imported again voids a letter.** In 4, put an unchanged `address_on_file` on
   2026-07-01 in place of the contact, and the paycheck is `needs_letter` again. With a monthly import, a
   60-day notice would never end.
8. **One far date stops the whole report.** A `payable` of 9999-12-31, which ledgers often use for "no
   maturity", makes `list` refuse the book. It names the item. Should that item just be `active`?

## 2027-01-08, second review, at 0a0f089
**Three bugs,** two in the library and a small one in the command. None gives a wrong status, date or
amount for a sound book. Everything was run with example/policy.json, as of 2026-08-15.

### What was tried
This review looked where the first didn't, and didn't repeat its model of the rules.
- **The library,** from another program: books that the command would refuse, many calls on one book, a
  copied book, and a policy written to JSON and read back.
- **Output.** `list --csv` and `letters --csv` for 49,000 items with hostile names, read back by another
  CSV reader. No row or name was lost, `letters` was in order, and no owner in `list` began with = or @.
- **Files.** Each example file cut at every byte, the program's output fed back in, links, odd folder
  names, repeated and blank headings, no-break spaces, and other separators in `joint`. Nothing panicked.
- **Policies.** A cutoff on or just after the report day, a notice of 0 days, and a window of two years.
- **Size.** One owner with 200,000 items and 1.2 million letters, moves, returns and the like took 2 s.
  One item with 20,000 owners took 9 s with 400,000 mailings that name it, and 14 s with 20,000
  handovers. One item with 1,000 owners pads a table of 200,000 rows from 24 MB to 2.2 GB. Those three
  books are too unlikely to count as bugs.

### Bugs, worst first
1. **The library accepts an item whose sole owner has an empty name, and takes all such items for one
   person's.**
   - Input: `add_item` for A and B, each 900.00 of savings from 2015-01-01, with `owner: ""` and no
     `joint`. Then, under `""`, a South `address_on_file` on 2015-01-01, and a `returned_mail` about A on
     2016-01-01.
   - Right answer: `add_item` fails with `empty_name`. README.md calls an empty name a mistake in the
     book, and the ticket on joint items adds "counting the first owner's". The command refuses a blank
     owner, and so does the library once the item has a joint owner. Rule 10 in NOTES.md could be read as
     keeping the library's old answer, but then the command and the library differ.
   - What it did: it accepted both. Before the events, `letters_of` gave a letter to `""` about each, under
     North. After them, both were `handover` to South. An empty item id is accepted too.
2. **Explaining the items of a report takes minutes through the library.**
   - Input: 100,000 savings items, each with its own owner and five mailings. Call `explain` for 2,000
     of them, as a caller would to keep an audit trail for what it hands over.
   - Right answer: the same 10,000 findings, in seconds. Filling and reviewing that whole book takes
     0.5 s, each item has only five events, and the tickets say that large books must stay fast.
   - What it did: it took 196 s. Each call takes 0.1 s, and twice that in a book twice the size, so all
     100,000 would take nearly three hours. The library has no other way to get findings.
3. **Two ignored columns with the same heading stop every command.**
   - Input: events.csv headed `date,owner,event,item,amount,jurisdiction,memo,memo`, with the row
     `2026-01-01,ann,contact,,,,a,b`, where Ann has savings from 2015-01-01. items.csv does the same.
   - Right answer: the item is `active`, as it is with the headings `memo, memo`. NOTES.md says that
     columns which README.md doesn't name are ignored.
   - What it did: it exited with 1, and `two columns have the same name, on line 1`. That's loud, and
     easy to work around.

### For the owner to decide
These are new, and are numbered on from the first review's. Each follows a written rule, or breaks none.

9. **A comma in `joint` loses the joint owners, without a word.** Ann shares 900.00 of savings from
   2015-01-01 with Bo and Cy. Ann and Bo have South addresses from then, and her mail came back on
   2016-01-01. Bo paid into savings of his own on 2026-08-01, and Cy has an item too. With `bo; cy` the
   shared item is `active`. With `"bo, cy"` it's `handover`, with `no letter: no working address`, since
   that is one unknown person, who has no address. A line break between the names, or a no-break space
   before `bo`, does the same. Should a joint owner who appears nowhere else in the book be flagged?
10. **One slip is enough to hand over small savings.** This adds to 1, and needs no second return. Give
    Dee 49.99 there, and leave out the return of 2026. The item is `handover`, with `no letter: small
    balance`, though seven yearly mailings have reached her since the slip. Without the slip it's `active`.
    NOTES.md's open question says that she "is then owed a letter", and she never is.
11. **A death can hand over a living owner's savings the next day, with no letter to anyone.** This is
    worse than 6. Ann and Bo share 900.00 of savings from 2015-01-01. Only Ann has an address, in South,
    and no mail has come back, so it's `active` with no clock. She dies on 2026-08-14, and it's `handover`,
    dormant since 2018-01-01 and overdue. Her sole savings would have waited 24 months. Should Bo be
    written to at her address, or the clock start at her death?
12. **An owner who is in touch can still lose her letter.** Dee's mail came back in 2016, ten years ago,
    and she has had no mailing since. She paid into her savings on 2026-08-01. Her South paycheck of
    2025-06-02 is `handover`, with `no letter: no working address`. Should recent contact be flagged?
13. **Ditto marks in an ignored column swallow rows.** If the `memo` of two rows in events.csv is a lone
    `"`, everything between them is one cell, which is valid CSV. When Ann's `contact` was the second
    row, it was dropped, and her savings were `handover`. Should a cell that spans lines be flagged?
14. **`--csv` writes no byte-order mark.** The CSV library's page says that Excel then shows letters such
    as the é of José wrongly, which would reach the names on final letters. This wasn't tried in Excel.
