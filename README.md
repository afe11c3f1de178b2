# Unclaimed Property Clocks

A library, with a small command, that follows uncashed checks, deposits and credits through silence
and returned mail. It lists what's active, what needs a final letter, and what must be handed over
in the next report, and to whom.

## Running it
`stet build` writes the command to tmp/main. It reads a folder of three files, and changes nothing.

    $ tmp/main list example --as-of 2026-08-15
    status        item   owner     held  jurisdiction  dormant     report      note
    handover      PAY-1  ann     812.40  North         2026-03-14  2026-10-31  notice ended 2026-07-31
    needs_letter  VEN-1  corex  4100.00  North         2026-05-02  2026-10-31  write by 2026-09-01
    in_notice     SAV-3  bo      900.00  North         2026-03-09  2026-10-31  notice ends 2026-09-18
    ...
    $ tmp/main totals example --as-of 2026-08-15          # where all the money is
    $ tmp/main explain example SAV-3 --as-of 2026-08-15   # which events refreshed an item

`--csv` prints any of them for a spreadsheet. The exit code is 1 for a mistake in the book, 2 for a
wrong option or a file that can't be read, and 3 if output was lost.

| Status | Meaning |
|-|-|
| `handover` | It belongs in the next report: it's dormant, made the cutoff, and its notice has run or is waived |
| `needs_letter` | Its final letter can go out now |
| `in_notice` | Its owner still has time to answer that letter |
| `waiting` | It's dormant or has had its notice, but it's too soon for the next step |
| `active` | It isn't dormant, and there's nothing to do |
| `exempt` | Its jurisdiction never takes this type of property |
| `closed` | Nothing is held |

## The files
The jurisdictions in example/ are made up. No real law is built in.

**policy.json** names the company's `home` jurisdiction, and says whether each property type is a
`check`, a `deposit` or a `credit`. Each jurisdiction has:
- `cutoff` and `report_due`. Its yearly report takes what was dormant by the cutoff.
- `notice`. A final letter may go out `window_days` before the report is due, and `days` have to
  pass after it. `waived_below` and `waived_if_unreachable` are optional.
- `dormancy`, in `months` for each property type. With `"trigger": "returned_mail"`, the clock waits
  for the first mail that comes back after the owner's last interest. With `months_after_death`, a
  death starts a second clock, and whichever runs out first decides.
- `exempt`, an optional list of the types that it never takes.

**items.csv** has `item,owner,type,amount,opened,payable`. No clock starts before `payable`, which
is `opened` if it's left blank.

**events.csv** has `date,owner,event,item,amount,jurisdiction`, in any order of dates.

| Event | Cells | Shows interest |
|-|-|-|
| `contact` | item, if it's about one | yes, through the day of the owner's death |
| `deposit`, `withdrawal` (or a cashed check) | item, amount | the same |
| `address_change`, from the owner | jurisdiction, or `foreign` | the same |
| `estate_contact` | item, if it's about one | yes |
| `address_on_file`, from anywhere else | jurisdiction, or `foreign` | no |
| `mailing`, `returned_mail` | item, if it's about one | no |
| `final_letter` | item | no |
| `automatic_credit`, `automatic_payment` (to the owner) | item, amount | no |
| `handover` | item, amount, jurisdiction | no |
| `death` | | no |

Interest in a deposit refreshes all of the owner's deposits, and interest in a credit all of their
credits. Interest that names no item refreshes both. A check is refreshed only if it's named.

Money goes to the jurisdiction of the owner's last known address, even if mail to it has come back.
If the address is foreign or unknown, it goes to the company's home.

## The library
The modules directly in src/, apart from main, read no files and no clock. Fill a `Book`, and pass it
to `review` or `explain`. `totals_of` adds up a review. src/command/ is only for the command.

    var book = Book.new(policy)
    book.add_item(Item { id: "P1", owner: "ann", property_type: "payroll", amount: 812.40, opened_on, payable_on })
    book.add_event(Event { date: sent_on, owner: "ann", action: :final_letter("P1") })
    to_report = review(book, today).filter(entry => entry.status is :handover)

## What's proved, and what's tested
Proved, for every call that returns:
- Recording a company mailing, a final letter or an automatic posting changes nothing in the
  owner's record, which is all that a clock knows of events.
- An item is listed for handover only if the book has a final letter for it that's at least the
  notice period old, or the policy waives the letter for its balance or for an owner who was found
  to be unreachable.
- An item is listed only if a whole dormancy period has passed since it became payable, and since
  the last interest in the owner's record. If the owner has died, that may be the shorter period.
- A review has one entry for each item opened so far. What it shows as held, returned and handed
  over adds up to what came in. The totals count each cent once, and a jurisdiction is due just what's
  listed for it.

Only tested, by examples and against a slow model on random books: finding each owner's record, which
other events count as interest and what they refresh, exact dormancy and report dates, which
jurisdiction receives the money, who is unreachable, and that everything due is listed. Reading the
files, printing and `explain` are tested by examples. Overflow and lookups are checked at run time.

A book is held in memory. Listing 2 million items with 8 million events took 15 s and 5.4 GB.
