# Unclaimed Property Clocks

A library, with a small command, that follows uncashed checks, deposits and credits through silence
and returned mail. It lists what's active, what needs a final letter, and what must be handed over
in the next report, and to whom.

## Running it
`stet build` writes the command to tmp/main. It reads a folder of three files, and changes nothing.

    $ tmp/main list example --as-of 2026-08-15
    status        item   owner     held  jurisdiction  dormant     report      note
    handover      PAY-1  ann     812.40  North         2026-03-14  2026-10-31  notice ended 2026-07-31
    needs_letter  VEN-1  corex  4100.00  North         2026-05-02  2026-10-31  write by 2026-09-01
    in_notice     SAV-3  bo      900.00  North         2026-03-09  2026-10-31  notice ends 2026-09-18 (activity after death)
    ...
    $ tmp/main letters example --as-of 2026-08-15         # whom to write to
    $ tmp/main totals example --as-of 2026-08-15          # where all the money is
    $ tmp/main explain example SAV-3 --as-of 2026-08-15   # which events refreshed an item

`--csv` prints any of them for a spreadsheet. The exit code is 1 for a mistake in the book, 2 for a
wrong option or a file that can't be read, and 3 if output was lost.

| Status | Meaning |
|-|-|
| `handover` | It belongs in the next report: it's dormant, made the cutoff, and its notice has run or is waived |
| `needs_letter` | Its final letter can go out now |
| `in_notice` | Its owner still has time to answer that letter |
| `waiting` | It's dormant or has had its notice, but it's too soon for the next step |
| `active` | It isn't dormant, and there's nothing to do |
| `exempt` | Its jurisdiction never takes this type of property |
| `closed` | Nothing is held |

`letters` has a row for each owner who's still owed a letter about a `needs_letter` item, with the
columns `owner,item,held,jurisdiction,write_by,note`. `held` is the whole balance, and `write_by` is the
report date less the notice period, even if that's past. The note is `no working address` or empty.
Rows go by owner, in the order of character codes, and then in the items' order.

## The files
The jurisdictions in example/ are made up. No real law is built in.

**policy.json** names the company's `home` jurisdiction, and says whether each property type is a
`check`, a `deposit` or a `credit`. Each jurisdiction has:
- `cutoff` and `report_due`. Its yearly report takes what was dormant by the cutoff.
- `notice`. A final letter may go out `window_days` before the report is due, and `days` have to
  pass after it. `waived_below` and `waived_if_unreachable` are optional.
- `dormancy`, in `months` for each property type. With `"trigger": "returned_mail"`, the clock waits
  for the first mail that comes back after the owner's last interest. But while the owner has no
  address on record, it runs on silence alone. A foreign address is an address. With
  `months_after_death`, a death starts a second clock, and whichever runs out first decides.
- `exempt`, an optional list of the types that it never takes.

**items.csv** has `item,owner,type,amount,opened,payable`. No clock starts before `payable`, which
is `opened` if it's left blank. It may also have a column `joint`, which names an item's other owners,
as in `bo; cy`. A name that's empty, or repeated on one item, is a mistake in the book.

**events.csv** has `date,owner,event,item,amount,jurisdiction`, in any order of dates.

| Event | Cells | Shows interest |
|-|-|-|
| `contact` | item, if it's about one | yes, through the day of the owner's death |
| `deposit`, `withdrawal` (or a cashed check) | item, amount | the same |
| `address_change`, from the owner | jurisdiction, or `foreign` | the same |
| `estate_contact` | item, if it's about one | yes |
| `address_on_file`, from anywhere else | jurisdiction, or `foreign` | no |
| `mailing`, `returned_mail` | item, if it's about one | no |
| `final_letter` | item | no |
| `automatic_credit`, `automatic_payment` (to the owner) | item, amount | no |
| `handover` | item, amount, jurisdiction | no |
| `death` | | no |

Interest in a deposit refreshes all of the owner's deposits, and interest in a credit all of their
credits. Interest that names no item refreshes both. A check is refreshed only if it's named.

If an event would have refreshed an item, had it not come after the owner's death, that item's note
ends with `(activity after death)`, unless it's exempt or closed. No status or date changes. A death
that was recorded by mistake is mended by removing its row.

An owner is unreachable if they have no address, or if mail came back more than 30 days after their
latest address was recorded, and wasn't a slip. Day 30 doesn't count, and day 31 does. An earlier return
still starts a returned-mail clock.

A return is a postal *slip* once the same owner has a `mailing` on a later day, none of their mail came
back on that day or in the 30 after it, and the as-of day is past those 30. So a mailing on 2 November
that hasn't come back by 2 December forgives all of that owner's earlier returns, from 3 December. It
doesn't matter which items they name, but a `final_letter` shows no slip. An owner with an address is
then reachable again, and owed any letter that was waived for that reason. Letters that they've had
still stand. **A slip still starts a returned-mail clock,** since the company's own mailings never
move one. So savings can go dormant on a slip, and be handed over with no letter if a waiver applies.

A handover uses up the final letters about its item that came before it, even earlier on the same
day, and even if it's for only part of the balance. What the item holds afterwards needs a new letter
and a whole notice period, unless a waiver applies. Its clock and report date stay as they are.

Money goes to the jurisdiction of the owner's last known address, even if mail to it has come back.
If the address is foreign or unknown, it goes to the company's home.

Mind these limits:
- A row is one line. A line break in any cell of items.csv or events.csv, even a heading or an ignored
  one, is a mistake in the book. A lone `"`, such as a ditto mark, opens a quoted cell, so write `""""`.
- No two columns may have the same heading, even ignored ones.
- A heading in items.csv that contains `joint` in any letter case, such as `Joint` or `joint_owners`, is
  a mistake in the book unless it's exactly `joint`, apart from spaces around it. That holds even beside
  a proper `joint` column.
- Only `;` separates joint owners. `bo, cy` or a misspelled name is taken for one more person, with no
  address.
- Each address row counts as a new address, so don't import an unchanged one again.
- A repeated row in events.csv counts twice.
- A mailing with no return on record is taken to have arrived, so record every return, and not just
  an owner's first.
- An answer to a letter about a check has to name that check.
- Mail that came back before an item was opened starts no clock for it.
- A spreadsheet should import ids as text, or it may drop the zeros of 007, or round a long number.

## Joint items
An event about a joint item may be under any of its owners. Addresses, mailings, returns and deaths
stay personal. The item's *survivors* are its owners with no death so far, or if all have died, whoever
died last, which may be several on one day.

- **Interest.** Each owner's events refresh the item, or mark it for activity after death, as if it
  were theirs alone. So Bo's deposit in savings that he shares with Ann refreshes all his deposits, but
  none that she holds without him.
- **Clock.** The item's last interest is the latest from any owner. A returned-mail clock waits for
  every owner who has an address. The wait for a survivor ends at their first return since that interest.
  For anyone else it ends at their death, or at such a return if that's earlier. The clock starts once
  every wait has ended, and never before the last interest or the day that the item is payable. If no
  owner has an address, it runs on silence. The period after a death runs from the last, once all have
  died.
- **Jurisdiction.** The whole item follows the first owner who has an address, taking the survivors in
  the order named, and then the others. If that address is foreign, or nobody has one, it goes home.
- **Notice.** Each survivor is owed a final letter under their own name. Any owner's interest in the
  item, or a handover of it under any name, voids everyone's earlier letters. A new address voids only
  that owner's. A small balance waives every letter, and being unreachable only that owner's.
- **Status.** While any letter is owed, the item is as it would be with none sent, and its note says
  `(no working address)` only if someone who's still owed one is unreachable. Once none is owed, its
  notice ends when the last survivor's does.

`list` gives a joint item one row, with its owners as `ann;bo`, and `totals` counts it once. `explain`
gives all its owners' events, with a column `owner`.

## The library
In your own program, run `stet add DIR acme/unclaimed`, where DIR is this folder and `acme` is a scope
of your choice. The library reads no files and no clock, and unclaimed.stet lists all that it offers.
Fill a `Book`, and pass it to `review` or `explain`. `totals_of` adds up a review, and `letters_of`
gives its mailing list. An item's `joint` lists its other owners. An entry's `notices` has each
survivor's own notice, and its `is_reachable` is true if they all have a working address. Its
`has_activity_after_death` is true just when `list` would give it that note. `add_item` refuses an item
whose id, or any of whose owners' names, is empty or only spaces, and leaves the book as it was.

    import acme/unclaimed { Book, Event, Item, review }

    var book = Book.new(policy)
    book.add_item(Item { id: "P1", owner: "ann", property_type: "payroll", amount: 812.40, opened_on, payable_on })
    book.add_event(Event { date: sent_on, owner: "ann", action: :final_letter("P1") })
    to_report = review(book, today).filter(entry => entry.status is :handover)

## What's proved, and what's tested
Proved of every review that succeeds, for any policy, book and day, in terms of the book's own events:
- **Company actions.** Adding or removing mailings, final letters and automatic postings changes no
  item's dormancy clock or report date, as long as the item holds money both with and without them.
- **Notice.** An item is listed for handover only if each survivor has had a final letter about it,
  under their own name, that's at least the notice period old. A sole owner counts as a survivor, even
  if dead. The letter went out once the window had opened, and after every owner's last interest in the
  item. Since then, no address has been recorded for that survivor, and none of the item handed over.
  The only exceptions are the policy's waivers, for a small balance or an unreachable survivor.
- **Who is unreachable.** A survivor is unreachable just when they have no address, or their mail came
  back more than 30 days after their latest address was recorded, and that return wasn't a slip. So an
  owner with an address is reachable if a mailing to them is more than 30 days old, and nothing has come
  back on or since its day. No return is forgiven for an owner with no `mailing`.
- **Dormancy.** An item is listed only if a whole dormancy period has passed since it became payable,
  and since any of its owners last refreshed it. The period after a death is used only if all its owners
  have been dead for that long. Having such a period in the policy never makes an item dormant later.
- **Returned mail.** No returned-mail clock starts until each of the item's owners who has an address
  has died, or has had mail come back since the item was opened.
- **Jurisdiction.** An item is under the jurisdiction of its owner's last known address, or the
  company's home if that's foreign or unknown. Of two addresses on one day, the one given last counts.
  A joint item follows the rule under "Joint items", so a dead owner's address never wins over a living
  owner's.
- **Money.** There's one entry for each item opened so far. In each entry, and in the totals, what's
  held, returned and handed over adds up to what came in. The amounts returned, and handed over to each
  jurisdiction, are just what the events say. A jurisdiction is due just what's listed for it.
- **Dates and statuses.** Each entry's clock, report date, notice dates and status are exactly what the
  rules give. So everything that those rules make due is listed, and so is every letter that can go
  out. No clock waits for returned mail from an owner who has no address.
- **The mailing list.** An item is `needs_letter` just when the list has a row for it. There are rows
  for the survivors who are still owed a letter about such an item, and for nobody else. They're in order
  of owner, and each has the right balance, jurisdiction and date, and says whether its owner is reachable.
- **Activity after death.** An entry is marked just when an event since its item was opened would have
  refreshed it, had that event's owner been alive. An exempt or closed entry is never marked.

It's proved that no book holds an item with a blank id or owner's name, and that a refused item or
event leaves its book as it was.

It's also proved that `explain` gives all of an item's owners' events so far, in order. It marks one as
refreshing just when a review takes it for interest in the item, and the item was open by that day.

The claims are in src/, on or beside the `review`, `totals_of`, `letters_of` and `explain` that
unclaimed.stet passes each call to. Their terms are mostly defined in src/promises.stet and
src/history.stet, and most of their lemmas are in src/proofs/.

Where the proofs stop:
- They begin with a `Book`, and end with entries, totals, letters and findings. Reading the files and
  printing are only tested, by examples and with drawn and damaged files. That includes that no filled
  line or column of joint owners is lost, the printed notes, the sum in the `total` row, and the reason
  that `explain` gives when an event doesn't refresh an item.
- That the mailing list has no row twice, and keeps one owner's rows in the items' order, is only tested.
- Notice and dormancy are proved of an item, and not of each cent in it. Money that was posted
  yesterday can be listed today, on a letter that's years old, if no handover has used that letter up.
  Nor do the proofs protect an owner who is wrongly recorded as dead or unreachable.
- Not all forgotten money becomes due. An item with a returned-mail clock can stay `active` for good, if
  its owner has an address and no mail comes back.
- A slip is forgiven only in deciding who is unreachable, and can still make an item dormant. If mail
  comes back again years later, that item can be listed at once, with its letter waived.
- They don't say when a book or a review is refused. That a sound book gets its review is only tested,
  on random books and policies, where every field of every entry is compared with a slow model's. The
  refusals are tested by examples.
- Overflow and lookups are checked at run time.

A book is held in memory. Listing 2 million items with 8 million events took 12 s and 4.4 GB. A
million joint items that all share one owner, with 6.5 million events, took 10 s and 3.7 GB. A call of
`explain` reads only the events of its item's owners, so explaining all of 100,000 items, with five
events each, takes under a second. Speed is only tested.
