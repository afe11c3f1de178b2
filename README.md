# Unclaimed Property Clocks

Companies often hold money that its owners have forgotten, such as an uncashed paycheck, a savings
account or a store credit. A company can't keep that money for ever. Once its owner has shown no
interest in it for long enough, it's *dormant*. The company then has to send the owner a *final letter*,
and wait for a *notice period*. If no answer comes, it lists the money in a yearly report to a government,
called a *jurisdiction*, and pays it over. That payment is a *handover*.

This is a library, with a small command, for the controller who keeps track of all that. You give it a
*book*, which is the rules of each jurisdiction, the *items* of money that you hold, and the *events* that
have happened to them and their owners. It tells you which items are still active, who needs a final
letter, and what must be handed over in the next report, and to whom. No real law is built in, and the
jurisdictions in the example are made up.

## Running it
Run `stet build` in this folder, which writes the command to tmp/main. The command reads a book from a
folder of three files, and changes nothing. Its main job is `list`, which shows where each item stands
on the day that you name, with the most urgent first. This lists the book in example/:

```console
$ tmp/main list example --as-of 2026-08-15
status        item   owner     held  jurisdiction  dormant     report      note
handover      PAY-1  ann     812.40  North         2026-03-14  2026-10-31  notice ended 2026-07-31
needs_letter  VEN-1  corex  4100.00  North         2026-05-02  2026-10-31  write by 2026-09-01
in_notice     SAV-3  bo      900.00  North         2026-03-09  2026-10-31  notice ends 2026-09-18 (activity after death)
active        SAV-1  ann    2650.00  North         2028-11-20  2029-10-31  write from 2029-05-04
active        SAV-2  ann     301.12  North         2028-11-20  2029-10-31  write from 2029-05-04
active        SAV-4  dee    6200.00  South         2026-09-18  2027-03-01  no letter: no working address
active        PAY-2  dee      18.75  South         2026-08-29  2027-03-01  no letter: small balance
exempt        CRE-1  dee      45.00  South
closed        VEN-2  corex     0.00
closed        PAY-3  eli       0.00
```

The first row says that Ann's paycheck became dormant on 14 March, and that her notice period ended on
31 July. So it belongs in the report that's due to North on 31 October. The second says that Corex
has to be sent its final letter by 1 September, to leave a whole notice period before that report.

Each report has a *cutoff*, the last day on which an item can go dormant and still be in it. A
jurisdiction may also *waive* the letter, as South does for a small balance. These are the statuses:

| Status | Meaning |
|-|-|
| `handover` | It belongs in the next report: it's dormant, made the cutoff, and its notice has run or is waived |
| `needs_letter` | Its final letter can go out now |
| `in_notice` | Its owner still has time to answer that letter |
| `waiting` | It's dormant or has had its notice, but it's too soon for the next step |
| `active` | It isn't dormant, and there's nothing to do |
| `exempt` | Its jurisdiction never takes this type of property |
| `closed` | Nothing is held |

There are three more commands. `letters` says whom to write to:

```console
$ tmp/main letters example --as-of 2026-08-15
owner  item      held  jurisdiction  write_by    note
corex  VEN-1  4100.00  North         2026-09-01
```

`totals` says where all the money is:

```console
$ tmp/main totals example --as-of 2026-08-15
money         jurisdiction    amount
kept                        14214.87
returned                      315.00
to_hand_over  North           812.40
handed_over   North           640.00
total                       15982.27
```

`explain` says which events *refreshed* an item. Those are the ones that showed its owner's interest in
it, and so restarted its *clock*, the count toward dormancy:

```console
$ tmp/main explain example SAV-3 --as-of 2026-08-15
date        event            item   refreshes
2018-02-20  address_on_file         no: it didn't come from the owner
2023-12-05  contact                 yes
2024-03-09  death                   no: it didn't come from the owner
2024-04-01  withdrawal       SAV-3  no: the owner had died
2026-07-20  final_letter     SAV-3  no: the company did it
```

Add `--csv` to any of them to print it for a spreadsheet. The exit code is 1 for a mistake in the book,
2 for a wrong option or a file that can't be read, and 3 if output was lost.

## Calling the library
The library reads no files, and doesn't look up today's date. You fill a `Book`, and pass it with a date
to `review`, which returns an entry for each item. To try it, run these commands in an empty folder, with
the path of this folder in place of DIR. `acme` is a scope of your choice.

```sh
stet new . tool empty
stet add DIR acme/unclaimed
cp DIR/example/policy.json src/
```

Then put this in src/main.stet:

```stet
import acme/unclaimed { Book, Event, Item, Policy, review }
import json
import time { Date }

const policy_json: Str = embed "policy.json"

fn date(text: Str) -> Date { Date.read(text) else panic("each date here is valid") }

fn main() {
  var book = Book.new(json.decode_strict<Policy>(policy_json))
  book.add_item(Item {
    id: "P1",
    owner: "ann",
    property_type: "payroll",
    amount: 812.40,
    opened_on: date("2025-03-14"),
    payable_on: date("2025-03-14"),
  })

  book.add_event(Event { date: date("2026-06-01"), owner: "ann", action: :final_letter("P1") })
  for entry in review(book, date("2026-08-15")).filter(each => each.status is :handover) {
    Console.print("Hand {entry.item.id} over to {entry.jurisdiction}: {entry.balance.held}")
  }
}
```

`stet run` then prints:

```text
Hand P1 over to North: 812.40
```

## What you can rely on
These are proved of the library, for every book that it reviews:
- The company's own mailings and automatic postings never restart a clock.
- Nothing is listed for handover until it's dormant, and its notice period has run or is waived.
- Every cent is held, returned to its owner or assigned to exactly one jurisdiction.
- Each item's jurisdiction, dates and status are just what the rules below give.

Reading the files, printing the answers and speed are only tested. So is that a sound book isn't
refused. The [last section](#whats-proved-and-whats-tested) has the exact promises and where they stop.

The rest of this page gives the details, by subject. NOTES.md has the rules that must always hold, and
some finer points.

## The files
**policy.json** names the company's `home` jurisdiction, and says whether each property type is a
`check`, a `deposit` or a `credit`. Each jurisdiction has these settings:
- `cutoff` and `report_due` are days of the year. Its yearly report takes what was dormant by the cutoff.
- `dormancy` gives a period for each property type, as described under [Dormancy](#dormancy).
- `notice` gives the rules for final letters, as described under [Notice](#notice).
- `exempt` is an optional list of the types that it never takes.

**items.csv** has the columns `item,owner,type,amount,opened,payable`. `payable` is the day when the owner
could first ask for the money, and is `opened` if it's left blank. The file may also have a column
`joint`, which names an item's other owners, as in `bo; cy`. A name that's empty, or repeated on one
item, is a mistake in the book.

**events.csv** has the columns `date,owner,event,item,amount,jurisdiction`. Its rows may be in any order
of dates.

| Event | Cells | Shows interest |
|-|-|-|
| `contact` | item, if it's about one | yes, through the day of the owner's death |
| `deposit`, `withdrawal` (or a cashed check) | item, amount | the same |
| `address_change`, from the owner | jurisdiction, or `foreign` | the same |
| `estate_contact` | item, if it's about one | yes |
| `address_on_file`, from anywhere else | jurisdiction, or `foreign` | no |
| `mailing`, `returned_mail` | item, if it's about one | no |
| `final_letter` | item | no |
| `automatic_credit`, `automatic_payment` (to the owner) | item, amount | no |
| `handover` | item, amount, jurisdiction | no |
| `death` | | no |

Mind these limits:
- A row is one line. A line break in any cell of items.csv or events.csv, even a heading or an ignored
  one, is a mistake in the book. A lone `"`, such as a ditto mark, opens a quoted cell, so write `""""`.
- No two columns may have the same heading, even ignored ones.
- A heading in items.csv that contains `joint` in any letter case, such as `Joint` or `joint_owners`, is
  a mistake in the book unless it's exactly `joint`, apart from spaces around it. That holds even beside
  a proper `joint` column.
- Only `;` separates joint owners. `bo, cy` or a misspelled name is taken for one more person, with no
  address.
- A repeated row in events.csv counts twice, since two equal postings on a day can be real.
- A spreadsheet should import ids as text, or it may drop the zeros of 007, or round a long number.

## Interest
Interest in a deposit refreshes all of the owner's deposits, and interest in a credit all of their
credits. It doesn't cross from one kind of item to another, so cashing a paycheck doesn't refresh its
owner's savings. Interest that names no item refreshes both deposits and credits. A check is refreshed
only if it's named, so an answer to a letter about a check has to name that check.

## Dormancy
An item is dormant once its clock has run for the `months` that its jurisdiction gives its type. The
clock runs from the owner's last interest in the item, and never starts before the item is payable.

With `"trigger": "returned_mail"`, the clock waits for the first mail that comes back after the owner's
last interest. But while the owner has no address on record, it runs on silence alone. A foreign address
is an address. Mail that came back before an item was opened starts no clock for it.

## Deaths
With `months_after_death`, a death starts a second clock, and whichever runs out first decides.

If an event would have refreshed an item, had it not come after the owner's death, that item's note
ends with `(activity after death)`, unless it's exempt, closed or was opened on a later day. No status or
date changes. A death that was recorded by mistake is mended by removing its row.

## Notice
Every item needs a final letter, even with no address to send it to, unless its jurisdiction waives the
letter. The optional `waived_below` waives it for a balance under that amount, and
`waived_if_unreachable` for an owner who is [unreachable](#unreachable-owners-and-slips).

The window for a final letter opens `window_days` before the report is due, and `days` have to pass
after the letter. A letter counts if it went out once the window had opened, after the day of any
owner's last interest in the item, and not before its addressee's latest address, even earlier on the
same day. The first such letter starts that owner's notice period, even if it comes back, and even if
it could have been waived.

A handover uses up the final letters about its item that came before it, even earlier on the same
day, and even if it's for only part of the balance. What the item holds afterwards needs a new letter
and a whole notice period, unless a waiver applies. Its clock and report date stay as they are.

The command `letters` has a row for each owner who's still owed a letter about a `needs_letter` item,
with the columns `owner,item,held,jurisdiction,write_by,note`. `held` is the whole balance, and `write_by`
is the report date less the notice period, even if that's past. The note is `no working address` or empty.
Rows go by owner, in the order of character codes, and then in the items' order.

## Unreachable owners and slips
An owner is unreachable if they have no address, or if mail came back more than 30 days after their
latest address was recorded, and wasn't a slip. Day 30 doesn't count, and day 31 does. An earlier return
still starts a returned-mail clock. A call or a deposit doesn't make an owner reachable again. Only a new
address does, or a mailing that shows their returns to be slips.

A return is a postal *slip* once the same owner has a `mailing` on a later day, none of their mail came
back on that day or in the 30 after it, and the as-of day is past those 30. So a mailing on 2 November
that hasn't come back by 2 December forgives all of that owner's earlier returns, from 3 December. It
doesn't matter which items they name, but a `final_letter` shows no slip. An owner with an address is
then reachable again, and owed any letter that was waived for that reason. Letters that they've had
still stand. **A slip still starts a returned-mail clock,** since the company's own mailings never
move one. So savings can go dormant on a slip, and be handed over with no letter if a waiver applies.

A slip takes an item off the handover list if it was there only because its owner was unreachable. A
mailing with no return on record is taken to have arrived, so record every return, and not just an
owner's first.

## Jurisdiction
Money goes to the jurisdiction of the owner's last known address, even if mail to it has come back.
If the address is foreign or unknown, it goes to the company's home.

Each address row counts as a new address, even within one jurisdiction. It voids that owner's earlier
letters and starts the 30 days for returned mail again, so don't import an unchanged one again.

## Joint items
An event about a joint item may be under any of its owners. Addresses, mailings, returns and deaths
stay personal. The item's *survivors* are its owners with no death so far, or if all have died, whoever
died last, which may be several on one day.

- **Interest.** Each owner's events refresh the item, or mark it for activity after death, as if it
  were theirs alone. So Bo's deposit in savings that he shares with Ann refreshes all his deposits, but
  none that she holds without him.
- **Clock.** The item's last interest is the latest from any owner. A returned-mail clock waits for
  every owner who has an address. The wait for a survivor ends at their first return since that interest.
  For anyone else it ends at their death, or at such a return if that's earlier. The clock starts once
  every wait has ended, and never before the last interest or the day that the item is payable. If no
  owner has an address, it runs on silence. The period after a death runs from the last, once all have
  died.
- **Jurisdiction.** The whole item follows the first owner who has an address, taking the survivors in
  the order named, and then the others. If that address is foreign, or nobody has one, it goes home.
- **Notice.** Each survivor is owed a final letter under their own name. Any owner's interest in the
  item, or a handover of it under any name, voids everyone's earlier letters. A new address voids only
  that owner's. A small balance waives every letter, and being unreachable only that owner's.
- **Status.** While any letter is owed, the item is as it would be with none sent, and its note says
  `(no working address)` only if someone who's still owed one is unreachable. Once none is owed, its
  notice ends when the last survivor's does.

`list` gives a joint item one row, with its owners as `ann;bo`, and `totals` counts it once. `explain`
gives all its owners' events, with a column `owner`.

## More about the library
unclaimed.stet lists all that the library offers. `explain` takes a `Book` too, `totals_of` adds up a
review, and `letters_of` gives its mailing list.

An item's `joint` lists its other owners. `add_item` refuses an item whose id, or any of whose owners'
names, is empty or only spaces, and leaves the book as it was.

An entry's `notices` has each survivor's own notice, and its `is_reachable` is true if they all have a
working address. Its `has_activity_after_death` is true just when `list` would give it that note.

A book is held in memory. Listing 2 million items with 8 million events took 12 s and 4.4 GB. A
million joint items that all share one owner, with 6.5 million events, took 10 s and 3.7 GB. A call of
`explain` reads only the events of its item's owners, so explaining all of 100,000 items, with five
events each, takes under a second. Speed is only tested.

## What's proved, and what's tested
These are proved of every review that succeeds, for any policy, book and day, in terms of the book's own
events:
- **Company actions.** Adding or removing mailings, final letters and automatic postings changes no
  item's dormancy clock or report date, as long as the item holds money both with and without them.
- **Notice.** An item is listed for handover only if each survivor has had a final letter about it,
  under their own name, that's at least the notice period old. A sole owner counts as a survivor, even
  if dead. The letter went out once the window had opened, and after every owner's last interest in the
  item. Since then, no address has been recorded for that survivor, and none of the item handed over.
  The only exceptions are the policy's waivers, for a small balance or an unreachable survivor.
- **Who is unreachable.** A survivor is unreachable just when they have no address, or their mail came
  back more than 30 days after their latest address was recorded, and that return wasn't a slip. So an
  owner with an address is reachable if a mailing to them is more than 30 days old, and nothing has come
  back on or since its day. No return is forgiven for an owner with no `mailing`.
- **Dormancy.** An item is listed only if a whole dormancy period has passed since it became payable,
  and since any of its owners last refreshed it. The period after a death is used only if all its owners
  have been dead for that long. Having such a period in the policy never makes an item dormant later.
- **Returned mail.** No returned-mail clock starts until each of the item's owners who has an address
  has died, or has had mail come back since the item was opened.
- **Jurisdiction.** An item is under the jurisdiction of its owner's last known address, or the
  company's home if that's foreign or unknown. Of two addresses on one day, the one given last counts.
  A joint item follows the rule under "Joint items", so a dead owner's address never wins over a living
  owner's.
- **Money.** There's one entry for each item opened so far. In each entry, and in the totals, what's
  held, returned and handed over adds up to what came in. The amounts returned, and handed over to each
  jurisdiction, are just what the events say. A jurisdiction is due just what's listed for it.
- **Dates and statuses.** Each entry's clock, report date, notice dates and status are exactly what the
  rules give. So everything that those rules make due is listed, and so is every letter that can go
  out. No clock waits for returned mail from an owner who has no address.
- **The mailing list.** An item is `needs_letter` just when the list has a row for it. There are rows
  for the survivors who are still owed a letter about such an item, and for nobody else. They're in order
  of owner, and each has the right balance, jurisdiction and date, and says whether its owner is reachable.
- **Activity after death.** An entry is marked just when an event since its item was opened would have
  refreshed it, had that event's owner been alive. An exempt or closed entry is never marked.

It's proved that no book holds an item with a blank id or owner's name, and that a refused item or
event leaves its book as it was.

It's also proved that `explain` gives all of an item's owners' events so far, in order. It marks one as
refreshing just when a review takes it for interest in the item, and the item was open by that day.

The claims are in src/, on or beside the `review`, `totals_of`, `letters_of` and `explain` that
unclaimed.stet passes each call to. Their terms are mostly defined in src/promises.stet, src/history.stet
and src/clock_terms.stet, and their lemmas are in src/proofs/.

This is where the proofs stop:
- They begin with a `Book`, and end with entries, totals, letters and findings. Reading the files and
  printing are only tested, by examples and with drawn and damaged files. That includes that no filled
  line or column of joint owners is lost, the printed notes, the sum in the `total` row, and the reason
  that `explain` gives when an event doesn't refresh an item.
- That the mailing list has no row twice, and keeps one owner's rows in the items' order, is only tested.
- Notice and dormancy are proved of an item, and not of each cent in it. Money that was posted
  yesterday can be listed today, on a letter that's years old, if no handover has used that letter up.
  Nor do the proofs protect an owner who is wrongly recorded as dead or unreachable.
- Not all forgotten money becomes due. An item with a returned-mail clock can stay `active` for good, if
  its owner has an address and no mail comes back.
- A slip is forgiven only in deciding who is unreachable, and can still make an item dormant. If mail
  comes back again years later, that item can be listed at once, with its letter waived.
- They don't say when a book or a review is refused. That a sound book gets its review is only tested,
  on random books and policies, where every field of every entry is compared with a slow model's. The
  refusals are tested by examples.
- Overflow and lookups are checked at run time.
