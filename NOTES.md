# Notes

## Open questions
SPEC.md is a brief, so these were decided here, mostly after common practice in the United States.

- **Should any contact refresh an uncashed check?** Here only interest that names the check does,
  or a supplier who calls every week would never hear of it. So an answer to a final letter about a
  check has to be recorded with that check's id.
- **May a company deduct fees?** Not here. A fee would be a cent that's neither held, returned nor
  assigned, so there's no event for one.
- **Does every item need a final letter?** Here it does, even with no address to send it to, unless
  the policy says that its jurisdiction waives the letter.
- **Does a final letter go stale?** Not here. One that counted for a report that the company missed
  still counts for the next.
- **Should a recorded handover be refused if it was never listed?** Here it's taken as a fact, since
  it may have been made under older rules. It only can't be for more than was held.

## Rules that must always hold
1. The company's own mailings and automatic postings never restart a clock.
2. Nothing is listed for handover until its required notice period has run.
3. Every cent is held, returned to its owner or assigned to exactly one jurisdiction.
4. Nothing is listed for handover until its owner has shown no interest in it for a whole dormancy
   period.
5. Money goes to the jurisdiction of its owner's last known address. It goes to the company's home
   only if that address is there, is foreign or was never known.

## Other rules
- One day's events happen in the order given. Items and events after the as-of day are left out.
- Opening an item isn't interest in the owner's others. Record a contact or a deposit for that.
- A period that starts on a day which its last month lacks ends on that month's last day.
- If two deaths are recorded for an owner, the earlier one counts.
- Returned mail is about the owner, whichever item it names. It starts no clock if it came back
  before the item was opened, or on a day when the owner refreshed the item.
- An owner is unreachable if they have no address, or mail came back after the day of their latest.
  Only a new address mends that.
- Every address event counts as a new address, even if it's in the same jurisdiction as the last.
- A final letter counts if it went out once the window had opened, after the day of the owner's last
  interest in the item, and not before their latest address, even earlier on the same day. The
  first such letter starts the notice period, even if it comes back, and even if it could have been
  waived.
- `waived_below` is compared with each item's balance, and not with its owner's total.
- A report is still the next one on the day that it's due. An item that missed its report keeps that
  date, is marked overdue, and is listed as soon as its notice has run.
- Money that's posted to an item after its handover is held again, under the same clock and letter.
- An exempt item stays with the company, and doesn't go to its home jurisdiction.
- Nothing is reported for a book with an unknown name, a cell that its event doesn't use, an
  overdrawn item, a held item with neither a period nor an exemption, or a deadline outside the years
  0 to 9999.
