# Notes

## Open questions
None.

## Rules that must always hold
The claims in src/ cite these rules by their names.
1. **Company actions.** The company's own mailings and automatic postings never restart a clock. That
   includes a mailing which shows a return to be a slip.
2. **Notice.** Nothing is listed for handover until its required notice period has run. On a joint
   item, each survivor's own notice has to have run, or be waived. A letter that went out before the
   item's last handover, under any owner's name, is no notice.
3. **Money.** Every cent is held, returned to its owner or assigned to exactly one jurisdiction.
4. **Dormancy.** Nothing is listed for handover until all of its owners have shown no interest in it
   for a whole dormancy period.
5. **Jurisdiction.** Money goes to the jurisdiction of its owner's last known address. It goes to the
   company's home only if that address is there, is foreign or was never known. A joint item is never
   split. It follows the first owner with an address, taking the survivors in the order named, then the
   others.
6. **Unreachable owners.** No letter is waived, and no note says `no working address`, because of a slip,
   or because of mail that came back within 30 days after the owner's latest address.
7. **Returned mail.** No returned-mail clock starts until each owner who has an address has had mail
   come back, or has died. No clock waits for mail from an owner who has no address.
8. **The mailing list.** An item is `needs_letter` just when `letters` has a row for it.
9. **No lost lines.** Every line after the headings that has a filled cell gives one item or event, or
   the book is refused.

## Other rules
- One day's events happen in the order given. Items and events after the as-of day are left out.
- Opening an item isn't interest in the owner's others. Record a contact or a deposit for that.
- A period that starts on a day which its last month lacks ends on that month's last day.
- If two deaths are recorded for an owner, the earlier one counts.
- An address change after a death still redirects the money.
- A warning of activity after a death stays even if the estate gets in touch afterwards.
- Returned mail is about the owner, whichever item it names. It starts no clock if it came back on a
  day when any owner refreshed the item.
- An owner's first address stops a returned-mail clock that was running on silence, even if the item
  was already listed. Mail that came back before that address can still start it.
- A mailing shows a slip even after its owner's death.
- One survivor's letter holds up a joint item for its notice period, even if the balance is small.
- An `address_change` is also interest in its owner's deposits and credits, so on those it voids every
  owner's letters. On a check it voids only that owner's, as an `address_on_file` does on any item.
- A letter to an owner who isn't a survivor is accepted, and counts for nobody.
- Survivors are those of the as-of day. So a death can move a joint item to another jurisdiction, or
  end its wait for that owner's letter, and have it listed at once.
- The estate of an owner who has died still refreshes a joint item, even while another owner lives.
- A letter doesn't go stale with age alone. One that counted for a report that the company missed still
  counts for the next.
- `waived_below` is compared with each item's balance, and not with its owner's total.
- A report is still the next one on the day that it's due. An item that missed its report keeps that
  date, is marked overdue, and is listed as soon as its notice has run.
- A recorded handover is taken as a fact, even if it was never listed. It only can't be for more than
  was held.
- Money that's posted to an empty item gets no dormancy period of its own.
- A company can't deduct fees, so there's no event for one.
- An exempt item stays with the company, and doesn't go to its home jurisdiction.
- Names have to match exactly, so Ann and ann are two owners. Columns that README.md neither names nor
  refuses are ignored, and so is a period or an exemption for a property type that the policy doesn't
  list.
- The spaces that are dropped around a heading are plain spaces and tabs, so `joint` with a no-break
  space is refused. A form feed beside a required heading is only refused if the file has a row. Empty
  headings may repeat, and so may ignored ones that differ in their spaces.
- An id or a name is blank if it has only spaces of any kind, such as tabs, no-break or zero-width ones.
- A line break in a cell is an LF or a CR, even in a row that's otherwise blank.
- Only the `joint` cell is split at `;`. An `owner` cell of `ann;bo` is one owner with that name.
- `--csv` only marks cells that could run as formulas, and leaves an id such as 007 as it is. It
  writes joint owners as `ann;bo` with no quotes, unless a name or another cell of that row needs them.
- Nothing is reported for a book with an unknown name, or a cell that its event doesn't use.
- `list`, `letters` and `totals` also refuse a book that, on the as-of day, has an item that was ever
  overdrawn, a held item with neither a period nor an exemption, or a deadline outside the years 0 to
  9999, as a `payable` of 9999-12-31 gives. `explain` still answers.
- The folder may be a link, but a file in it can't be a link that leads outside it.
