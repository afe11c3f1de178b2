# Notes

## Open questions
SPEC.md is a brief, so these were decided here, mostly after common practice in the United States.

- **Should any contact refresh an uncashed check?** Here only interest that names the check does,
  or a supplier who calls every week would never hear of it. So an answer to a final letter about a
  check has to be recorded with that check's id.
- **May a company deduct fees?** Not here. A fee would be a cent that's neither held, returned nor
  assigned, so there's no event for one.
- **Does every item need a final letter?** Here it does, even with no address to send it to, unless
  the policy says that its jurisdiction waives the letter.
- **Does a final letter go stale?** Not here. One that counted for a report that the company missed
  still counts for the next.
- **Should a recorded handover be refused if it was never listed?** Here it's taken as a fact, since
  it may have been made under older rules. It only can't be for more than was held.

## Rules that must always hold
1. The company's own mailings and automatic postings never restart a clock.
2. Nothing is listed for handover until its required notice period has run.
3. Every cent is held, returned to its owner or assigned to exactly one jurisdiction.
4. Nothing is listed for handover until its owner has shown no interest in it for a whole dormancy
   period.
5. Money goes to the jurisdiction of its owner's last known address. It goes to the company's home
   only if that address is there, is foreign or was never known.
