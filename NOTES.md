# Notes

## Open questions about the spec
- **What does a limit cover?** Taken to be one person's gifts to one election. Each gift names its
  election, and a new limit applies to the gifts already entered too.
- **Whose agreement does a reattribution need?** Taken to be that of the spouse who takes the part.
  Some jurisdictions want both signatures, or set a deadline. Neither is enforced, and an agreement may
  be dated any time before its gift, too.
- **What if a refund was paid, and the donor turns out not to have been over the limit?** The money
  has gone, so the refund stays paid, and the donor may give that much again. After a separation
  it's shown under its gift's record, even if it was sent to the kept record's address.
- **Should a change of name need the treasurer?** It doesn't, though it puts a record's gifts in another
  name and amends the filed reports. The register doesn't keep who made it, and nothing limits how many
  a volunteer makes, though each adds two lasting entries for every reported line.
- **Which details must a donor have?** Taken to be an address, an occupation and an employer, however
  little they give. Missing ones are shown, and block neither a gift nor a report.

## Rules that must always hold
1. The attributed parts of a gift total its amount, to the cent.
2. Whatever a person has given over a limit, under any of their records, has open refund tasks for
   exactly that much. Nobody is refunded twice.
3. Any excess falls on the latest gifts first.
4. No part of a gift moves to a spouse without their recorded agreement.
5. Only the treasurer sets a limit, or approves a merge, a separation or a reattribution.
6. A filed report never changes.
7. A filed report, read with its amendment entries, says what the register says today.
8. A paid refund is final.
9. Each record belongs to one person, whose kept record is the end of its chain of merges.
10. An account has one token that works. Once that's ended, no change is saved under it, even one that
    was already waiting.
11. A payment is accepted only for money that's owed on that part at that moment, and lowers the open
    tasks by exactly its amount.

## Other rules
- Of two gifts on one day, the one entered last is the later. A moved part keeps its gift's date.
  If a merge gives one person two parts of a gift, the one made last is the later.
- A gift over the limit is accepted, and gets a refund task.
- A refund task's amount never changes. It's canceled, and another is opened.
- A person has the kept record's name and details. One that it lacks comes from the newest of their
  other records that has it.
- Gifts, pledges and marriages stay on the record that they were entered under, and leave with it.
- A separation undoes one merge, so the record takes along those that had been merged into it.
- A merge joins up to 100 duplicates to the kept record. None may be merged into another already, and
  no two may be married to each other.
- A reattribution needs a recorded marriage, and can't move money that has been refunded. Removing the
  marriage later moves nothing back.
- A proposal is checked again at approval. If it no longer fits, that gets 409 and it stays pending.
- A treasurer may approve their own proposal.
- A gift can't be edited, only voided and entered again, and can't be voided once any of it is refunded.
- A pledge uses none of the allowance. A gift that names it pays it by the gift's whole amount, whatever
  is later refunded or moved, for as long as both are under one person and the gift isn't void.
- A canceled pledge stays canceled, though a gift may still name it.
- A report lists gifts by the day received, and paid refunds, as negative lines, by the day paid.
- Not only merges amend a report. So do separations, reattributions, voids, corrected details, and gifts
  or payments that are dated in its period.
- No date but a pledge's may be in the future. A day counts once it has begun in any time zone.
- An amount is at most $1,000,000,000, a text 300 characters, and a request's body 64 KiB.
