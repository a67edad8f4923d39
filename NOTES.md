# Notes

## Open questions about the spec
- **What does a limit cover?** Taken to be one person's gifts to one election. Each gift names its
  election, and a new limit applies to the gifts already entered too.
- **Whose agreement does a reattribution need?** Taken to be that of the spouse who takes the part.
  Some jurisdictions want both signatures, or set a deadline. Neither is enforced.
- **What if a refund was paid, and the donor turns out not to have been over the limit?** The money
  has gone, so the refund stays paid, and the donor may give that much again.
- **Which details must a donor have?** Taken to be an address, an occupation and an employer, however
  little they give. Missing ones are shown, and block neither a gift nor a report.

## Rules that must always hold
1. The attributed parts of a gift total its amount, to the cent.
2. Whatever a person has given over a limit, under any of their records, has open refund tasks for
   exactly that much. Nobody is refunded twice.
3. Any excess falls on the latest gifts first.
4. No part of a gift moves to a spouse without their recorded agreement.
5. Only the treasurer sets a limit, or approves a merge, a separation or a reattribution.
6. A filed report never changes.
7. A filed report, read with its amendment entries, says what the register says today.
