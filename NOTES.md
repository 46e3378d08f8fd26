# Notes

## Open questions
- Does a holdback contradict a grant of the same right? Some contracts grant a right and hold it
  back too. For now that's always flagged, since a needless flag costs less than a missed one.
- May a buyer with an exclusive grant be sold the same right again? For now the right is shown as
  blocked, with the buyer's name, and two grants to one buyer don't contradict each other.

## Rules that must always hold
1. I'm never offered a right that we don't own, that's held back or that's granted exclusively,
   even for a day.
2. A right with a nonexclusive grant is offered for more nonexclusive sales, and never for an
   exclusive one.
3. Nothing that I could sell is missing from the report.
4. A group never looks wholly available when one of its countries isn't.
5. The report names every contract that's in my way, and no other.
6. A misspelled name or a missing file never frees a right: it stops the report.
7. Contracts that contradict each other are flagged, and each still blocks what it covers.
