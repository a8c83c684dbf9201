# Notes

## Open questions
None.

## Rules that must always hold
1. The contributions to each incident add up to its allowed losses, to the cent.
2. I pay in proportion to my contributing value, to within a cent for each incident.
3. If my goods are sacrificed, I'm credited with what the adjuster allowed, and I bear my share of
   it like everyone else.
4. Nobody pays for my accidental damage, or for anything that the adjuster didn't allow.
5. My cargo pays nothing toward an incident that happened while it wasn't aboard.
6. My deposits count in full against what I owe, and I get back what's left over.
7. No money appears or vanishes: the payments and the deposits held are exactly what's paid out.
8. No contributing value or contribution is negative, so nobody gains from a share of a loss.
9. The statement shows each of my losses in full, with what wasn't allowed, and its lines and totals
   add up.
10. A voyage that doesn't contradict itself gets a statement, unless it's too large to add up, or
    has allowed losses and no value to share them.
11. If an incident charges me more than my contributing value in it, the statement warns of that,
    whatever else I shipped.
12. Nothing that happens after all of an incident's cargo is ashore changes my share of that
    incident.
13. I'm never charged twice for an incident that was entered twice. A voyage is refused if two
    incidents have the same name and the same `after`.

## Other rules
- Shares have no cap. Allowed losses are shared in full even if they exceed the values that share
  them, and the statement warns of it (rule 11). If an incident has allowed losses and no value at
  all to contribute, the whole voyage is refused.
- Each incident is shared separately. Goods sacrificed in one contribute to it and to earlier ones
  that they were aboard for, but not to later ones. A contribution to one incident isn't deducted
  from a value in another.
- Freight, interest and commission aren't worked out. An adjuster can enter interest as an expense.
- The warning is by party, and not by consignment. So if two incidents each take 60% of one
  consignment, its owner isn't named as long as its other cargo, which shared some allowed loss,
  covers the difference.
- The warning also names a party whose contributions over the whole voyage exceed the worth of its
  property that was aboard for any allowed loss. Each piece is counted once, at its contributing
  value for the first such loss.
- Cents are rounded once for each party and incident, however many consignments the party has. The
  odd cents go to the shares that rounding cut most, and in a tie to the party that's listed first.
- Names match exactly, including their case.
- A voyage is refused if all of its amounts add up to more than 92,233,720,368,547,758.07.
