# Notes

## Open questions
None.

## Rules that must always hold
1. The contributions to each incident add up to its allowed losses, to the cent.
2. I contribute in proportion to my contributing value, to within a cent for each incident.
3. If my goods are sacrificed, I'm credited with what the adjuster allowed, and I bear my share of
   that incident like everyone else, however small they are. My insurers then take over their parts
   of both (rules 14 to 16).
4. Nobody pays for my accidental damage, or for anything that the adjuster didn't allow.
5. My cargo pays nothing toward an incident that happened while it wasn't aboard.
6. My deposits count in full against what I owe, as an owner or as an insurer, and I get back what's
   left over.
7. No money appears or vanishes: the payments and the deposits held are exactly what's paid out.
8. No contributing value or contribution is negative, so nobody gains from a share of a loss.
9. The statement shows each of my losses in full, with what wasn't allowed, and its lines and totals
   add up.
10. A voyage that doesn't contradict itself gets a statement, unless it's too large to add up, has
    allowed losses and no value to share them, or is refused by rules 21 to 23.
11. If an incident charges me more than my contributing value in it, the statement warns of that,
    whatever else I shipped, and whatever my insurers bear.
12. Nothing that happens after all of an incident's cargo is ashore changes my share of that
    incident.
13. I'm never charged twice for an incident that was entered twice. A voyage is refused if two
    incidents have the same name and the same `after`.
14. Insurance only moves money between an owner and its insurers. It changes no contribution, and
    nobody else's bill.
15. In each incident, my properties' contributions add up to mine. What a property's covers bear and
    what its owner keeps add up to its contribution, to the cent, and no cover bears more than it's
    insured for.
16. A sacrifice is made good exactly once, and no insurer recovers more than it paid.
17. If my consignment's undamaged value is less than `exempt_below`, neither I nor its insurers
    contribute anything for it, whatever else I ship, except to an incident that allows more than 0
    for its sacrifice (rule 3). The vessel is never exempt.
18. Having a small consignment never costs me what's allowed for its sacrifices (rules 3 and 16).
19. A voyage without `exempt_below` exempts nothing, not even cargo that's worth 0.
20. I never keep more for a property's sacrifices than its insurers have left unpaid.
21. I'm never charged twice for an expense that was entered twice. A voyage is refused if one
    incident has two with the same `name`, `paid_by` and `amount`, whatever their rulings.
22. A stray space around a name never gets a repeat accepted. A voyage is refused if the name of a
    port, party, property, incident or expense begins or ends with a space, a tab or a no-break
    space.
23. If I write half a million as `500.000`, I'm never billed on 500.00. In JSON, an amount with
    exactly three digits after its point and no exponent is refused, whether or not it's in quotes.

## Other rules
- Shares have no cap. Allowed losses are shared in full even if they exceed the values that share
  them, and the statement warns of it (rule 11). If an incident has allowed losses and no value at
  all to contribute, the whole voyage is refused.
- Each incident is shared separately. Goods sacrificed in one contribute to it, and to earlier ones
  that they were aboard for and weren't exempt in, but not to later ones. A contribution to one
  incident isn't deducted from a value in another.
- Freight, interest and commission aren't worked out. An adjuster can enter interest as an expense.
- The warning is by party, and not by consignment. So if two incidents each take 60% of one
  consignment, its owner isn't named as long as its other cargo, which shared some allowed loss,
  covers the difference.
- The warning also names a party whose contributions over the whole voyage exceed the worth of its
  property that was aboard for any allowed loss. Each piece is counted once, at its contributing
  value for the first such loss that it wasn't exempt from. Cargo that's exempt from them all adds
  nothing to that worth.
- Cents are rounded once for each party and incident, however many consignments the party has. The
  odd cents go to the shares that rounding cut most, and in a tie to the party that's listed first.
- That contribution is then split among the party's properties that are aboard and aren't exempt, by
  contributing value. The odd cents go to the parts that rounding cut most, and in a tie to the
  vessel, and then to the consignment that's listed first.
- A property's contribution to each incident is split among its covers and its owner. A cover's
  weight is its `insured_for`, and the owner's is the undamaged value less all of those, or 0. The
  odd cents go to the parts that were cut most, and in a tie to the cover that's listed first, with
  the owner last.
- What's allowed for a property's sacrifices is added up over the voyage, and split once, in the
  same way. Expenses stay credited to whoever paid them.
- The odd cents of an excess that the owner can't keep (rule 20) go to the parts that were cut most,
  and in a tie to the cover that's listed first. It's worked out for each property alone.
- What a cover can't bear because of its limit stays with the owner, and doesn't pass to another
  cover. `insured_for` limits each incident, so a cover may bear more than that in all.
- A `claim_paid` is accepted even if nothing was allowed for a sacrifice, and then recovers nothing.
- A no-break space in rule 22 is U+00A0. The rule leaves out other invisible characters, and the
  voyage's `name` and `currency`.
- A voyage is refused if all of its amounts add up to more than 92,233,720,368,547,758.07. Each
  cover's `insured_for` and `claim_paid` count toward that, but `exempt_below` doesn't.
