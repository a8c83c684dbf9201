# Notes

## Open questions
None.

## Rules that must always hold
1. The contributions to each incident add up to its allowed losses, to the cent.
2. I contribute in proportion to my contributing value, to within a cent for each incident.
3. If an incident allows more than 0 for a sacrifice of my goods, I'm credited with that, and I bear
   my share of the incident like everyone else, however small they are. My insurers then take over
   their parts of both. In any other incident, a consignment whose undamaged value is less than
   `exempt_below` costs me and its insurers nothing, whatever else I ship. The vessel is never
   exempt.
4. Nobody pays for my accidental damage, or for anything that the adjuster didn't allow.
5. My cargo pays nothing toward an incident that happened while it wasn't aboard.
6. My deposits count in full against what I owe, as an owner or as an insurer, and I get back what's
   left over.
7. No money appears or vanishes: the payments and the deposits held are exactly what's paid out.
8. No contributing value or contribution is negative, so nobody gains from a share of a loss.
9. The statement shows each of my losses in full, with what wasn't allowed, and its lines and totals
   add up.
10. A voyage that doesn't contradict itself gets a statement, unless it's too large to add up, has
    allowed losses and no value to share them, or is refused by rule 13 or 17.
11. The statement warns if I contribute more than my property is worth, whatever my insurers bear.
    It does so if one incident charges me more than my contributing value in it, whatever else I
    shipped, or if my contributions over the whole voyage exceed the worth of all my property. That
    worth counts each piece once, at its contributing value for the first allowed loss that it
    shared, so a piece that shared none adds nothing.
12. Nothing that happens after all of an incident's cargo is ashore changes my share of that
    incident.
13. I'm never charged twice for an incident or an expense that was entered twice, even with a stray
    space around a name. So a voyage is refused if two incidents have the same name and `after`, if
    one incident has two expenses with the same `name`, `paid_by` and `amount`, or if the name of a
    port, party, property, incident or expense begins or ends with a space, a tab or a no-break
    space.
14. Insurance only moves money between an owner and its insurers. It changes no contribution, and
    nobody else's bill.
15. In each incident, my properties' contributions add up to mine. What a property's covers bear and
    what its owner keeps add up to its contribution, to the cent, and no cover bears more than it's
    insured for.
16. A sacrifice is made good exactly once. No insurer recovers more than it paid, and I never keep
    more for a property's sacrifices than its insurers have left unpaid.
17. If I write half a million as `500.000`, I'm never billed on 500.00. In JSON, an amount with
    exactly three digits after its point and no exponent is refused, whether or not it's in quotes.

## Other rules
- In every split, the odd cents go to the parts that rounding cut most, and in a tie to the one
  that's listed first. The vessel comes before the cargo, and a property's covers before its owner.
  An incident's losses are split once among the parties, however many consignments each has, then
  among each party's properties, and then among each property's covers and its owner. What's allowed
  for a property's sacrifices is added up over the voyage and split once, and so is its excess.
- Goods that are sacrificed in one incident also contribute to earlier ones that they were aboard
  for and weren't exempt in, but not to later ones. A contribution to one incident isn't deducted
  from a value in another.
- What a cover can't bear because of its limit doesn't pass to another cover. `insured_for` limits
  each incident, so a cover may bear more than that in all.
- A `claim_paid` is accepted even if nothing was allowed for a sacrifice, and then recovers nothing.
- A voyage is refused if all of its amounts add up to more than 92,233,720,368,547,758.07. Each
  cover's `insured_for` and `claim_paid` count toward that, but `exempt_below` doesn't.
