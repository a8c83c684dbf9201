# Reviews

## 2027-01-09, after `exempt_below` (e9bcaaf)

**No bug found.**

### What was tried
- 10,000 random voyages with exemptions, covers, deposits, several ports and many ties, against a
  separate model of README.md and NOTES.md. The JSON's figures and warnings, the 2,003 refusals, and
  the text's exempt tables, totals and payments all agreed.
- 28 spellings of `exempt_below`, and the largest sum accepted and one cent more.
- Input that's cut short, doubled, deeply nested or not UTF-8, repeated or misplaced fields, a link,
  a statement piped back in, and a full or closed output.
- Names that are blank, are "Total", have control characters or run right to left.
- 200,000 consignments or parties, 100,000 covers on one property, 2,000 ports and 10,000 incidents.
  Each took under a second.
- A caller in another project, with README.md's sample and a voyage that's built in code.

### For the owner to decide
Each follows README.md or NOTES.md, but could cost a user money. They start from the ticket's
voyage: Line's vessel (1,000), Acme's coffee (500) and samples (40), Baltic's timber (500), Costa's
books (40), a tug of 520 in "Tow", and `exempt_below` at 50.

1. **Exempt goods that are sacrificed bear no share.** In place of the tug, sacrifice the books, all
   allowed. Costa receives 40.00, against 39.23 with nothing exempt. The ticket says that exempt
   cargo contributes nothing, and SPEC.md that an owner of sacrificed goods bears a share. This is
   the open question in NOTES.md.
2. **One exempt box can double the others' bills.** Wreck the vessel after B, by an accident of
   1,000. Acme and Baltic pay 130.00 each. If the books go on to C, they pay 260.00 each, even if the
   books are worth 0. The ticket asks for this, but deleting the books by hand, which the setting
   replaces, wouldn't have done it.
3. **Splitting a shipment avoids its share.** Enter the coffee as 20 consignments of 25. Acme pays
   nothing, and Baltic 173.33 in place of 130.00. The ticket asks that each be judged alone.
4. **Only an exact repeat of an incident is caught.** List the tug twice in Tow, or repeat Tow as
   "Tow " with a trailing space. Acme and Baltic pay 260.00 each.
5. **Other cargo can hide an overcharge from the warning.** Have two tows of 1,200 after A. Acme also
   ships gold (5,000) from B to C, which shares an expense of 6 after B. The coffee and the timber
   each contribute 600.00 on 500.00, but of their owners only Baltic is named.
6. **One peril that's entered as two incidents moves money.** Sacrifice all the timber. Within Tow,
   Baltic receives 245.00. As an incident just before Tow, it receives 375.00.
7. **A cover can bear more than it's insured for over a voyage.** North covers the coffee for 500,
   and there are two tows of 1,600. North pays 800.00. The warning names the owners, and not North.
