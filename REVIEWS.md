# Reviews

## 2027-01-09, after `exempt_below` (e9bcaaf)

**No bug found.**

### What was tried
- 10,000 random voyages with exemptions, covers, deposits, several ports and many ties, against a
  separate model of README.md and NOTES.md. The JSON's figures and warnings, the 2,003 refusals, and
  the text's exempt tables, totals and payments all agreed.
- 28 spellings of `exempt_below`, and the largest sum accepted and one cent more.
- Input that's cut short, doubled, deeply nested or not UTF-8, repeated or misplaced fields, a link,
  a statement piped back in, and a full or closed output.
- Names that are blank, are "Total", have control characters or run right to left.
- 200,000 consignments or parties, 100,000 covers on one property, 2,000 ports and 10,000 incidents.
  Each took under a second.
- A caller in another project, with README.md's sample and a voyage that's built in code.

### For the owner to decide
Each follows README.md or NOTES.md, but could cost a user money. They start from the ticket's
voyage: Line's vessel (1,000), Acme's coffee (500) and samples (40), Baltic's timber (500), Costa's
books (40), a tug of 520 in "Tow", and `exempt_below` at 50.

1. **Exempt goods that are sacrificed bear no share.** In place of the tug, sacrifice the books, all
   allowed. Costa receives 40.00, against 39.23 with nothing exempt. The ticket says that exempt
   cargo contributes nothing, and SPEC.md that an owner of sacrificed goods bears a share. This is
   the open question in NOTES.md.
2. **One exempt box can double the others' bills.** Wreck the vessel after B, by an accident of
   1,000. Acme and Baltic pay 130.00 each. If the books go on to C, they pay 260.00 each, even if the
   books are worth 0. The ticket asks for this, but deleting the books by hand, which the setting
   replaces, wouldn't have done it.
3. **Splitting a shipment avoids its share.** Enter the coffee as 20 consignments of 25. Acme pays
   nothing, and Baltic 173.33 in place of 130.00. The ticket asks that each be judged alone.
4. **Only an exact repeat of an incident is caught.** List the tug twice in Tow, or repeat Tow as
   "Tow " with a trailing space. Acme and Baltic pay 260.00 each.
5. **Other cargo can hide an overcharge from the warning.** Have two tows of 1,200 after A. Acme also
   ships gold (5,000) from B to C, which shares an expense of 6 after B. The coffee and the timber
   each contribute 600.00 on 500.00, but of their owners only Baltic is named.
6. **One peril that's entered as two incidents moves money.** Sacrifice all the timber. Within Tow,
   Baltic receives 245.00. As an incident just before Tow, it receives 375.00.
7. **A cover can bear more than it's insured for over a voyage.** North covers the coffee for 500,
   and there are two tows of 1,600. North pays 800.00. The warning names the owners, and not North.

## 2027-01-09, a second look at the same code (9c26d9a)

**No bug found.** This review looked where the one above didn't.

### What was tried
- 6,000 random voyages against a new model, with up to 300 consignments, 150 parties and 40 covers
  on the vessel. Over half added up to exactly the largest sum accepted. The accounts, covers,
  contributing values, warnings, 764 refusals and printed settlements all agreed.
- Every field left out, or given each of 13 odd values, and 20,000 inputs with a byte or two
  changed. A second JSON parser read the 1,270 of those that were accepted in the same way.
- A byte-order mark, UTF-16, escaped field names, and names that are wide, look alike or hold JSON.
- Large sizes together. 20,000 consignments with 40,000 covers, 30 ports, 20,000 damage reports and
  50 shared incidents took 3 seconds. The slowest was 20,000 shared incidents, at 6 seconds and
  1.5 GB for 667 MB of JSON.
- A folder, two files, odd file names, a slow pipe, a closed input, and a limit on the output's size.
- A caller in another project that writes 1,000 voyages and their statements as JSON, and reads
  them back. None changed.

### For the owner to decide
These add to the seven above. They start from Line's vessel (1,000), Acme's coffee (500) and Baltic's
timber (500), both going from A to B on a route of A, B and C. Line pays a tug of 600 in "Tow", after
A, so Acme and Baltic pay 150.00 each.

8. **`500.000` is read as 500.00, with no warning.** That's how half a million is written in much of
   Europe. Multiply the values by 1,000, make the tug 60,000, and write the coffee's value that way.
   Acme pays 19.99 and Baltic 19,993.34, in place of 15,000.00 each. README.md says that amounts have
   at most two decimal places, but extra zeros are accepted, even in quotes. It's the right reading
   of a JSON number, and refusing it would turn away exports that pad with zeros.
9. **An owner whose claim was paid in full can be paid again.** In place of the tug, sacrifice 400 of
   the timber, all allowed. North and South each cover it for 500, and North has paid the whole 400.
   North recovers only 200.00, and Baltic receives the other 200.00, so it has 600 for a loss of 400.
   That follows the insurance ticket's formula and NOTES.md, but README.md says without exception
   that "an owner whose claim was paid isn't paid again".
10. **A repair can't be entered.** Move the cargo and Tow to the passage from B to C. The vessel had
    an accident of 600 after A, and was repaired at B before they were loaded. If that accident is
    entered, Acme pays 214.29 and Baltic 214.28. A second accident of 600 gets the voyage refused.
    The adjuster has to know to leave repaired damage out, and README.md doesn't say so.
11. **A later wreck can hold up a share that's final.** After B, the empty vessel is a total loss,
    and 1 is allowed for a tug. The whole voyage is refused, and Tow's bills with it. README.md gives
    the way around this, which is to allow nothing for the wreck, but the message doesn't.
12. **A repeated deposit or accident counts twice,** as an expense does in item 4. List Acme's
    deposit of 100 twice, and it receives 50.00 where it should pay 50.00. List an accident of 250 to
    the timber twice, and Baltic pays nothing in place of 85.71.
13. **Two parties can look the same.** "Acme" and "Acme " are accepted as two parties, and their
    rows in the text can't be told apart. So are "Müller" with one character for the ü, and with two.
