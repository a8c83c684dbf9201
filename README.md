# Shared Losses at Sea

When cargo is thrown overboard or a tug is hired to save a ship, everyone whose property was at risk
shares the cost. That practice is called *general average*, and this library works it out. You give
it a voyage, with its values, its losses and the adjuster's rulings on them. It values each party's
property, shares the losses, bills the insurers, offsets deposits, and states who pays and who
receives. A small command does the same for a voyage in a JSON file.

## Running it

From this folder, build the command and give it a voyage:

    stet build
    tmp/main examples/storm.json

In that voyage, Baltic Timber loses 70,000 of its timber overboard, and Blue Line is allowed 30,000
for a tug. The property that was saved is worth 1,000,000, so each owner contributes a tenth of its
value. Costa's sugar was already ashore, so Costa just gets its deposit back. The command prints
[examples/storm.txt](examples/storm.txt), which ends:

    Party          Contribution     Allowed    Deposit       Pays   Receives
    Blue Line         60,000.00   30,000.00          -  30,000.00          -
    Acme Coffee       20,000.00           -  15,000.00   5,000.00          -
    Baltic Timber     20,000.00   70,000.00          -          -  50,000.00
    Costa Sugar               -           -   4,000.00          -   4,000.00
    Total            100,000.00  100,000.00  19,000.00  35,000.00  54,000.00

Everyone settles with one fund, which already holds the deposits: 35,000 and 19,000 pay the 54,000.
[examples/salvage.json](examples/salvage.json) has two incidents and a salvor, and beside it is its
statement in both forms. [examples/insured.json](examples/insured.json) has two insurers, and
[its statement](examples/insured.txt) has their bills.

With `--json`, the command prints the same figures as JSON. With no file, it reads standard input.
It exits with 1 if the voyage is refused, with 2 for a wrong option or an unreadable file, and with
3 if output was lost.

## The words in a statement

- A *property* is the vessel, or one consignment of cargo.
- A *sacrifice* is damage that was done on purpose to save the voyage, and an *expense* is money
  that was spent to save it. An *accident* is damage that nobody chose, and it stays with its owner.
- The adjuster rules how much of each sacrifice and expense is *allowed*. Only that is shared.
- A property's *sound value* is what it would be worth, undamaged, at the end of its journey.
- What's allowed for a property's sacrifices is *made good*, which means that it's paid back to the
  owner out of everyone's contributions.
- A property's *contributing value* is what its share is based on. The tables call it "Contributes
  on". Its *contribution* is that share.

## How a loss is shared

An incident's allowed losses are shared by the vessel and the cargo that was aboard, unless it's
[exempt](#exempting-small-consignments), in proportion to their contributing values:

    contributing value = sound value - damage + made good

What's made good is added back so that the owner of sacrificed goods bears a share too. Otherwise it
would be paid in full, and be the only one to lose nothing. The timber above contributes on 200,000,
which is 200,000 less 70,000 plus 70,000. The coffee is worth 250,000 and had an accident of 50,000,
so it contributes on 200,000 too.

The figures are taken where the incident's *common adventure* ends. That's on arrival at the last
port at which any cargo that was aboard is unloaded, whatever it's worth by then. With no cargo
aboard, it ends with the incident's own passage, and everything after the last port is one passage.

The damage is all that the property suffered up to that end. What's made good is counted from the
incident itself to that end. So later damage raises the others' shares only while some of the
incident's cargo is still aboard. What happens to the vessel after that is neither deducted nor made
good in that incident.

Shares aren't capped at the property's value, but the statement warns of a party that contributes
more. If an incident has allowed losses and no value is left to share them, the voyage is refused.
Allowing nothing for that incident then gives a statement that returns the deposits, less whatever
is owed for other incidents.

An incident whose allowed losses total zero shares nothing, so the statement shows only its heading
and its losses. For a caller and in JSON, its `valuations`, `exempt` and `shares` are empty, and
its `contributing_value` is 0. Its damage still counts in the other incidents.

[NOTES.md](NOTES.md) has the finer rules, such as who gets an odd cent.

## Entering a voyage

Start from [examples/storm.json](examples/storm.json). Amounts have at most two decimal places, and
aren't negative. In JSON, one that has exactly three digits after its point and no exponent is
refused, even in quotes, since `500.000` is half a million in much of Europe. Other spellings are
read by their value, so `500.0000` and `5.000e2` are both 500. A list marked * may be left out.

| Field | What it holds |
|-|-|
| `name`, `currency` | Labels for the statement. All amounts are in that one currency. |
| `ports` | The calls in order, from departure. Give a second call at a port its own name. |
| `parties` | Everyone who owns or insures property, paid an expense or left a deposit. |
| `vessel` | Its `name`, its `owner`, and its `value` undamaged at the end of its journey. |
| `cargo`* | The same for each consignment, with `unloaded_at`, and `loaded_at` if that isn't the first port. |
| `incidents`* | In the order they happened. Each has a `name`, and `after`: the last port at which loading and unloading had finished. Two incidents after the same port need different names. |
| an incident's `sacrifices`* | Deliberate damage: the `property`, the `amount`, and how much is `allowed`. |
| an incident's `expenses`* | A `name`, who it was `paid_by`, the `amount`, and how much is `allowed`. |
| an incident's `accidents`* | Accidental damage: the `property` and the `amount`. It's never shared. |
| `deposits`* | The `party` and the `amount` that was collected. |
| `insurance`* | The covers. Each has a `property`, an `insurer`, what it's `insured_for`, and any `claim_paid`: what that insurer has already paid the owner for the property's sacrifices. |
| `exempt_below` | A consignment whose `value` is less than this [contributes nothing](#exempting-small-consignments), except where its sacrifice is allowed. If it's left out, nothing is exempt, not even cargo that's worth 0. |

`allowed` is the adjuster's ruling, from 0 up to the amount, and is required. Damage on an otherwise
quiet passage is an incident that has only accidents.

Each incident is shared separately, so all of the acts that meet one peril belong in one incident.
If a jettison and the tug that followed it are entered as two, the jettisoned goods bear none of the
tug.

### What's refused

A voyage that contradicts itself is refused. That's one that:

- repeats the name of a port, a party or a property, or names one that isn't listed
- has two incidents of the same name after the same port
- unloads cargo no later than it's loaded, or lists incidents out of the route's order
- damages what isn't aboard, or damages anything for more than its value over the whole voyage
- has an owner cover its own property, or an insurer cover one property twice
- has amounts too large to add up

The name of a port, party, property, incident or expense can't begin or end with a space, a tab or a
no-break space (U+00A0). The voyage's own `name` and `currency` can. Otherwise names match exactly,
including their case, so "Tow" and "tow" are two incidents.

A voyage is also refused if one incident has two expenses with the same `name`, `paid_by` and
`amount`, whatever their rulings. If both are real, give them different names. A repeat that differs
in any of the three, or is in another incident, is charged again. Repeated deposits, sacrifices and
accidents can be real, so they add up.

## Exempting small consignments

Collecting a small consignment's share can cost more than it brings in. With `"exempt_below": 2500`,
each consignment whose undamaged `value` is less than 2,500 is *exempt*. Each is judged alone,
whatever else its owner ships, and the vessel is never exempt.

A consignment isn't exempt in an incident that allows more than 0 for its sacrifice. There it's
valued, contributes, is insured and counts for the warning like any other. It stays exempt in other
incidents. An accident or a wholly disallowed sacrifice doesn't lift the exemption.

Where it's exempt, a consignment contributes nothing. It adds nothing to its owner's contributing
value, or to its owner's worth for the warning. The other properties aboard share the allowed losses
in full, and if they have no value, the voyage is refused.

It's still aboard in every other way. It counts in deciding where an adventure ends, and its damage
is among the losses. Its covers stay on their insurers' bills, but bear nothing of that incident.

It has no valuation. Instead, an incident's `exempt` lists the exempt consignments that were aboard,
in the order entered, each with its `property`, `owner` and `sound_value`. If there are any, the
text has a table of them after the table of values:

    Exempt   Owner  Sound value
    samples  Acme         40.00
    books    Costa        40.00
    Total                 80.00

## Insurance

Each party's contribution to an incident is split among its properties that have a valuation, by
their contributing values. That's each valuation's `contribution`.

A cover *bears* a part of its property's contribution. If timber worth 500 is insured for 400, its
cover bears four fifths, whatever the damage, and its owner the rest. Covers that add up to more
than the value share all of it, by their sums insured. In any one incident, a cover bears at most
its `insured_for`, and the excess stays with the owner.

A cover also *recovers* the same part of what's allowed for the property's sacrifices, but no more
than its `claim_paid`. The owner keeps the rest, up to what its insurers have *left unpaid*. That's
the full amount of those sacrifices over the voyage, allowed or not, less all the claims paid on the
property, or 0 if that's negative. The covers recover any *excess*, in proportion to what each has
paid and not yet recovered. So an owner whose claim was paid isn't paid again. A cover recovers
nothing of an expense, which is credited to whoever paid it.

The statement's `covers` have both figures, and the text gives each insurer a bill before the
settlement. What a cover bears is in its insurer's `insurance_debit` and its owner's
`insurance_credit`, and what it recovers is the other way around. A party pays or receives its
contribution and debit, less its allowed losses, credit and deposit. With no covers, the text has
neither the bills nor those two columns.

## Limits

- A repair can't be entered, so leave out damage that was repaired before an incident. If it's
  entered, it lowers that property's value, and everyone else pays more.
- Names that only look alike, such as two encodings of "ü", are different names. So are names that
  differ by an invisible character, other than the three that are refused at a name's ends.
- A shipment that's entered as many small consignments can be wholly exempt, since each is judged
  alone.
- The warning goes by party, and not by consignment. If two incidents each take 60% of one
  consignment, its owner isn't named so long as its other cargo, which shared some allowed loss,
  covers the difference.
- Freight, interest and commission aren't worked out. An adjuster can enter interest as an expense.

## The library

Add it to your project with `stet add PATH_TO_THIS_FOLDER sea/general_average`.
[general_average.stet](general_average.stet) lists what it offers, and
[its tests](general_average.tests) build a voyage in code. With a copy of examples/storm.json beside
it, this program prints "Blue Line pays 30000.00" and "Acme Coffee pays 5000.00":

```stet
import sea/general_average { Voyage, adjust }

const storm: [u8] = embed "storm.json"

fn main() {
  statement = adjust(Voyage.from_json(storm))
  for account in statement.accounts {
    if account.pays > 0 { Console.print("{account.party} pays {account.pays}") }
  }
}
```

## What's proved

`stet prove` shows that the following holds for every voyage. It's claimed of the `adjust` that you
import, and the exact claims are in [general_average.stet](general_average.stet).

**The shares are fair.** Each incident's contributions add up to its allowed losses, to the cent.
Each party contributes on the value that's described above, and is less than a cent from its exact
share. That share is split among its properties in the same way. Sacrificed goods bear their part,
however small they are, and cargo that was ashore or is exempt bears none. Once all of an incident's
cargo is ashore, no later incident changes a share of it.

**Insurance only moves money between owners and insurers.** Each cover bears and recovers the parts
that are described above, each to less than a cent. No cover bears more of an incident than it's
insured for, no insurer recovers more than it paid, and no owner keeps more for a property's
sacrifices than its insurers have left unpaid. Changing the insurance changes no contribution, no
warning, and no account of a party that has no part in any cover, before or after.

**The books balance.** A party pays or receives its contributions and its insurance debit, less its
own allowed losses, its insurance credit and its deposits. The payments and the deposits add up to
exactly what's received. No contributing value, contribution or payment is negative.

**The statement is complete.** Each loss and each cover has its line, and so does each property that
was aboard for an allowed loss. The warning names exactly the parties who contribute more than their
property is worth, in one incident or over the whole voyage.

**Only a faulty voyage is refused.** `adjust` fails with `Invalid` exactly for the mistakes under
[What's refused](#whats-refused). Any other voyage gets a statement, unless an incident has allowed
losses and no value to share them, which is `NothingSaved`.

**The command changes nothing between its steps.** It adjusts the voyage that it read, and prints
only that statement or the help, by a write that can report a failure. Those claims are in
src/main.stet.

The proofs have limits. Those about `adjust` start at a `Voyage` and stop at a `Statement`, cover
the calls that don't panic, and rely on the standard library's own claims. Where two voyages are
compared, both have to get a statement. "Less than a cent" is true of each single split, so a total
of several, or a part of a figure that was already rounded, can be further from the exact one.

## What's only tested

`stet test --scripts` tests the rest, much of it on generated voyages:

- JSON is read and written correctly, an amount such as `500.000` is refused, and the printed tables
  show the statement's figures. Three examples pin the exact output.
- Each odd cent goes to the right party. Whole statements are compared with an independent model.
- One property's covers change only the accounts of its owner and its insurers, and an incident with
  no losses changes no account and no warning.
- A refusal names the right mistake, and the command takes its steps and gives the right exit code.
- No voyage causes a panic, even at the largest sum that's accepted.
- Large voyages are quick. The scripts run 50,000 consignments, and 50,000 damage reports. They
  allow three seconds for 20,000 insured consignments, with or without exempt ones.

A few things are checked as the program runs: that no amount is negative, no more is allowed than
was lost, no claim paid is above its sum insured, and no arithmetic overflows.

## Finding your way in the code

Start at `adjust` in [general_average.stet](general_average.stet). It takes five steps, and each
figure is worked out in one file of src/:

| File | What it does |
|-|-|
| voyage.stet, money.stet | Hold what's entered, and find what's aboard and where an adventure ends. |
| validation.stet | Step 1 refuses a faulty voyage. |
| apportionment.stet | Step 2 shares each incident among the parties and their properties. |
| valuation.stet | Finds what's exempt, and the contributing values. |
| insurance.stet | Step 3 works out what each cover bears. |
| recovery.stet | Works out what each cover recovers, including the excess. |
| settlement.stet | Step 4 works out what each party pays or receives. |
| warning.stet | Step 5 finds who contributes more than its property is worth. |
| damage.stet, splits.stet | Add up damage by property, and split an amount to the cent. |
| statement.stet, layout.stet, main.stet | Hold the result, lay it out as text, and run the command. |

Nothing in these two folders runs:

- src/terms/ defines the words that the claims use. terms/x.stet has those for x.stet, and
  terms/rules.stet states the rules from the voyage alone, without the code that they judge.
- src/proofs/ says why the claims hold. proofs/x.stet has the proofs for x.stet. Of the others,
  lists.stet has general facts, and two files each compare two voyages.

The tests are the .tests files. They share the voyages in src/samples.tests and the helpers in
src/figures.tests, and src/model.tests has the slow model. The scripts in test/ try the built
command.
