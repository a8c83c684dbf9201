# Shared Losses at Sea

A library, with a small command, that works out a *general average*: how the cost of saving a ship
is shared among the vessel and its cargo. Given a voyage and the adjuster's rulings, it values each
party's property, shares the allowed losses, bills the insurers, offsets deposits, and states who
pays and who receives.

## The command

    stet build
    tmp/main examples/storm.json          # prints examples/storm.txt
    tmp/main --json examples/storm.json   # the same figures as JSON

With no file, it reads standard input. It exits with 1 if the voyage is refused, with 2 for a wrong
option or an unreadable file, and with 3 if output was lost. The example's statement ends:

    Party          Contribution     Allowed    Deposit       Pays   Receives
    Blue Line         60,000.00   30,000.00          -  30,000.00          -
    Acme Coffee       20,000.00           -  15,000.00   5,000.00          -
    Baltic Timber     20,000.00   70,000.00          -          -  50,000.00
    Costa Sugar               -           -   4,000.00          -   4,000.00
    Total            100,000.00  100,000.00  19,000.00  35,000.00  54,000.00

Everyone settles with one fund, which already holds the deposits: 35,000 and 19,000 pay the 54,000.
[examples/salvage.json](examples/salvage.json) has two incidents and a salvor, and beside it is its
statement in both forms. [examples/insured.json](examples/insured.json) has two insurers, and
[its statement](examples/insured.txt) has their bills.

## Entering a voyage

Start from [examples/storm.json](examples/storm.json). Amounts have at most two decimal places, and
aren't negative. In JSON, one that has exactly three digits after its point and no exponent is
refused, even in quotes, since `500.000` is half a million in much of Europe. Other spellings are
read by their value, so `500.0000` and `5.000e2` are both 500. A list marked * may be left out.

| Field | What it holds |
|-|-|
| `name`, `currency` | Labels for the statement. All amounts are in that one currency. |
| `ports` | The calls in order, from departure. Give a second call at a port its own name. |
| `parties` | Everyone who owns or insures property, paid an expense or left a deposit. |
| `vessel` | Its `name`, its `owner`, and its `value` undamaged at the end of its journey. |
| `cargo`* | The same for each consignment, with `unloaded_at`, and `loaded_at` if that isn't the first port. |
| `incidents`* | In the order they happened. Each has a `name`, and `after`: the last port at which loading and unloading had finished. Two incidents after the same port need different names. |
| an incident's `sacrifices`* | Deliberate damage: the `property`, the `amount`, and how much is `allowed`. |
| an incident's `expenses`* | A `name`, who it was `paid_by`, the `amount`, and how much is `allowed`. |
| an incident's `accidents`* | Accidental damage: the `property` and the `amount`. It's never shared. |
| `deposits`* | The `party` and the `amount` that was collected. |
| `insurance`* | The covers. Each has a `property`, an `insurer`, what it's `insured_for`, and any `claim_paid`: what that insurer has already paid the owner for the property's sacrifices. |
| `exempt_below` | A consignment whose `value` is less than this [contributes nothing](#exempting-small-consignments), except where its sacrifice is allowed. If it's left out, nothing is exempt, not even cargo that's worth 0. |

`allowed` is the adjuster's ruling, from 0 up to the amount, and is required. Damage on an otherwise
quiet passage is an incident that has only accidents. A voyage that contradicts itself is refused,
as when cargo is damaged while it's ashore, or for more than its value over the whole voyage.

The name of a port, party, property, incident or expense can't begin or end with a space, a tab or a
no-break space (U+00A0). The voyage's own `name` and `currency` can. Otherwise names match exactly,
including their case, so "Tow" and "tow" are two incidents.

A voyage is also refused if one incident has two expenses with the same `name`, `paid_by` and
`amount`, whatever their rulings. If both are real, give them different names. A repeat that differs
in any of the three, or is in another incident, is charged again. Repeated deposits, sacrifices and
accidents can be real, so they add up.

An incident whose allowed losses total zero shares nothing, so the statement shows only its heading
and its losses. For a caller and in JSON, its `valuations`, `exempt` and `shares` are empty, and
its `contributing_value` is 0. Its damage still counts in the other incidents.

Each incident is shared separately, so all of the acts that meet one peril belong in one incident.
If a jettison and the tug that followed it are entered as two, the jettisoned goods bear none of the
tug.

An incident is shared by the vessel and the cargo that was aboard, unless it's exempt. They're
valued where its *common adventure* ends. That's on arrival at the last port at which any cargo that
was aboard is unloaded, whatever it's worth by then. With no cargo aboard, it ends with the
incident's own passage, and everything after the last port is one passage.

A property's contributing value is its value, less all its damage up to that end, plus what's
allowed for its sacrifice from that incident to that end. So later damage raises the others' shares
only while some of the incident's cargo is still aboard. What happens to the vessel after that is
neither deducted nor made good in that incident.

Shares aren't capped at the property's value, but the statement warns of a party that contributes
more. If an incident has allowed losses and no value is left to share them, the voyage is refused.
Allowing nothing for that incident then gives a statement that returns the deposits, less whatever
is owed for other incidents. [NOTES.md](NOTES.md) has the finer rules.

## Exempting small consignments

Collecting a small consignment's share can cost more than it brings in. With `"exempt_below": 2500`,
each consignment whose undamaged `value` is less than 2,500 is *exempt*. Each is judged alone,
whatever else its owner ships, and the vessel is never exempt.

A consignment isn't exempt in an incident that allows more than 0 for its sacrifice. There it's
valued, contributes, is insured and counts for the warning like any other. It stays exempt in other
incidents. An accident or a wholly disallowed sacrifice doesn't lift the exemption.

Where it's exempt, a consignment contributes nothing. It adds nothing to its owner's contributing
value, or to its owner's worth for the warning. The other properties aboard share the allowed losses
in full, and if they have no value, the voyage is refused.

It's still aboard in every other way. It counts in deciding where an adventure ends, and its damage
is among the losses. Its covers stay on their insurers' bills, but bear nothing of that incident.

It has no valuation. Instead, an incident's `exempt` lists the exempt consignments that were aboard,
in the order entered, each with its `property`, `owner` and `sound_value`. If there are any, the
text has a table of them after the table of values:

    Exempt   Owner  Sound value
    samples  Acme         40.00
    books    Costa        40.00
    Total                 80.00

## Insurance

Each party's contribution to an incident is split among its properties that have a valuation, by
their contributing values. That's each valuation's `contribution`.

A cover *bears* a part of its property's contribution. If timber worth 500 is insured for 400, its
cover bears four fifths, whatever the damage, and its owner the rest. Covers that add up to more
than the value share all of it, by their sums insured. In any one incident, a cover bears at most
its `insured_for`, and the excess stays with the owner.

A cover also *recovers* the same part of what's allowed for the property's sacrifices, but no more
than its `claim_paid`. The owner keeps the rest, up to what its insurers have *left unpaid*. That's
the full amount of those sacrifices over the voyage, allowed or not, less all the claims paid on the
property, or 0 if that's negative. The covers recover any *excess*, in proportion to what each has
paid and not yet recovered. So an owner whose claim was paid isn't paid again.

The statement's `covers` have both figures, and the text gives each insurer a bill before the
settlement. What a cover bears is in its insurer's `insurance_debit` and its owner's
`insurance_credit`, and what it recovers is the other way around. A party pays or receives its
contribution and debit, less its allowed losses, credit and deposit. With no covers, the text has
neither the bills nor those two columns.

## Limits

- A repair can't be entered, so leave out damage that was repaired before an incident. If it's
  entered, it lowers that property's value, and everyone else pays more.
- Names that only look alike, such as two encodings of "ü", are different names. So are names that
  differ by an invisible character, other than the three that are refused at a name's ends.
- A shipment that's entered as many small consignments can be wholly exempt, since each is judged
  alone.
- The warning goes by party, and not by consignment. If two incidents each take 60% of one
  consignment, its owner isn't named so long as its other cargo covers the difference.
- Freight, interest and commission aren't worked out. An adjuster can enter interest as an expense.

## The library

Add it to your project with `stet add PATH_TO_THIS_FOLDER sea/general_average`.
[general_average.stet](general_average.stet) lists what it offers, and
[its tests](general_average.tests) build a voyage in code.

```stet
import sea/general_average { Voyage, adjust }

fn print_payers(source: [u8]) {
  statement = adjust(Voyage.from_json(source))
  for account in statement.accounts {
    if account.pays > 0 { Console.print("{account.party} pays {account.pays}") }
  }
}
```

## What's proved, and what's tested

These are proved of the `adjust` that you import, against the voyage that it was given. The claims
are in [general_average.stet](general_average.stet). Their terms are in src/statement.stet,
src/apportionment.stet, src/valuation.stet, src/insurance.stet, src/recovery.stet and
src/rules.stet.

Sharing an incident:

- Each incident's contributions add up to its allowed losses, to the cent.
- In each incident, a party's contribution is less than a cent from its exact proportional share.
- In each incident with an allowed loss, each party's contributing value is as described above.
- Goods with an allowed sacrifice bear their proportional share of that incident, however small they
  are. They have a valuation, and contribute on at least what's allowed.
- A consignment's valuation counts all of its damage, and all that's allowed for its sacrifices from
  that incident on.
- Cargo that wasn't aboard, or is exempt, adds nothing to its owner's contributing value. A party
  with no other property contributes nothing to that incident.
- Once all of an incident's cargo is ashore, including any that's exempt, no later incident changes
  anyone's share of it, so long as the voyage still gets a statement.
- In each incident, a party's contribution is split among its properties to the cent. Each part is
  less than a cent from its exact proportion.

Insurance:

- In each incident, a cover bears its part of its property's contribution, up to its sum insured. A
  cover bears nothing of an incident in which its consignment is exempt.
- A cover first recovers its part of what's allowed for its property's sacrifices, up to its claim
  paid.
- Before those two limits, each part is less than a cent from its exact proportion.
- A property's covers then recover exactly its excess. Each part is less than a cent from its exact
  proportion of what they've paid and not yet recovered.
- An owner keeps no more of what's allowed for a property's sacrifices than its insurers have left
  unpaid, and no insurer recovers more than it paid.
- A property's covers together bear no more than it contributes to each incident, and recover no
  more than was allowed for its sacrifices. The rest of both stays with its owner.
- A party's insurance debit and credit come only from the covers that it gave, and those on its own
  property.
- Changing the insurance changes no contribution and no warning, so long as the voyage still gets a
  statement. Nor does it change the account of a party that neither gives nor has any cover, before
  or after.

"Less than a cent" is true of each single split. A total over several incidents, or a cover's part
of a contribution that was already rounded, can be further from the exact figure.

The statement:

- A party's `allowed` is exactly its own allowed sacrifices and expenses, and so never an accident
  or what was disallowed.
- A party pays or receives its contributions and its debit, less its allowed losses, its credit and
  its deposits, and never does both.
- The payments and the deposits add up to exactly what's received.
- No contributing value, contribution, debit, credit or payment is negative, and no property
  contributes on more than its undamaged value.
- Each loss has a line with its full amount and its ruling, and each cover has one that names its
  property's owner.
- If an incident has an allowed loss, each property that was aboard has just one line in it. That's
  in `exempt` if it's exempt, and otherwise is a valuation whose figures add up. An incident with
  nothing allowed has no valuations, exempt consignments or shares.
- The warning names exactly the parties who contribute more than their property is worth, either in
  one incident or over the whole voyage. It takes a party's property together, so one consignment
  can contribute more than its value with no warning. [NOTES.md](NOTES.md) has the details.

Refusals:

- A voyage is refused as `Invalid` exactly if it does one of these:
  - repeats the name of a port, a party or a property, or names one that isn't listed
  - has a name that begins or ends with a space, a tab or a no-break space, other than its own
    `name` and `currency`
  - has two incidents of exactly the same name after the same port
  - has two expenses of the same name, payer and amount in one incident
  - unloads cargo no later than it's loaded, or lists incidents out of the route's order
  - damages what isn't aboard, or damages anything for more than its value
  - has an owner cover its own property, or an insurer cover one property twice
  - has amounts too large to add up
- Any other voyage gets a statement, unless an incident has allowed losses and no value to share
  them. That's refused as `NothingSaved`.

The command is proved to change nothing between its steps: the voyage goes from `Voyage.from_json`
to `adjust`, the statement to `statement_text` or `Statement.json`, and their text to the output.
Only that text or the help goes to standard output, and only by a write that can report a failure.
Those claims are in src/main.stet. That it takes those steps at all is only tested.

The proofs start at a `Voyage` and stop at a `Statement`, and they cover the calls that don't panic.
They rely on the standard library's own claims, such as those for splitting an amount.

These are checked at run time: that no amount is negative or allowed for more than itself, and no
claim paid is above its sum insured, whenever one is read or built, and that no arithmetic
overflows.

These are only tested:

- Reading and writing JSON, and the printed tables. On generated voyages, JSON is read back, and
  every printed row and total is compared with the statement. Three examples pin the exact output.
- That an amount with three digits after its point is refused, and named. It's tried on amounts
  picked from all over generated voyages.
- Who gets an odd cent, which is left to the standard library. Statements are compared with an
  independent model on generated voyages.
- That one property's covers change no account but those of that property's owner and insurers.
- That adding an incident with no losses changes no account and no warning.
- Which mistake a refusal names, its wording, and the command's exit codes.
- That no voyage causes a panic. Generated voyages are adjusted and printed at the largest sum
  that's accepted, and a voyage of 50,000 consignments is run through the command.
- That a damage report costs only its own lines. 50,000 of them are run through the command.
- That 20,000 consignments with two covers each take about a second at most. They're run through the
  command, with a limit of three seconds. So are 20,000 of which a quarter are exempt.
