// Compares the library with a slow model on generated voyages. The model works on numbers, follows
// the ship from port to port, and calls nothing of the library's.
import json
import ../general_average {
  Accident, Cargo, Cover, CoverAccount, Deposit, Expense, Incident, Invalid, Money, NothingSaved,
  Property, Sacrifice, Statement, Voyage, adjust, statement_text,
}

const party_count = 4
const leg_count = 3

type Party = Int where 0 <= it < party_count
type Leg = Int where 0 <= it < leg_count
type Call = Int where 0 <= it <= leg_count
type Cents = Int where 0 <= it <= 1_000_000_000_000_000
type Quarters = Int where 0 <= it <= 4

// Cargo is aboard for two legs, which may be the same one, and for all those between them.
data Goods { owner: Party, cents: Cents, legs: (Leg, Leg) }

// `pick` chooses among what's aboard. Damage takes a part of the value that's still intact.
type Event =
  | sacrifice(pick: u8, lost: Quarters, allowed: Quarters)
  | accident(pick: u8, lost: Quarters)
  | expense(payer: Party, cents: Cents, allowed: Quarters)

// A peril may also come after the last port, on a leg that no cargo travels.
data Peril { leg: Call, events: List<Event> }

// A part of the value makes ties and exact cover likely, and a flat sum can be anything.
type SumInsured = of_value(Quarters) | flat(Cents)

// `pick` chooses among all of the goods, and `paid` is the claim, as a part of the sum insured.
data Policy { pick: u8, insurer: Party, sum: SumInsured, paid: Quarters }

// `pick` chooses one of the goods, which is then right at the threshold or a cent below it.
type Threshold = unset | value_of(pick: u8) | cent_above(pick: u8) | flat(Cents)

data Story {
  shipowner: Party,
  ship_cents: Cents,
  cargo: List<Goods>,
  perils: List<Peril>,
  deposits: List<(Party, Cents)>,
  policies: List<Policy>,
  threshold: Threshold,
}

// One incident in the model. `values`, `sacrificed` and `made_good` are by property, and `credits`
// by party. `last_leg` is the last of its common adventure. What's aboard is either `sharing` or
// `exempt`.
data Round {
  sharing: List<Int>,
  exempt: List<Int>,
  last_leg: Int,
  values: List<Int>,
  sacrificed: List<Int>,
  made_good: List<Int>,
  credits: List<Int>,
}

// One cover in the model.
data Insured { property: Int, insurer: Int, cents: Int, paid: Int }

// What happens to the vessel beyond the adventure's end doesn't count.
fn Round.deduct(edit self, property: Int, cents: Int, leg: Int) {
  if property != 0 or leg <= @last_leg { @values[property] -= cents }
}

fn Goods.first_leg(self) -> Int { min(@legs.0, @legs.1) }
fn Goods.last_leg(self) -> Int { max(@legs.0, @legs.1) }

// The vessel is property 0.
fn Story.goods(self) -> List<Goods> {
  [Goods { owner: @shipowner, cents: @ship_cents, legs: (0, leg_count - 1) }] + @cargo
}

fn Story.threshold_cents(self) -> Int {
  goods = @goods()
  match @threshold {
    :unset => 0
    :value_of(pick) => goods[Int(pick) % goods.size].cents
    :cent_above(pick) => goods[Int(pick) % goods.size].cents + 1
    :flat(cents) => cents
  }
}

// The policies that a voyage can have: none by the owner, and one for each insurer and property.
fn Story.covers(self) -> List<Insured> {
  goods = @goods()
  var covers = List<Insured>()
  for policy in @policies {
    property = Int(policy.pick) % goods.size
    if goods[property].owner == policy.insurer { continue }
    if covers.any(each => each.property == property and each.insurer == policy.insurer) { continue }
    cents: Int = match policy.sum {
      :of_value(quarters) => goods[property].cents * quarters / 4
      :flat(sum) => sum
    }

    covers.push(Insured { property, insurer: policy.insurer, cents, paid: cents * policy.paid / 4 })
  }

  covers
}

fn Story.voyage_before_incidents(self) -> Voyage {
  Voyage {
    name: "story",
    currency: "EUR",
    ports: List.filled_by(leg_count + 1, i => "port {i}"),
    parties: List.filled_by(party_count, i => "party {i}"),
    vessel: Property {
      name: "goods 0",
      owner: "party {@shipowner}",
      value: Money.units(@ship_cents),
    },
    cargo: List.filled_by(@cargo.size, i => Cargo {
      name: "goods {i + 1}",
      owner: "party {@cargo[i].owner}",
      value: Money.units(@cargo[i].cents),
      loaded_at: "port {@cargo[i].first_leg()}",
      unloaded_at: "port {@cargo[i].last_leg() + 1}",
    }),
    deposits: @deposits.map(((party, cents)) => {
      Deposit { party: "party {party}", amount: Money.units(cents) }
    }),
    insurance: @covers().map(cover => Cover {
      property: "goods {cover.property}",
      insurer: "party {cover.insurer}",
      insured_for: Money.units(cover.cents),
      claim_paid: Money.units(cover.paid),
    }),
    exempt_below: Money.units(@threshold_cents()),
  }
}

// Plays the story, and returns the voyage as it would be entered, and the model's incidents.
// A round starts with what's intact, and then loses whatever won't be made good.
fn Story.play(self) -> (Voyage, List<Round>) {
  goods = @goods()
  var voyage = @voyage_before_incidents(), rounds = List<Round>()
  var intact: List<Int> = goods.map(each => Int(each.cents))
  for peril in @perils.sorted_by(peril => peril.leg) {
    aboard = List
      .filled_by(goods.size, i => Int(i))
      .filter(i => i == 0 or goods[i].first_leg() <= peril.leg <= goods[i].last_leg())
    last_leg = aboard[1..].map(i => goods[i].last_leg()).max() else peril.leg
    rounds.push(Round {
      sharing: aboard,
      exempt: [],
      last_leg,
      values: intact,
      sacrificed: goods.map(_ => 0),
      made_good: goods.map(_ => 0),
      credits: List.filled(party_count, 0),
    })

    var incident = Incident { name: "incident {rounds.size}", after: "port {peril.leg}" }

    for event in peril.events {
      match event {
        :sacrifice(pick, lost, ruling) => {
          i = aboard[Int(pick) % aboard.size]
          cents = intact[i] * lost / 4
          allowed = cents * ruling / 4
          intact[i] -= cents
          for edit round in rounds { round.deduct(i, cents - allowed, peril.leg) }
          rounds[rounds.size - 1].sacrificed[i] += cents
          rounds[rounds.size - 1].made_good[i] += allowed
          rounds[rounds.size - 1].credits[goods[i].owner] += allowed
          incident.sacrifices.push(Sacrifice {
            property: "goods {i}",
            amount: Money.units(cents),
            allowed: Money.units(allowed),
          })
        }
        :accident(pick, lost) => {
          i = aboard[Int(pick) % aboard.size]
          cents = intact[i] * lost / 4
          intact[i] -= cents
          for edit round in rounds { round.deduct(i, cents, peril.leg) }
          incident.accidents.push(Accident { property: "goods {i}", amount: Money.units(cents) })
        }
        :expense(payer, cents, ruling) => {
          allowed = cents * ruling / 4
          rounds[rounds.size - 1].credits[payer] += allowed

          // Expenses share a name unless that would make one a repeat.
          alike = incident.expenses.count(
            each => each.paid_by == "party {payer}" and each.amount.units == cents
          )
          incident.expenses.push(Expense {
            name: "tug {alike}",
            paid_by: "party {payer}",
            amount: Money.units(cents),
            allowed: Money.units(allowed),
          })
        }
      }
    }

    edit round = rounds[rounds.size - 1]
    round.exempt =
      aboard[1..].filter(i => goods[i].cents < @threshold_cents() and round.made_good[i] == 0)
    round.sharing = aboard.filter(i => not round.exempt.has(i))
    voyage.incidents.push(incident)
  }

  (voyage, rounds)
}

fn Round.party_values(self, goods: [Goods]) -> List<Int> {
  List.filled_by(party_count, party => {
    @sharing.filter(i => goods[i].owner == party).sum(i => @values[i])
  })
}

// Rounds each share down, and then hands out the odd cents one by one.
fn fair_shares(loss: Int, values: [Int]) -> List<Int> {
  if loss == 0 { return values.map(_ => 0) }
  whole = i128(values.sum())
  var shares = values.map(value => Int(i128(loss) * value / whole))
  while shares.sum() < loss {
    shortfalls = List.filled_by(values.size, i => i128(loss) * values[i] - whole * shares[i])
    shares[
      shortfalls.find_where(a => shortfalls.all(b => a >= b)) else panic("one is largest")
    ] += 1
  }

  shares
}

// What each property contributes, which is nothing unless it's aboard and isn't exempt.
fn Round.property_contributions(self, goods: [Goods]) -> List<Int> {
  var parts = List.filled(goods.size, 0)
  for party, cents in fair_shares(@credits.sum(), @party_values(goods)) {
    own = @sharing.filter(i => goods[i].owner == party)
    for place, part in fair_shares(cents, own.map(i => @values[i])) { parts[own[place]] = part }
  }

  parts
}

// The part of an amount that falls to one of a property's covers, before any limit.
fn Story.part_of(self, cover: Insured, cents: Int) -> Int {
  rivals = @covers().filter(each => each.property == cover.property)
  uninsured = @goods()[cover.property].cents - rivals.sum(each => each.cents)
  parts = fair_shares(cents, rivals.map(each => each.cents) + [max(uninsured, 0)])
  parts[rivals.find(cover) else panic("it's one of the story's covers")]
}

fn Story.bears(self, cover: Insured, rounds: [Round]) -> Int {
  contributions = rounds.map(round => round.property_contributions(@goods())[cover.property])
  contributions.sum(cents => min(@part_of(cover, cents), cover.cents))
}

// Each cover takes its part, and then they share whatever the owner can't keep.
fn Story.recovers(self, cover: Insured, rounds: [Round]) -> Int {
  rivals = @covers().filter(each => each.property == cover.property)
  made_good = rounds.sum(round => round.made_good[cover.property])
  taken = rivals.map(each => min(@part_of(each, made_good), each.paid))
  limit = rounds.sum(round => round.sacrificed[cover.property]) - rivals.sum(each => each.paid)
  kept = (made_good - taken.sum()).clamp(0, max(limit, 0))
  owed = List.filled_by(rivals.size, i => rivals[i].paid - taken[i])
  place = rivals.find(cover) else panic("it's one of the story's covers")
  taken[place] + fair_shares(made_good - taken.sum() - kept, owed)[place]
}

test "the statement matches the model's" (story: Story) {
  (voyage, rounds) = story.play()
  goods = story.goods()
  if rounds.any(round => round.credits.sum() > 0 and round.party_values(goods).sum() == 0) {
    expect adjust(voyage) fails NothingSaved { .. }
    return
  }

  statement = adjust(voyage)
  var owed = List.filled(party_count, 0)
  for at, round in rounds {
    incident = statement.incidents[at]
    expect incident.losses.sum(loss => loss.allowed.units) == round.credits.sum()
    if round.credits.sum() == 0 {
      expect incident.valuations.is_empty()
        and incident.exempt.is_empty()
        and incident.shares.is_empty()
      expect incident.contributing_value == 0
      continue
    }

    values = round.party_values(goods)
    contributions = fair_shares(round.credits.sum(), values)
    expect incident.valuations.map(each => (each.property, each.contributing_value.units))
      == round.sharing.map(i => ("goods {i}", round.values[i]))
    expect incident.exempt.map(each => (each.property, each.owner, each.sound_value.units))
      == round.exempt.map(i => ("goods {i}", "party {goods[i].owner}", Int(goods[i].cents)))
    parts = round.property_contributions(goods)
    expect incident.valuations.map(each => each.contribution.units)
      == round.sharing.map(i => parts[i])
    expect incident.shares.map(share => share.contributing_value.units) == values
    expect incident.shares.map(share => share.contribution.units) == contributions
    expect incident.shares.map(share => share.allowed.units) == round.credits
    for party in 0..party_count { owed[party] += contributions[party] - round.credits[party] }
  }

  var debits = List.filled(party_count, 0), credits = List.filled(party_count, 0)
  expect statement.covers.size == story.covers().size
  for at, cover in story.covers() {
    owner = goods[cover.property].owner
    bears = story.bears(cover, rounds)
    recovers = story.recovers(cover, rounds)
    expect statement.covers[at] == CoverAccount {
      property: "goods {cover.property}",
      owner: "party {owner}",
      insurer: "party {cover.insurer}",
      insured_for: Money.units(cover.cents),
      bears: Money.units(bears),
      recovers: Money.units(recovers),
    }

    debits[cover.insurer] += bears
    debits[owner] += recovers
    credits[owner] += bears
    credits[cover.insurer] += recovers
  }

  expect statement.accounts.map(account => account.insurance_debit.units) == debits
  expect statement.accounts.map(account => account.insurance_credit.units) == credits
  for party in 0..party_count { owed[party] += debits[party] - credits[party] }
  for (party, cents) in story.deposits { owed[party] -= cents }
  expect statement.accounts.map(account => account.pays.units) == owed.map(cents => max(cents, 0))
  expect statement.accounts.map(account => account.receives.units)
    == owed.map(cents => max(-cents, 0))
  expect statement_text(statement).contains("Settlement")
}

test "insuring a property changes only the bills of its owner and its insurers" (
  story: Story,
  pick: u8,
) {
  voyage = story.play().0
  insured = adjust(voyage) catch NothingSaved(_) { return }
  if insured.covers.is_empty() { return }
  property = insured.covers[Int(pick) % insured.covers.size].property
  dropped = insured.covers.filter(cover => cover.property == property)
  other = adjust(Voyage {
    ..voyage,
    insurance: voyage.insurance.filter(cover => cover.property != property),
  })

  expect other.incidents == insured.incidents
  expect other.charged_above_value == insured.charged_above_value
  for i, account in insured.accounts {
    if dropped.any(cover => cover.owner == account.party or cover.insurer == account.party) {
      continue
    }

    expect other.accounts[i] == account
  }
}

test "an incident with no losses changes no account or warning" (story: Story, leg: Call) {
  statement = adjust(story.play().0) catch NothingSaved(_) { return }
  eventful = Story { ..story, perils: story.perils + [Peril { leg, events: [] }] }
  other = adjust(eventful.play().0)
  expect other.accounts == statement.accounts
  expect other.charged_above_value == statement.charged_above_value
}

test "what happens after its cargo is ashore changes nothing in an incident" (story: Story) {
  statement = adjust(story.play().0) catch NothingSaved(_) { return }
  perils = story.perils.sorted_by(peril => peril.leg)
  for at, peril in perils {
    carried = story.cargo.filter(goods => goods.first_leg() <= peril.leg <= goods.last_leg())
    before_delivery = perils.filter(
      other => other.leg <= peril.leg or carried.any(goods => other.leg <= goods.last_leg())
    )

    quieter = adjust(Story { ..story, perils: before_delivery }.play().0)
    expect quieter.incidents[at] == statement.incidents[at]
  }
}

test "an incident is refused wherever it's pasted in again" (story: Story, pick: u8, place: u8) {
  var voyage = story.play().0
  if voyage.incidents.is_empty() { return }
  pasted = voyage.incidents[Int(pick) % voyage.incidents.size]
  voyage.incidents.insert(Int(place) % (voyage.incidents.size + 1), pasted)
  expect adjust(voyage) fails Invalid.repeated_incident(pasted.name, pasted.after)
}

test "an expense is refused wherever it's pasted into its incident again" (
  story: Story,
  pick: u8,
  place: u8,
  ruling: Quarters,
) {
  voyage = story.play().0
  for at, incident in voyage.incidents {
    if incident.expenses.is_empty() { continue }
    expense = incident.expenses[Int(pick) % incident.expenses.size]
    pasted = Expense { ..expense, allowed: Money.units(expense.amount.units * ruling / 4) }
    var doubled = copy voyage
    doubled.incidents[at].expenses.insert(Int(place) % (incident.expenses.size + 1), pasted)
    expect adjust(doubled) fails Invalid.repeated_expense(pasted.name, incident.name)
  }
}

test "nothing is lost in reading a voyage or in writing its statement as JSON" (story: Story) {
  (voyage, _) = story.play()
  expect Voyage.from_json(json.encode(voyage)) == voyage
  statement = adjust(voyage) catch NothingSaved(_) { return }
  expect json.decode_strict<Statement>(statement.json()) == statement
}

// The path of every number in the JSON, in the order that they're written.
fn number_paths(node: json.Node) -> List<Text> {
  match node.value() {
    :number(_) => [node.error("is a number").path]
    :list(items) => items.list().flat_map(item => number_paths(item))
    :object(members) => members.list().flat_map(member => number_paths(member.value))
    else => []
  }
}

// Every number in a voyage is an amount, and nothing else in a story has a point. So this finds any
// amount that's added later, too.
test "any amount is read by its value, unless it has just three digits after its point" (
  story: Story,
  pick: u8,
  is_quoted: Bool,
) {
  voyage = story.play().0
  source = json.encode(voyage)
  paths = number_paths(json.parse(source).root())
  points = List.filled_by(source.size, i => Int(i)).filter(i => source[i] == '.')
  expect points.size == paths.size

  at = Int(pick) % points.size
  start = 1 + (source[..points[at]].find_last(':') else panic("an amount follows its name"))
  end = points[at] + 3
  quote = if is_quoted { `"` } else { "" }
  before = "{source[..start]}{quote}{source[start..end]}"
  after = "{quote}{source[end..]}"
  for zeros in ["", "00", "000"] { expect Voyage.from_json(before + zeros + after) == voyage }

  ambiguous = before + "0" + after
  expect ("{Voyage.from_json(ambiguous).name} was accepted" catch e { e.path }) == paths[at]
  expect ("{json.decode<Voyage>(ambiguous).name} was accepted" catch e { e.path }) == paths[at]
}

fn cents_entered(voyage: Voyage) -> Int {
  var amounts: List<Money> = [voyage.vessel.value]
  for cargo in voyage.cargo { amounts.push(cargo.value) }
  for deposit in voyage.deposits { amounts.push(deposit.amount) }
  for cover in voyage.insurance { amounts += [cover.insured_for, cover.claim_paid] }
  for incident in voyage.incidents {
    for loss in incident.sacrifices { amounts.push(loss.amount) }
    for loss in incident.accidents { amounts.push(loss.amount) }
    for loss in incident.expenses { amounts.push(loss.amount) }
  }

  amounts.sum().units
}

type Padding = value | deposit | expense | sacrifice | insured_sacrifice

// Adds `cents` to the amounts that were entered, in a last incident before the last port if it
// takes one.
fn padded(take voyage: Voyage, padding: Padding, cents: Int) -> Voyage {
  amount = Money.units(cents)
  var last = Incident { name: "padding {voyage.incidents.size}", after: "port {leg_count - 1}" }
  match padding {
    :value => voyage.vessel.value += amount
    :deposit => voyage.deposits.push(Deposit { party: "party 0", amount })
    :expense =>
      last.expenses.push(Expense { name: "tug", paid_by: "party 0", amount, allowed: amount })
    :sacrifice => {
      half = Money.units(cents / 2)
      voyage.vessel.value += amount - half
      last.sacrifices.push(Sacrifice { property: "goods 0", amount: half, allowed: half })
    }
    :insured_sacrifice => {
      part = Money.units(cents / 4)
      voyage.vessel.value += amount - part * 3
      last.sacrifices.push(Sacrifice { property: "goods 0", amount: part, allowed: part })
      voyage.parties.push("club")
      voyage.insurance.push(Cover {
        property: "goods 0",
        insurer: "club",
        insured_for: part,
        claim_paid: part,
      })
    }
  }

  voyage.incidents.insert(voyage.incidents.count(each => each.after != "port {leg_count}"), last)
  voyage
}

test "nothing overflows at the largest sum that's accepted" (story: Story, padding: Padding) {
  // A cent of the vessel always arrives, so that there's a value to share the losses.
  var voyage = story.play().0
  voyage.vessel.value += 0.01
  largest = padded(voyage, padding, Int.max_value() - cents_entered(voyage))

  statement = adjust(largest)
  expect unspaced_lines(statement_text(statement)) == printed_lines(statement)
  expect json.decode_strict<Statement>(statement.json()) == statement
  expect adjust(padded(largest, :deposit, 1)) fails Invalid.too_large
}

// The rest reads the printed tables against the statement's own figures, whatever their spacing.

fn unspaced_lines(text: Str) -> List<Text> {
  text.lines().filter(line => not line.is_empty()).map(line => line.words().list().join(" "))
}

fn figure(cents: Int) -> Text {
  if cents == 0 { "-" } else { "{(cents / 100).with_commas()}.{(cents % 100).zero_pad(2)}" }
}

fn printed_row(label: Str, amounts: [Money]) -> Text {
  "{label} " + amounts.map(amount => figure(amount.units)).join(" ")
}

fn printed_table(titles: Str, columns: Size, rows: [(Text, List<Money>)]) -> List<Text> {
  totals = List.filled_by(columns, i => rows.sum(((_, amounts)) => amounts[i]))
  var lines: List<Text> = [titles]
  for (label, amounts) in rows { lines.push(printed_row(label, amounts)) }
  lines.push(printed_row("Total", totals))
  lines
}

fn printed_settlement(statement: Statement) -> List<Text> {
  if statement.covers.is_empty() {
    return printed_table(
      "Party Contribution Allowed Deposit Pays Receives",
      5,
      statement.accounts.map(
        account => (
          account.party,
          [account.contribution, account.allowed, account.deposit, account.pays, account.receives],
        )
      ),
    )
  }

  printed_table(
    "Party Contribution Allowed Insurance debit Insurance credit Deposit Pays Receives",
    7,
    statement.accounts.map(
      account => (
        account.party,
        [
          account.contribution,
          account.allowed,
          account.insurance_debit,
          account.insurance_credit,
          account.deposit,
          account.pays,
          account.receives,
        ],
      )
    ),
  )
}

fn printed_lines(statement: Statement) -> List<Text> {
  var lines: List<Text> = ["General average statement: story (EUR)"]
  for at, incident in statement.incidents {
    lines.push("Incident {at + 1}: {incident.incident}")
    lines += printed_table(
      "Loss Amount Allowed Not shared",
      3,
      incident.losses.map(
        loss => (
          "{loss.name} ({loss.kind.name})",
          [loss.amount, loss.allowed, loss.amount - loss.allowed],
        )
      ),
    )

    if incident.losses.all(loss => loss.allowed == 0) { continue }

    titles = "Property Owner Sound value Damage Made good Contributes on Contribution"
    lines += printed_table(
      titles,
      5,
      incident.valuations.map(
        line => (
          "{line.property} {line.owner}",
          [
            line.sound_value,
            line.damage,
            line.made_good,
            line.contributing_value,
            line.contribution,
          ],
        )
      ),
    )

    if not incident.exempt.is_empty() {
      lines += printed_table(
        "Exempt Owner Sound value",
        1,
        incident.exempt.map(line => ("{line.property} {line.owner}", [line.sound_value])),
      )
    }

    // A party is left out only if its row would be blank.
    lines.push("Party Contributes on Contribution Allowed")
    for share in incident.shares {
      amounts = [share.contributing_value, share.contribution, share.allowed]
      if amounts.any(amount => amount != 0) { lines.push(printed_row(share.party, amounts)) }
    }

    lines.push(printed_row("Total", [
      incident.contributing_value,
      incident.allowed,
      incident.allowed,
    ]))
  }

  for account in statement.accounts {
    covers = statement.covers.filter(cover => cover.insurer == account.party)
    if covers.is_empty() { continue }
    lines.push("Insurer: {account.party}")
    lines += printed_table(
      "Property Owner Insured for Bears Recovers",
      3,
      covers.map(
        cover => (
          "{cover.property} {cover.owner}",
          [cover.insured_for, cover.bears, cover.recovers],
        )
      ),
    )
  }

  lines.push("Settlement")
  lines += printed_settlement(statement)
  for party in statement.charged_above_value {
    lines.push("Warning: {party} contributes more than its property is worth.")
  }

  lines
}

test "the tables show every figure of the statement, and their totals agree" (story: Story) {
  (voyage, _) = story.play()
  statement = adjust(voyage) catch NothingSaved(_) { return }
  expect unspaced_lines(statement_text(statement)) == printed_lines(statement)
}
