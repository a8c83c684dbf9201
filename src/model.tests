// Compares the library with a slow model on generated voyages. The model works on numbers, follows
// the ship from port to port, and calls nothing of the library's. Other test files
// use its stories too, as a source of voyages.
import ../general_average {
  Accident, Cargo, Cover, CoverAccount, Deposit, Expense, Incident, Money, NothingSaved, Property,
  Sacrifice, Voyage, adjust, statement_text,
}

const party_count = 4
pub const leg_count = 3

pub type Party = Int where 0 <= it < party_count
pub type Leg = Int where 0 <= it < leg_count
pub type Call = Int where 0 <= it <= leg_count
pub type Cents = Int where 0 <= it <= 1_000_000_000_000_000
pub type Quarters = Int where 0 <= it <= 4

// Cargo is aboard for two legs, which may be the same one, and for all those between them.
pub data Goods { owner: Party, cents: Cents, legs: (Leg, Leg) }

// `pick` chooses among what's aboard. Damage takes a part of the value that's still intact.
pub type Event =
  | sacrifice(pick: u8, lost: Quarters, allowed: Quarters)
  | accident(pick: u8, lost: Quarters)
  | expense(payer: Party, cents: Cents, allowed: Quarters)

// A peril may also come after the last port, on a leg that no cargo travels.
pub data Peril { leg: Call, events: List<Event> }

// A part of the value makes ties and exact cover likely, and a flat sum can be anything.
pub type SumInsured = of_value(Quarters) | flat(Cents)

// `pick` chooses among all of the goods, and `paid` is the claim, as a part of the sum insured.
pub data Policy { pick: u8, insurer: Party, sum: SumInsured, paid: Quarters }

// `pick` chooses one of the goods, which is then right at the threshold or a cent below it.
pub type Threshold = unset | value_of(pick: u8) | cent_above(pick: u8) | flat(Cents)

pub data Story {
  shipowner: Party,
  ship_cents: Cents,
  cargo: List<Goods>,
  perils: List<Peril>,
  deposits: List<(Party, Cents)>,
  policies: List<Policy>,
  threshold: Threshold,
}

// One incident in the model. `values`, `sacrificed` and `made_good` are by property, and `credits`
// by party. `last_leg` is the last of its common adventure. What's aboard is either `sharing` or
// `exempt`.
data Round {
  sharing: List<Int>,
  exempt: List<Int>,
  last_leg: Int,
  values: List<Int>,
  sacrificed: List<Int>,
  made_good: List<Int>,
  credits: List<Int>,
}

// One cover in the model.
data Insured { property: Int, insurer: Int, cents: Int, paid: Int }

// What happens to the vessel beyond the adventure's end doesn't count.
fn Round.deduct(edit self, property: Int, cents: Int, leg: Int) {
  if property != 0 or leg <= @last_leg { @values[property] -= cents }
}

pub fn Goods.first_leg(self) -> Int { min(@legs.0, @legs.1) }
pub fn Goods.last_leg(self) -> Int { max(@legs.0, @legs.1) }

// The vessel is property 0.
fn Story.goods(self) -> List<Goods> {
  [Goods { owner: @shipowner, cents: @ship_cents, legs: (0, leg_count - 1) }] + @cargo
}

fn Story.threshold_cents(self) -> Int {
  goods = @goods()
  match @threshold {
    :unset => 0
    :value_of(pick) => goods[Int(pick) % goods.size].cents
    :cent_above(pick) => goods[Int(pick) % goods.size].cents + 1
    :flat(cents) => cents
  }
}

// The policies that a voyage can have: none by the owner, and one for each insurer and property.
fn Story.covers(self) -> List<Insured> {
  goods = @goods()
  var covers = List<Insured>()
  for policy in @policies {
    property = Int(policy.pick) % goods.size
    if goods[property].owner == policy.insurer { continue }
    if covers.any(each => each.property == property and each.insurer == policy.insurer) { continue }
    cents: Int = match policy.sum {
      :of_value(quarters) => goods[property].cents * quarters / 4
      :flat(sum) => sum
    }

    covers.push(Insured { property, insurer: policy.insurer, cents, paid: cents * policy.paid / 4 })
  }

  covers
}

fn Story.voyage_before_incidents(self) -> Voyage {
  Voyage {
    name: "story",
    currency: "EUR",
    ports: List.filled_by(leg_count + 1, i => "port {i}"),
    parties: List.filled_by(party_count, i => "party {i}"),
    vessel: Property {
      name: "goods 0",
      owner: "party {@shipowner}",
      value: Money.units(@ship_cents),
    },
    cargo: List.filled_by(@cargo.size, i => Cargo {
      name: "goods {i + 1}",
      owner: "party {@cargo[i].owner}",
      value: Money.units(@cargo[i].cents),
      loaded_at: "port {@cargo[i].first_leg()}",
      unloaded_at: "port {@cargo[i].last_leg() + 1}",
    }),
    deposits: @deposits.map(((party, cents)) => {
      Deposit { party: "party {party}", amount: Money.units(cents) }
    }),
    insurance: @covers().map(cover => Cover {
      property: "goods {cover.property}",
      insurer: "party {cover.insurer}",
      insured_for: Money.units(cover.cents),
      claim_paid: Money.units(cover.paid),
    }),
    exempt_below: Money.units(@threshold_cents()),
  }
}

// Plays the story, and returns the voyage as it would be entered, and the model's incidents.
// A round starts with what's intact, and then loses whatever won't be made good.
fn Story.play(self) -> (Voyage, List<Round>) {
  goods = @goods()
  var voyage = @voyage_before_incidents(), rounds = List<Round>()
  var intact: List<Int> = goods.map(each => Int(each.cents))
  for peril in @perils.sorted_by(peril => peril.leg) {
    aboard = List
      .filled_by(goods.size, i => Int(i))
      .filter(i => i == 0 or goods[i].first_leg() <= peril.leg <= goods[i].last_leg())
    last_leg = aboard[1..].map(i => goods[i].last_leg()).max() else peril.leg
    rounds.push(Round {
      sharing: aboard,
      exempt: [],
      last_leg,
      values: intact,
      sacrificed: goods.map(_ => 0),
      made_good: goods.map(_ => 0),
      credits: List.filled(party_count, 0),
    })

    var incident = Incident { name: "incident {rounds.size}", after: "port {peril.leg}" }

    for event in peril.events {
      match event {
        :sacrifice(pick, lost, ruling) => {
          i = aboard[Int(pick) % aboard.size]
          cents = intact[i] * lost / 4
          allowed = cents * ruling / 4
          intact[i] -= cents
          for edit round in rounds { round.deduct(i, cents - allowed, peril.leg) }
          rounds[rounds.size - 1].sacrificed[i] += cents
          rounds[rounds.size - 1].made_good[i] += allowed
          rounds[rounds.size - 1].credits[goods[i].owner] += allowed
          incident.sacrifices.push(Sacrifice {
            property: "goods {i}",
            amount: Money.units(cents),
            allowed: Money.units(allowed),
          })
        }
        :accident(pick, lost) => {
          i = aboard[Int(pick) % aboard.size]
          cents = intact[i] * lost / 4
          intact[i] -= cents
          for edit round in rounds { round.deduct(i, cents, peril.leg) }
          incident.accidents.push(Accident { property: "goods {i}", amount: Money.units(cents) })
        }
        :expense(payer, cents, ruling) => {
          allowed = cents * ruling / 4
          rounds[rounds.size - 1].credits[payer] += allowed

          // Expenses share a name unless that would make one a repeat.
          alike = incident.expenses.count(
            each => each.paid_by == "party {payer}" and each.amount.units == cents
          )
          incident.expenses.push(Expense {
            name: "tug {alike}",
            paid_by: "party {payer}",
            amount: Money.units(cents),
            allowed: Money.units(allowed),
          })
        }
      }
    }

    edit round = rounds[rounds.size - 1]
    round.exempt =
      aboard[1..].filter(i => goods[i].cents < @threshold_cents() and round.made_good[i] == 0)
    round.sharing = aboard.filter(i => not round.exempt.has(i))
    voyage.incidents.push(incident)
  }

  (voyage, rounds)
}

pub fn Story.voyage(self) -> Voyage { @play().0 }

fn Round.party_values(self, goods: [Goods]) -> List<Int> {
  List.filled_by(party_count, party => {
    @sharing.filter(i => goods[i].owner == party).sum(i => @values[i])
  })
}

// Rounds each share down, and then hands out the odd cents one by one.
fn fair_shares(loss: Int, values: [Int]) -> List<Int> {
  if loss == 0 { return values.map(_ => 0) }
  whole = i128(values.sum())
  var shares = values.map(value => Int(i128(loss) * value / whole))
  while shares.sum() < loss {
    shortfalls = List.filled_by(values.size, i => i128(loss) * values[i] - whole * shares[i])
    shares[
      shortfalls.find_where(a => shortfalls.all(b => a >= b)) else panic("one is largest")
    ] += 1
  }

  shares
}

// What each property contributes, which is nothing unless it's aboard and isn't exempt.
fn Round.property_contributions(self, goods: [Goods]) -> List<Int> {
  var parts = List.filled(goods.size, 0)
  for party, cents in fair_shares(@credits.sum(), @party_values(goods)) {
    own = @sharing.filter(i => goods[i].owner == party)
    for place, part in fair_shares(cents, own.map(i => @values[i])) { parts[own[place]] = part }
  }

  parts
}

// The part of an amount that falls to one of a property's covers, before any limit.
fn Story.part_of(self, cover: Insured, cents: Int) -> Int {
  rivals = @covers().filter(each => each.property == cover.property)
  uninsured = @goods()[cover.property].cents - rivals.sum(each => each.cents)
  parts = fair_shares(cents, rivals.map(each => each.cents) + [max(uninsured, 0)])
  parts[rivals.find(cover) else panic("it's one of the story's covers")]
}

fn Story.bears(self, cover: Insured, rounds: [Round]) -> Int {
  contributions = rounds.map(round => round.property_contributions(@goods())[cover.property])
  contributions.sum(cents => min(@part_of(cover, cents), cover.cents))
}

// Each cover takes its part, and then they share whatever the owner can't keep.
fn Story.recovers(self, cover: Insured, rounds: [Round]) -> Int {
  rivals = @covers().filter(each => each.property == cover.property)
  made_good = rounds.sum(round => round.made_good[cover.property])
  taken = rivals.map(each => min(@part_of(each, made_good), each.paid))
  limit = rounds.sum(round => round.sacrificed[cover.property]) - rivals.sum(each => each.paid)
  kept = (made_good - taken.sum()).clamp(0, max(limit, 0))
  owed = List.filled_by(rivals.size, i => rivals[i].paid - taken[i])
  place = rivals.find(cover) else panic("it's one of the story's covers")
  taken[place] + fair_shares(made_good - taken.sum() - kept, owed)[place]
}

test "the statement matches the model's" (story: Story) {
  (voyage, rounds) = story.play()
  goods = story.goods()
  if rounds.any(round => round.credits.sum() > 0 and round.party_values(goods).sum() == 0) {
    expect adjust(voyage) fails NothingSaved { .. }
    return
  }

  statement = adjust(voyage)
  var owed = List.filled(party_count, 0)
  for at, round in rounds {
    incident = statement.incidents[at]
    expect incident.losses.sum(loss => loss.allowed.units) == round.credits.sum()
    if round.credits.sum() == 0 {
      expect incident.valuations.is_empty()
        and incident.exempt.is_empty()
        and incident.shares.is_empty()
      expect incident.contributing_value == 0
      continue
    }

    values = round.party_values(goods)
    contributions = fair_shares(round.credits.sum(), values)
    expect incident.valuations.map(each => (each.property, each.contributing_value.units))
      == round.sharing.map(i => ("goods {i}", round.values[i]))
    expect incident.exempt.map(each => (each.property, each.owner, each.sound_value.units))
      == round.exempt.map(i => ("goods {i}", "party {goods[i].owner}", Int(goods[i].cents)))
    parts = round.property_contributions(goods)
    expect incident.valuations.map(each => each.contribution.units)
      == round.sharing.map(i => parts[i])
    expect incident.shares.map(share => share.contributing_value.units) == values
    expect incident.shares.map(share => share.contribution.units) == contributions
    expect incident.shares.map(share => share.allowed.units) == round.credits
    for party in 0..party_count { owed[party] += contributions[party] - round.credits[party] }
  }

  var debits = List.filled(party_count, 0), credits = List.filled(party_count, 0)
  expect statement.covers.size == story.covers().size
  for at, cover in story.covers() {
    owner = goods[cover.property].owner
    bears = story.bears(cover, rounds)
    recovers = story.recovers(cover, rounds)
    expect statement.covers[at] == CoverAccount {
      property: "goods {cover.property}",
      owner: "party {owner}",
      insurer: "party {cover.insurer}",
      insured_for: Money.units(cover.cents),
      bears: Money.units(bears),
      recovers: Money.units(recovers),
    }

    debits[cover.insurer] += bears
    debits[owner] += recovers
    credits[owner] += bears
    credits[cover.insurer] += recovers
  }

  expect statement.accounts.map(account => account.insurance_debit.units) == debits
  expect statement.accounts.map(account => account.insurance_credit.units) == credits
  for party in 0..party_count { owed[party] += debits[party] - credits[party] }
  for (party, cents) in story.deposits { owed[party] -= cents }
  expect statement.accounts.map(account => account.pays.units) == owed.map(cents => max(cents, 0))
  expect statement.accounts.map(account => account.receives.units)
    == owed.map(cents => max(-cents, 0))
  expect statement_text(statement).contains("Settlement")
}
