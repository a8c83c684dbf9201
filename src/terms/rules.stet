// The terms that the claims are stated in. They're written from the voyage as it's entered, and
// call none of the code that they judge. Amounts are in cents.
import ../money { Money }
import ../voyage { Cargo, Cover, Expense, Incident, Voyage }

// The most items that a list can hold in running code. A proof's lists have no such limit, so it
// has to show that one fits before it can use the standard library's split. It refuses no voyage.
pub const max_list_size = 1 << 48

// What the adjuster allowed. Accidents are no part of it.
pub spec fn allowed_losses(incident: Incident) -> Int {
  incident.sacrifices.sum(sacrifice => sacrifice.allowed.units)
    + incident.expenses.sum(expense => expense.allowed.units)
}

// A share is less than a cent from `loss * value / whole`, and is nothing if there's no value.
pub spec fn is_proportional(share: Int, loss: Int, value: Int, whole: Int) -> Bool {
  if value == 0 or loss == 0 {
    share == 0
  } else {
    (share - 1) * whole < loss * value < (share + 1) * whole
  }
}

// The standard library's split of the cents by the weights, or all zeros if there's no such split.
pub spec fn parts_of(cents: Int, weights: [Int]) -> List<Int> {
  claim result.size == weights.size
  claim cents < 0 or every part in result { part >= 0 }

  nothing = weights.map(_ => 0)
  if not Int.min_value() <= cents <= Int.max_value() { return nothing }
  parts = Money.units(cents).split_by_weights(weights) else return nothing
  parts.map(part => part.units)
}

// The ship had called at the cargo's loading port, and not yet at its unloading port.
pub spec fn was_aboard(voyage: Voyage, cargo: Cargo, incident: Incident) -> Bool {
  last_call = voyage.ports.find(incident.after) else return false
  called_at = voyage.ports[..last_call + 1]
  is_loaded = if cargo.loaded_at is some(port) { called_at.has(port) } else { true }
  is_loaded and not called_at.has(cargo.unloaded_at)
}

// A consignment is judged alone, and by its undamaged value. It isn't exempt in an incident that
// allows something for its sacrifice.
pub spec fn is_exempt(voyage: Voyage, cargo: Cargo, incident: Incident) -> Bool {
  cargo.value.units < voyage.exempt_below.units and made_good_to(cargo.name, incident) == 0
}

// The cargo is among the property that shares the incident's losses.
pub spec fn contributes(voyage: Voyage, cargo: Cargo, incident: Incident) -> Bool {
  was_aboard(voyage, cargo, incident) and not is_exempt(voyage, cargo, incident)
}

pub spec fn damage_to(name: Text, incident: Incident) -> Int {
  incident.sacrifices.sum(loss => if loss.property == name { loss.amount.units } else { 0 })
    + incident.accidents.sum(loss => if loss.property == name { loss.amount.units } else { 0 })
}

pub spec fn sacrificed_of(name: Text, incident: Incident) -> Int {
  incident.sacrifices.sum(loss => if loss.property == name { loss.amount.units } else { 0 })
}

pub spec fn made_good_to(name: Text, incident: Incident) -> Int {
  incident.sacrifices.sum(loss => if loss.property == name { loss.allowed.units } else { 0 })
}

pub spec fn total_damage(voyage: Voyage, name: Text) -> Int {
  voyage.incidents.sum(incident => damage_to(name, incident))
}

// By the time of `later`, the ship had finished the incident's passage, and had called at the
// unloading port of all the cargo that was aboard for it.
pub spec fn is_past_adventure(voyage: Voyage, incident: Incident, later: Incident) -> Bool {
  last_call = voyage.ports.find(later.after) else return false
  voyage.ports[..last_call].has(incident.after) and every cargo in voyage.cargo {
    if was_aboard(voyage, cargo, incident) { voyage.ports[..last_call + 1].has(cargo.unloaded_at) }
  }
}

// How many incidents count toward the values for the one at `at`. They're those up to the end of
// its common adventure.
pub spec fn counted_incidents(voyage: Voyage, at: Int) -> Int {
  claim 0 <= result <= voyage.incidents.size
  claim if 0 <= at < voyage.incidents.size { at < result }

  incident = voyage.incidents.get(at) else return 0
  rest = voyage.incidents[at..]
  at + (rest.find_where(later => is_past_adventure(voyage, incident, later)) else rest.size)
}

// The damage from the start of the voyage to the end of the adventure of the incident at `at`.
pub spec fn counted_damage(voyage: Voyage, at: Int, name: Text) -> Int {
  voyage.incidents[..counted_incidents(voyage, at)].sum(incident => damage_to(name, incident))
}

// What's made good from the incident at `at` to the end of its adventure.
pub spec fn made_good_from(voyage: Voyage, at: Int, name: Text) -> Int {
  if not 0 <= at < voyage.incidents.size { return 0 }
  voyage.incidents[at..counted_incidents(voyage, at)].sum(incident => made_good_to(name, incident))
}

// What's left of a property when the adventure of the incident at `at` ends, plus what's made good.
pub spec fn saved_value(voyage: Voyage, at: Int, name: Text, sound_value: Int) -> Int {
  if not 0 <= at < voyage.incidents.size { return 0 }
  sound_value - counted_damage(voyage, at, name) + made_good_from(voyage, at, name)
}

// A party's contributing value: that of the vessel if it's theirs, and of their cargo aboard that
// isn't exempt.
pub spec fn stake(voyage: Voyage, at: Int, party: Text) -> Int {
  incident = voyage.incidents.get(at) else return 0
  vessel = voyage.vessel
  in_vessel = if vessel.owner == party {
    saved_value(voyage, at, vessel.name, vessel.value.units)
  } else {
    0
  }

  in_vessel + voyage.cargo.sum(cargo => {
    if cargo.owner == party and contributes(voyage, cargo, incident) {
      saved_value(voyage, at, cargo.name, cargo.value.units)
    } else {
      0
    }
  })
}

// The worth of a party's property that shared an allowed loss in the first `count` incidents. Each
// piece is counted once, at its contributing value for the first such loss.
pub spec fn worth_at_risk(voyage: Voyage, count: Int, party: Text) -> Int {
  vessel = voyage.vessel
  of_vessel = if vessel.owner == party and first_loss(voyage) < count {
    saved_value(voyage, first_loss(voyage), vessel.name, vessel.value.units)
  } else {
    0
  }

  of_vessel + voyage.cargo.sum(cargo => {
    first = first_loss_shared(voyage, cargo)
    if cargo.owner == party and first < count {
      saved_value(voyage, first, cargo.name, cargo.value.units)
    } else {
      0
    }
  })
}

// The index of the first incident with an allowed loss, or else the number of incidents.
pub spec fn first_loss(voyage: Voyage) -> Int {
  voyage.incidents.find_where(incident => allowed_losses(incident) > 0) else voyage.incidents.size
}

// The same, among the incidents that the cargo contributes to.
pub spec fn first_loss_shared(voyage: Voyage, cargo: Cargo) -> Int {
  voyage.incidents.find_where(
    incident => allowed_losses(incident) > 0 and contributes(voyage, cargo, incident)
  ) else voyage.incidents.size
}

// Losses were allowed in the incident at `at`, and no party has any value to contribute on.
pub spec fn saved_nothing(voyage: Voyage, at: Int) -> Bool {
  incident = voyage.incidents.get(at) else return false
  allowed_losses(incident) > 0 and every party in voyage.parties { stake(voyage, at, party) == 0 }
}

// The allowed sacrifices of a party's own property.
pub spec fn sacrifice_credit(voyage: Voyage, incident: Incident, party: Text) -> Int {
  vessel = voyage.vessel
  for_vessel = if vessel.owner == party { made_good_to(vessel.name, incident) } else { 0 }
  for_vessel + voyage.cargo.sum(cargo => {
    if cargo.owner == party and was_aboard(voyage, cargo, incident) {
      made_good_to(cargo.name, incident)
    } else {
      0
    }
  })
}

// The allowed expenses that a party paid.
pub spec fn expense_credit(expenses: [Expense], party: Text) -> Int {
  expenses.sum(expense => if expense.paid_by == party { expense.allowed.units } else { 0 })
}

pub spec fn credit(voyage: Voyage, incident: Incident, party: Text) -> Int {
  sacrifice_credit(voyage, incident, party) + expense_credit(incident.expenses, party)
}

pub spec fn deposited(voyage: Voyage, party: Text) -> Int {
  voyage.deposits.sum(deposit => if deposit.party == party { deposit.amount.units } else { 0 })
}

pub spec fn owns(voyage: Voyage, party: Text, property: Text) -> Bool {
  (voyage.vessel.name == property and voyage.vessel.owner == party)
    or any cargo in voyage.cargo { cargo.name == property and cargo.owner == party }
}

// The undamaged value of the vessel or the consignment that has this name.
pub spec fn value_of(voyage: Voyage, property: Text) -> Int {
  claim 0 <= result <= Int.max_value()

  if voyage.vessel.name == property { return voyage.vessel.value.units }
  at = voyage.cargo.find_where(cargo => cargo.name == property) else return 0
  voyage.cargo[at].value.units
}

pub spec fn total_insured(voyage: Voyage, property: Text) -> Int {
  claim result >= 0

  voyage.insurance.sum(cover => if cover.property == property {
    cover.insured_for.units
  } else {
    0
  })
}

// The sums insured by a property's covers, in their order, and then its owner's uninsured value.
pub spec fn cover_weights(voyage: Voyage, property: Text) -> List<Int> {
  claim every weight in result { 0 <= weight <= Int.max_value() }

  covers = voyage.insurance.filter(cover => cover.property == property)
  uninsured = max(value_of(voyage, property) - total_insured(voyage, property), 0)
  covers.map(cover => cover.insured_for.units) + [uninsured]
}

// Those weights fit in a list, even if every cover is on one property and its owner adds one more.
pub spec fn has_room_for_owners(voyage: Voyage) -> Bool { voyage.insurance.size < max_list_size }

// What the cover at index `i` gets when `cents` are split for its property, before any limit.
pub spec fn cover_part(voyage: Voyage, i: Int, cents: Int) -> Int {
  claim cents < 0 or result >= 0

  cover = voyage.insurance.get(i) else return 0
  place = voyage.insurance[..i].count(earlier => earlier.property == cover.property)
  weights = cover_weights(voyage, cover.property)

  // The split is ordinary code, and can't be given more than code can hold.
  if weights.size > max_list_size
      or not every weight in weights { 0 <= weight <= Int.max_value() } {
    return 0
  }

  parts_of(cents, weights).get(place) else 0
}

// Whatever a property's figure is, each cover's part of it is less than a cent from its exact
// proportion. That's its sum insured, out of the value or all of the sums insured if those are
// more.
pub spec fn insures_in_proportion(voyage: Voyage) -> Bool {
  every i, cover in voyage.insurance {
    whole = max(value_of(voyage, cover.property), total_insured(voyage, cover.property))
    every cents in 0..=Int.max_value() {
      is_proportional(cover_part(voyage, i, cents), cents, cover.insured_for.units, whole)
    }
  }
}

// Adds up a figure over the indexes of a property's covers.
pub spec fn sum_over_covers(voyage: Voyage, property: Text, figure: fn(Int) -> Int) -> Int {
  range_list(0, voyage.insurance.size)
    .sum(i => if voyage.insurance.get(i) is some(cover) and cover.property == property {
      figure(i)
    } else {
      0
    })
}

// What's allowed for a property's sacrifices over the whole voyage.
pub spec fn total_made_good(voyage: Voyage, property: Text) -> Int {
  voyage.incidents.sum(incident => made_good_to(property, incident))
}

// The full amount of a property's sacrifices over the whole voyage, allowed or not.
pub spec fn total_sacrificed(voyage: Voyage, property: Text) -> Int {
  voyage.incidents.sum(incident => sacrificed_of(property, incident))
}

pub spec fn total_claims_paid(voyage: Voyage, property: Text) -> Int {
  voyage.insurance.sum(cover => if cover.property == property { cover.claim_paid.units } else { 0 })
}

// What the property's insurers haven't paid of its sacrifices.
pub spec fn left_unpaid(voyage: Voyage, property: Text) -> Int {
  max(total_sacrificed(voyage, property) - total_claims_paid(voyage, property), 0)
}

// The cover's part of what's allowed for its property's sacrifices, up to its claim paid.
pub spec fn first_recovery(voyage: Voyage, i: Int) -> Int {
  cover = voyage.insurance.get(i) else return 0
  min(cover_part(voyage, i, total_made_good(voyage, cover.property)), cover.claim_paid.units)
}

// What the cover has paid, and doesn't get back by that.
pub spec fn unrecovered(voyage: Voyage, i: Int) -> Int {
  cover = voyage.insurance.get(i) else return 0
  cover.claim_paid.units - first_recovery(voyage, i)
}

// How much more than is unpaid the first recoveries would leave with the property's owner.
pub spec fn excess_of(voyage: Voyage, property: Text) -> Int {
  recovered = sum_over_covers(voyage, property, i => first_recovery(voyage, i))
  max(total_made_good(voyage, property) - recovered - left_unpaid(voyage, property), 0)
}

// The voyages have the same route, parties, property and exemption, and the same first `count`
// incidents. Any others happened once the cargo of the incident at `at` was ashore.
pub spec fn differ_only_after_delivery(one: Voyage, other: Voyage, at: Int, count: Int) -> Bool {
  0 <= at < count <= min(one.incidents.size, other.incidents.size)
    and one.ports == other.ports
    and one.parties == other.parties
    and one.vessel == other.vessel
    and one.cargo == other.cargo
    and one.exempt_below == other.exempt_below
    and one.incidents[..count] == other.incidents[..count]
    and (every later in one.incidents[count..] { has_delivered(one, one.incidents[at], later) })
    and every later in other.incidents[count..] { has_delivered(other, other.incidents[at], later) }
}

pub spec fn differ_only_in_insurance(one: Voyage, other: Voyage) -> Bool {
  other == Voyage { ..one, insurance: other.insurance }
}

// The later incident was on another passage, with none of the first one's cargo aboard.
pub spec fn has_delivered(voyage: Voyage, first: Incident, later: Incident) -> Bool {
  later.after != first.after and every cargo in voyage.cargo {
    not (was_aboard(voyage, cargo, first) and was_aboard(voyage, cargo, later))
  }
}

// Only such a voyage gets a statement, and every such voyage does.
pub spec fn can_be_adjusted(voyage: Voyage) -> Bool {
  is_valid(voyage) and every at in 0..voyage.incidents.size { not saved_nothing(voyage, at) }
}

// The voyage's entries agree with each other, and its amounts can be added up.
pub spec fn is_valid(voyage: Voyage) -> Bool {
  is_accounted_for(voyage)
    and has_trimmed_names(voyage)
    and repeats_no_expense(voyage)
    and keeps_to_its_route(voyage)
    and (every incident in voyage.incidents { has_accidents_only_aboard(voyage, incident) })
    and has_sound_covers(voyage)
    and has_no_damage_above_value(voyage)
    and sum_of_amounts(voyage) <= Int.max_value()
}

// Each loss and each deposit belongs to exactly one of the listed parties.
pub spec fn is_accounted_for(voyage: Voyage) -> Bool {
  has_unique_names(voyage)
    and lists_its_parties(voyage)
    and every incident in voyage.incidents { sacrifices_what_was_aboard(voyage, incident) }
}

pub spec fn has_unique_names(voyage: Voyage) -> Bool {
  voyage.parties.all_distinct(party => party)
    and voyage.cargo.all_distinct(cargo => cargo.name)
    and voyage.incidents.all_distinct(incident => (incident.name, incident.after))
    and every cargo in voyage.cargo { cargo.name != voyage.vessel.name }
}

// No name of a port, a party, a property, an incident or an expense has a stray space. Any other
// name in a valid voyage is one of those.
pub spec fn has_trimmed_names(voyage: Voyage) -> Bool {
  (every port in voyage.ports { is_trimmed(port) })
    and (every party in voyage.parties { is_trimmed(party) })
    and is_trimmed(voyage.vessel.name)
    and (every cargo in voyage.cargo { is_trimmed(cargo.name) })
    and every incident in voyage.incidents {
      is_trimmed(incident.name) and every expense in incident.expenses { is_trimmed(expense.name) }
    }
}

// It neither begins nor ends with a space, a tab or a no-break space.
pub spec fn is_trimmed(name: Text) -> Bool {
  not (name.starts_with(" ") or name.starts_with("\t") or name.starts_with("\u{a0}"))
    and not (name.ends_with(" ") or name.ends_with("\t") or name.ends_with("\u{a0}"))
}

// No incident has two expenses with the same name, payer and amount, whatever their rulings.
pub spec fn repeats_no_expense(voyage: Voyage) -> Bool {
  every incident in voyage.incidents {
    incident.expenses.all_distinct(expense => (expense.name, expense.paid_by, expense.amount))
  }
}

pub spec fn lists_its_parties(voyage: Voyage) -> Bool {
  voyage.parties.has(voyage.vessel.owner)
    and (every cargo in voyage.cargo { voyage.parties.has(cargo.owner) })
    and (every deposit in voyage.deposits { voyage.parties.has(deposit.party) })
    and every incident in voyage.incidents {
      every expense in incident.expenses { voyage.parties.has(expense.paid_by) }
    }
}

pub spec fn sacrifices_what_was_aboard(voyage: Voyage, incident: Incident) -> Bool {
  every sacrifice in incident.sacrifices { was_at_risk(voyage, sacrifice.property, incident) }
}

pub spec fn has_accidents_only_aboard(voyage: Voyage, incident: Incident) -> Bool {
  every accident in incident.accidents { was_at_risk(voyage, accident.property, incident) }
}

// The name is that of the vessel, or of cargo that was aboard.
spec fn was_at_risk(voyage: Voyage, name: Text, incident: Incident) -> Bool {
  name == voyage.vessel.name
    or any cargo in voyage.cargo { cargo.name == name and was_aboard(voyage, cargo, incident) }
}

// Every port is on the route, cargo travels forward along it, and so do the incidents.
pub spec fn keeps_to_its_route(voyage: Voyage) -> Bool {
  voyage.ports.all_distinct(port => port)
    and (every cargo in voyage.cargo { travels_forward(voyage, cargo) })
    and every at in 0..voyage.incidents.size { is_in_order(voyage, at) }
}

pub spec fn travels_forward(voyage: Voyage, cargo: Cargo) -> Bool {
  unloading = voyage.ports.find(cargo.unloaded_at) else return false
  if cargo.loaded_at is some(port) { voyage.ports[..unloading].has(port) } else { unloading > 0 }
}

// The incident at `at` follows a call on the route, which isn't before that of the one before it.
pub spec fn is_in_order(voyage: Voyage, at: Int) -> Bool {
  incident = voyage.incidents.get(at) else return false
  last_call = voyage.ports.find(incident.after) else return false
  at == 0 or voyage.ports[..last_call + 1].has(voyage.incidents[at - 1].after)
}

// Each cover is on a listed property, and by a listed party that neither owns that property nor has
// another cover on it.
pub spec fn has_sound_covers(voyage: Voyage) -> Bool {
  voyage.insurance.all_distinct(cover => (cover.insurer, cover.property))
    and every cover in voyage.insurance {
      voyage.parties.has(cover.insurer) and covers_another_party(voyage, cover)
    }
}

pub spec fn covers_another_party(voyage: Voyage, cover: Cover) -> Bool {
  (voyage.vessel.name == cover.property and voyage.vessel.owner != cover.insurer)
    or any cargo in voyage.cargo {
      cargo.name == cover.property and cargo.owner != cover.insurer
    }
}

pub spec fn has_no_damage_above_value(voyage: Voyage) -> Bool {
  total_damage(voyage, voyage.vessel.name) <= voyage.vessel.value.units
    and every cargo in voyage.cargo { total_damage(voyage, cargo.name) <= cargo.value.units }
}

pub spec fn sum_of_amounts(voyage: Voyage) -> Int {
  voyage.vessel.value.units
    + voyage.cargo.sum(cargo => cargo.value.units)
    + voyage.deposits.sum(deposit => deposit.amount.units)
    + voyage.insurance.sum(cover => cover.insured_for.units + cover.claim_paid.units)
    + voyage.incidents.sum(incident => {
      incident.sacrifices.sum(sacrifice => sacrifice.amount.units)
        + incident.accidents.sum(accident => accident.amount.units)
        + incident.expenses.sum(expense => expense.amount.units)
    })
}
