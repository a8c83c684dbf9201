// Checks that a voyage's entries agree with each other, before anything is worked out from them.
import ./damage { damage_in }
import ./money { Money }
import ./terms/rules {
  covers_another_party, has_accidents_only_aboard, has_no_damage_above_value, has_sound_covers,
  has_trimmed_names, has_unique_names, is_trimmed, is_valid, keeps_to_its_route, lists_its_parties,
  repeats_no_expense, sacrifices_what_was_aboard, sum_of_amounts,
}
import ./voyage { Cargo, Incident, Voyage }

pub type Invalid =
  | stray_space(name: Text)
  | repeated_port(Text)
  | repeated_party(Text)
  | repeated_property(Text)
  | repeated_incident(incident: Text, after: Text)
  | repeated_expense(expense: Text, incident: Text)
  | repeated_cover(insurer: Text, property: Text)
  | unknown_port(Text)
  | unknown_party(Text)
  | unknown_property(Text)
  | insured_by_owner(insurer: Text, property: Text)
  | unloaded_too_soon(cargo: Text)
  | out_of_order(incident: Text)
  | not_aboard(property: Text, incident: Text)
  | damage_exceeds_value(property: Text)
  | too_large

pub Invalid is Shown {
  fn text(self) -> Text {
    match self {
      :stray_space(name) =>
        "the name \"{name}\" begins or ends with a space, a tab or a no-break space"
      :repeated_port(port) => "the port \"{port}\" is listed twice, so give each call its own name"
      :repeated_party(party) => "the party \"{party}\" is listed twice"
      :repeated_property(property) => "two properties are named \"{property}\""
      :repeated_incident(incident, after) =>
        "the incident \"{incident}\" is listed twice after \"{after}\""
      :repeated_expense(expense, incident) =>
        "the expense \"{expense}\" is listed twice in \"{incident}\""
      :repeated_cover(insurer, property) => "\"{insurer}\" covers \"{property}\" twice"
      :unknown_port(port) => "\"{port}\" isn't one of the ports"
      :unknown_party(party) => "\"{party}\" isn't one of the parties"
      :unknown_property(property) => "\"{property}\" is neither the vessel nor a consignment"
      :insured_by_owner(insurer, property) => "\"{insurer}\" owns \"{property}\", so can't cover it"
      :unloaded_too_soon(cargo) => "\"{cargo}\" has to be unloaded at a later port than it's loaded"
      :out_of_order(incident) => "\"{incident}\" is listed after an incident that happened later"
      :not_aboard(property, incident) =>
        "nothing named \"{property}\" was aboard for \"{incident}\""
      :damage_exceeds_value(property) => "the damage to \"{property}\" is more than its value"
      :too_large =>
        "the amounts add up to more than {Money.units(Int.max_value()).text().with_commas()}"
    }
  }
}

// Fails with the first mistake that it finds.
pub fn validate(voyage: Voyage) fails Invalid {
  claim succeeds == is_valid(voyage)

  check_spaces(voyage)
  check_names(voyage)
  check_route(voyage)
  check_parties(voyage)
  check_aboard(voyage)
  check_covers(voyage)
  check_amounts(voyage)
  check_expenses(voyage)
}

// This comes first, since a stray space can also make a name seem to be missing.
fn check_spaces(voyage: Voyage) fails Invalid {
  claim succeeds == has_trimmed_names(voyage)

  for port in voyage.ports { check_trimmed(port) }
  for party in voyage.parties { check_trimmed(party) }
  check_trimmed(voyage.vessel.name)
  for cargo in voyage.cargo { check_trimmed(cargo.name) }
  for incident in voyage.incidents {
    check_trimmed(incident.name)
    for expense in incident.expenses { check_trimmed(expense.name) }
  }
}

// The space can't be seen in a statement, so the name would pass for another.
fn check_trimmed(name: Text) fails Invalid {
  claim succeeds == is_trimmed(name)

  for space in [" ", "\t", "\u{a0}"] {
    if name.starts_with(space) or name.ends_with(space) { fail :stray_space(name) }
  }
}

fn check_names(voyage: Voyage) fails Invalid {
  claim succeeds == has_unique_names(voyage)

  if first_repeat(voyage.parties) is some(party) { fail :repeated_party(party) }
  names = voyage.properties().map(property => property.name)
  if first_repeat(names) is some(name) { fail :repeated_property(name) }
  incidents = voyage.incidents.map(incident => (incident.name, incident.after))
  if first_repeat(incidents) is some((name, after)) { fail :repeated_incident(name, after) }
}

fn first_repeat<T: Key + Copy + Owned>(names: [T]) -> T? {
  claim (result is none) == names.all_distinct(name => name)

  var seen = Set<T>()
  for name in names {
    if not seen.add(name) { return name }
  }

  none
}

fn check_route(voyage: Voyage) fails Invalid {
  claim succeeds == keeps_to_its_route(voyage)

  if first_repeat(voyage.ports) is some(port) { fail :repeated_port(port) }

  for cargo in voyage.cargo {
    if cargo.loaded_at is some(port) { check_port(voyage, port) }
    check_port(voyage, cargo.unloaded_at)
    if voyage.position(cargo.unloaded_at) <= voyage.loading_position(cargo) {
      fail :unloaded_too_soon(cargo.name)
    }
  }

  // The order of incidents decides what a sacrifice contributes to, so it isn't guessed.
  var reached = 0
  for at, incident in voyage.incidents {
    invariant reached
      == if at == 0 { 0 } else { voyage.ports.find(voyage.incidents[at - 1].after) else -1 }

    check_port(voyage, incident.after)
    position = voyage.position(incident.after)
    if position < reached { fail :out_of_order(incident.name) }
    reached = position
  }
}

fn check_port(voyage: Voyage, port: Text) fails Invalid {
  if not voyage.ports.has(port) { fail :unknown_port(port) }
}

fn check_parties(voyage: Voyage) fails Invalid {
  claim succeeds == lists_its_parties(voyage)

  parties = Set.of(voyage.parties)
  for property in voyage.properties() { check_party(parties, property.owner) }
  for deposit in voyage.deposits { check_party(parties, deposit.party) }
  for incident in voyage.incidents {
    for expense in incident.expenses { check_party(parties, expense.paid_by) }
  }
}

fn check_party(parties: Set<Text>, party: Text) fails Invalid {
  if not parties.has(party) { fail :unknown_party(party) }
}

// Each loss is looked up by name, so that an incident doesn't cost a pass over all of the cargo.
fn check_aboard(voyage: Voyage) fails Invalid {
  proved require has_unique_names(voyage)
  claim succeeds == every incident in voyage.incidents {
    sacrifices_what_was_aboard(voyage, incident) and has_accidents_only_aboard(voyage, incident)
  }

  cargo = Map.of(voyage.cargo, each => (each.name, each))
  for incident in voyage.incidents {
    for loss in incident.sacrifices { check_at_risk(voyage, cargo, loss.property, incident) }
    for loss in incident.accidents { check_at_risk(voyage, cargo, loss.property, incident) }
  }
}

fn check_at_risk(voyage: Voyage, cargo: Map<Text, Cargo>, name: Text, incident: Incident)
    fails Invalid {
  if name == voyage.vessel.name { return }
  if cargo.get(name) is some(found) and voyage.is_aboard(found, incident) { return }
  fail :not_aboard(name, incident.name)
}

fn check_covers(voyage: Voyage) fails Invalid {
  proved require has_unique_names(voyage)
  claim succeeds == has_sound_covers(voyage)

  parties = Set.of(voyage.parties)
  owners = voyage.owners()
  for at, cover in voyage.insurance {
    invariant every earlier in voyage.insurance[..at] {
      voyage.parties.has(earlier.insurer) and covers_another_party(voyage, earlier)
    }

    owner = owners.get(cover.property) else fail :unknown_property(cover.property)
    check_party(parties, cover.insurer)
    if cover.insurer == owner { fail :insured_by_owner(cover.insurer, cover.property) }
  }

  covers = voyage.insurance.map(cover => (cover.insurer, cover.property))
  if first_repeat(covers) is some((insurer, property)) { fail :repeated_cover(insurer, property) }
}

fn check_amounts(voyage: Voyage) fails Invalid {
  claim succeeds
    == (sum_of_amounts(voyage) <= Int.max_value() and has_no_damage_above_value(voyage))

  // No figure in a statement is larger than this sum, so if it fits, nothing can overflow.
  if entered_cents(voyage) > Int.max_value() { fail :too_large }

  damage = damage_in(voyage.incidents)
  for property in voyage.properties() {
    if damage.total(property.name) > property.value { fail :damage_exceeds_value(property.name) }
  }
}

// The sum of every value, loss, deposit, sum insured and claim paid.
fn entered_cents(voyage: Voyage) -> i128 {
  claim result == sum_of_amounts(voyage)

  voyage.properties().sum(property => i128(property.value.units))
    + voyage.deposits.sum(deposit => i128(deposit.amount.units))
    + voyage.insurance.sum(cover => i128(cover.insured_for.units) + i128(cover.claim_paid.units))
    + voyage.incidents.sum(incident => {
      incident.sacrifices.sum(sacrifice => i128(sacrifice.amount.units))
        + incident.accidents.sum(accident => i128(accident.amount.units))
        + incident.expenses.sum(expense => i128(expense.amount.units))
    })
}

// Deposits, sacrifices and accidents aren't checked, since their repeats can be real.
fn check_expenses(voyage: Voyage) fails Invalid {
  claim succeeds == repeats_no_expense(voyage)

  for incident in voyage.incidents {
    bills = incident.expenses.map(expense => (expense.name, expense.paid_by, expense.amount))
    if first_repeat(bills) is some((name, _, _)) { fail :repeated_expense(name, incident.name) }
  }
}
