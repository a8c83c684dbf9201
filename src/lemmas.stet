// Why no value is negative, and why the books balance: adding up by party counts each loss and each
// deposit exactly once.
import ./apportionment { Apportionment }
import ./insurance { CoverAccount, credit_of, debit_of, lists_every_cover }
import ./parts { place_in_filter }
import ./rules {
  allowed_losses, contributes, counted_damage, credit, deposited, expense_credit, has_sound_covers,
  is_accounted_for, is_valid, made_good_from, made_good_to, sacrifice_credit, stake, total_damage,
  was_aboard,
}
import ./settlement { Account }
import ./valuation { Valuation, lists_what_contributes, values_every_sacrifice }
import ./voyage { Incident, Sacrifice, Voyage }

pub proof fn no_stake_is_negative(voyage: Voyage, at: Int, party: Text) {
  require is_valid(voyage)
  claim stake(voyage, at, party) >= 0

  if 0 <= at < voyage.incidents.size {
    prove every name: Text {
      0
        <= made_good_from(voyage, at, name)
        <= counted_damage(voyage, at, name)
        <= total_damage(voyage, name)
    } by {
      made_good_is_within_damage(voyage, at, name)
    }
  }
}

pub proof fn no_credit_is_negative(voyage: Voyage, incident: Incident, party: Text) {
  claim credit(voyage, incident, party) >= 0
}

// No more is made good than was lost, and no more is lost than there was.
pub proof fn values_are_in_range(lines: [Valuation], voyage: Voyage, at: Int) {
  require is_valid(voyage), lists_what_contributes(lines, voyage, at)
  claim every line in lines { 0 <= line.contributing_value <= line.sound_value }

  prove every name: Text {
    0
      <= made_good_from(voyage, at, name)
      <= counted_damage(voyage, at, name)
      <= total_damage(voyage, name)
  } by {
    made_good_is_within_damage(voyage, at, name)
  }
}

// A sacrifice is of something that was aboard, and what's allowed for it lifts any exemption.
proof fn sacrifice_is_valued(lines: [Valuation], voyage: Voyage, at: Int, sacrifice: Sacrifice) {
  require is_valid(voyage), lists_what_contributes(lines, voyage, at)
  require voyage.incidents[at].sacrifices.has(sacrifice), sacrifice.allowed > 0
  claim any line in lines { line.is_for(sacrifice, voyage, at) }

  name = sacrifice.property
  incident = voyage.incidents[at]
  made_good_is_within_damage(voyage, at, name)
  prove made_good_to(name, incident) >= sacrifice.allowed.units
  prove made_good_from(voyage, at, name) >= made_good_to(name, incident)
  if name != voyage.vessel.name {
    cargo = voyage.cargo.find_where(cargo => cargo.name == name) else 0
    prove contributes(voyage, voyage.cargo[cargo], incident)
    place_in_filter(voyage.cargo, cargo, each => contributes(voyage, each, incident))
    place = voyage.cargo[..cargo].count(each => contributes(voyage, each, incident))
    prove lines[1 + place].is_for(sacrifice, voyage, at)
  }
}

pub proof fn sacrifices_are_valued(lines: [Valuation], voyage: Voyage, at: Int) {
  require is_valid(voyage), lists_what_contributes(lines, voyage, at)
  claim values_every_sacrifice(lines, voyage, at)

  prove every sacrifice in voyage.incidents[at].sacrifices {
    if sacrifice.allowed > 0 {
      any line in lines { line.is_for(sacrifice, voyage, at) }
    }
  } by {
    sacrifice_is_valued(lines, voyage, at, sacrifice)
  }
}

// A party with a contribution has some value, and so some property that contributes.
pub proof fn only_contributors_pay(incident: Apportionment, voyage: Voyage, at: Int) {
  require incident.follows(voyage, at), incident.shares_out(voyage.incidents[at])
  claim every share in incident.shares {
    share.contribution == 0 or share.party == voyage.vessel.owner or any cargo in voyage.cargo {
      cargo.owner == share.party and contributes(voyage, cargo, voyage.incidents[at])
    }
  }
}

proof fn made_good_is_within_damage(voyage: Voyage, at: Int, name: Text) {
  require 0 <= at < voyage.incidents.size
  claim 0
    <= made_good_from(voyage, at, name)
    <= counted_damage(voyage, at, name)
    <= total_damage(voyage, name)
}

// Among items with different keys, at most one matches.
proof fn one_match<T: Exact>(items: [T], key: fn(T) -> Text, name: Text, amount: Int) {
  require items.all_distinct(key)
  claim items.sum(item => if key(item) == name { amount } else { 0 })
    == if items.any(item => key(item) == name) { amount } else { 0 }

  if items.size > 0 { one_match(items[..items.size - 1], key, name, amount) }
}

// Totals by name add up to the grand total, if each item has exactly one of the names.
proof fn sum_by_name<T: Exact>(
  names: [Text],
  items: [T],
  key: fn(T) -> Text,
  amount: fn(T) -> Int,
  total: fn(Text) -> Int,
) {
  require names.all_distinct(name => name)
  require every item in items { names.has(key(item)) }
  require every name in names {
    total(name) == items.sum(item => if key(item) == name { amount(item) } else { 0 })
  }

  claim names.sum(total) == items.sum(amount)

  // In a table of names by items, each item's amount appears in just one cell.
  prove every item in items {
    amount(item) == names.sum(name => if key(item) == name { amount(item) } else { 0 })
  } by {
    // The names differ, so only the item's own matches.
    one_match(names, name => name, key(item), amount(item))
  }

  sum_by_rows_or_columns(
    names,
    items,
    (name, item) => if key(item) == name { amount(item) } else { 0 },
    total,
    amount,
  )
}

proof fn deposits_add_up(voyage: Voyage) {
  require is_accounted_for(voyage)
  claim voyage.parties.sum(party => deposited(voyage, party))
    == voyage.deposits.sum(deposit => deposit.amount.units)

  sum_by_name(
    voyage.parties,
    voyage.deposits,
    deposit => deposit.party,
    deposit => deposit.amount.units,
    party => deposited(voyage, party),
  )
}

// Each sacrifice is made good to exactly one property that was aboard.
proof fn sacrifices_add_up(voyage: Voyage, incident: Incident) {
  require is_accounted_for(voyage), voyage.incidents.has(incident)
  claim made_good_to(voyage.vessel.name, incident)
      + voyage.cargo.sum(cargo => if was_aboard(voyage, cargo, incident) {
        made_good_to(cargo.name, incident)
      } else {
        0
      })
    == incident.sacrifices.sum(loss => loss.allowed.units)

  carried = voyage.cargo.filter(cargo => was_aboard(voyage, cargo, incident))
  names = [voyage.vessel.name] + carried.map(cargo => cargo.name)
  prove every cargo in carried { names.has(cargo.name) }
  sum_by_name(
    names,
    incident.sacrifices,
    loss => loss.property,
    loss => loss.allowed.units,
    name => made_good_to(name, incident),
  )
}

proof fn credits_add_up(voyage: Voyage, incident: Incident) {
  require is_accounted_for(voyage), voyage.incidents.has(incident)
  claim voyage.parties.sum(party => credit(voyage, incident, party)) == allowed_losses(incident)

  sacrifices_add_up(voyage, incident)
  one_match(
    voyage.parties,
    party => party,
    voyage.vessel.owner,
    made_good_to(voyage.vessel.name, incident),
  )
  sum_by_name(
    voyage.parties,
    voyage.cargo,
    cargo => cargo.owner,
    cargo => if was_aboard(voyage, cargo, incident) {
      made_good_to(cargo.name, incident)
    } else {
      0
    },
    party => voyage.cargo.sum(
      cargo => if cargo.owner == party and was_aboard(voyage, cargo, incident) {
        made_good_to(cargo.name, incident)
      } else {
        0
      }
    ),
  )
  prove voyage.parties.sum(party => sacrifice_credit(voyage, incident, party))
    == incident.sacrifices.sum(loss => loss.allowed.units)
  sum_by_name(
    voyage.parties,
    incident.expenses,
    expense => expense.paid_by,
    expense => expense.allowed.units,
    party => expense_credit(incident.expenses, party),
  )
}

// Whatever a cover bears or recovers is one party's debit and one party's credit.
proof fn insurance_cancels_out(voyage: Voyage, covers: [CoverAccount]) {
  require is_accounted_for(voyage), has_sound_covers(voyage), lists_every_cover(covers, voyage)
  claim voyage.parties.sum(party => debit_of(covers, party))
    == voyage.parties.sum(party => credit_of(covers, party))

  prove every cover in covers {
    voyage.parties.has(cover.owner) and voyage.parties.has(cover.insurer)
  }

  covers_add_up(voyage.parties, covers, cover => cover.insurer, cover => cover.bears.units)
  covers_add_up(voyage.parties, covers, cover => cover.owner, cover => cover.bears.units)
  covers_add_up(voyage.parties, covers, cover => cover.insurer, cover => cover.recovers.units)
  covers_add_up(voyage.parties, covers, cover => cover.owner, cover => cover.recovers.units)
  moved = covers.sum(cover => cover.bears.units) + covers.sum(cover => cover.recovers.units)
  sum_of_sums(
    voyage.parties,
    party => debit_of(covers, party),
    party => covers.sum(cover => if cover.insurer == party { cover.bears.units } else { 0 }),
    party => covers.sum(cover => if cover.owner == party { cover.recovers.units } else { 0 }),
  )
  prove voyage.parties.sum(party => debit_of(covers, party)) == moved
  sum_of_sums(
    voyage.parties,
    party => credit_of(covers, party),
    party => covers.sum(cover => if cover.owner == party { cover.bears.units } else { 0 }),
    party => covers.sum(cover => if cover.insurer == party { cover.recovers.units } else { 0 }),
  )
  prove voyage.parties.sum(party => credit_of(covers, party)) == moved
}

proof fn sum_of_sums(
  names: [Text],
  total: fn(Text) -> Int,
  a: fn(Text) -> Int,
  b: fn(Text) -> Int,
) {
  require every name in names { total(name) == a(name) + b(name) }
  claim names.sum(total) == names.sum(a) + names.sum(b)
}

proof fn covers_add_up(
  parties: [Text],
  covers: [CoverAccount],
  side: fn(CoverAccount) -> Text,
  figure: fn(CoverAccount) -> Int,
) {
  require parties.all_distinct(party => party), every cover in covers { parties.has(side(cover)) }
  claim parties.sum(party => covers.sum(cover => if side(cover) == party {
    figure(cover)
  } else {
    0
  })) == covers.sum(figure)

  // Each cover has exactly one party on each side.
  sum_by_name(parties, covers, side, figure, party => covers.sum(cover => if side(cover) == party {
    figure(cover)
  } else {
    0
  }))
}

pub proof fn books_balance(
  voyage: Voyage,
  incidents: [Apportionment],
  covers: [CoverAccount],
  accounts: [Account],
) {
  require is_accounted_for(voyage), has_sound_covers(voyage), lists_every_cover(covers, voyage)
  require incidents.size == voyage.incidents.size, accounts.size == voyage.parties.size
  require every at, incident in incidents {
    incident.shares_out(voyage.incidents[at]) and incident.follows(voyage, at)
  }

  require every i, account in accounts { account.settles(voyage, incidents, covers, i) }
  claim accounts.sum(account => account.pays.units)
      + voyage.deposits.sum(deposit => deposit.amount.units)
    == accounts.sum(account => account.receives.units)

  // Each incident credits the parties with just as much as it charges them.
  prove every at, incident in incidents {
    incident.shares.sum(share => share.allowed.units) == incident.allowed.units
  } by {
    credits_add_up(voyage, voyage.incidents[at])
    prove incident.shares.sum(share => share.allowed.units)
      == voyage.parties.sum(party => credit(voyage, voyage.incidents[at], party))
  }

  // So the same holds when the shares are added up by party.
  rows = range_list(0, accounts.size)
  prove every incident in incidents {
    rows.sum(i => incident.shares.get(i)?.contribution.units else 0) == incident.allowed.units
  }

  prove every incident in incidents {
    rows.sum(i => incident.shares.get(i)?.allowed.units else 0) == incident.allowed.units
  }

  sum_by_rows_or_columns(
    rows,
    incidents,
    (i, incident) => incident.shares.get(i)?.contribution.units else 0,
    i => accounts.get(i)?.contribution.units else 0,
    incident => incident.allowed.units,
  )
  sum_by_rows_or_columns(
    rows,
    incidents,
    (i, incident) => incident.shares.get(i)?.allowed.units else 0,
    i => accounts.get(i)?.allowed.units else 0,
    incident => incident.allowed.units,
  )
  prove accounts.sum(account => account.contribution.units)
    == incidents.sum(incident => incident.allowed.units)
  prove accounts.sum(account => account.allowed.units)
    == incidents.sum(incident => incident.allowed.units)

  // Those two totals cancel out, and so does the insurance, which leaves the deposits.
  insurance_cancels_out(voyage, covers)
  prove accounts.sum(account => account.insurance_debit.units)
    == voyage.parties.sum(party => debit_of(covers, party))
  prove accounts.sum(account => account.insurance_credit.units)
    == voyage.parties.sum(party => credit_of(covers, party))
  deposits_add_up(voyage)
  prove accounts.sum(account => account.deposit.units)
    == voyage.parties.sum(party => deposited(voyage, party))
  columns_add_up(accounts)
}

// If each row of the settlement adds up, so does its row of totals.
proof fn columns_add_up(accounts: [Account]) {
  require every account in accounts { account.adds_up() }
  claim accounts.sum(account => account.pays.units)
      - accounts.sum(account => account.receives.units)
    == accounts.sum(account => account.contribution.units)
      + accounts.sum(account => account.insurance_debit.units)
      - accounts.sum(account => account.allowed.units)
      - accounts.sum(account => account.insurance_credit.units)
      - accounts.sum(account => account.deposit.units)

  if accounts.size > 0 { columns_add_up(accounts[..accounts.size - 1]) }
}
