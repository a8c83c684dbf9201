// Why the books balance: adding up by party counts each loss and each deposit exactly once.
part of settlement

import ../apportionment { Apportionment }
import ../insurance { CoverAccount, credit_of, debit_of, lists_every_cover }
import ../terms/rules {
  allowed_losses, credit, deposited, expense_credit, has_sound_covers, is_accounted_for,
  made_good_to, sacrifice_credit, was_aboard,
}
import ../voyage { Incident, Voyage }
import ./lists { one_match, sum_by_name, sum_of_sums }

proof fn deposits_add_up(voyage: Voyage) {
  require is_accounted_for(voyage)
  claim voyage.parties.sum(party => deposited(voyage, party))
    == voyage.deposits.sum(deposit => deposit.amount.units)

  sum_by_name(
    voyage.parties,
    voyage.deposits,
    deposit => deposit.party,
    deposit => deposit.amount.units,
    party => deposited(voyage, party),
  )
}

// Each sacrifice is made good to exactly one property that was aboard.
proof fn sacrifices_add_up(voyage: Voyage, incident: Incident) {
  require is_accounted_for(voyage), voyage.incidents.has(incident)
  claim made_good_to(voyage.vessel.name, incident)
      + voyage.cargo.sum(cargo => if was_aboard(voyage, cargo, incident) {
        made_good_to(cargo.name, incident)
      } else {
        0
      })
    == incident.sacrifices.sum(loss => loss.allowed.units)

  carried = voyage.cargo.filter(cargo => was_aboard(voyage, cargo, incident))
  names = [voyage.vessel.name] + carried.map(cargo => cargo.name)
  prove every cargo in carried { names.has(cargo.name) }
  sum_by_name(
    names,
    incident.sacrifices,
    loss => loss.property,
    loss => loss.allowed.units,
    name => made_good_to(name, incident),
  )
}

proof fn credits_add_up(voyage: Voyage, incident: Incident) {
  require is_accounted_for(voyage), voyage.incidents.has(incident)
  claim voyage.parties.sum(party => credit(voyage, incident, party)) == allowed_losses(incident)

  sacrifices_add_up(voyage, incident)
  one_match(
    voyage.parties,
    party => party,
    voyage.vessel.owner,
    made_good_to(voyage.vessel.name, incident),
  )
  sum_by_name(
    voyage.parties,
    voyage.cargo,
    cargo => cargo.owner,
    cargo => if was_aboard(voyage, cargo, incident) {
      made_good_to(cargo.name, incident)
    } else {
      0
    },
    party => voyage.cargo.sum(
      cargo => if cargo.owner == party and was_aboard(voyage, cargo, incident) {
        made_good_to(cargo.name, incident)
      } else {
        0
      }
    ),
  )
  prove voyage.parties.sum(party => sacrifice_credit(voyage, incident, party))
    == incident.sacrifices.sum(loss => loss.allowed.units)
  sum_by_name(
    voyage.parties,
    incident.expenses,
    expense => expense.paid_by,
    expense => expense.allowed.units,
    party => expense_credit(incident.expenses, party),
  )
}

// Whatever a cover bears or recovers is one party's debit and one party's credit.
proof fn insurance_cancels_out(voyage: Voyage, covers: [CoverAccount]) {
  require is_accounted_for(voyage), has_sound_covers(voyage), lists_every_cover(covers, voyage)
  claim voyage.parties.sum(party => debit_of(covers, party))
    == voyage.parties.sum(party => credit_of(covers, party))

  prove every cover in covers {
    voyage.parties.has(cover.owner) and voyage.parties.has(cover.insurer)
  }

  covers_add_up(voyage.parties, covers, cover => cover.insurer, cover => cover.bears.units)
  covers_add_up(voyage.parties, covers, cover => cover.owner, cover => cover.bears.units)
  covers_add_up(voyage.parties, covers, cover => cover.insurer, cover => cover.recovers.units)
  covers_add_up(voyage.parties, covers, cover => cover.owner, cover => cover.recovers.units)
  moved = covers.sum(cover => cover.bears.units) + covers.sum(cover => cover.recovers.units)
  sum_of_sums(
    voyage.parties,
    party => debit_of(covers, party),
    party => covers.sum(cover => if cover.insurer == party { cover.bears.units } else { 0 }),
    party => covers.sum(cover => if cover.owner == party { cover.recovers.units } else { 0 }),
  )
  prove voyage.parties.sum(party => debit_of(covers, party)) == moved
  sum_of_sums(
    voyage.parties,
    party => credit_of(covers, party),
    party => covers.sum(cover => if cover.owner == party { cover.bears.units } else { 0 }),
    party => covers.sum(cover => if cover.insurer == party { cover.recovers.units } else { 0 }),
  )
  prove voyage.parties.sum(party => credit_of(covers, party)) == moved
}

proof fn covers_add_up(
  parties: [Text],
  covers: [CoverAccount],
  side: fn(CoverAccount) -> Text,
  figure: fn(CoverAccount) -> Int,
) {
  require parties.all_distinct(party => party), every cover in covers { parties.has(side(cover)) }
  claim parties.sum(party => covers.sum(cover => if side(cover) == party {
    figure(cover)
  } else {
    0
  })) == covers.sum(figure)

  // Each cover has exactly one party on each side.
  sum_by_name(parties, covers, side, figure, party => covers.sum(cover => if side(cover) == party {
    figure(cover)
  } else {
    0
  }))
}

pub proof fn books_balance(
  voyage: Voyage,
  incidents: [Apportionment],
  covers: [CoverAccount],
  accounts: [Account],
) {
  require is_accounted_for(voyage), has_sound_covers(voyage), lists_every_cover(covers, voyage)
  require incidents.size == voyage.incidents.size, accounts.size == voyage.parties.size
  require every at, incident in incidents {
    incident.shares_out(voyage.incidents[at]) and incident.follows(voyage, at)
  }

  require every i, account in accounts { account.settles(voyage, incidents, covers, i) }
  claim accounts.sum(account => account.pays.units)
      + voyage.deposits.sum(deposit => deposit.amount.units)
    == accounts.sum(account => account.receives.units)

  // Each incident credits the parties with just as much as it charges them.
  prove every at, incident in incidents {
    incident.shares.sum(share => share.allowed.units) == incident.allowed.units
  } by {
    credits_add_up(voyage, voyage.incidents[at])
    prove incident.shares.sum(share => share.allowed.units)
      == voyage.parties.sum(party => credit(voyage, voyage.incidents[at], party))
  }

  // So the same holds when the shares are added up by party.
  rows = range_list(0, accounts.size)
  prove every incident in incidents {
    rows.sum(i => incident.shares.get(i)?.contribution.units else 0) == incident.allowed.units
  }

  prove every incident in incidents {
    rows.sum(i => incident.shares.get(i)?.allowed.units else 0) == incident.allowed.units
  }

  sum_by_rows_or_columns(
    rows,
    incidents,
    (i, incident) => incident.shares.get(i)?.contribution.units else 0,
    i => accounts.get(i)?.contribution.units else 0,
    incident => incident.allowed.units,
  )
  sum_by_rows_or_columns(
    rows,
    incidents,
    (i, incident) => incident.shares.get(i)?.allowed.units else 0,
    i => accounts.get(i)?.allowed.units else 0,
    incident => incident.allowed.units,
  )
  prove accounts.sum(account => account.contribution.units)
    == incidents.sum(incident => incident.allowed.units)
  prove accounts.sum(account => account.allowed.units)
    == incidents.sum(incident => incident.allowed.units)

  // Those two totals cancel out, and so does the insurance, which leaves the deposits.
  insurance_cancels_out(voyage, covers)
  prove accounts.sum(account => account.insurance_debit.units)
    == voyage.parties.sum(party => debit_of(covers, party))
  prove accounts.sum(account => account.insurance_credit.units)
    == voyage.parties.sum(party => credit_of(covers, party))
  deposits_add_up(voyage)
  prove accounts.sum(account => account.deposit.units)
    == voyage.parties.sum(party => deposited(voyage, party))
  columns_add_up(accounts)
}

// If each row of the settlement adds up, so does its row of totals.
proof fn columns_add_up(accounts: [Account]) {
  require every account in accounts { account.adds_up() }
  claim accounts.sum(account => account.pays.units)
      - accounts.sum(account => account.receives.units)
    == accounts.sum(account => account.contribution.units)
      + accounts.sum(account => account.insurance_debit.units)
      - accounts.sum(account => account.allowed.units)
      - accounts.sum(account => account.insurance_credit.units)
      - accounts.sum(account => account.deposit.units)

  if accounts.size > 0 { columns_add_up(accounts[..accounts.size - 1]) }
}
