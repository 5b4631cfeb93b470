// Adds up a month's entries, and works out the bill that they give.
import time { YearMonth }
import unicode { name_key }
import ../share/bill { Bill, Charge, Line, Recovery }
import ../share/report { Carry, Row }
import ../share/units { Factor, Liters }
import ./access
import ./billing
import ./carrying { Carries }
import ./ledger { Ledger }
import ./ledger_lemmas
import ./state { Lab, State }

// One for each lab that took liquid, had a meter or may bring some in, by name. They have no
// charges yet.
pub fn rows(db: State, month: YearMonth, factor: Factor, brought: Carries) -> List<Row> {
  spec saved = ledger.of(db)
  claim saved.lists_labs(month, result.map(row => row.lab_id))
  claim every row in result { is_row_of(saved, month, factor, brought.of(row.lab_id), row) }
  claim every lab_id: Text {
    if saved.lab(lab_id) is not none and brought.of(lab_id) != :known(0) {
      any row in result { row.lab_id == lab_id }
    }
  }

  claim every j in 0..result.size {
    every i in 0..j { name_key(result[i].lab_name) <= name_key(result[j].lab_name) }
  }

  labs = db.labs_by_name()
  proof permutation_distinct(labs, db.labs.entries(), lab => lab.0)
  var found = List<Row>()
  for at, (lab_id, lab) in labs {
    invariant every row in found { is_row_of(saved, month, factor, brought.of(row.lab_id), row) }

    invariant every i in 0..at {
      if saved.has_part(labs[i].0, month) or brought.of(labs[i].0) != :known(0) {
        any row in found { row.lab_id == labs[i].0 }
      }
    }

    invariant every row in found {
      every j in at..labs.size {
        row.lab_id != labs[j].0 and name_key(row.lab_name) <= name_key(labs[j].1.name)
      }
    }

    invariant every j in 0..found.size {
      every i in 0..j {
        found[i].lab_id != found[j].lab_id
          and name_key(found[i].lab_name) <= name_key(found[j].lab_name)
      }
    }

    if row_of(db, month, factor, lab_id, lab, brought.of(lab_id)) is some(row) { found.push(row) }
  }

  found
}

fn row_of(
  db: State,
  month: YearMonth,
  factor: Factor,
  lab_id: Text,
  lab: Lab,
  brought_in: Carry,
) -> Row? {
  proved require db.labs.row(lab_id) == lab
  claim (result is not none) == (ledger.of(db).has_part(lab_id, month) or brought_in != :known(0))
  claim if result is some(row) {
    row.lab_id == lab_id and is_row_of(ledger.of(db), month, factor, brought_in, row)
  }

  taken = access.total_taken(db, lab_id, month)
  if taken == 0 and brought_in == :known(0) and db.meters_in_use(lab_id, month).is_empty() {
    return none
  }

  recovery = if (brought_in, access.total_gas(db, lab_id, month)) is (:known(liters), some(gas)) {
    some(Recovery(taken, gas, factor, liters, access.total_allowance(db, lab_id, month)))
  } else {
    none
  }

  Row { lab_id, lab_name: lab.name, account_code: lab.account_code, brought_in, taken, recovery }
}

spec fn is_row_of(
  saved: Ledger,
  month: YearMonth,
  factor: Factor,
  brought_in: Carry,
  row: Row,
) -> Bool {
  (saved.has_part(row.lab_id, month) or brought_in != :known(0))
    and row.brought_in == brought_in
    and saved.names(row.lab_id, row.lab_name, row.account_code)
    and row.taken.units == saved.taken(row.lab_id, month)
    and if row.recovery is some(recovery) {
      brought_in == :known(recovery.brought_in)
        and saved.gives_recovery(row.lab_id, month, factor, recovery)
    } else {
      brought_in is :waits_for(_) or not saved.is_read(row.lab_id, month)
    }
}

pub fn bought(db: State, month: YearMonth) -> Liters {
  claim result.units == ledger.of(db).bought(month)

  db.purchases_in(month).sum(((_, purchase)) => purchase.liters)
}

pub fn costs_so_far(db: State, month: YearMonth) -> Charge {
  claim result.helium.units == ledger.of(db).spent(month)

  Charge {
    helium: db.purchases_in(month).sum(((_, purchase)) => purchase.cost),
    recycling: db.terms.get(month)?.recycling_cost else 0,
  }
}

// This is none until every reading and figure is in, or if there's nobody to share the costs.
pub fn complete_bill(db: State, month: YearMonth) -> Bill? {
  bill_with(db, month, carrying.brought_into(db, month))
}

// Whether each lab that brings anything into the month has a line that says so.
pub spec fn brings_in_all(db: State, month: YearMonth, bill: Bill) -> Bool {
  (every line in bill.lines {
    ledger.brought_in(db, line.lab_id, month) == line.recovery.brought_in.units
  })
    and every lab_id: Text {
      if ledger.of(db).lab(lab_id) is not none and ledger.brought_in(db, lab_id, month) != some(0) {
        any line in bill.lines { line.lab_id == lab_id }
      }
    }
}

pub proof fn follows_last_bill(db: State, month: YearMonth, bill: Bill) {
  require db.books?.first_month == month or ledger.closing_before(db, month) is not none
  require brings_in_all(db, month, bill)
  claim ledger.of(db).follows(ledger.closing_before(db, month), bill)

  prove every lab_id: Text {
    ledger.brought_in(db, lab_id, month)
      == ledger.carried_on_bill(ledger.closing_before(db, month), lab_id)
  }
}

pub fn bill_with(db: State, month: YearMonth, brought: Carries) -> Bill? {
  proved require brought.come_into(db, month)
  claim if result is some(bill) {
    ledger.of(db).gives(month, bill) and brings_in_all(db, month, bill)
  }

  claim if result is none { not ledger.is_complete(db, month) }

  // So in a tie, a leftover cent goes to the lab that's first by name.
  claim if result is some(Bill { lines, .. }) {
    every j in 0..lines.size {
      every i in 0..j { name_key(lines[i].lab_name) <= name_key(lines[j].lab_name) }
    }
  }

  terms = try db.terms.get(month)
  factor = try terms.factor
  if terms.recycling_cost is none { return none }

  labs = rows(db, month, factor, brought)
  var recoveries = List<Recovery>()
  for lab in labs { recoveries.push(try lab.recovery) }

  proof ledger_lemmas.own_factor_comes_first(ledger.of(db), month)
  prove every i in 0..labs.size {
    ledger.uses_any(db, labs[i].lab_id, month) == (billing.used_by(recoveries[i]) > 0)
  } by {
    ledger_lemmas.carries_on_as_shown(ledger.of(db), labs[i].lab_id, month, recoveries[i])
  }

  prove every (lab_id, _) in db.labs.entries() {
    if ledger.uses_any(db, lab_id, month) {
      any lab in labs { lab.lab_id == lab_id }
    }
  }

  month_costs = costs_so_far(db, month)
  charges = try billing.share_out(month_costs, recoveries)
  lines = List.filled_by(labs.size, i => {
    Row { lab_id, lab_name, account_code, .. } = labs[i]
    Line { lab_id, lab_name, account_code, recovery: recoveries[i], charge: charges[i] }
  })

  Bill { costs: month_costs, bought: bought(db, month), factor, lines }
}
