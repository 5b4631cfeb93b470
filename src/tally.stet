// Adds up a month's entries, and works out the bill that they give.
import time { YearMonth }
import unicode { name_key }
import ../share/bill { Bill, Charge, Line, Recovery }
import ../share/report { Carry, Row }
import ../share/units { Factor, Liters }
import ./access
import ./billing
import ./carrying { Carries }
import ./ledger { Ledger }
import ./state { Lab, State }

// One for each lab that took liquid, had a meter or may bring some in, by name. They have no
// charges yet.
pub fn rows(db: State, month: YearMonth, factor: Factor, brought: Carries) -> List<Row> {
  spec saved = ledger.of(db)
  claim saved.lists_labs(month, result.map(row => row.lab_id))
  claim every row in result { is_row_of(saved, month, factor, row) }
  claim every j in 0..result.size {
    every i in 0..j { name_key(result[i].lab_name) <= name_key(result[j].lab_name) }
  }

  labs = db.labs_by_name()
  proof permutation_distinct(labs, db.labs.entries(), lab => lab.0)
  var found = List<Row>()
  for at, (lab_id, lab) in labs {
    invariant every row in found {
      saved.has_part(row.lab_id, month) and is_row_of(saved, month, factor, row)
    }

    invariant every i in 0..at {
      if saved.has_part(labs[i].0, month) {
        any row in found { row.lab_id == labs[i].0 }
      }
    }

    invariant every row in found {
      every j in at..labs.size {
        row.lab_id != labs[j].0 and name_key(row.lab_name) <= name_key(labs[j].1.name)
      }
    }

    invariant every j in 0..found.size {
      every i in 0..j {
        found[i].lab_id != found[j].lab_id
          and name_key(found[i].lab_name) <= name_key(found[j].lab_name)
      }
    }

    if row_of(db, month, factor, lab_id, lab, brought.of(lab_id)) is some(row) { found.push(row) }
  }

  found
}

fn row_of(
  db: State,
  month: YearMonth,
  factor: Factor,
  lab_id: Text,
  lab: Lab,
  brought_in: Carry,
) -> Row? {
  proved require db.labs.row(lab_id) == lab
  claim (result is not none) == ledger.of(db).has_part(lab_id, month)
  claim if result is some(row) {
    row.lab_id == lab_id and is_row_of(ledger.of(db), month, factor, row)
  }

  taken = access.total_taken(db, lab_id, month)
  if taken == 0 and brought_in == :known(0) and db.meters_in_use(lab_id, month).is_empty() {
    return none
  }

  recovery = if (brought_in, access.total_gas(db, lab_id, month)) is (:known(liters), some(gas)) {
    some(Recovery(taken, gas, factor, liters, access.total_allowance(db, lab_id, month)))
  } else {
    none
  }

  Row { lab_id, lab_name: lab.name, account_code: lab.account_code, brought_in, taken, recovery }
}

spec fn is_row_of(saved: Ledger, month: YearMonth, factor: Factor, row: Row) -> Bool {
  saved.names(row.lab_id, row.lab_name, row.account_code)
    and row.taken.units == saved.taken(row.lab_id, month)
    and if row.recovery is some(recovery) {
      saved.gives_recovery(row.lab_id, month, factor, recovery)
    } else {
      not saved.is_read(row.lab_id, month)
    }
}

pub fn bought(db: State, month: YearMonth) -> Liters {
  claim result.units == ledger.of(db).bought(month)

  db.purchases_in(month).sum(((_, purchase)) => purchase.liters)
}

pub fn costs_so_far(db: State, month: YearMonth) -> Charge {
  claim result.helium.units == ledger.of(db).spent(month)

  Charge {
    helium: db.purchases_in(month).sum(((_, purchase)) => purchase.cost),
    recycling: db.terms.get(month)?.recycling_cost else 0,
  }
}

// This is none until every reading and figure is in, or if there's nobody to share the costs.
pub fn complete_bill(db: State, month: YearMonth) -> Bill? {
  bill_with(db, month, carrying.brought_into(db, month))
}

pub fn bill_with(db: State, month: YearMonth, brought: Carries) -> Bill? {
  claim if result is some(bill) { ledger.of(db).gives(month, bill) }
  claim if result is none { not ledger.of(db).is_complete(month) }

  // So in a tie, a leftover cent goes to the lab that's first by name.
  claim if result is some(Bill { lines, .. }) {
    every j in 0..lines.size {
      every i in 0..j { name_key(lines[i].lab_name) <= name_key(lines[j].lab_name) }
    }
  }

  terms = try db.terms.get(month)
  factor = try terms.factor
  if terms.recycling_cost is none { return none }

  labs = rows(db, month, factor, brought)
  var recoveries = List<Recovery>()
  for lab in labs { recoveries.push(try lab.recovery) }

  month_costs = costs_so_far(db, month)
  charges = try billing.share_out(month_costs, recoveries)
  lines = List.filled_by(labs.size, i => {
    Row { lab_id, lab_name, account_code, .. } = labs[i]
    Line { lab_id, lab_name, account_code, recovery: recoveries[i], charge: charges[i] }
  })

  Bill { costs: month_costs, bought: bought(db, month), factor, lines }
}
