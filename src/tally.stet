// Adds up a month's entries, and works out the bill that they give.
import time { YearMonth }
import ../share/bill { Bill, Charge, Line, Recovery }
import ../share/report { Row }
import ../share/units { Liters }
import ./access
import ./billing
import ./costs
import ./ledger
import ./state { State }

// One for each lab that took liquid or had a meter, by name. They have no charges yet.
pub fn rows(db: State, month: YearMonth) -> List<Row> {
  factor = costs.working_factor(db, month)
  db.labs_by_name().filter_map(((lab_id, lab)) => {
    taken = access.total_taken(db, lab_id, month)
    if taken == 0 and db.meters_in_use(lab_id, month).is_empty() { return none }
    recovery = access.total_gas(db, lab_id, month).map(gas => Recovery(taken, gas, factor))
    some(Row { lab_id, lab_name: lab.name, account_code: lab.account_code, taken, recovery })
  })
}

pub fn bought(db: State, month: YearMonth) -> Liters {
  claim result.units == ledger.of(db).bought(month)

  db.purchases_in(month).sum(((_, purchase)) => purchase.liters)
}

pub fn costs_so_far(db: State, month: YearMonth) -> Charge {
  claim result.helium.units == ledger.of(db).spent(month)

  Charge {
    helium: db.purchases_in(month).sum(((_, purchase)) => purchase.cost),
    recycling: db.terms.get(month)?.recycling_cost else 0,
  }
}

// This is none until every reading and figure is in, or if there's nobody to share the costs.
pub fn complete_bill(db: State, month: YearMonth) -> Bill? {
  terms = try db.terms.get(month)
  factor = try terms.factor
  if terms.recycling_cost is none { return none }

  labs = rows(db, month)
  var recoveries = List<Recovery>()
  for lab in labs { recoveries.push(try lab.recovery) }

  month_costs = costs_so_far(db, month)
  charges = try billing.share_out(month_costs, recoveries)
  lines = List.filled_by(labs.size, i => {
    Row { lab_id, lab_name, account_code, .. } = labs[i]
    Line { lab_id, lab_name, account_code, recovery: recoveries[i], charge: charges[i] }
  })

  Bill { costs: month_costs, bought: bought(db, month), factor, lines }
}
