// What each lab carries on from one month into the next.
import time { YearMonth }
import ../share/bill { Bill, Recovery }
import ../share/months { month_before }
import ../share/report { Carry }
import ../share/units { Factor }
import ./access
import ./costs
import ./state { State }

pub type Carries { by_lab: Map<Text, Carry> = Map() }

pub fn Carries.nothing() -> Carries { Carries {} }

pub fn Carries.of(self, lab_id: Str) -> Carry { @by_lab.get(lab_id) else :known(0) }

// This goes back to the last closed month, or to one in which no lab had an allowance.
pub fn brought_into(db: State, month: YearMonth) -> Carries {
  earlier = month_before(month)
  if db.closings.get(earlier) is some(closing) { return carried_on_bill(closing.bill) }
  if db.labs.all().keys().all(lab_id => access.total_allowance(db, lab_id, earlier) == 0) {
    return Carries.nothing()
  }

  // allow(may-not-terminate): Each call goes back a month, and no fill is from before the books.
  carried_from(db, earlier, brought_into(db, earlier))
}

fn carried_on_bill(bill: Bill) -> Carries {
  var by_lab = Map<Text, Carry>()
  for line in bill.lines { by_lab[line.lab_id] = :known(line.recovery.carried_on) }
  Carries { by_lab }
}

// This is for an open month, since a closed one has it on its bill.
pub fn carried_from(db: State, month: YearMonth, brought: Carries) -> Carries {
  factor = costs.working_factor(db, month)
  var by_lab = Map<Text, Carry>()
  for lab_id in db.labs.all().keys() {
    by_lab[lab_id] = carried_by(db, lab_id, month, factor, brought.of(lab_id))
  }

  Carries { by_lab }
}

fn carried_by(db: State, lab_id: Text, month: YearMonth, factor: Factor, brought: Carry) -> Carry {
  allowance = access.total_allowance(db, lab_id, month)
  if allowance == 0 { return :known(0) }
  brought_in = brought.liters() else return brought
  gas = access.total_gas(db, lab_id, month) else return :waits_for(month)
  taken = access.total_taken(db, lab_id, month)
  :known(Recovery(taken, gas, factor, brought_in, allowance).carried_on)
}
