// What each lab carries on from one month into the next.
import time { YearMonth }
import ../share/bill { Recovery }
import ../share/months { month_before }
import ../share/report { Carry }
import ../share/units { Factor }
import ./access
import ./billing
import ./costs
import ./ledger
import ./state { Closing, State }

pub type Carries { by_lab: Map<Text, Carry> = Map() }

pub fn Carries.nothing() -> Carries { Carries {} }

pub fn Carries.of(self, lab_id: Str) -> Carry { @by_lab.get(lab_id) else :known(0) }

// Whether these are what the labs bring into this month.
pub spec fn Carries.come_into(self, db: State, month: YearMonth) -> Bool {
  every lab_id: Text {
    if ledger.of(db).lab(lab_id) is not none {
      @of(lab_id).liters()?.units == ledger.brought_in(db, lab_id, month)
    }
  }
}

// This goes back to the last closed month, or to one in which no lab had an allowance.
pub fn brought_into(db: State, month: YearMonth) -> Carries {
  claim result.come_into(db, month)

  earlier = month_before(month)
  if db.closings.get(earlier) is some(closing) { return carried_on_bill(closing) }
  if db.books?.first_month == month { return Carries.nothing() }
  if db.labs.all().keys().all(lab_id => access.total_allowance(db, lab_id, earlier) == 0) {
    return Carries.nothing()
  }

  // allow(may-not-terminate): Each call goes back a month, and no fill is from before the books.
  carried_from(db, earlier, brought_into(db, earlier))
}

fn carried_on_bill(closing: Closing) -> Carries {
  claim every lab_id: Text {
    result.of(lab_id).liters()?.units == ledger.carried_on_bill(closing, lab_id)
  }

  var by_lab = Map<Text, Carry>()
  for line in closing.bill.lines { by_lab[line.lab_id] = :known(line.recovery.carried_on) }
  Carries { by_lab }
}

// This is for an open month, since a closed one has it on its bill.
pub fn carried_from(db: State, month: YearMonth, brought: Carries) -> Carries {
  claim every lab_id: Text {
    if ledger.of(db).lab(lab_id) is not none {
      result.of(lab_id).liters()?.units
        == ledger.of(db).carries_on(lab_id, month, brought.of(lab_id).liters()?.units)
    }
  }

  factor = costs.working_factor(db, month)
  var by_lab = Map<Text, Carry>()
  for lab_id in db.labs.all().keys() {
    by_lab[lab_id] = carried_by(db, lab_id, month, factor, brought.of(lab_id))
  }

  Carries { by_lab }
}

fn carried_by(db: State, lab_id: Text, month: YearMonth, factor: Factor, brought: Carry) -> Carry {
  proved require factor == ledger.of(db).factor(month)
  claim result.liters()?.units == ledger.of(db).carries_on(lab_id, month, brought.liters()?.units)

  allowance = access.total_allowance(db, lab_id, month)
  if allowance == 0 { return :known(0) }
  brought_in = brought.liters() else return brought
  gas = access.total_gas(db, lab_id, month) else return :waits_for(month)
  taken = access.total_taken(db, lab_id, month)
  :known(Recovery(taken, gas, factor, brought_in, allowance).carried_on)
}

// This is about one lab's months, from its first. One in which it has no line is all zeros.
pub proof fn every_liter_counts_once(months: [Recovery]) {
  require months.size > 0 and months[0].brought_in == 0
  require every i in 1..months.size { months[i].brought_in == months[i - 1].carried_on }

  spec taken = months.sum(month => month.taken.units)
  spec credited = months.sum(month => month.credited.units)
  spec lost = months.sum(billing.lost_by)
  spec carried_on = months[months.size - 1].carried_on.units
  claim taken == credited + lost + carried_on
  claim 0 <= credited <= taken and lost >= 0 and carried_on >= 0

  if months.size > 1 { every_liter_counts_once(months[..months.size - 1]) }
}
