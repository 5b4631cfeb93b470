// What the saved entries come to, said as plainly as possible for claims to use. None of this runs,
// and it shares no lookup with the code that it judges.
import time { YearMonth }
import server/private_rows { Private }
import server/store
import ../share/bill { Bill, Line, Recovery }
import ../share/units { Factor }
import ./billing
import ./dials { Meter, Reading }
import ./state { Closing, Dial, Fill, FillKey, Lab, Purchase, ReadingKey, RunOut, State, Terms }

// The tables that a bill comes from.
pub spec data Ledger {
  labs: store.Table<Text, Lab>,
  meters: store.Table<(Text, Text), Meter>,
  readings: store.Table<ReadingKey, Reading>,
  fills: store.Table<FillKey, Private<Fill>>,
  run_outs: store.Table<FillKey, Private<RunOut>>,
  purchases: store.Table<(YearMonth, Text), Purchase>,
  terms: store.Table<YearMonth, Terms>,
}

pub spec fn of(db: State) -> Ledger {
  State { labs, meters, readings, fills, run_outs, purchases, terms, .. } = db
  Ledger { labs, meters, readings, fills, run_outs, purchases, terms }
}

// Whether this is the bill that a month's entries give, with what its lines bring in. `follows`
// says what that has to be.
pub spec fn Ledger.gives(self, month: YearMonth, bill: Bill) -> Bool {
  opaque

  @terms.row(month) is some(entered)
    and entered.factor == bill.factor
    and entered.recycling_cost?.units == bill.costs.recycling.units
    and bill.costs.helium.units == @spent(month)
    and bill.bought.units == @bought(month)
    and @lists_labs(month, bill.lines.map(line => line.lab_id))
    and (every line in bill.lines {
      (@has_part(line.lab_id, month) or line.recovery.brought_in > 0)
        and @names(line.lab_id, line.lab_name, line.account_code)
        and @gives_recovery(line.lab_id, month, bill.factor, line.recovery)
    })
    and billing.is_shared_out(
      bill.costs,
      bill.lines.map(line => line.recovery),
      bill.lines.map(line => line.charge),
    )
}

// Whether every lab brings into a bill just what it carried on from the month before.
pub spec fn Ledger.follows(self, earlier: Closing?, bill: Bill) -> Bool {
  (every line in bill.lines {
    line.recovery.brought_in.units == carried_on_bill(earlier, line.lab_id)
  })
    and every lab_id: Text {
      if @lab(lab_id) is not none and carried_on_bill(earlier, lab_id) != 0 {
        any line in bill.lines { line.lab_id == lab_id }
      }
    }
}

pub spec fn closing_before(db: State, month: YearMonth) -> Closing? {
  db.closings.row(try month.plus_months(-1))
}

pub spec fn carried_on_bill(closing: Closing?, lab_id: Text) -> Int {
  closing?.bill.lines.last_where(line => line.lab_id == lab_id)?.recovery.carried_on.units else 0
}

// What a lab carried on from the month before. It's none while that waits for a reading.
pub spec fn brought_in(db: State, lab_id: Text, month: YearMonth) -> Int? {
  decreases 12 * month.year + month.month

  earlier = month.plus_months(-1) else return 0
  if db.closings.row(earlier) is some(closing) { return carried_on_bill(closing, lab_id) }
  if db.books?.first_month == month { return 0 }
  of(db).carries_on(lab_id, earlier, brought_in(db, lab_id, earlier))
}

// This is for an open month.
pub spec fn Ledger.carries_on(self, lab_id: Text, month: YearMonth, brought: Int?) -> Int? {
  allowance = @allowance(lab_id, month)
  if allowance == 0 { return 0 }
  if not @is_read(lab_id, month) { return none }
  factor = @factor(month).units
  returned = (@gas(lab_id, month) * 2_000 + factor) / (2 * factor)
  min(max((try brought) + @taken(lab_id, month) - returned, 0), allowance)
}

// What a bill says that a lab carries on is what the next month brings in.
pub proof fn carries_on_as_shown(
  saved: Ledger,
  lab_id: Text,
  month: YearMonth,
  recovery: Recovery,
) {
  claim if saved.gives_recovery(lab_id, month, saved.factor(month), recovery) {
    saved.carries_on(lab_id, month, recovery.brought_in.units) == recovery.carried_on.units
  }
}

pub proof fn own_factor_comes_first(saved: Ledger, month: YearMonth) {
  claim if saved.terms.row(month)?.factor is some(own) { saved.factor(month) == own }
}

// The month's own factor, or else the one that it borrows.
pub spec fn Ledger.factor(self, month: YearMonth) -> Factor {
  latest = @terms.entries().last_where(((key, it)) => key <= month and it.factor is not none)
  latest?.1.factor else 0.757
}

// Whether every reading and figure is in, no lab waits, and there's one to bear any costs.
pub spec fn is_complete(db: State, month: YearMonth) -> Bool {
  db.terms.row(month) is some(entered)
    and entered.factor is not none
    and entered.recycling_cost is some(recycling)
    and (every lab_id: Text { of(db).is_read(lab_id, month) })
    and (every lab_id: Text { brought_in(db, lab_id, month) is not none })
    and ((of(db).spent(month) == 0 and recycling == 0)
      or any (lab_id, _) in db.labs.entries() { uses_any(db, lab_id, month) })
}

pub spec fn uses_any(db: State, lab_id: Text, month: YearMonth) -> Bool {
  brought_in(db, lab_id, month) is some(brought)
    and of(db).carries_on(lab_id, month, brought) is some(carried)
    and brought + of(db).taken(lab_id, month) > carried
}

// Whether these labs include each that has a part in the month, and none of them comes twice.
pub spec fn Ledger.lists_labs(self, month: YearMonth, lab_ids: [Text]) -> Bool {
  (every lab_id: Text {
    if @has_part(lab_id, month) { lab_ids.has(lab_id) }
  })
    and every j in 0..lab_ids.size {
      every i in 0..j { lab_ids[i] != lab_ids[j] }
    }
}

// A proof's text may be of any length, and a table's key may not.
pub spec fn Ledger.lab(self, lab_id: Text) -> Lab? {
  if lab_id.size <= Size.max_items() { @labs.row(lab_id) } else { none }
}

pub spec fn Ledger.has_part(self, lab_id: Text, month: YearMonth) -> Bool {
  @lab(lab_id) is not none
    and (@taken(lab_id, month) != 0 or @meters_in_use(lab_id, month).size > 0)
}

pub spec fn Ledger.names(self, lab_id: Text, name: Text, account_code: Text) -> Bool {
  @lab(lab_id) is some(lab) and lab.name == name and lab.account_code == account_code
}

// The lab's gas counts as the nearest 0.1 L of liquid, and earns credit up to what the lab brought
// in and took. It carries on the rest, up to its allowance.
pub spec fn Ledger.gives_recovery(
  self,
  lab_id: Text,
  month: YearMonth,
  factor: Factor,
  recovery: Recovery,
) -> Bool {
  Recovery { taken, gas, returned, credited, brought_in: brought, carried_on } = recovery
  held = brought.units + taken.units
  @is_read(lab_id, month)
    and taken.units == @taken(lab_id, month)
    and gas.units == @gas(lab_id, month)
    and -factor.units < 2 * (returned.units * factor.units - gas.units * 1_000) <= factor.units
    and credited.units == min(held, returned.units)
    and carried_on.units == min(held - credited.units, @allowance(lab_id, month))
}

// This is in tenths of a liter, and each total below is in its smallest unit too.
pub spec fn Ledger.taken(self, lab_id: Text, month: YearMonth) -> Int {
  own = @fills.entries().filter(((key, _)) => key.0 == lab_id and key.1 == month)
  own.sum(((_, stored)) => liters_in(stored))
}

pub spec fn liters_in(stored: Private<Fill>) -> Int {
  stored.read(private_rows.read_as(stored.owner))?.liters.units else 0
}

pub spec fn Ledger.allowance(self, lab_id: Text, month: YearMonth) -> Int {
  so_far = @fills.entries().filter(((key, _)) => key.0 == lab_id and key.1 <= month)
  so_far.sum(entry => @allowance_from(entry, month))
}

pub spec fn Ledger.allowance_from(self, entry: (FillKey, Private<Fill>), month: YearMonth) -> Int {
  (key, stored) = entry
  if @ran_out_in(key) is some(marked) and marked <= month { return 0 }
  unmarked_allowance(stored, key.1, month)
}

pub spec fn Ledger.ran_out_in(self, key: FillKey) -> YearMonth? {
  stored = try @run_outs.row(key)
  stored.read(private_rows.read_as(stored.owner))?.month
}

pub spec fn unmarked_allowance(stored: Private<Fill>, filled: YearMonth, month: YearMonth) -> Int {
  lasts = months_in(stored)
  left = (12 * filled.year + filled.month + lasts - 1) - (12 * month.year + month.month)
  if left > 0 { liters_in(stored) * left / lasts } else { 0 }
}

pub spec fn would_last_beyond(filled: YearMonth, lasts: Int, month: YearMonth) -> Bool {
  filled <= month and 12 * month.year + month.month < 12 * filled.year + filled.month + lasts - 1
}

// A mark takes all of its fill's part out of the allowance from its month on, and changes nothing
// else, in any month or for any lab.
pub proof fn mark_removes_just_its_fill(
  unmarked: Ledger,
  marked: Ledger,
  key: FillKey,
  lab_id: Text,
  month: YearMonth,
) {
  require identical(marked.fills, unmarked.fills)
  require marked.run_outs.differs_only_at(unmarked.run_outs, key)
  require unmarked.run_outs.row(key) is none

  claim if marked.fills.row(key) is some(stored)
      and marked.ran_out_in(key) is some(ran_out)
      and key.1 <= ran_out {
    is_gone = lab_id == key.0 and ran_out <= month
    removed = if is_gone { unmarked.allowance_from((key, stored), month) } else { 0 }
    marked.allowance(lab_id, month) == unmarked.allowance(lab_id, month) - removed
  }

  so_far = marked.fills.entries().filter(((other, _)) => other.0 == lab_id and other.1 <= month)
  if so_far.find_where(((other, _)) => other == key) is some(at) {
    prove every i in 0..so_far.size { i == at or so_far[i].0 != key }
    sum_differs_at(
      so_far,
      at,
      it => marked.allowance_from(it, month),
      it => unmarked.allowance_from(it, month),
    )
  } else {
    sum_same(
      so_far,
      it => marked.allowance_from(it, month),
      it => unmarked.allowance_from(it, month),
    )
  }
}

// The code adds up an allowance a month at a time, and only goes back so far. These four show that
// it comes to the same.
pub spec fn Ledger.allowance_from_month(
  self,
  lab_id: Text,
  filled: YearMonth,
  month: YearMonth,
) -> Int {
  own = @fills.entries().filter(((key, _)) => key.0 == lab_id and key.1 == filled)
  own.sum(entry => @allowance_from(entry, month))
}

pub spec fn Ledger.allowance_under_age(self, lab_id: Text, month: YearMonth, age: Int) -> Int {
  @fills.entries().sum(((key, stored)) => {
    if key.0 == lab_id and 0 <= key.1.months_until(month) < age {
      @allowance_from((key, stored), month)
    } else {
      0
    }
  })
}

pub proof fn allowance_grows_by_month(
  saved: Ledger,
  lab_id: Text,
  month: YearMonth,
  filled: YearMonth,
) {
  spec age = filled.months_until(month)

  require age >= 0

  claim saved.allowance_under_age(lab_id, month, age + 1)
    == saved.allowance_under_age(lab_id, month, age)
      + saved.allowance_from_month(lab_id, filled, month)

  filter_sum(
    saved.fills.entries(),
    ((key, _)) => key.0 == lab_id and key.1 == filled,
    entry => saved.allowance_from(entry, month),
  )
}

pub proof fn older_fills_add_nothing(saved: Ledger, lab_id: Text, month: YearMonth) {
  claim saved.allowance(lab_id, month) == saved.allowance_under_age(lab_id, month, 11)

  filter_sum(
    saved.fills.entries(),
    ((key, _)) => key.0 == lab_id and key.1 <= month,
    entry => saved.allowance_from(entry, month),
  )
}

pub spec fn months_in(stored: Private<Fill>) -> Int {
  stored.read(private_rows.read_as(stored.owner))?.months else 1
}

pub spec fn Ledger.bought(self, month: YearMonth) -> Int {
  @purchases.entries().filter(((key, _)) => key.0 == month).sum(((_, it)) => it.liters.units)
}

pub spec fn Ledger.spent(self, month: YearMonth) -> Int {
  @purchases.entries().filter(((key, _)) => key.0 == month).sum(((_, it)) => it.cost.units)
}

pub spec fn Ledger.meters_in_use(self, lab_id: Text, month: YearMonth) -> [((Text, Text), Meter)] {
  @meters.entries()
    .filter(((key, _)) => key.0 == lab_id)
    .filter(((_, meter)) => meter.is_in_use(month))
}

pub spec fn Ledger.dial_at_end(self, meter_key: (Text, Text), month: YearMonth) -> Dial? {
  @readings.row((meter_key.0, meter_key.1, month))?.shown()
}

pub spec fn Ledger.dial_at_start(self, meter_key: (Text, Text), month: YearMonth) -> Dial? {
  meter = @meters.row(meter_key) else return none
  if month == meter.first_month {
    meter.own_start_in(month)
  } else {
    @dial_at_end(meter_key, try month.plus_months(-1))
  }
}

pub spec fn Ledger.is_read(self, lab_id: Text, month: YearMonth) -> Bool {
  every (key, _) in @meters_in_use(lab_id, month) {
    @dial_at_start(key, month) is not none and @dial_at_end(key, month) is not none
  }
}

pub spec fn Ledger.gas(self, lab_id: Text, month: YearMonth) -> Int {
  @meters_in_use(lab_id, month).sum(((key, _)) => @gas_through(key, month))
}

pub spec fn Ledger.gas_through(self, meter_key: (Text, Text), month: YearMonth) -> Int {
  (@dial_at_end(meter_key, month)?.units else 0) - (@dial_at_start(meter_key, month)?.units else 0)
}
