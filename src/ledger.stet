// What the saved entries come to, said as plainly as possible for claims to use. None of this runs,
// and it shares no lookup with the code that it judges.
//
// No definition uses one that's below it, and each total is in its smallest unit, such as tenths of
// a liter. ledger_lemmas.stet has what follows from the definitions.
import time { YearMonth }
import server/private_rows { Private }
import server/store
import ../share/bill { Bill, Recovery }
import ../share/units { Factor }
import ./billing
import ./dials { Meter, Reading }
import ./state { Closing, Dial, Fill, FillKey, Lab, Purchase, ReadingKey, RunOut, State, Terms }

// The tables that a bill comes from.
pub spec data Ledger {
  labs: store.Table<Text, Lab>,
  meters: store.Table<(Text, Text), Meter>,
  readings: store.Table<ReadingKey, Reading>,
  fills: store.Table<FillKey, Private<Fill>>,
  run_outs: store.Table<FillKey, Private<RunOut>>,
  purchases: store.Table<(YearMonth, Text), Purchase>,
  terms: store.Table<YearMonth, Terms>,
}

pub spec fn of(db: State) -> Ledger {
  State { labs, meters, readings, fills, run_outs, purchases, terms, .. } = db
  Ledger { labs, meters, readings, fills, run_outs, purchases, terms }
}

// --- What a lab took ---

pub spec fn liters_in(stored: Private<Fill>) -> Int {
  stored.read(private_rows.read_as(stored.owner))?.liters.units else 0
}

pub spec fn months_in(stored: Private<Fill>) -> Int {
  stored.read(private_rows.read_as(stored.owner))?.months else 1
}

pub spec fn Ledger.taken(self, lab_id: Text, month: YearMonth) -> Int {
  own = @fills.entries().filter(((key, _)) => key.0 == lab_id and key.1 == month)
  own.sum(((_, stored)) => liters_in(stored))
}

// --- The gas that it returned ---

pub spec fn Ledger.meters_in_use(self, lab_id: Text, month: YearMonth) -> [((Text, Text), Meter)] {
  @meters.entries()
    .filter(((key, _)) => key.0 == lab_id)
    .filter(((_, meter)) => meter.is_in_use(month))
}

pub spec fn Ledger.dial_at_end(self, meter_key: (Text, Text), month: YearMonth) -> Dial? {
  @readings.row((meter_key.0, meter_key.1, month))?.shown()
}

pub spec fn Ledger.dial_at_start(self, meter_key: (Text, Text), month: YearMonth) -> Dial? {
  meter = @meters.row(meter_key) else return none
  if month == meter.first_month {
    meter.own_start_in(month)
  } else {
    @dial_at_end(meter_key, try month.plus_months(-1))
  }
}

pub spec fn Ledger.is_read(self, lab_id: Text, month: YearMonth) -> Bool {
  every (key, _) in @meters_in_use(lab_id, month) {
    @dial_at_start(key, month) is not none and @dial_at_end(key, month) is not none
  }
}

pub spec fn Ledger.gas_through(self, meter_key: (Text, Text), month: YearMonth) -> Int {
  (@dial_at_end(meter_key, month)?.units else 0) - (@dial_at_start(meter_key, month)?.units else 0)
}

pub spec fn Ledger.gas(self, lab_id: Text, month: YearMonth) -> Int {
  @meters_in_use(lab_id, month).sum(((key, _)) => @gas_through(key, month))
}

// --- Its allowance, which is the most that it may carry on ---

pub spec fn would_last_beyond(filled: YearMonth, lasts: Int, month: YearMonth) -> Bool {
  filled <= month and 12 * month.year + month.month < 12 * filled.year + filled.month + lasts - 1
}

// A fill's liters, times its months that are left after this one, over all that it lasts.
pub spec fn unmarked_allowance(stored: Private<Fill>, filled: YearMonth, month: YearMonth) -> Int {
  lasts = months_in(stored)
  left = (12 * filled.year + filled.month + lasts - 1) - (12 * month.year + month.month)
  if left > 0 { liters_in(stored) * left / lasts } else { 0 }
}

pub spec fn Ledger.ran_out_in(self, key: FillKey) -> YearMonth? {
  stored = try @run_outs.row(key)
  stored.read(private_rows.read_as(stored.owner))?.month
}

pub spec fn Ledger.allowance_from(self, entry: (FillKey, Private<Fill>), month: YearMonth) -> Int {
  (key, stored) = entry
  if @ran_out_in(key) is some(marked) and marked <= month { return 0 }
  unmarked_allowance(stored, key.1, month)
}

pub spec fn Ledger.allowance(self, lab_id: Text, month: YearMonth) -> Int {
  so_far = @fills.entries().filter(((key, _)) => key.0 == lab_id and key.1 <= month)
  so_far.sum(entry => @allowance_from(entry, month))
}

// --- A month's purchases and factor ---

pub spec fn Ledger.bought(self, month: YearMonth) -> Int {
  @purchases.entries().filter(((key, _)) => key.0 == month).sum(((_, it)) => it.liters.units)
}

pub spec fn Ledger.spent(self, month: YearMonth) -> Int {
  @purchases.entries().filter(((key, _)) => key.0 == month).sum(((_, it)) => it.cost.units)
}

// The month's own factor, or else the one that it borrows.
pub spec fn Ledger.factor(self, month: YearMonth) -> Factor {
  latest = @terms.entries().last_where(((key, it)) => key <= month and it.factor is not none)
  latest?.1.factor else 0.757
}

// --- A month's bill ---

// A proof's text may be of any length, and a table's key may not.
pub spec fn Ledger.lab(self, lab_id: Text) -> Lab? {
  if lab_id.size <= Size.max_items() { @labs.row(lab_id) } else { none }
}

pub spec fn Ledger.has_part(self, lab_id: Text, month: YearMonth) -> Bool {
  @lab(lab_id) is not none
    and (@taken(lab_id, month) != 0 or @meters_in_use(lab_id, month).size > 0)
}

// Whether these labs include each that has a part in the month, and none of them comes twice.
pub spec fn Ledger.lists_labs(self, month: YearMonth, lab_ids: [Text]) -> Bool {
  (every lab_id: Text {
    if @has_part(lab_id, month) { lab_ids.has(lab_id) }
  })
    and every j in 0..lab_ids.size {
      every i in 0..j { lab_ids[i] != lab_ids[j] }
    }
}

pub spec fn Ledger.names(self, lab_id: Text, name: Text, account_code: Text) -> Bool {
  @lab(lab_id) is some(lab) and lab.name == name and lab.account_code == account_code
}

// The lab's gas counts as the nearest 0.1 L of liquid, and earns credit up to what the lab brought
// in and took. It carries on the rest, up to its allowance.
pub spec fn Ledger.gives_recovery(
  self,
  lab_id: Text,
  month: YearMonth,
  factor: Factor,
  recovery: Recovery,
) -> Bool {
  Recovery { taken, gas, returned, credited, brought_in: brought, carried_on } = recovery
  held = brought.units + taken.units
  @is_read(lab_id, month)
    and taken.units == @taken(lab_id, month)
    and gas.units == @gas(lab_id, month)
    and -factor.units < 2 * (returned.units * factor.units - gas.units * 1_000) <= factor.units
    and credited.units == min(held, returned.units)
    and carried_on.units == min(held - credited.units, @allowance(lab_id, month))
}

// Whether this is the bill that a month's entries give, with what its lines bring in. `follows`,
// below, says what that has to be.
pub spec fn Ledger.gives(self, month: YearMonth, bill: Bill) -> Bool {
  opaque

  @terms.row(month) is some(entered)
    and entered.factor == bill.factor
    and entered.recycling_cost?.units == bill.costs.recycling.units
    and bill.costs.helium.units == @spent(month)
    and bill.bought.units == @bought(month)
    and @lists_labs(month, bill.lines.map(line => line.lab_id))
    and (every line in bill.lines {
      (@has_part(line.lab_id, month) or line.recovery.brought_in > 0)
        and @names(line.lab_id, line.lab_name, line.account_code)
        and @gives_recovery(line.lab_id, month, bill.factor, line.recovery)
    })
    and billing.is_shared_out(
      bill.costs,
      bill.lines.map(line => line.recovery),
      bill.lines.map(line => line.charge),
    )
}

// --- From one month to the next ---

pub spec fn closing_before(db: State, month: YearMonth) -> Closing? {
  db.closings.row(try month.plus_months(-1))
}

pub spec fn carried_on_bill(closing: Closing?, lab_id: Text) -> Int {
  closing?.bill.lines.last_where(line => line.lab_id == lab_id)?.recovery.carried_on.units else 0
}

// Whether every lab brings into a bill just what it carried on from the month before.
pub spec fn Ledger.follows(self, earlier: Closing?, bill: Bill) -> Bool {
  (every line in bill.lines {
    line.recovery.brought_in.units == carried_on_bill(earlier, line.lab_id)
  })
    and every lab_id: Text {
      if @lab(lab_id) is not none and carried_on_bill(earlier, lab_id) != 0 {
        any line in bill.lines { line.lab_id == lab_id }
      }
    }
}

// This is for an open month. It's none while that waits for a reading.
pub spec fn Ledger.carries_on(self, lab_id: Text, month: YearMonth, brought: Int?) -> Int? {
  allowance = @allowance(lab_id, month)
  if allowance == 0 { return 0 }
  if not @is_read(lab_id, month) { return none }
  factor = @factor(month).units
  returned = (@gas(lab_id, month) * 2_000 + factor) / (2 * factor)
  min(max((try brought) + @taken(lab_id, month) - returned, 0), allowance)
}

// What a lab carried on from the month before. It's none while that waits for a reading.
pub spec fn brought_in(db: State, lab_id: Text, month: YearMonth) -> Int? {
  decreases 12 * month.year + month.month

  earlier = month.plus_months(-1) else return 0
  if db.closings.row(earlier) is some(closing) { return carried_on_bill(closing, lab_id) }
  if db.books?.first_month == month { return 0 }
  of(db).carries_on(lab_id, earlier, brought_in(db, lab_id, earlier))
}

// --- When a month can be billed ---

pub spec fn uses_any(db: State, lab_id: Text, month: YearMonth) -> Bool {
  brought_in(db, lab_id, month) is some(brought)
    and of(db).carries_on(lab_id, month, brought) is some(carried)
    and brought + of(db).taken(lab_id, month) > carried
}

// Whether every reading and figure is in, no lab waits, and there's one to bear any costs.
pub spec fn is_complete(db: State, month: YearMonth) -> Bool {
  db.terms.row(month) is some(entered)
    and entered.factor is not none
    and entered.recycling_cost is some(recycling)
    and (every lab_id: Text { of(db).is_read(lab_id, month) })
    and (every lab_id: Text { brought_in(db, lab_id, month) is not none })
    and ((of(db).spent(month) == 0 and recycling == 0)
      or any (lab_id, _) in db.labs.entries() { uses_any(db, lab_id, month) })
}
