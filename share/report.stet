// A month as the page sees it: its bill if that's complete, and otherwise as much as is known.
import time { YearMonth }
import ./bill { Charge, Recovery }
import ./units { Factor, Liters }

pub table Stage | label: Str {
  running       | "In progress"
  waiting       | "Waiting"
  ready         | "Ready to close"
  closed        | "Closed"
}

// What a lab carries from one month into the next, or else the earliest month whose missing reading
// leaves that unknown.
pub type Carry = known(Liters) | waits_for(YearMonth)

pub fn Carry.liters(self) -> Liters? {
  if self is :known(amount) { amount } else { none }
}

// `recovery` is none while the lab waits for a reading, of this month or an earlier one, and
// `charge` until the whole month can be billed.
pub data Row {
  key lab_id: Text,
  lab_name: Text,
  account_code: Text,
  brought_in: Carry,
  taken: Liters,
  recovery: Recovery?,
  charge: Charge? = none,
}

// Whether the lab brings anything in or carries anything on, or may yet turn out to bring some in.
pub fn Row.has_carry(self) -> Bool {
  @brought_in != :known(0) or (@recovery?.carried_on else 0) > 0
}

// The words for the most that its credit can be, as in "It returned 5 L more than it took."
pub fn Row.credit_limit_in_words(self) -> Str {
  if @brought_in == :known(0) { "it took" } else { "it brought in and took" }
}

pub fn Row.rate(self) -> F64? {
  recovery = try @recovery
  fraction(recovery.credited, recovery.used())
}

pub data Report {
  month: YearMonth,
  stage: Stage,
  currency: Text,
  costs: Charge,
  bought: Liters,
  factor: Factor,
  rows: List<Row>,
}

pub fn Report.row_of(self, lab_id: Str) -> Row? { @rows.first_where(row => row.lab_id == lab_id) }

pub fn Report.has_carry(self) -> Bool { @rows.any(row => row.has_carry()) }

pub fn Report.taken(self) -> Liters { @rows.sum(row => row.taken) }

// This is none if any lab's figure is unknown, and so are those that follow.
fn Report.total(self, figure: fn(Row) -> Liters?) -> Liters? {
  var sum = Liters(0)
  for row in @rows { sum += try figure(row) }
  sum
}

pub fn Report.brought_in(self) -> Liters? { @total(row => row.brought_in.liters()) }
pub fn Report.credited(self) -> Liters? { @total(row => row.recovery?.credited) }
pub fn Report.carried_on(self) -> Liters? { @total(row => row.recovery?.carried_on) }
pub fn Report.used(self) -> Liters? { @total(row => row.recovery?.used()) }
pub fn Report.lost(self) -> Liters? { (try @used()) - try @credited() }
pub fn Report.rate(self) -> F64? { fraction(try @credited(), try @used()) }

// Fractions are only for showing. No charge is worked out from one.
pub fn fraction(part: Liters, whole: Liters) -> F64? {
  if whole == 0 { none } else { F64(part) / F64(whole) }
}
