// A month as the page sees it: its bill if that's complete, and otherwise as much as is known.
import time { YearMonth }
import ./bill { Charge, Recovery }
import ./units { Factor, Liters }

pub table Stage | label: Str {
  running       | "In progress"
  waiting       | "Waiting"
  ready         | "Ready to close"
  closed        | "Closed"
}

// `recovery` is none while one of the lab's readings is missing, and `charge` until the whole month
// can be billed.
pub data Row {
  key lab_id: Text,
  lab_name: Text,
  account_code: Text,
  taken: Liters,
  recovery: Recovery?,
  charge: Charge? = none,
}

pub fn Row.rate(self) -> F64? {
  recovery = try @recovery
  fraction(recovery.credited, recovery.taken)
}

pub data Report {
  month: YearMonth,
  stage: Stage,
  currency: Text,
  costs: Charge,
  bought: Liters,
  factor: Factor,
  rows: List<Row>,
}

pub fn Report.row_of(self, lab_id: Str) -> Row? { @rows.first_where(row => row.lab_id == lab_id) }

pub fn Report.taken(self) -> Liters { @rows.sum(row => row.taken) }

// This is none while a reading is missing, and so are the two that follow.
pub fn Report.credited(self) -> Liters? {
  var total = Liters(0)
  for row in @rows { total += try row.recovery?.credited }
  total
}

pub fn Report.lost(self) -> Liters? { @taken() - try @credited() }
pub fn Report.rate(self) -> F64? { fraction(try @credited(), @taken()) }

// Fractions are only for showing. No charge is worked out from one.
pub fn fraction(part: Liters, whole: Liters) -> F64? {
  if whole == 0 { none } else { F64(part) / F64(whole) }
}
