// Meters and their readings. What a dial shows is as private as its lab's fills, so only this
// module can look inside these rows, and it only does that for the lab's Reader.
//
// They aren't `Private` rows, since an upgrade can't see the key that says whose a saved row is.
import time { YearMonth }
import server/private_rows { Reader }
import server/store
import ../share/months { month_before }
import ./ledger
import ./state { Dial, Name, Stamp, State }

// `start` is what it showed at the beginning of its first month.
pub type Meter {
  pub readonly name: Name,
  start: Dial,
  pub readonly first_month: YearMonth,
  pub readonly last_month: YearMonth?,
}

// What a meter showed at the end of a month.
pub type Reading { dial: Dial, entered: Stamp }

pub Meter is store.Row
pub Reading is store.Row

pub fn Meter.new(name: Name, start: Dial, first_month: YearMonth, last_month: YearMonth?) -> Meter {
  Meter { name, start, first_month, last_month }
}

pub fn Reading.new(dial: Dial, entered: Stamp) -> Reading { Reading { dial, entered } }

pub fn Meter.is_in_use(self, month: YearMonth) -> Bool {
  claim result != (month < @first_month or (@last_month is some(final) and month > final))

  @first_month <= month and (if @last_month is some(last) { month <= last } else { true })
}

pub fn begin_alike(a: Meter?, b: Meter?) -> Bool {
  a?.first_month == b?.first_month and a?.start == b?.start
}

// The meter's own starting figure, if this is the month that starts from it.
pub spec fn Meter.own_start_in(self, month: YearMonth) -> Dial? {
  if month == @first_month { @start } else { none }
}

pub spec fn Reading.shown(self) -> Dial { @dial }

pub fn start_of(db: State, reader: Reader, meter_id: Str) -> Dial? {
  db.meters.get((reader.owner, meter_id))?.start
}

// This is none until the month before has been read.
pub fn at_start(db: State, reader: Reader, meter_id: Str, month: YearMonth) -> Dial? {
  claim result == ledger.of(db).dial_at_start((reader.owner, meter_id), month)

  meter = try db.meters.get((reader.owner, meter_id))
  if month == meter.first_month { return meter.start }
  at_end(db, reader, meter_id, month_before(month))
}

pub fn at_end(db: State, reader: Reader, meter_id: Str, month: YearMonth) -> Dial? {
  claim result == ledger.of(db).dial_at_end((reader.owner, meter_id), month)

  db.readings.get((reader.owner, meter_id, month))?.dial
}

pub fn entered(db: State, reader: Reader, meter_id: Str, month: YearMonth) -> Stamp? {
  db.readings.get((reader.owner, meter_id, month))?.entered
}
