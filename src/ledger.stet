// What the saved entries come to, said as plainly as possible for claims to use. None of this runs,
// and it shares no lookup with the code that it judges.
import time { YearMonth }
import server/private_rows { Private }
import server/store
import ../share/months { month_before }
import ./dials { Meter, Reading }
import ./state { Dial, Fill, FillKey, Lab, Purchase, ReadingKey, State, Terms }

// The tables that a bill comes from.
pub spec data Ledger {
  labs: store.Table<Text, Lab>,
  meters: store.Table<(Text, Text), Meter>,
  readings: store.Table<ReadingKey, Reading>,
  fills: store.Table<FillKey, Private<Fill>>,
  purchases: store.Table<(YearMonth, Text), Purchase>,
  terms: store.Table<YearMonth, Terms>,
}

pub spec fn of(db: State) -> Ledger {
  State { labs, meters, readings, fills, purchases, terms, .. } = db
  Ledger { labs, meters, readings, fills, purchases, terms }
}

// This is in tenths of a liter, and each total below is in its smallest unit too.
pub spec fn Ledger.taken(self, lab_id: Text, month: YearMonth) -> Int {
  own = @fills.entries().filter(((key, _)) => key.0 == lab_id and key.1 == month)
  own.sum(((_, stored)) => liters_in(stored))
}

pub spec fn liters_in(stored: Private<Fill>) -> Int {
  stored.read(private_rows.read_as(stored.owner))?.liters.units else 0
}

pub spec fn Ledger.bought(self, month: YearMonth) -> Int {
  @purchases.entries().filter(((key, _)) => key.0 == month).sum(((_, it)) => it.liters.units)
}

pub spec fn Ledger.spent(self, month: YearMonth) -> Int {
  @purchases.entries().filter(((key, _)) => key.0 == month).sum(((_, it)) => it.cost.units)
}

pub spec fn Ledger.meters_in_use(self, lab_id: Text, month: YearMonth) -> [((Text, Text), Meter)] {
  @meters.entries()
    .filter(((key, _)) => key.0 == lab_id)
    .filter(((_, meter)) => meter.is_in_use(month))
}

pub spec fn Ledger.dial_at_end(self, meter_key: (Text, Text), month: YearMonth) -> Dial? {
  @readings.row((meter_key.0, meter_key.1, month))?.shown()
}

pub spec fn Ledger.dial_at_start(self, meter_key: (Text, Text), month: YearMonth) -> Dial? {
  meter = @meters.row(meter_key) else return none
  if month == meter.first_month {
    meter.own_start_in(month)
  } else {
    @dial_at_end(meter_key, month_before(month))
  }
}

pub spec fn Ledger.is_read(self, lab_id: Text, month: YearMonth) -> Bool {
  every (key, _) in @meters_in_use(lab_id, month) {
    @dial_at_start(key, month) is not none and @dial_at_end(key, month) is not none
  }
}

pub spec fn Ledger.gas(self, lab_id: Text, month: YearMonth) -> Int {
  @meters_in_use(lab_id, month).sum(((key, _)) => @gas_through(key, month))
}

pub spec fn Ledger.gas_through(self, meter_key: (Text, Text), month: YearMonth) -> Int {
  (@dial_at_end(meter_key, month)?.units else 0) - (@dial_at_start(meter_key, month)?.units else 0)
}
