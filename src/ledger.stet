// What the saved entries come to, said as plainly as possible for claims to use. None of this runs,
// and it shares no lookup with the code that it judges.
import time { YearMonth }
import server/private_rows { Private }
import server/store
import ../share/bill { Bill, Line, Recovery }
import ../share/units { Factor }
import ./billing
import ./dials { Meter, Reading }
import ./state { Dial, Fill, FillKey, Lab, Purchase, ReadingKey, State, Terms }

// The tables that a bill comes from.
pub spec data Ledger {
  labs: store.Table<Text, Lab>,
  meters: store.Table<(Text, Text), Meter>,
  readings: store.Table<ReadingKey, Reading>,
  fills: store.Table<FillKey, Private<Fill>>,
  purchases: store.Table<(YearMonth, Text), Purchase>,
  terms: store.Table<YearMonth, Terms>,
}

pub spec fn of(db: State) -> Ledger {
  State { labs, meters, readings, fills, purchases, terms, .. } = db
  Ledger { labs, meters, readings, fills, purchases, terms }
}

// Whether this is the bill that a month's entries give.
pub spec fn Ledger.gives(self, month: YearMonth, bill: Bill) -> Bool {
  opaque

  @terms.row(month) is some(entered)
    and entered.factor == bill.factor
    and entered.recycling_cost?.units == bill.costs.recycling.units
    and bill.costs.helium.units == @spent(month)
    and bill.bought.units == @bought(month)
    and @lists_labs(month, bill.lines.map(line => line.lab_id))
    and (every line in bill.lines {
      @names(line.lab_id, line.lab_name, line.account_code)
        and @gives_recovery(line.lab_id, month, bill.factor, line.recovery)
    })
    and billing.is_shared_out(
      bill.costs,
      bill.lines.map(line => line.recovery),
      bill.lines.map(line => line.charge),
    )
}

// Whether every reading and figure is in, and there's a lab to bear any costs.
pub spec fn Ledger.is_complete(self, month: YearMonth) -> Bool {
  @terms.row(month) is some(entered)
    and entered.factor is not none
    and entered.recycling_cost is some(recycling)
    and (every lab_id: Text { @is_read(lab_id, month) })
    and ((@spent(month) == 0 and recycling == 0)
      or any (lab_id, _) in @labs.entries() { @taken(lab_id, month) > 0 })
}

// Whether these are the labs that have a part in the month, each once.
pub spec fn Ledger.lists_labs(self, month: YearMonth, lab_ids: [Text]) -> Bool {
  (every lab_id in lab_ids { @has_part(lab_id, month) })
    and (every lab_id: Text {
      if @has_part(lab_id, month) { lab_ids.has(lab_id) }
    })
    and every j in 0..lab_ids.size {
      every i in 0..j { lab_ids[i] != lab_ids[j] }
    }
}

// A proof's text may be of any length, and a table's key may not.
pub spec fn Ledger.lab(self, lab_id: Text) -> Lab? {
  if lab_id.size <= Size.max_items() { @labs.row(lab_id) } else { none }
}

pub spec fn Ledger.has_part(self, lab_id: Text, month: YearMonth) -> Bool {
  @lab(lab_id) is not none
    and (@taken(lab_id, month) != 0 or @meters_in_use(lab_id, month).size > 0)
}

pub spec fn Ledger.names(self, lab_id: Text, name: Text, account_code: Text) -> Bool {
  @lab(lab_id) is some(lab) and lab.name == name and lab.account_code == account_code
}

// The lab's gas counts as the nearest 0.1 L of liquid, and earns credit up to what the lab took.
pub spec fn Ledger.gives_recovery(
  self,
  lab_id: Text,
  month: YearMonth,
  factor: Factor,
  recovery: Recovery,
) -> Bool {
  Recovery { taken, gas, returned, credited, brought_in, carried_on } = recovery
  @is_read(lab_id, month)
    and taken.units == @taken(lab_id, month)
    and gas.units == @gas(lab_id, month)
    and -factor.units < 2 * (returned.units * factor.units - gas.units * 1_000) <= factor.units
    and credited == min(taken, returned)
    and brought_in == 0
    and carried_on == 0
}

// This is in tenths of a liter, and each total below is in its smallest unit too.
pub spec fn Ledger.taken(self, lab_id: Text, month: YearMonth) -> Int {
  own = @fills.entries().filter(((key, _)) => key.0 == lab_id and key.1 == month)
  own.sum(((_, stored)) => liters_in(stored))
}

pub spec fn liters_in(stored: Private<Fill>) -> Int {
  stored.read(private_rows.read_as(stored.owner))?.liters.units else 0
}

pub spec fn Ledger.bought(self, month: YearMonth) -> Int {
  @purchases.entries().filter(((key, _)) => key.0 == month).sum(((_, it)) => it.liters.units)
}

pub spec fn Ledger.spent(self, month: YearMonth) -> Int {
  @purchases.entries().filter(((key, _)) => key.0 == month).sum(((_, it)) => it.cost.units)
}

pub spec fn Ledger.meters_in_use(self, lab_id: Text, month: YearMonth) -> [((Text, Text), Meter)] {
  @meters.entries()
    .filter(((key, _)) => key.0 == lab_id)
    .filter(((_, meter)) => meter.is_in_use(month))
}

pub spec fn Ledger.dial_at_end(self, meter_key: (Text, Text), month: YearMonth) -> Dial? {
  @readings.row((meter_key.0, meter_key.1, month))?.shown()
}

pub spec fn Ledger.dial_at_start(self, meter_key: (Text, Text), month: YearMonth) -> Dial? {
  meter = @meters.row(meter_key) else return none
  if month == meter.first_month {
    meter.own_start_in(month)
  } else {
    @dial_at_end(meter_key, try month.plus_months(-1))
  }
}

pub spec fn Ledger.is_read(self, lab_id: Text, month: YearMonth) -> Bool {
  every (key, _) in @meters_in_use(lab_id, month) {
    @dial_at_start(key, month) is not none and @dial_at_end(key, month) is not none
  }
}

pub spec fn Ledger.gas(self, lab_id: Text, month: YearMonth) -> Int {
  @meters_in_use(lab_id, month).sum(((key, _)) => @gas_through(key, month))
}

pub spec fn Ledger.gas_through(self, meter_key: (Text, Text), month: YearMonth) -> Int {
  (@dial_at_end(meter_key, month)?.units else 0) - (@dial_at_start(meter_key, month)?.units else 0)
}
