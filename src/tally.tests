// Compares the bills of several labs and months with sums that are worked out plainly here.
import server/private_rows { Private }
import ../share/units { CubicMeters, GasPerLiter, Money }
import ./dials { Meter, Reading }
import ./institute { january, march }
import ./state { Fill, Lab, Purchase, Stamp, Terms }

type Slot = Int where 0 <= it <= 2
type Amount = Int where 1 <= it <= 900
type Kind = fill | gas | purchase
data Event { kind: Kind, lab: Slot, meter: Slot, month: Slot, amount: Amount }

const entered = Stamp { user_id: "ann", at: Moment.epoch() }

// Three labs have three meters each. The months' factors are 0.7, 0.8 and 0.9, and a liter
// costs 30.
fn state_after(events: [Event]) -> State {
  var db = State {}
  quarter = january.through(march)
  for at, month in quarter {
    db.terms.put(month, Terms {
      recycling_cost: Money(at),
      factor: GasPerLiter.units(7_000 + 1_000 * at),
    })
  }

  for lab in 0..3 {
    db.labs.put("{lab}", Lab { name: "Lab {lab}", account_code: "", manager_ids: [] })
    for meter in 0..3 {
      add_meter(
        edit db,
        lab,
        meter,
        events.filter(e => e.kind is :gas and e.lab == lab and e.meter == meter),
      )
    }
  }

  for id, event in events {
    (month, liters) = (quarter[event.month], Liters(event.amount))
    if event.kind is :fill {
      fill = Fill { date: month.first_day(), liters, note: "", entered }
      db.fills.put(("{event.lab}", month, "{id}"), Private("{event.lab}", fill))
    } else if event.kind is :purchase {
      db.purchases.put((month, "{id}"), Purchase {
        supplier: "Boreal",
        liters,
        cost: Money(30 * event.amount),
      })
    }
  }

  db
}

fn add_meter(edit db: State, lab: Int, meter: Int, flows: [Event]) {
  db.meters.put(("{lab}", "{meter}"), Meter("Hall", 50, january, last_month: none))
  for at, month in january.through(march) {
    dial = CubicMeters(50 + flows.filter(e => e.month <= at).sum(e => e.amount))
    db.readings.put(("{lab}", "{meter}", month), Reading(dial, entered))
  }
}

fn total(events: [Event], kind: Kind) -> Int {
  events.filter(e => e.kind == kind).sum(e => e.amount)
}

test "each line of a bill has its own lab's and month's entries" (events: List<Event>) {
  db = state_after(events)
  for at, month in january.through(march) {
    in_month = events.filter(e => e.month == at)
    (bought_liters, found) = (total(in_month, :purchase), complete_bill(db, month))
    expect (found is none) == (total(in_month, :fill) == 0 and bought_liters + at > 0)
    billed = found else continue
    expect billed.bought == Liters(bought_liters) and billed.lines.size == 3
    expect billed.costs == Charge { helium: Money(30 * bought_liters), recycling: Money(at) }
    for lab, line in billed.lines {
      own = in_month.filter(e => e.lab == lab)
      (taken, gas) = (total(own, :fill), total(own, :gas))
      expect line.recovery.taken == Liters(taken) and line.recovery.gas == CubicMeters(gas)
      returned = Liters.from_ratio(10 * gas, 7 + at, :half_up) else panic("that fits")
      expect line.recovery.credited == min(Liters(taken), returned)
    }
  }
}

test "a month has no bill until it has both its recycling cost and its factor" {
  var db = state_after([])
  expect complete_bill(db, january) is not none
  db.terms.put(
    january,
    each(Terms { recycling_cost: none, factor: 0.75 }, Terms { recycling_cost: 0, factor: none }),
  )
  expect complete_bill(db, january) is none
}
