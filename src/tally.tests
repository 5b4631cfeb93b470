// Compares the bills of several labs and months with sums that are worked out plainly here.
import server/private_rows { Private }
import ../share/units { CubicMeters, GasPerLiter, Money }
import ./dials { Meter, Reading }
import ./helpers { february, january, march }
import ./state { Fill, Lab, Purchase, Stamp, Terms }

type Slot = Int where 0 <= it <= 2
type Amount = Int where 1 <= it <= 900
type Kind = fill | gas | purchase | install | retire | scrap
data Event { kind: Kind, lab: Slot, meter: Slot, month: Slot, amount: Amount }

const entered = Stamp { user_id: "ann", at: Moment.epoch() }

// By name, the labs go 2, 0, 1, which isn't the order of their ids or of their bytes.
const lab_names: [Str] = ["mri", "NMR", "EPR"]
const labs_by_name = [2, 0, 1]

// Three labs have up to three meters each. The months' factors are 0.7, 0.8 and 0.9, and a liter
// costs 30.
fn state_after(events: [Event]) -> State {
  var db = State {}
  quarter = january.through(march)
  for at, month in quarter {
    db.terms.put(month, Terms {
      recycling_cost: Money(at),
      factor: GasPerLiter.units(7_000 + 1_000 * at),
    })
  }

  for lab in 0..3 {
    db.labs.put("{lab}", Lab { name: lab_names[lab], account_code: "K{lab}", manager_ids: [] })
    for meter in 0..3 { add_meter(edit db, events, lab, meter) }
  }

  for id, event in events {
    (month, liters) = (quarter[event.month], Liters(event.amount))
    if event.kind is :fill {
      fill = Fill { date: month.first_day(), liters, note: "", entered }
      db.fills.put(("{event.lab}", month, "{id}"), Private("{event.lab}", fill))
    } else if event.kind is :purchase {
      db.purchases.put((month, "{id}"), Purchase {
        supplier: "Boreal",
        liters,
        cost: Money(30 * event.amount),
      })
    }
  }

  db
}

// A meter may be installed late or retired early. Scrapping one scraps the lab's later ones too.
fn is_in_use(events: [Event], lab: Int, meter: Int, month: Int) -> Bool {
  not events.any(
    e => e.lab == lab and match e.kind {
      :install => e.meter == meter and month < e.month
      :retire => e.meter == meter and month > e.month
      :scrap => e.meter <= meter
      else => false
    }
  )
}

fn is_metered(events: [Event], event: Event) -> Bool {
  event.kind is :gas and is_in_use(events, event.lab, event.meter, event.month)
}

fn add_meter(edit db: State, events: [Event], lab: Int, meter: Int) {
  quarter = january.through(march)
  in_use = [0, 1, 2].filter(at => is_in_use(events, lab, meter, at))
  (some(first), some(last)) = (in_use.first(), in_use.last()) else return
  start = 50 + 100 * lab + 10 * meter
  last_month = if last == 2 { none } else { some(quarter[last]) }
  db.meters.put(("{lab}", "{meter}"), Meter("Hall", CubicMeters(start), quarter[first], last_month))
  flows = events.filter(e => is_metered(events, e) and e.lab == lab and e.meter == meter)
  for at in in_use {
    dial = CubicMeters(start + flows.filter(e => e.month <= at).sum(e => e.amount))
    db.readings.put(("{lab}", "{meter}", quarter[at]), Reading(dial, entered))
  }
}

fn total(events: [Event], kind: Kind) -> Int {
  events.filter(e => e.kind == kind).sum(e => e.amount)
}

// A share is rounded up if fewer shares are ahead of it than there are cents left over.
pub fn share_of(amount: Money, weights: [Int], at: Int) -> Money {
  if amount == 0 { return 0 }
  (cents, whole) = (amount.units, weights.sum())
  left_over = cents - weights.sum(weight => cents * weight / whole)
  cuts = weights.map(weight => cents * weight % whole)
  ahead = cuts[..at].count(cut => cut >= cuts[at]) + cuts[at..].count(cut => cut > cuts[at])
  Money.units(cents * weights[at] / whole + if ahead < left_over { 1 } else { 0 })
}

fn expect_right_bills(events: [Event]) {
  db = state_after(events)
  for at, month in january.through(march) {
    in_month = events.filter(e => e.month == at and (e.kind is not :gas or is_metered(events, e)))
    (bought_liters, found) = (total(in_month, :purchase), complete_bill(db, month))
    expect (found is none) == (total(in_month, :fill) == 0 and bought_liters + at > 0)
    billed = found else continue
    expect billed.bought == Liters(bought_liters)
    expect billed.costs == Charge { helium: Money(30 * bought_liters), recycling: Money(at) }

    labs = labs_by_name.filter(lab => {
      in_month.any(e => e.kind is :fill and e.lab == lab)
        or [0, 1, 2].any(meter => is_in_use(events, lab, meter, at))
    })

    expect billed.lines.map(line => "{line.lab_id} {line.lab_name} {line.account_code}")
      == labs.map(lab => "{lab} {lab_names[lab]} K{lab}")

    var used = List<Int>(), lost = List<Int>()
    for i, line in billed.lines {
      own = in_month.filter(e => e.lab == labs[i])
      (taken, gas) = (Liters(total(own, :fill)), total(own, :gas))
      expect line.recovery.taken == taken and line.recovery.gas == CubicMeters(gas)
      returned = Liters.from_ratio(10 * gas, 7 + at, :half_up) else panic("that fits")
      expect line.recovery.credited == min(taken, returned)
      used.push(taken.units)
      lost.push(max(taken.units - returned.units, 0))
    }

    for i, line in billed.lines {
      expect line.charge == Charge {
        helium: share_of(billed.costs.helium, if lost.sum() > 0 { lost } else { used }, i),
        recycling: share_of(billed.costs.recycling, used, i),
      }
    }
  }
}

test "each line of a bill has its own lab's and month's entries, and its own charge" (
  events: List<Event>,
) {
  expect_right_bills(events)
}

test "a meter that's replaced between months counts each one's gas in its own month" {
  old_one = Event { kind: :retire, lab: 0, meter: 0, month: 0, amount: 1 }
  new_one = Event { kind: :install, lab: 0, meter: 1, month: 1, amount: 1 }
  events = [
    old_one,
    new_one,
    Event { ..old_one, kind: :gas, amount: 70 },
    Event { ..new_one, kind: :gas, amount: 40 },
    Event { ..old_one, kind: :fill, amount: 200 },
    Event { ..new_one, kind: :fill, amount: 200 },
  ]

  expect_right_bills(events)
  db = state_after(events)
  credits = [january, february].map(month => complete_bill(db, month)?.lines[1].recovery.credited)
  expect credits == [some(Liters(100)), some(Liters(50))]
}

test "of labs that tie, the first by name pays the leftover cent" {
  fills = [0, 1, 2].map(lab => Event { kind: :fill, lab, meter: 0, month: 1, amount: 10 })
  billed = complete_bill(state_after(fills), february) else panic("it's complete")
  expect billed.lines.map(line => "{line.lab_name} {line.charge.recycling}")
    == ["EPR 0.34", "mri 0.33", "NMR 0.33"]
}

test "a month has no bill until it has both its recycling cost and its factor" {
  var db = state_after([])
  expect complete_bill(db, january) is not none
  db.terms.put(
    january,
    each(Terms { recycling_cost: none, factor: 0.75 }, Terms { recycling_cost: 0, factor: none }),
  )
  expect complete_bill(db, january) is none
}
