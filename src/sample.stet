// A made-up year at a protein research institute, for trying the app on an empty server.
import calls
import random
import time { YearMonth }
import server/backend { Staff, Tx }
import server/private_rows { Private }
import ../share/months { month_after, month_before }
import ../share/units { CubicMeters, Liters, Money }
import ./closing
import ./dials { Meter, Reading }
import ./ledger
import ./state { Books, Dial, Fill, Lab, Purchase, Stamp, State, Terms }

// Each lab's recovery drifts over the year, from `from_percent` to `to_percent`.
table SampleLab | title: Str | instrument: Str | room: Str | fill_liters: Int | from_percent: Int
    | to_percent: Int {
  solution | "Solution NMR"      | "950 MHz magnet"    | "NMR hall"    | 190 | 89 | 94
  solid    | "Solid-State NMR"   | "800 MHz wide bore" | "Room B-014"  | 140 | 72 | 87
  mass     | "Mass Spectrometry" | "15 T FT-ICR"       | "Room 1-220"  | 85  | 83 | 68
  epr      | "EPR Spectroscopy"  | "Q-band cryostat"   | "Room 2-105"  | 60  | 38 | 78
  xray     | "Crystallography"   | "Helium cryostream" | "X-ray hutch" | 30  | 55 | 48
}

// Last month is left open, with one reading missing, so that there's something to do.
export mutation load(staff: Staff, edit db: State, edit tx: Tx) {
  if db.books is not none or db.labs.size() > 0 or db.closings.size() > 0 {
    fail calls.invalid("The sample can only be loaded before anything else has been set up.")
  }

  last = month_before(time.date(tx.now).year_month())
  first = last.plus_months(-11) else panic("it isn't the year 0")
  db.books = Books { first_month: first, currency: "EUR", time_zone: "UTC" }
  for lab in SampleLab.all { add_lab(edit db, edit tx, lab, first.through(last)) }
  for month in first.through(last) { add_costs(edit db, edit tx, month) }
  for month in first.through(month_before(last)) {
    invariant every closed: YearMonth {
      if db.is_closed(closed) {
        db.follows_closed_months(closed) and db.unread_meters(closed).is_empty()
      }
    }

    invariant every closed: YearMonth {
      if db.closings.row(closed) is some(saved) { ledger.of(db).gives(closed, saved.bill) }
    }

    closing.fix_bill(edit db, month, stamp_at_end(month, staff.id))
  }
}

fn add_lab(edit db: State, edit tx: Tx, lab: SampleLab, year: [YearMonth]) {
  (lab_id, meter_id) = (tx.new_id(), tx.new_id())
  var dice = random.new(lab.fill_liters)
  var dial: Dial = CubicMeters(1_000 + dice.below(9_000))
  db.labs.insert(lab_id, Lab {
    name: lab.title,
    account_code: "CC-{4110 + 10 * Int(lab)}",
    manager_ids: [],
  })

  db.meters.insert((lab_id, meter_id), Meter(lab.room, dial, year[0], last_month: none))

  for index, month in year {
    entered = stamp_at_end(month, tx.user_id)
    var taken = 0
    for day in [3 + dice.below(7), 17 + dice.below(7)] {
      liters = lab.fill_liters * (88 + dice.below(25)) / 100
      fill = Fill {
        date: month.first_day().with_day(day),
        liters: Liters(liters),
        note: lab.instrument,
        entered,
      }

      db.fills.insert((lab_id, month, tx.new_id()), Private(lab_id, fill))
      taken += liters
    }

    if lab is :epr and month == year.last() { continue }
    drift = (lab.to_percent - lab.from_percent) * index / (year.size - 1)
    percent = lab.from_percent + drift + dice.below(7) - 3
    dial += CubicMeters.units(taken * percent * 757 / 1_000)
    db.readings.insert((lab_id, meter_id, month), Reading(dial, entered))
  }
}

fn add_costs(edit db: State, edit tx: Tx, month: YearMonth) {
  var dice = random.new(month.month)
  liters = 200 + 50 * dice.below(2)
  cost = Money.units(liters * (3_600 + dice.below(500)))
  db.purchases.insert((month, tx.new_id()), Purchase {
    supplier: "Boreal Gases",
    liters: Liters(liters),
    cost,
  })

  db.terms.put(month, Terms { recycling_cost: Money(2_100 + dice.below(500)), factor: 0.757 })
}

fn stamp_at_end(month: YearMonth, user_id: Str) -> Stamp {
  Stamp { user_id, at: month_after(month).first_day().start_of_day() }
}
