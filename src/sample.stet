// A made-up year at a protein research institute, for trying the app on an empty server.
import calls
import random
import time { YearMonth }
import server/backend { Staff, Tx }
import ../share/months { month_after, month_before }
import ../share/units { CubicMeters, Liters, Money }
import ./access
import ./calendar
import ./closing
import ./fills { FillDetails }
import ./invariants
import ./lab_names
import ./labs { LabDetails }
import ./ledger
import ./meters { MeterDetails }
import ./readings
import ./state { Books, Dial, FillKey, Purchase, Stamp, State, Terms }

// Each lab's recovery drifts over the year, from `from_percent` to `to_percent`.
table SampleLab | title: Str | instrument: Str | room: Str | fill_liters: Int | from_percent: Int
    | to_percent: Int {
  solution | "Solution NMR"      | "950 MHz magnet"    | "NMR hall"    | 190 | 89 | 94
  solid    | "Solid-State NMR"   | "800 MHz wide bore" | "Room B-014"  | 140 | 72 | 87
  mass     | "Mass Spectrometry" | "15 T FT-ICR"       | "Room 1-220"  | 85  | 83 | 68
  epr      | "EPR Spectroscopy"  | "Q-band cryostat"   | "Room 2-105"  | 60  | 38 | 78
  xray     | "Crystallography"   | "Helium cryostream" | "X-ray hutch" | 30  | 55 | 48
}

// Last month is left open, with one reading missing, so that there's something to do.
export mutation load(staff: Staff, edit db: State, edit tx: Tx) {
  if db.books is not none or db.labs.size() > 0 or db.closings.size() > 0 {
    fail calls.invalid("The sample can only be loaded before anything else has been set up.")
  }

  spec was_valid = invariants.hold(db)
  last = month_before(time.date(tx.now).year_month())
  first = last.plus_months(-11) else panic("it isn't the year 0")
  db.books = Books { first_month: first, currency: "EUR", time_zone: "UTC" }
  for lab in SampleLab.all {
    invariant if was_valid { invariants.hold(db) }
    invariant lab_names.all_differ(db, :counting_invisibles)
    invariant lab_names.all_differ(db, :ignoring_invisibles)
    invariant adds_one_month_fills(old db, db)

    lab_id = tx.new_id()
    labs.save(edit db, lab_id, LabDetails {
      name: lab.title,
      account_code: "CC-{4110 + 10 * Int(lab)}",
    })

    add_logbook(edit db, edit tx, staff, lab_id, lab, first.through(last))
  }

  for month in first.through(last) {
    invariant if was_valid { invariants.hold(db) }

    add_costs(edit db, edit tx, month)
  }

  for month in first.through(month_before(last)) {
    invariant every closed: YearMonth {
      if db.closings.row(closed) is not none {
        db.books?.first_month == closed
          or (closed.plus_months(-1) is some(earlier) and db.closings.row(earlier) is not none)
      }
    }

    invariant every closed: YearMonth {
      every key: (Text, Text) {
        if db.closings.row(closed) is not none and db.meters.row(key)?.is_in_use(closed) == true {
          db.readings.row((key.0, key.1, closed)) is not none
        }
      }
    }

    invariant every closed: YearMonth {
      if db.closings.row(closed) is some(saved) {
        first <= closed
          and ledger.of(db).gives(closed, saved.bill)
          and ledger.of(db).follows(ledger.closing_before(db, closed), saved.bill)
      }
    }

    closing.fix_bill(edit db, month, stamp_at_end(month, staff.id))
  }
}

// The entries go through the same checks as those that people make.
fn add_logbook(
  edit db: State,
  edit tx: Tx,
  staff: Staff,
  lab_id: Str,
  lab: SampleLab,
  year: [YearMonth],
) {
  claim if succeeds and invariants.hold(old db) { invariants.hold(db) }
  claim identical(db.labs, old db.labs)
  claim if succeeds { adds_one_month_fills(old db, db) }

  meter_id = tx.new_id()
  var dice = random.new(lab.fill_liters)
  var dial: Dial = CubicMeters(1_000 + dice.below(9_000))
  own = access.lab_for_staff(db, staff, lab_id)
  meters.save(edit db, tx.now, own, meter_id, MeterDetails {
    name: lab.room,
    start: dial,
    first_month: year[0],
  })

  for index, month in year {
    invariant if invariants.hold(old db) { invariants.hold(db) }
    invariant adds_one_month_fills(old db, db)

    entered = stamp_at_end(month, tx.user_id)
    var taken = 0
    for day in [3 + dice.below(7), 17 + dice.below(7)] {
      invariant if invariants.hold(old db) { invariants.hold(db) }
      invariant adds_one_month_fills(old db, db)

      liters = lab.fill_liters * (88 + dice.below(25)) / 100
      fill = FillDetails {
        date: month.first_day().with_day(day),
        liters: Liters(liters),
        note: lab.instrument,
      }

      fills.save(edit db, own, tx.new_id(), fill, entered)
      taken += liters
    }

    if lab is :epr and month == year.last() { continue }
    drift = (lab.to_percent - lab.from_percent) * index / (year.size - 1)
    percent = lab.from_percent + drift + dice.below(7) - 3
    dial += CubicMeters.units(taken * percent * 757 / 1_000)
    readings.save(edit db, own, meter_id, month, dial, entered)
  }
}

// So none is over its lab's limit.
spec fn adds_one_month_fills(before: State, after: State) -> Bool {
  every key: FillKey {
    if after.fills.row(key) is some(stored) {
      ledger.months_in(stored) == 1 or identical(before.fills.row(key), some(stored))
    }
  }
}

fn add_costs(edit db: State, edit tx: Tx, month: YearMonth) {
  calendar.check_open(db, tx.now, month)
  var dice = random.new(month.month)
  liters = 200 + 50 * dice.below(2)
  cost = Money.units(liters * (3_600 + dice.below(500)))
  db.purchases.insert((month, tx.new_id()), Purchase {
    supplier: "Boreal Gases",
    liters: Liters(liters),
    cost,
  })

  db.terms.put(month, Terms { recycling_cost: Money(2_100 + dice.below(500)), factor: 0.757 })
}

fn stamp_at_end(month: YearMonth, user_id: Str) -> Stamp {
  Stamp { user_id, at: month_after(month).first_day().start_of_day() }
}
