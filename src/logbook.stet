// One lab's entries for one month.
import time { Date, YearMonth }
import server/backend { Now, User }
import ./access { OwnLab }
import ./account { Signature }
import ./calendar
import ./fills { ListedFill }
import ./readings { ReadingEntry }
import ./run_outs { LastingFill }
import ./state { Dial, FillMonths, State }

// One meter in one month. `start` is none until the month before has been read.
pub data MeterMonth {
  key id: Text,
  name: Text,
  start: Dial?,
  entry: ReadingEntry,
  entered: Signature?,
  is_early: Bool,
}

pub data Logbook {
  lab_id: Text,
  lab_name: Text,
  month: YearMonth,
  months: List<YearMonth>,
  today: Date,
  is_open: Bool,
  overdue: YearMonth?,
  fills: List<ListedFill>,
  lasting: List<LastingFill>,
  fill_limit: FillMonths,
  meters: List<MeterMonth>,
  may_set_up_meters: Bool,
}

// With no month, this gives the present one.
export query read(user: User, db: State, now: Now, lab_id: Text, wanted: YearMonth?) -> Logbook {
  lab = access.lab(db, user, lab_id)
  month = wanted else calendar.present_month(db, now)
  calendar.check_in_books(db, now, month)
  Logbook {
    lab_id,
    lab_name: lab.saved.name,
    month,
    months: calendar.all_months(db, now),
    today: calendar.today(db, now),
    is_open: not db.is_closed(month),
    overdue: overdue_month(db, lab, now),
    fills: fills.list(db, lab, month),
    lasting: run_outs.lasting(db, lab, month),
    fill_limit: lab.saved.fill_limit,
    meters: meter_months(db, lab, month),
    may_set_up_meters: access.runs_facility(user),
  }
}

fn meter_months(db: State, lab: OwnLab, month: YearMonth) -> List<MeterMonth> {
  db.meters_in_use(lab.id, month).map((((_, id), meter)) => {
    MeterMonth {
      id,
      name: meter.name,
      start: lab.dial_at_start(db, id, month),
      entry: ReadingEntry { dial: lab.dial_at_end(db, id, month) },
      entered: lab.reading_stamp(db, id, month).map(stamp => account.signature(db, stamp)),
      is_early: readings.is_early(db, lab, id, month),
    }
  })
}

// The first month that has ended without all of its readings.
pub fn overdue_month(db: State, lab: OwnLab, now: Moment) -> YearMonth? {
  present = calendar.present_month(db, now)
  calendar.all_months(db, now).first_where(month => {
    month < present and meter_months(db, lab, month).any(meter => meter.entered is none)
  })
}
