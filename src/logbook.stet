// One lab's entries for one month.
import time { Date, YearMonth }
import server/backend { Now, User }
import ./access
import ./calendar
import ./state { State }

pub data Logbook {
  lab_id: Text,
  lab_name: Text,
  month: YearMonth,
  months: List<YearMonth>,
  today: Date,
  may_set_up_meters: Bool,
}

// With no month, this gives the present one.
export query read(user: User, db: State, now: Now, lab_id: Text, wanted: YearMonth?) -> Logbook {
  lab = access.lab(db, user, lab_id)
  month = wanted else calendar.present_month(db, now)
  calendar.check_in_books(db, now, month)
  Logbook {
    lab_id,
    lab_name: lab.saved.name,
    month,
    months: calendar.all_months(db, now),
    today: calendar.today(db, now),
    may_set_up_meters: access.runs_facility(user),
  }
}
