// What day it is at the institute, and which months the books have.
import calls
import time { Date, YearMonth }
import tzdata
import ../share/months { month_name }
import ./state { Books, State }

pub fn started_books(db: State) -> Books {
  db.books else fail calls.not_found("The facility manager hasn't started the books yet.")
}

// This is none if there's no such time zone.
pub fn date_in(time_zone: Str, now: Moment) -> Date? { tzdata.load(time_zone)?.to_local(now).date }

pub fn today(db: State, now: Moment) -> Date {
  date_in(started_books(db).time_zone, now) else panic("the zone was tested when it was saved")
}

pub fn present_month(db: State, now: Moment) -> YearMonth {
  (first, present) = (started_books(db).first_month, today(db, now).year_month())

  // A change of time zone can put today before the first month, for a few hours.
  if present < first { first } else { present }
}

pub fn all_months(db: State, now: Moment) -> List<YearMonth> {
  started_books(db).first_month.through(present_month(db, now))
}

pub fn check_in_books(db: State, now: Moment, month: YearMonth) {
  first = started_books(db).first_month
  if month < first {
    fail calls.not_found("The books begin in {month_name(first)}.")
  }

  if month > present_month(db, now) {
    fail calls.not_found("{month_name(month)} hasn't begun yet.")
  }
}

pub fn check_open(db: State, now: Moment, month: YearMonth) {
  check_in_books(db, now, month)
  if db.is_closed(month) { fail closed_refusal(month) }
}

pub fn closed_refusal(month: YearMonth) -> calls.CallError {
  calls.invalid("{month_name(month)} is closed. A facility manager would have to reopen it first.")
}
