// What day it is at the institute, and which months the books have.
import calls
import time { Date, YearMonth }
import tzdata
import ./state { Books, State }

pub fn started_books(db: State) -> Books {
  db.books else fail calls.not_found("The facility manager hasn't started the books yet.")
}

// This is none if there's no such time zone.
pub fn date_in(time_zone: Str, now: Moment) -> Date? { tzdata.load(time_zone)?.to_local(now).date }

pub fn today(db: State, now: Moment) -> Date {
  date_in(started_books(db).time_zone, now) else panic("the zone was tested when it was saved")
}

// Every month from the first to the present one.
pub fn months(db: State, now: Moment) -> List<YearMonth> {
  first = started_books(db).first_month

  // A change of time zone can put today before the first month, for a few hours.
  present = today(db, now).year_month()
  if present < first { [first] } else { first.through(present) }
}
