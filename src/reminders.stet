// What someone has to do next. Readings are entered in order and months close in order, so each
// reminder is for the earliest month, however long ago that was.
import time { YearMonth }
import server/backend { Now, User }
import ./access { OwnLab }
import ./calendar
import ./closing
import ./logbook
import ./state { State }

pub data OwedReading { key lab_id: Text, lab_name: Text, month: YearMonth }
pub data DueMonth { month: YearMonth, is_ready: Bool }

pub data ToDo { readings: List<OwedReading> = [], to_close: DueMonth? = none }

export query to_do(user: User, db: State, now: Now) -> ToDo {
  if db.books is none { return ToDo {} }
  own_labs = db.labs_of(user.id)
  ToDo {
    readings: own_labs.filter_map(((id, _)) => owed_by(db, access.lab(db, user, id), now)),
    to_close: if access.runs_facility(user) { next_to_close(db, now) } else { none },
  }
}

fn owed_by(db: State, lab: OwnLab, now: Moment) -> OwedReading? {
  month = try logbook.overdue_month(db, lab, now)
  OwedReading { lab_id: lab.id, lab_name: lab.saved.name, month }
}

// The first month that has ended and is still open.
fn next_to_close(db: State, now: Moment) -> DueMonth? {
  present = calendar.present_month(db, now)
  month = try calendar.all_months(db, now).first_where(it => it < present and not db.is_closed(it))
  DueMonth { month, is_ready: closing.obstacle(db, month) is none }
}
