// What a month still needs before it can close, its warnings, and who has closed or reopened it.
import time { YearMonth }
import server/backend { Now, User }
import ../share/months { month_after, month_before, month_name }
import ./access
import ./account { Signature }
import ./calendar
import ./closing
import ./corrections { Reopened }
import ./reports
import ./state { State }
import ./warnings

pub data Step { key title: Text, detail: Text, is_done: Bool }

pub data Checklist {
  steps: List<Step>,
  obstacle: Text?,
  warnings: List<Text>,
  closed: Signature?,
  reopenings: List<Reopened>,
  may_close: Bool,
  may_reopen: Bool,
}

export query read(user: User, db: State, now: Now, month: YearMonth) -> Checklist {
  access.check_shares_bill(db, user)
  calendar.check_in_books(db, now, month)
  is_latest_closed = db.is_closed(month) and not db.is_closed(month_after(month))
  Checklist {
    steps: [order_step(db, month), readings_step(db, month), terms_step(db, month)],
    obstacle: closing.obstacle(db, month),
    warnings: warnings.about(db, user, reports.report_for(db, now, month)),
    closed: db.closings.get(month).map(saved => account.signature(db, saved.closed)),
    reopenings: corrections.of_month(db, month),
    may_close: access.runs_facility(user) and not db.is_closed(month),
    may_reopen: access.runs_facility(user) and is_latest_closed,
  }
}

fn order_step(db: State, month: YearMonth) -> Step {
  is_done = db.follows_closed_months(month)
  detail: Text = if is_done {
    "None is open."
  } else {
    "{month_name(month_before(month))} is still open."
  }

  Step { title: "Earlier months", detail, is_done }
}

fn readings_step(db: State, month: YearMonth) -> Step {
  unread = db.unread_meters(month)
  late_labs = db.labs_by_name().filter(((id, _)) => unread.any(((lab_id, _)) => lab_id == id))
  names = late_labs.map(((_, lab)) => copy lab.name).join(", ")
  detail: Text = if unread.is_empty() { "All are in." } else { "Waiting for {names}." }
  Step { title: "Meter readings", detail, is_done: unread.is_empty() }
}

fn terms_step(db: State, month: YearMonth) -> Step {
  is_done = db.has_terms(month)
  Step {
    title: "Recycling cost and factor",
    detail: if is_done { "Both are in." } else { "Not yet entered." },
    is_done,
  }
}
