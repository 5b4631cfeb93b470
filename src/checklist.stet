// What a month still needs before it can close, and who has closed or reopened it.
import time { YearMonth }
import server/backend { Now, User }
import ../share/months { day_name, month_after, month_before, month_name }
import ../share/report { Report }
import ./access { OwnLab }
import ./account { Signature }
import ./calendar
import ./closing
import ./corrections { Reopened }
import ./fills { FillDetails }
import ./readings
import ./reports
import ./run_outs
import ./state { State }

pub data Step { key title: Text, detail: Text, is_done: Bool }

pub data Checklist {
  steps: List<Step>,
  obstacle: Text?,
  warnings: List<Text>,
  closed: Signature?,
  reopenings: List<Reopened>,
  may_close: Bool,
  may_reopen: Bool,
}

export query read(user: User, db: State, now: Now, month: YearMonth) -> Checklist {
  access.check_shares_bill(db, user)
  calendar.check_in_books(db, now, month)
  is_latest_closed = db.is_closed(month) and not db.is_closed(month_after(month))
  Checklist {
    steps: [order_step(db, month), readings_step(db, month), terms_step(db, month)],
    obstacle: closing.obstacle(db, month),
    warnings: warnings(db, reports.report_for(db, now, month)) + from_logbooks(db, user, month),
    closed: db.closings.get(month).map(saved => account.signature(db, saved.closed)),
    reopenings: corrections.of_month(db, month),
    may_close: access.runs_facility(user) and not db.is_closed(month),
    may_reopen: access.runs_facility(user) and is_latest_closed,
  }
}

fn order_step(db: State, month: YearMonth) -> Step {
  is_done = db.follows_closed_months(month)
  detail: Text = if is_done {
    "None is open."
  } else {
    "{month_name(month_before(month))} is still open."
  }

  Step { title: "Earlier months", detail, is_done }
}

fn readings_step(db: State, month: YearMonth) -> Step {
  unread = db.unread_meters(month)
  late_labs = db.labs_by_name().filter(((id, _)) => unread.any(((lab_id, _)) => lab_id == id))
  names = late_labs.map(((_, lab)) => copy lab.name).join(", ")
  detail: Text = if unread.is_empty() { "All are in." } else { "Waiting for {names}." }
  Step { title: "Meter readings", detail, is_done: unread.is_empty() }
}

fn terms_step(db: State, month: YearMonth) -> Step {
  is_done = db.has_terms(month)
  Step {
    title: "Recycling cost and factor",
    detail: if is_done { "Both are in." } else { "Not yet entered." },
    is_done,
  }
}

// These don't stop a month from closing, but each is often a sign of a mistake.
fn warnings(db: State, month: Report) -> List<Text> {
  var found = List<Text>()
  if month.stage is :running {
    found.push("The month isn't over, and labs can't add to it once it's closed.")
  }

  lost = month.lost() else 0
  if lost > 0 and month.bought == 0 {
    found.push("Helium was lost, but no purchases have been entered.")
  }

  if lost > 0 and month.bought > lost * 2 {
    found.push(
      "Only {lost} L was lost, and the labs that lost it pay for all {month.bought} L bought."
    )
  }

  for row in month.rows {
    recovery = row.recovery else continue
    if recovery.used() > 0 and db.meters_in_use(row.lab_id, month.month).is_empty() {
      verb = if row.has_carry() { "used" } else { "took" }
      found.push(
        "{row.lab_name} {verb} {recovery.used()} L and had no meter in use, so all of it counts as lost."
      )
    }

    if recovery.excess() > 0 {
      found.push(
        "{row.lab_name} returned {recovery.excess()} L more than {row.credit_limit()}. The extra earns no credit."
      )
    }
  }

  found
}

// The day of a reading and a mark are parts of a lab's logbook, so other labs aren't told.
fn from_logbooks(db: State, user: User, month: YearMonth) -> List<Text> {
  var found = List<Text>()
  for lab_id in access.openable_lab_ids(db, user) {
    lab = access.lab(db, user, lab_id)
    if db.meters_of(lab.id).any(((key, _)) => readings.is_early(db, lab, key.1, month)) {
      found.push("{lab.saved.name} read a meter well before the month's end.")
    }

    found.append(marks(db, lab, month))
  }

  found
}

// A mark moves a loss into its month, which can shift costs to the other labs in later ones.
fn marks(db: State, lab: OwnLab, month: YearMonth) -> List<Text> {
  run_outs.lasting(db, lab, month).filter(fill => fill.ran_out_this_month()).map(fill => {
    FillDetails { date, liters, .. } = fill.details
    last = month.plus_months(fill.months_left) else panic("the books don't reach the year 9999")
    "{lab.saved.name} has a fill marked as run out: the {liters} L of {day_name(date)}, which was due to last through {month_name(last)}."
  })
}
