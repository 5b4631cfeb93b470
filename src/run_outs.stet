// Marking a fill as having run out before it was due to, as when a magnet quenches.
import calls { Seen }
import time { YearMonth }
import server/backend { Now, Tx, User }
import server/private_rows { Private }
import ../share/months { month_name }
import ./access { OwnLab }
import ./calendar
import ./fills { LastingFill }
import ./state { RunOut, Stamp, State }

// This replaces a mark in a later month.
export mutation mark(
  user: User,
  edit db: State,
  edit tx: Tx,
  lab_id: Text,
  month: YearMonth,
  seen: Seen<LastingFill>,
) {
  lab = access.lab(db, user, lab_id)
  LastingFill { id, details, marked_by, .. } = still_listed(db, tx.now, lab, month, seen)
  if marked_by is not none {
    fail calls.invalid("That fill is already marked as run out.")
  }

  marked = Stamp { user_id: user.id, at: tx.now }
  save(edit db, lab, details.date.year_month(), id, RunOut { month, marked })
}

export mutation undo(
  user: User,
  edit db: State,
  now: Now,
  lab_id: Text,
  month: YearMonth,
  seen: Seen<LastingFill>,
) {
  lab = access.lab(db, user, lab_id)
  LastingFill { id, details, marked_by, .. } = still_listed(db, now, lab, month, seen)
  if marked_by is none {
    fail calls.invalid("That fill didn't run out in {month_name(month)}.")
  }

  remove(edit db, lab, details.date.year_month(), id)
}

// Refuses a press unless the month is open, and its logbook still shows the fill as it was seen.
fn still_listed(
  db: State,
  now: Moment,
  lab: OwnLab,
  month: YearMonth,
  seen: Seen<LastingFill>,
) -> LastingFill {
  calendar.check_open(db, now, month)
  LastingFill { id, details, .. } = seen.value
  listed = fills.as_lasting(db, lab, details.date.year_month(), id, month)
    else fail calls.not_found("This lab has no such fill that lasts beyond {month_name(month)}.")
  seen.check_unchanged(listed)
  listed
}

// Gives an edited fill its mark back. Here and below, `filled` is the fill's own month.
pub fn keep_if_it_fits(edit db: State, lab: OwnLab, filled: YearMonth, id: Str, run_out: RunOut) {
  fill = lab.fill(db, filled, id) else panic("it was just saved")
  if fill.lasts_beyond(run_out.month) { save(edit db, lab, filled, id, run_out) }
}

fn save(edit db: State, lab: OwnLab, filled: YearMonth, id: Str, run_out: RunOut) {
  remove(edit db, lab, filled, id)
  db.run_outs.insert((lab.id, filled, id), Private(lab.id, run_out))
}

pub fn remove(edit db: State, lab: OwnLab, filled: YearMonth, id: Str) {
  RunOut { month, .. } = lab.run_out(db, filled, id) else return
  if db.is_closed(month) { fail calendar.closed_refusal(month) }
  db.run_outs.remove((lab.id, filled, id))
}
