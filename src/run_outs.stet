// Marking a fill as having run out before it was due to, as when a magnet quenches.
import calls { Seen }
import time { YearMonth }
import server/backend { Now, Tx, User }
import server/private_rows { Private }
import ../share/months { month_name }
import ./access { OwnLab }
import ./calendar
import ./fills { LastingFill }
import ./invariants
import ./ledger
import ./state { FillKey, RunOut, Stamp, State }

// This replaces a mark in a later month.
export mutation mark(
  user: User,
  edit db: State,
  edit tx: Tx,
  lab_id: Text,
  month: YearMonth,
  seen: Seen<LastingFill>,
) {
  spec key = (lab_id, seen.value.details.date.year_month(), seen.value.id)
  claim if succeeds {
    ledger.of(db).ran_out_in(key) == month and changes_just_mark(old db, db, key)
  }

  claim if succeeds and ledger.of(old db).ran_out_in(key) is some(was) { month < was }

  lab = access.lab(db, user, lab_id)
  LastingFill { id, details, marked_by, .. } = still_listed(db, tx.now, lab, month, seen)
  if marked_by is not none {
    fail calls.invalid("That fill is already marked as run out.")
  }

  marked = Stamp { user_id: user.id, at: tx.now }
  save(edit db, lab, details.date.year_month(), id, RunOut { month, marked })
}

export mutation undo(
  user: User,
  edit db: State,
  now: Now,
  lab_id: Text,
  month: YearMonth,
  seen: Seen<LastingFill>,
) {
  spec key = (lab_id, seen.value.details.date.year_month(), seen.value.id)
  claim if succeeds {
    ledger.of(old db).ran_out_in(key) == month and db.run_outs.row(key) is none
  }

  claim if succeeds { changes_just_mark(old db, db, key) }

  lab = access.lab(db, user, lab_id)
  LastingFill { id, details, marked_by, .. } = still_listed(db, now, lab, month, seen)
  if marked_by is none {
    fail calls.invalid("That fill didn't run out in {month_name(month)}.")
  }

  remove(edit db, lab, details.date.year_month(), id)
}

spec fn changes_just_mark(before: State, after: State, key: FillKey) -> Bool {
  identical(after, State { ..before, run_outs: after.run_outs })
    and after.run_outs.differs_only_at(before.run_outs, key)
}

// Any mark that it replaces is in an open month.
spec fn puts_mark(before: State, after: State, key: FillKey, month: YearMonth) -> Bool {
  changes_just_mark(before, after, key)
    and ledger.of(after).ran_out_in(key) == month
    and if ledger.of(before).ran_out_in(key) is some(was) { not before.is_closed(was) }
}

// Refuses a press unless the month is open, and its logbook still shows the fill as it was seen.
fn still_listed(
  db: State,
  now: Moment,
  lab: OwnLab,
  month: YearMonth,
  seen: Seen<LastingFill>,
) -> LastingFill {
  calendar.check_open(db, now, month)
  LastingFill { id, details, .. } = seen.value
  listed = fills.as_lasting(db, lab, details.date.year_month(), id, month)
    else fail calls.not_found("This lab has no such fill that lasts beyond {month_name(month)}.")
  seen.check_unchanged(listed)
  listed
}

// Gives an edited fill its mark back. Here and below, `filled` is the fill's own month.
pub fn keep_if_it_fits(edit db: State, lab: OwnLab, filled: YearMonth, id: Str, run_out: RunOut) {
  spec key = (lab.id, filled, id)
  spec fits = (old db).fills.row(key) is some(stored)
    and ledger.would_last_beyond(filled, ledger.months_in(stored), run_out.month)
  claim if succeeds and invariants.hold(old db) and fits {
    ledger.of(db).ran_out_in(key) == run_out.month
  }

  claim if succeeds and invariants.hold(old db) and not fits { identical(db, old db) }
  claim if succeeds {
    identical(db, old db) or puts_mark(old db, db, key, run_out.month)
  }

  fill = lab.fill(db, filled, id) else panic("it was just saved")
  if fill.lasts_beyond(run_out.month) { save(edit db, lab, filled, id, run_out) }
}

fn save(edit db: State, lab: OwnLab, filled: YearMonth, id: Str, run_out: RunOut) {
  claim if succeeds { puts_mark(old db, db, (lab.id, filled, id), run_out.month) }

  remove(edit db, lab, filled, id)
  db.run_outs.insert((lab.id, filled, id), Private(lab.id, run_out))
}

pub fn remove(edit db: State, lab: OwnLab, filled: YearMonth, id: Str) {
  spec key = (lab.id, filled, id)
  claim changes_just_mark(old db, db, key)
  claim identical(db, old db)
    or (db.run_outs.row(key) is none
      and ledger.of(old db).ran_out_in(key) is some(was)
      and not db.is_closed(was))
  claim if succeeds and lab.run_out(old db, filled, id) is some(was) {
    db.run_outs.row(key) is none and not db.is_closed(was.month)
  }

  RunOut { month, .. } = lab.run_out(db, filled, id) else return

  // A caller's own month is open, and so are all later ones, but the proofs don't know that.
  if db.is_closed(month) { fail calendar.closed_refusal(month) }
  db.run_outs.remove((lab.id, filled, id))
}
