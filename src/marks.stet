// Saves and removes the row that marks a fill as run out. run_outs.stet does that when someone
// presses a button, and fills.stet when the fill is edited or deleted.
//
// In each function here, `filled` is the fill's own month.
import time { YearMonth }
import server/private_rows { Private }
import ./access { OwnLab }
import ./calendar
import ./invariants
import ./ledger
import ./state { FillKey, RunOut, State }

// Gives an edited fill its mark back.
pub fn keep_if_it_fits(edit db: State, lab: OwnLab, filled: YearMonth, id: Str, run_out: RunOut) {
  spec key = (lab.id, filled, id)
  spec fits = (old db).fills.row(key) is some(stored)
    and ledger.would_last_beyond(filled, ledger.months_in(stored), run_out.month)
  claim if succeeds and invariants.hold(old db) and fits {
    ledger.of(db).ran_out_in(key) == run_out.month
  }

  claim if succeeds and invariants.hold(old db) and not fits { identical(db, old db) }
  claim if succeeds {
    identical(db, old db) or puts_mark(old db, db, key, run_out.month)
  }

  fill = lab.fill(db, filled, id) else panic("it was just saved")
  if fill.lasts_beyond(run_out.month) { save(edit db, lab, filled, id, run_out) }
}

pub fn save(edit db: State, lab: OwnLab, filled: YearMonth, id: Str, run_out: RunOut) {
  claim if succeeds { puts_mark(old db, db, (lab.id, filled, id), run_out.month) }

  remove(edit db, lab, filled, id)
  db.run_outs.insert((lab.id, filled, id), Private(lab.id, run_out))
}

pub fn remove(edit db: State, lab: OwnLab, filled: YearMonth, id: Str) {
  spec key = (lab.id, filled, id)
  claim changes_just_mark(old db, db, key)
  claim identical(db, old db)
    or (db.run_outs.row(key) is none
      and ledger.of(old db).ran_out_in(key) is some(was)
      and not db.is_closed(was))
  claim if succeeds and lab.run_out(old db, filled, id) is some(was) {
    db.run_outs.row(key) is none and not db.is_closed(was.month)
  }

  RunOut { month, .. } = lab.run_out(db, filled, id) else return

  // A caller's own month is open, and so are all later ones, but the proofs don't know that.
  if db.is_closed(month) { fail calendar.closed_refusal(month) }
  db.run_outs.remove((lab.id, filled, id))
}

pub spec fn changes_just_mark(before: State, after: State, key: FillKey) -> Bool {
  identical(after, State { ..before, run_outs: after.run_outs })
    and after.run_outs.differs_only_at(before.run_outs, key)
}

// Any mark that it replaces is in an open month.
spec fn puts_mark(before: State, after: State, key: FillKey, month: YearMonth) -> Bool {
  changes_just_mark(before, after, key)
    and ledger.of(after).ran_out_in(key) == month
    and if ledger.of(before).ran_out_in(key) is some(was) { not before.is_closed(was) }
}
