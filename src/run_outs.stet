// The fills that last beyond a month, and marking one as having run out before it was due to, as
// when a magnet quenches.
import calls { Seen }
import fields
import time { YearMonth }
import server/backend { Now, Tx, User }
import ../share/months { month_name, months_back }
import ../share/units { Liters }
import ./access { OwnLab }
import ./account { Signature }
import ./calendar
import ./fills { FillDetails }
import ./ledger
import ./marks { changes_just_mark }
import ./state { RunOut, Stamp, State, spent_age }

// A fill as one month lists it, with its part of the lab's allowance. `ran_out` is the month of its
// mark, which may be a later one. Only the marked month is told who made it.
pub data LastingFill {
  key id: Text,
  details: FillDetails,
  months_left: Int,
  allowance: Liters,
  ran_out: YearMonth?,
  marked_by: Signature?,
}

pub LastingFill is fields.Fields

// The page can't call a server type's methods, so site/src/lab_lasting.stet has this too.
pub fn LastingFill.ran_out_this_month(self) -> Bool { @marked_by is not none }

// The fills that would last beyond this month, and didn't run out before it, by date.
pub fn lasting(db: State, lab: OwnLab, month: YearMonth) -> List<LastingFill> {
  var found = List<LastingFill>()
  for age in 0..spent_age {
    filled = months_back(month, age)
    for ((_, _, id), _) in db.fills_of(lab.id, filled) {
      if as_lasting(db, lab, filled, id, month) is some(fill) { found.push(fill) }
    }
  }

  found.sorted_by(fill => fill.details.date)
}

// This is none unless `month` lists the fill. `filled` is the fill's own month.
fn as_lasting(
  db: State,
  lab: OwnLab,
  filled: YearMonth,
  id: Str,
  month: YearMonth,
) -> LastingFill? {
  claim if result is some(listed) { listed.ran_out_this_month() == (listed.ran_out == month) }

  fill = try lab.fill(db, filled, id)
  if not fill.lasts_beyond(month) { return none }
  age = filled.months_until(month)
  run_out = lab.run_out(db, filled, id)
  still_lasting = LastingFill {
    id,
    details: fills.details_of(fill),
    months_left: fill.months_left(age),
    allowance: fill.allowance(age),
    ran_out: run_out?.month,
    marked_by: none,
  }

  mark = run_out else return still_lasting
  if month < mark.month { return still_lasting }
  if month > mark.month { return none }
  LastingFill { ..still_lasting, allowance: 0, marked_by: account.signature(db, mark.marked) }
}

// This replaces a mark in a later month.
export mutation mark(
  user: User,
  edit db: State,
  edit tx: Tx,
  lab_id: Text,
  month: YearMonth,
  seen: Seen<LastingFill>,
) {
  spec key = (lab_id, seen.value.details.date.year_month(), seen.value.id)
  claim if succeeds {
    ledger.of(db).ran_out_in(key) == month and changes_just_mark(old db, db, key)
  }

  claim if succeeds and ledger.of(old db).ran_out_in(key) is some(was) { month < was }

  lab = access.lab(db, user, lab_id)
  fill = still_listed(db, tx.now, lab, month, seen)
  if fill.ran_out_this_month() {
    fail calls.invalid("That fill is already marked as run out.")
  }

  marked = Stamp { user_id: user.id, at: tx.now }
  marks.save(edit db, lab, fill.details.date.year_month(), fill.id, RunOut { month, marked })
}

export mutation undo(
  user: User,
  edit db: State,
  now: Now,
  lab_id: Text,
  month: YearMonth,
  seen: Seen<LastingFill>,
) {
  spec key = (lab_id, seen.value.details.date.year_month(), seen.value.id)
  claim if succeeds {
    ledger.of(old db).ran_out_in(key) == month and db.run_outs.row(key) is none
  }

  claim if succeeds { changes_just_mark(old db, db, key) }

  lab = access.lab(db, user, lab_id)
  fill = still_listed(db, now, lab, month, seen)
  if not fill.ran_out_this_month() {
    fail calls.invalid("That fill didn't run out in {month_name(month)}.")
  }

  marks.remove(edit db, lab, fill.details.date.year_month(), fill.id)
}

// Refuses a press unless the month is open, and its logbook still shows the fill as it was seen.
fn still_listed(
  db: State,
  now: Moment,
  lab: OwnLab,
  month: YearMonth,
  seen: Seen<LastingFill>,
) -> LastingFill {
  calendar.check_open(db, now, month)
  LastingFill { id, details, .. } = seen.value
  listed = as_lasting(db, lab, details.date.year_month(), id, month)
    else fail calls.not_found("This lab has no such fill that lasts beyond {month_name(month)}.")
  seen.check_unchanged(listed)
  listed
}
