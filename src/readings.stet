// What each meter showed at the end of each month.
import calls { Edit }
import time { YearMonth }
import server/backend { Tx, User }
import ../share/months { month_after, month_before, month_name }
import ./access { OwnLab }
import ./calendar
import ./dials { Reading }
import ./invariants
import ./ledger
import ./state { Dial, ReadingKey, Stamp, State }

pub data ReadingEntry { dial: Dial? }

// Enters a reading or corrects it. A blank one takes it back.
export mutation enter(
  user: User,
  edit db: State,
  edit tx: Tx,
  lab_id: Text,
  meter_id: Text,
  month: YearMonth,
  change: Edit<ReadingEntry>,
) -> ReadingEntry {
  // The reading that's sent back is the one that's saved, and no other is touched.
  claim if succeeds {
    ledger.of(db).dial_at_end((lab_id, meter_id), month) == result.dial
      and db.readings.differs_only_at(old db.readings, (lab_id, meter_id, month))
  }

  lab = access.lab(db, user, lab_id)
  check_may_enter(db, tx.now, lab, meter_id, month)
  key: ReadingKey = (lab.id, meter_id, month)
  entry = change.over(ReadingEntry { dial: lab.dial_at_end(db, meter_id, month) })
  if entry.dial is some(dial) {
    save(edit db, lab, meter_id, month, dial, Stamp { user_id: user.id, at: tx.now })
  } else {
    check_is_latest(db, key)
    db.readings.remove(key)
  }

  entry
}

pub fn save(
  edit db: State,
  lab: OwnLab,
  meter_id: Str,
  month: YearMonth,
  dial: Dial,
  entered: Stamp,
) {
  claim if succeeds and invariants.hold(old db) { invariants.hold(db) }
  claim if succeeds {
    ledger.of(db).dial_at_end((lab.id, meter_id), month) == dial
      and db.readings.differs_only_at(old db.readings, (lab.id, meter_id, month))
  }

  check_may_enter(db, entered.at, lab, meter_id, month)
  check_fits(db, lab, meter_id, month, dial)
  db.readings.put((lab.id, meter_id, month), Reading(dial, entered))
}

fn check_may_enter(db: State, now: Moment, lab: OwnLab, meter_id: Str, month: YearMonth) {
  calendar.check_open(db, now, month)
  if not db.meter(lab.id, meter_id).is_in_use(month) {
    fail calls.invalid("That meter wasn't in use in {month_name(month)}.")
  }
}

// The last working day can be this long before a month's last day.
const days_of_leeway = 3

// A reading from well before its month's end leaves out gas that the lab should be credited with.
// A meter's final reading leaves out none, on whatever day it stopped.
pub fn is_early(db: State, lab: OwnLab, meter_id: Str, month: YearMonth) -> Bool {
  if db.meter(lab.id, meter_id).last_month == month { return false }
  entered = lab.reading_stamp(db, meter_id, month) else return false
  time.days_between(calendar.today(db, entered.at), month.last_day()) > days_of_leeway
}

// A reading has to lie between the ones on each side of it.
fn check_fits(db: State, lab: OwnLab, meter_id: Str, month: YearMonth, dial: Dial) {
  start = lab.dial_at_start(db, meter_id, month)
    else fail refusal("Enter the reading for {month_name(month_before(month))} first.")
  if dial < start {
    fail refusal("A meter can't run backward, and this one began the month at {start} m³.")
  }

  if lab.dial_at_end(db, meter_id, month_after(month)) is some(next) and dial > next {
    fail refusal("That's more than the next month's reading, which is {next} m³.")
  }
}

fn check_is_latest(db: State, key: ReadingKey) {
  (lab_id, meter_id, month) = key
  if db.readings.has((lab_id, meter_id, month_after(month))) {
    fail refusal("The next month starts from this reading, so it can't be left blank.")
  }
}

fn refusal(message: Str) -> calls.CallError { calls.invalid(message, field: "dial") }
