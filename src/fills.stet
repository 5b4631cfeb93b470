// The liquid that labs take, one fill at a time.
import calls { Edit, Seen }
import fields
import time { Date, YearMonth }
import server/backend { Now, Tx, User }
import server/private_rows { Private }
import ./access { OwnLab }
import ./account
import ./calendar
import ./invariants
import ./ledger
import ./marks
import ./state { Fill, FillMonths, Note, Stamp, State, Volume }

pub data FillDetails { date: Date, liters: Volume, note: Note = "", months: FillMonths = 1 }

pub data ListedFill {
  key id: Text,
  lab_id: Text,
  details: FillDetails,
  entered_by: Text,
  ran_out: YearMonth?,
}

pub FillDetails is fields.Fields
pub ListedFill is fields.Fields

pub fn list(db: State, lab: OwnLab, month: YearMonth) -> List<ListedFill> {
  keys = db.fills.all().under((lab.id, month)).keys()
  keys.map(key => listed(db, lab, month, key.2)).sorted_by(fill => fill.details.date)
}

export mutation add(user: User, edit db: State, edit tx: Tx, lab_id: Text, details: FillDetails) {
  lab = access.lab(db, user, lab_id)
  check_within_limit(lab, details.months)
  save(edit db, lab, tx.new_id(), details, Stamp { user_id: user.id, at: tx.now })
}

// `month` is the one that the fill is in now. A new date may move it to another.
export mutation update(
  user: User,
  edit db: State,
  edit tx: Tx,
  lab_id: Text,
  month: YearMonth,
  id: Text,
  change: Edit<FillDetails>,
) -> FillDetails {
  // The fill keeps its mark just when it has begun by that month, and still lasts beyond it.
  claim if succeeds and invariants.hold(old db) {
    filled = result.date.year_month()
    was = ledger.of(old db).ran_out_in((lab_id, month, id))
    still_fits = was is some(marked) and ledger.would_last_beyond(filled, result.months, marked)
    ledger.of(db).ran_out_in((lab_id, filled, id)) == (if still_fits { was } else { none })
  }

  lab = access.lab(db, user, lab_id)
  saved = listed(db, lab, month, id).details
  details = change.over(saved)

  // The limit may have been lowered since the fill was saved.
  if details.months != saved.months { check_within_limit(lab, details.months) }
  run_out = lab.run_out(db, month, id)
  remove(edit db, tx.now, lab, month, id)
  save(edit db, lab, id, details, Stamp { user_id: user.id, at: tx.now })
  if run_out is some(mark) {
    marks.keep_if_it_fits(edit db, lab, details.date.year_month(), id, mark)
  }

  details
}

export mutation delete(user: User, edit db: State, now: Now, seen: Seen<ListedFill>) {
  ListedFill { id, lab_id, details, .. } = seen.value
  lab = access.lab(db, user, lab_id)
  month = details.date.year_month()
  seen.check_unchanged(listed(db, lab, month, id))
  remove(edit db, now, lab, month, id)
}

fn check_within_limit(lab: OwnLab, months: FillMonths) {
  limit = lab.saved.fill_limit
  if months > limit {
    fail calls.invalid("This lab's limit is {limit.with_noun("month", "months")}.", field: "months")
  }
}

fn listed(db: State, lab: OwnLab, month: YearMonth, id: Str) -> ListedFill {
  fill = lab.fill(db, month, id)
    else fail calls.not_found("That fill has been deleted, or moved to another month.")
  entered_by = account.name_of(db, fill.entered.user_id)
  ran_out = lab.run_out(db, month, id)?.month
  ListedFill { id, lab_id: lab.id, details: details_of(fill), entered_by, ran_out }
}

pub fn details_of(fill: Fill) -> FillDetails {
  Fill { date, liters, note, months, entered: _ } = fill
  FillDetails { date, liters, note, months }
}

pub fn save(edit db: State, lab: OwnLab, id: Str, details: FillDetails, entered: Stamp) {
  claim if succeeds {
    db.fills.row((lab.id, details.date.year_month(), id)) is some(stored)
      and ledger.liters_in(stored) == details.liters.units
      and ledger.months_in(stored) == details.months
      and db.fills.differs_only_at(old db.fills, (lab.id, details.date.year_month(), id))
  }

  claim identical(db.run_outs, old db.run_outs)
  claim if succeeds {
    (old db).fills.row((lab.id, details.date.year_month(), id)) is none
  }

  claim if succeeds and invariants.hold(old db) and (old db).labs.row(lab.id) is not none {
    invariants.hold(db)
  }

  FillDetails { date, liters, note, months } = details
  if date > calendar.today(db, entered.at) {
    fail calls.invalid("That day hasn't come yet.", field: "date")
  }

  month = date.year_month()
  calendar.check_open(db, entered.at, month)
  fill = Fill { date, liters, note, entered, months }
  db.fills.insert((lab.id, month, id), Private(lab.id, fill))
}

fn remove(edit db: State, now: Moment, lab: OwnLab, month: YearMonth, id: Str) {
  calendar.check_open(db, now, month)
  marks.remove(edit db, lab, month, id)
  db.fills.remove((lab.id, month, id))
}
