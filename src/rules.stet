// The rules that every change has to follow. Each compares the State before a change with the one
// after it, and state.stet enforces them. The one on labs' names is in lab_names.stet.
import time { YearMonth }
import server/members { Members }
import server/private_rows { Private }
import ../share/bill { Line }
import ../share/months { month_after, month_before }
import ../share/units { Liters }
import ./dials
import ./invariants { has_begun }
import ./ledger
import ./roles { Role }
import ./state { Fill, FillKey, RunOut, State }
import ./tally

// Anyone may change their own name, and use up their own invitation.
pub fn leaves_facility_alone(before: State, after: State, user_id: Str) -> Bool {
  after.books == before.books
    and after.names.all_changes(before.names, (id, _, _) => id == user_id)
    and after.labs.all_changes(before.labs, (_, _, _) => false)
    and after.meters.all_changes(before.meters, (_, _, _) => false)
    and after.purchases.all_changes(before.purchases, (_, _, _) => false)
    and after.terms.all_changes(before.terms, (_, _, _) => false)
    and after.closings.all_changes(before.closings, (_, _, _) => false)
    and after.reopenings.all_changes(before.reopenings, (_, _, _) => false)
    and after.senders.all_changes(before.senders, (id, _, now) => id == user_id and now is none)
}

// Every sender still runs the facility, and none is forgotten while their invitation is unused.
pub fn ends_invitations_with_access(before: State, after: State, accounts: Members) -> Bool {
  after.senders.all().values().all(id => {
    accounts.get(id) is some(sender)
      and sender.role >= Role.facility_manager.rank
      and not sender.disabled
  })
    and after.senders.all_changes(before.senders, (id, _, now) => {
      now is not none or accounts.get(id)?.invited != true
    })
}

pub fn changes_only_own_labs(before: State, after: State, user_id: Str) -> Bool {
  after.readings.all_changes(before.readings, (key, _, _) => manages(before, user_id, key.0))
    and after.fills.all_changes(before.fills, (key, _, _) => manages(before, user_id, key.0))
    and after.run_outs.all_changes(before.run_outs, (key, _, _) => manages(before, user_id, key.0))
}

fn manages(db: State, user_id: Str, lab_id: Str) -> Bool {
  db.labs.get(lab_id) is some(lab) and lab.manager_ids.has(user_id)
}

pub fn keeps_fills_within_limits(before: State, after: State) -> Bool {
  after.fills.all_changes(before.fills, (key, _, now) => {
    months = months_of(now else return true)
    months <= (after.labs.get(key.0)?.fill_limit else 1) or already_lasted(before, key, months)
  })
}

// A new date may have moved the fill from another month, so this goes by its id.
fn already_lasted(before: State, key: FillKey, months: Int) -> Bool {
  before.fills.all()
    .under(key.0)
    .to_list()
    .any(((old_key, stored)) => { old_key.2 == key.2 and months_of(stored) == months })
}

fn months_of(stored: Private<Fill>) -> Int {
  stored.read(private_rows.read_as(stored.owner))?.months else panic("its owner can read it")
}

pub fn leaves_closed_months_alone(before: State, after: State) -> Bool {
  after.readings.all_changes(before.readings, (key, _, _) => not before.is_closed(key.2))
    and after.fills.all_changes(before.fills, (key, _, _) => not before.is_closed(key.1))
    and after.run_outs.all_changes(before.run_outs, (_, was, now) => {
      not marks_closed_month(before, was) and not marks_closed_month(before, now)
    })
    and after.purchases.all_changes(before.purchases, (key, _, _) => not before.is_closed(key.0))
    and after.terms.all_changes(before.terms, (month, _, _) => not before.is_closed(month))
    and after.meters.all_changes(before.meters, (key, _, _) => {
      before.closings.all().keys().all(month => meter_counts_as_before(before, after, key, month))
    })
    and after.closings.all_changes(before.closings, (_, was, now) => was is none or now is none)
    and (before.closings.size() == 0
      or (after.books?.currency == before.books?.currency
        and after.books?.first_month == before.books?.first_month))
}

// A mark belongs to the month that it names, and not to its fill's.
fn marks_closed_month(db: State, row: Private<RunOut>?) -> Bool {
  stored = row else return false
  mark = stored.read(private_rows.read_as(stored.owner)) else panic("its owner can read it")
  db.is_closed(mark.month)
}

// This doesn't ask `closed_month_upset_by`, as meters.stet does, so a slip there can't be in both.
fn meter_counts_as_before(
  before: State,
  after: State,
  key: (Text, Text),
  month: YearMonth,
) -> Bool {
  was_in_use = before.meters.get(key)?.is_in_use(month) else false
  is_in_use = after.meters.get(key)?.is_in_use(month) else false
  if not was_in_use or not is_in_use { return was_in_use == is_in_use }
  reader = private_rows.read_as(key.0)
  dials.at_start(after, reader, key.1, month) == dials.at_start(before, reader, key.1, month)
}

pub fn closes_with_every_reading(before: State, after: State) -> Bool {
  after.closings.all_changes(before.closings, (month, _, closing) => {
    closing is none or after.unread_meters(month).is_empty()
  })
}

pub fn closes_with_right_bill(before: State, after: State) -> Bool {
  after.closings.all_changes(before.closings, (month, _, closing) => {
    closing is none or closing?.bill == tally.complete_bill(after, month)
  })
}

pub spec fn new_bills_follow_ledger(before: State, after: State) -> Bool {
  every month: YearMonth {
    if before.closings.row(month) is none and after.closings.row(month) is some(closing) {
      ledger.of(after).gives(month, closing.bill)
        and ledger.of(after).follows(ledger.closing_before(after, month), closing.bill)
    }
  }
}

// This doesn't ask carrying.stet, as the bill does, so a slip there can't be in both.
pub fn brings_in_what_was_carried_on(before: State, after: State) -> Bool {
  after.closings.all_changes(before.closings, (month, _, closing) => {
    lines = closing?.bill.lines else return true
    earlier = after.closings.get(month_before(month))?.bill.lines else []
    by_lab(lines, line => line.recovery.brought_in)
      == by_lab(earlier, line => line.recovery.carried_on)
  })
}

// This leaves out the labs that have none.
fn by_lab(lines: [Line], liters: fn(Line) -> Liters) -> Map<Text, Liters> {
  Map.of(lines.filter(line => liters(line) > 0), line => (copy line.lab_id, liters(line)))
}

pub fn closes_in_order(before: State, after: State) -> Bool {
  after.closings.all_changes(before.closings, (month, _, closing) => {
    if closing is none {
      not after.is_closed(month_after(month))
    } else {
      after.follows_closed_months(month)
    }
  })
}

pub fn records_reopenings(before: State, after: State) -> Bool {
  after.reopenings.all_old_rows(before.reopenings, _ => false)
    and after.closings.all_changes(before.closings, (month, _, closing) => {
      closing is not none
        or after.reopenings.count_under(month) > before.reopenings.count_under(month)
    })
    and (after.books == before.books or keeps_reopened_months(before, after))
}

// A reopening is shown with its month, so nobody could see it if the books left that out.
fn keeps_reopened_months(before: State, after: State) -> Bool {
  after.reopenings.all().keys().all(key => has_begun(after, key.0) or not has_begun(before, key.0))
}

// `records_reopenings` asks for a row for each closing that goes, and lets none change. This says
// what's in that row.
pub fn keeps_bills_taken_back(before: State, after: State) -> Bool {
  after.reopenings.all_changes(before.reopenings, (key, _, reopening) => {
    reopening?.taken_back is some(kept)
      and kept.bill == before.closings.get(key.0)?.bill
      and kept.currency == before.books?.currency
      and not after.is_closed(key.0)
  })
}
