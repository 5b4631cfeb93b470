// Closing a month, which fixes its bill, and reopening one to correct it.
import calls { Seen }
import time { YearMonth }
import server/backend { Staff, Tx }
import ../share/months { month_after, month_before, month_name }
import ../share/report { Report }
import ./account { Signature }
import ./calendar
import ./ledger
import ./reports
import ./state { Closing, IssuedBill, Reason, Reopening, Stamp, State }
import ./tally

// This takes the report that was on the screen, so nobody closes a bill that they haven't seen.
export mutation close(staff: Staff, edit db: State, edit tx: Tx, seen: Seen<Report>) {
  claim if succeeds {
    db.closings.row(seen.value.month) is some(closing) and reports.shows(seen.value, closing.bill)
  }

  month = seen.value.month
  calendar.check_in_books(db, tx.now, month)

  // This comes before the comparison, since it has more to tell than that something changed.
  check_can_close(db, month)
  seen.check_unchanged(
    reports.report_for(db, tx.now, month),
    message: "The figures have just changed. Look them over, and close the month again.",
  )
  fix_bill(edit db, month, Stamp { user_id: staff.id, at: tx.now })
}

pub fn fix_bill(edit db: State, month: YearMonth, closed: Stamp) {
  check_can_close(db, month)
  bill = tally.complete_bill(db, month) else panic("nothing stands in its way")
  proof tally.follows_last_bill(db, month, bill)
  db.closings.insert(month, Closing { bill, closed })
}

fn check_can_close(db: State, month: YearMonth) {
  if obstacle(db, month) is some(reason) { fail calls.invalid(reason) }
}

// Returns why a month can't be closed, or none if it can.
pub fn obstacle(db: State, month: YearMonth) -> Text? {
  claim if not db.is_closed(month)
      and db.follows_closed_months(month)
      and ledger.is_complete(db, month) {
    result is none
  }

  prove every (key, meter) in db.meters.entries() {
    if ledger.of(db).is_read(key.0, month) and meter.is_in_use(month) {
      db.readings.row((key.0, key.1, month)) is not none
    }
  }

  name = month_name(month)
  if db.is_closed(month) { return "{name} has already been closed." }
  if not db.follows_closed_months(month) { return "Close {month_name(month_before(month))} first." }
  if not db.unread_meters(month).is_empty() { return "{name} can't close with a reading missing." }
  if not db.has_terms(month) {
    return "Enter the recycling cost and the conversion factor first."
  }

  if tally.complete_bill(db, month) is none {
    return "No lab used any liquid in {name}, so move its costs to another month."
  }

  none
}

// `seen` says which closing is meant, so that a late request can't undo a newer one.
export mutation reopen(
  staff: Staff,
  edit db: State,
  edit tx: Tx,
  month: YearMonth,
  seen: Seen<Signature>,
  reason: Reason,
) {
  Closing { bill, closed } =
    db.closings.get(month) else fail calls.invalid("{month_name(month)} is already open.")
  seen.check_unchanged(account.signature(db, closed))
  if db.is_closed(month_after(month)) {
    fail calls.invalid("Only the latest closed month can be reopened.")
  }

  db.closings.remove(month)
  reopened = Stamp { user_id: staff.id, at: tx.now }
  taken_back = IssuedBill { bill, currency: calendar.started_books(db).currency }
  db.reopenings.insert((month, tx.new_id()), Reopening { reason, reopened, taken_back })
}
