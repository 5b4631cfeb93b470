// Starting the books, and changing their settings.
import calls { Edit }
import time { YearMonth }
import server/backend { Now, Staff }
import ../share/months { month_name }
import ./calendar
import ./state { Books, Currency, State }

pub data Settings { first_month: YearMonth, currency: Currency, time_zone: Text }

// This stops a mistyped year from opening centuries of months.
const max_months_back = 120

export query settings(_: Staff, db: State) -> Settings { saved_settings(db) }

export mutation start(_: Staff, edit db: State, now: Now, chosen: Settings) {
  if db.books is not none { fail calls.invalid("The books have already been started.") }
  save(edit db, now, chosen)
}

export mutation update(_: Staff, edit db: State, now: Now, change: Edit<Settings>) -> Settings {
  chosen = change.over(saved_settings(db))
  save(edit db, now, chosen)
  chosen
}

fn saved_settings(db: State) -> Settings {
  Books { first_month, currency, time_zone } = calendar.started_books(db)
  Settings { first_month, currency, time_zone }
}

fn save(edit db: State, now: Moment, chosen: Settings) {
  Settings { first_month, currency, time_zone } = chosen
  today = calendar.date_in(time_zone, now)
    else fail calls.invalid("Enter a time zone such as Europe/Berlin.", field: "time_zone")
  is_same_basis = first_month == db.books?.first_month and currency == db.books?.currency
  if db.closings.size() > 0 and not is_same_basis {
    fail calls.invalid("The first month and the currency can't change once a month is closed.")
  }

  if first_month != db.books?.first_month { check_first_month(db, first_month, today.year_month()) }

  db.books = Books { first_month, currency, time_zone }
}

fn check_first_month(db: State, first: YearMonth, present: YearMonth) {
  if not (0 <= first.months_until(present) <= max_months_back) {
    fail calls.invalid("Choose this month, or one in the last ten years.", field: "first_month")
  }

  if has_entries_before(db, first) {
    fail calls.invalid("There are meters or entries from before that month.", field: "first_month")
  }

  if db.reopenings.all().keys().first_where(key => key.0 < first) is some((month, _)) {
    message = "{month_name(month)} has been reopened, and the record of that has to stay."
    fail calls.invalid(message, field: "first_month")
  }
}

fn has_entries_before(db: State, month: YearMonth) -> Bool {
  db.meters.all().values().any(meter => meter.first_month < month)
    or db.fills.all().keys().any(key => key.1 < month)
    or db.purchases.all().keys().any(key => key.0 < month)
    or db.terms.all().keys().any(key => key < month)
}
