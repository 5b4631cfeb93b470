// What's true of the saved rows at all times. It's proved that every change keeps `hold` true, and
// a release tests it with `first_broken` on the rows that it starts with.
//
// What's true of labs' names is in lab_names.stet. It's proved apart from `hold`, since a proof
// doesn't know that `name_key` always returns.
import time { YearMonth }
import server/private_rows { Private }
import ../share/months { month_after }
import ./dials
import ./ledger
import ./state { Fill, FillKey, ReadingKey, State }

pub spec fn hold(db: State) -> Bool {
  meters_are_in_step(db)
    and entries_have_labs(db)
    and fills_are_filed(db)
    and entries_are_in_books(db)
    and marks_fit_fills(db)
}

pub proof fn hold_on_a_new_server() { claim hold(State {}) }

// Each reading is from a month when its meter was in use, and has a starting figure that it isn't
// below.
spec fn meters_are_in_step(db: State) -> Bool {
  every key: ReadingKey { follows_its_start(db, key) }
}

spec fn follows_its_start(db: State, key: ReadingKey) -> Bool {
  if db.readings.row(key) is some(reading) {
    db.meters.row((key.0, key.1))?.is_in_use(key.2) == true
      and ledger.of(db).dial_at_start((key.0, key.1), key.2) is some(start)
      and start <= reading.shown()
  }
}

// The bill goes through the labs, so it would leave out whatever had none.
spec fn entries_have_labs(db: State) -> Bool {
  (every key: (Text, Text) { db.meters.row(key) is none or db.labs.row(key.0) is not none })
    and every key: FillKey { db.fills.row(key) is none or db.labs.row(key.0) is not none }
}

// The bill goes by a fill's key, so that has to have the fill's own lab and month.
spec fn fills_are_filed(db: State) -> Bool {
  every key: FillKey {
    if db.fills.row(key) is some(stored) {
      stored.read(private_rows.read_as(key.0)) is some(fill)
        and fill.date.year == key.1.year
        and fill.date.month == key.1.month
    }
  }
}

// No month before the first is ever billed.
spec fn entries_are_in_books(db: State) -> Bool {
  (every key: (Text, Text) {
    if db.meters.row(key) is some(meter) { has_begun(db, meter.first_month) }
  })
    and (every key: FillKey { db.fills.row(key) is none or has_begun(db, key.1) })
    and (every key: (YearMonth, Text) { db.purchases.row(key) is none or has_begun(db, key.0) })
    and every month: YearMonth { db.terms.row(month) is none or has_begun(db, month) }
}

// Each mark is its lab's, and is in a month that its fill has begun by and would last beyond.
spec fn marks_fit_fills(db: State) -> Bool {
  every key: FillKey { mark_fits_fill(db, key) }
}

spec fn mark_fits_fill(db: State, key: FillKey) -> Bool {
  if db.run_outs.row(key) is some(stored) {
    stored.read(private_rows.read_as(key.0)) is some(mark)
      and db.fills.row(key) is some(fill)
      and ledger.would_last_beyond(key.1, ledger.months_in(fill), mark.month)
  }
}

pub type Invariant = meters_in_step | entries_have_labs | fills_filed | entries_in_books | marks_fit

// This reads every row.
pub fn first_broken(db: State) -> Invariant? {
  claim (result is none) == hold(db)

  (meters, fills) = (db.meters.all().to_list(), db.fills.all().to_list())
  if not db.readings.all().keys().all(key => is_in_step(db, key)) { return :meters_in_step }
  if not meters.all(((key, _)) => db.labs.has(key.0))
      or not fills.all(((key, _)) => db.labs.has(key.0)) {
    return :entries_have_labs
  }

  if not fills.all(((key, stored)) => is_filed(key, stored)) { return :fills_filed }
  is_in_books = meters.all(((_, meter)) => has_begun(db, meter.first_month))
    and fills.all(((key, _)) => has_begun(db, key.1))
    and db.purchases.all().keys().all(key => has_begun(db, key.0))
    and db.terms.all().keys().all(month => has_begun(db, month))
  if not is_in_books { return :entries_in_books }
  if db.run_outs.all().keys().all(key => fits_fill(db, key)) { none } else { :marks_fit }
}

// A reading can be put out of step by a change to itself, to the one before it or to its meter.
pub fn keeps_meters_in_step(before: State, after: State) -> Bool {
  after.readings.all_changes(before.readings, (key, _, _) => {
    is_in_step(after, key) and is_in_step(after, (key.0, key.1, month_after(key.2)))
  })
    and after.meters.all_changes(before.meters, (meter_key, _, _) => {
      after.readings.all().under(meter_key).keys().all(key => is_in_step(after, key))
    })
}

fn is_in_step(db: State, key: ReadingKey) -> Bool {
  claim result == follows_its_start(db, key)

  (lab_id, meter_id, month) = key
  reader = private_rows.read_as(lab_id)
  end = dials.at_end(db, reader, meter_id, month) else return true
  meter = db.meters.get((lab_id, meter_id)) else return false
  start = dials.at_start(db, reader, meter_id, month) else return false
  meter.is_in_use(month) and start <= end
}

fn is_filed(key: FillKey, stored: Private<Fill>) -> Bool {
  stored.read(private_rows.read_as(key.0))?.date.year_month() == key.1
}

fn fits_fill(db: State, key: FillKey) -> Bool {
  stored = db.run_outs.get(key) else return true
  stored_fill = db.fills.get(key) else return false
  reader = private_rows.read_as(key.0)
  stored.read(reader) is some(mark) and stored_fill.read(reader)?.lasts_beyond(mark.month) == true
}

pub fn has_begun(db: State, month: YearMonth) -> Bool {
  db.books is some(books) and books.first_month <= month
}
