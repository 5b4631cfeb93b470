// Compares sixteen months of drawn entries with the plain books, so that fills of every length
// reach their last month. There's no server here, which leaves time for many more draws.
import time { YearMonth }
import server/private_rows { Private }
import ../share/report { Report }
import ../share/units { CubicMeters, Liters }
import ./closing
import ./dials { Meter, Reading }
import ./helpers { january }
import ./plain_books { PlainBooks, PlainFill, PlainMeter, Span }
import ./reports
import ./state { Books, Fill, FillMonths, Lab, RunOut, Stamp, State, Terms }

type Slot = Int where 0 <= it <= 1
type Month = Int where 0 <= it <= 15
type Amount = Int where 1 <= it <= 900
type Gas = Int where 0 <= it <= 60
type Flows = List<Gas> where it.size <= 16
type Age = Int where 0 <= it <= 10

// A fill is marked as run out `quench` months after its own, counting round the months that it
// lasts.
data DrawnFill { lab: Slot, month: Month, liters: Amount, months: FillMonths, quench: Age? = none }

// A meter is read for as many months as it has flows. One that's retired has had every reading.
data DrawnMeter { lab: Slot, first: Month, flows: Flows, is_retired: Bool }

const stamp = Stamp { user_id: "ann", at: Moment.epoch() }
const last_month = YearMonth { year: 2028, month: 4 }

fn plain_books_of(fills: [DrawnFill], meters: [DrawnMeter]) -> PlainBooks {
  var books = PlainBooks { spent: List.filled(16, 0), limits: [12, 12] }
  for DrawnFill { lab, month, liters, months, quench } in fills {
    fill = PlainFill { lab, month, liters, months }
    _ = books.add_fill(fill)
    if quench is some(age) { _ = books.mark(fill, min(month + age % months, 15)) }
  }

  for id, meter in meters[..min(meters.size, 3)] {
    read_count = min(meter.flows.size, 16 - meter.first)
    last = if meter.is_retired { some(meter.first + max(read_count - 1, 0)) } else { none }
    books.meters.push(PlainMeter {
      lab: meter.lab,
      id: "{id}",
      span: Span { start: 0, first: meter.first, last },
      dials: List.filled_by(read_count, at => meter.flows[..=at].sum()),
    })
  }

  books
}

fn state_of(books: PlainBooks, calendar: [YearMonth]) -> State {
  var db = State {}
  db.books = Books { first_month: january, currency: "EUR", time_zone: "UTC" }
  for month in calendar {
    db.terms.put(month, Terms { recycling_cost: 1, factor: 0.5 })
  }

  for lab in 0..2 {
    db.labs.put("{lab}", Lab { name: "{lab}", account_code: "", manager_ids: [] })
  }

  for id, PlainFill { lab, month, liters, months, ran_out } in books.fills {
    date = calendar[month].first_day()
    fill = Fill { date, liters: Liters(liters), note: "", entered: stamp, months }
    key = ("{lab}", calendar[month], "{id}")
    db.fills.put(key, Private("{lab}", fill))
    if ran_out is some(at) {
      db.run_outs.put(key, Private("{lab}", RunOut { month: calendar[at], marked: stamp }))
    }
  }

  for PlainMeter { lab, id, span, dials } in books.meters {
    db.meters.put(
      ("{lab}", id),
      Meter("Hall", 0, calendar[span.first], span.last.map(at => calendar[at])),
    )
    for at, dial in dials {
      db.readings.put(("{lab}", id, calendar[span.first + at]), Reading(CubicMeters(dial), stamp))
    }
  }

  db
}

// Closes up to `closed` months, and returns every month's report.
fn reports_of(books: PlainBooks, closed: Int) -> List<Report> {
  (calendar, now) = (january.through(last_month), last_month.last_day().start_of_day())
  var db = state_of(books, calendar)
  for at, month in calendar[..closed] {
    can_close = closing.obstacle(db, month) is none
    expect can_close == (books.charge(0, at) is not none)
    if not can_close { break }
    closing.fix_bill(edit db, month, stamp)
  }

  shown = reports.in_order(db, now, calendar)
  expect shown == calendar.map(month => reports.report_for(db, now, month))
  expect shown[3..] == reports.in_order(db, now, calendar[3..])
  shown
}

fn expect_plain_figures(books: PlainBooks, closed: Int) {
  for month, shown in reports_of(books, closed) {
    for lab in 0..2 {
      books.expect_row(lab, month, shown.row_of("{lab}"), january.through(last_month))
    }
  }
}

test "every month has the plain books' figures, however many are closed" (
  fills: List<DrawnFill>,
  meters: List<DrawnMeter>,
  closed: Month,
) {
  expect_plain_figures(plain_books_of(fills, meters), closed)
}

test "a fill of twelve months is used up in its twelfth" {
  books = plain_books_of([DrawnFill { lab: 0, month: 0, liters: 120, months: 12 }], [])
  closed = each(0, 5, 11, 15)
  expect_plain_figures(books, closed)
  expect reports_of(books, closed).map(shown => shown.lost())
    == List.filled(12, some(Liters(10))) + List.filled(4, some(Liters(0)))
}

test "a fill of twelve months can run out in any but its last" {
  quench = each(0, 1, 10)
  books = plain_books_of([DrawnFill { lab: 0, month: 0, liters: 120, months: 12, quench }], [])
  losses = List.filled(quench, 10) + [120 - 10 * quench] + List.filled(15 - quench, 0)
  expect reports_of(books, each(0, 15)).map(shown => shown.lost())
    == losses.map(lost => some(Liters(lost)))
}

test "through any month, every liter that a lab has taken counts once" (
  fills: List<DrawnFill>,
  meters: List<DrawnMeter>,
  closed: Month,
) {
  shown = reports_of(plain_books_of(fills, meters), closed)
  for lab in 0..2 {
    var settled = Liters(0)
    for month, whole in shown {
      var carried_on = Liters(0)
      if whole.row_of("{lab}") is some(row) {
        recovery = row.recovery else break
        expect recovery.lost() >= 0
        settled += recovery.credited + recovery.lost()
        carried_on = recovery.carried_on
      }

      taken = fills.filter(fill => fill.lab == lab and fill.month <= month).sum(fill => fill.liters)
      expect settled + carried_on == Liters(taken)
    }
  }
}
