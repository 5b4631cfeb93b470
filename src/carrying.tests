// Fills that last several months, with figures that were worked out by hand.
import calls { Edit, Seen }
import tasks
import server/scenarios { TestClient, kill, start, wait }
import ../share/report { Report, Row }
import ../share/units { CubicMeters, Liters }
import ./account { signed_in }
import ./checklist
import ./costs { PurchaseDetails, TermsEntry }
import ./fills { FillDetails, ListedFill }
import ./history
import ./institute {
  Team, add_team, close, february, january, march, reopen, set_limit, start_books,
}
import ./main { play }
import ./meters { MeterDetails }
import ./reports
import ./state { FillMonths }
import ./closing

with scenarios

pub const quarter = [january, february, march]

pub data Quarter { facility: TestClient, alpha: Team, beta: Team }

// January to March have ended. Each has a factor of 0.75, purchases of €1,000 and a recycling cost
// of €200, and in each Beta takes 100 L and returns 80. Alpha's limit is 3. Nothing is bought
// before `first_purchase`.
pub fn Quarter.new(first_purchase: YearMonth = january) -> Quarter {
  wait(24h * 31)
  facility = signed_in("admin")
  start_books(facility)
  (alpha, beta) = (add_team(facility, "Alpha", "ann"), add_team(facility, "Beta", "bo"))
  set_limit(facility, alpha, 3)
  blank = TermsEntry { recycling_cost: none, factor: none }
  terms = Edit.of(blank, TermsEntry { recycling_cost: 200, factor: 0.75 })
  purchase = PurchaseDetails { supplier: "Boreal", liters: 30, cost: 1_000 }
  for month in quarter {
    _ = facility.send(Server.costs.set_terms(month, terms))
    if month >= first_purchase { facility.send(Server.costs.add_purchase(month, purchase)) }
    beta.add_fill(month, 100)
  }

  read_as_liquid(beta, [80, 80, 80])
  Quarter { facility, alpha, beta }
}

// Alpha takes 300 L in January that last 3 months, and returns 95 L in each.
pub fn Quarter.steady() -> Quarter {
  books = Quarter()
  books.alpha.add_fill(january, 300, months: 3)
  read_as_liquid(books.alpha, [95, 95, 95])
  books
}

// Alpha takes 200 L in January that last 2 months, and 50 L in March. It returns 100, 120 and 0 L.
pub fn Quarter.with_extra_gas() -> Quarter {
  books = Quarter()
  books.alpha.add_fill(january, 200, months: 2)
  books.alpha.add_fill(march, 50)
  read_as_liquid(books.alpha, [100, 120, 0])
  books
}

// Alpha takes 300 L that last 3 months and 60 L in January, and 90 L that last 2 months in
// February. It returns 120 L in each month.
pub fn Quarter.with_three_fills() -> Quarter {
  books = Quarter()
  books.alpha.add_fill(january, 300, months: 3)
  books.alpha.add_fill(january, 60)
  books.alpha.add_fill(february, 90, months: 2)
  read_as_liquid(books.alpha, [120, 120, 120])
  books
}

// Alpha has no meter, and takes 100 L in January that last these months.
pub fn Quarter.unmetered(months: FillMonths = 3) -> Quarter {
  books = Quarter()
  meter = copy books.facility.send(Server.meters.list(books.alpha.id))[0]
  books.facility.send(Server.meters.delete(Seen.of(meter)))
  books.alpha.add_fill(january, 100, months)
  books
}

// Alpha takes 300 L in January. Its first meter ends then and isn't read, and its next one passes
// 95 L in each of February and March.
pub fn Quarter.unread(months: FillMonths) -> Quarter {
  books = Quarter()
  Quarter { facility, alpha, .. } = books
  alpha.add_fill(january, 300, months)
  first = copy facility.send(Server.meters.list(alpha.id))[0].details
  ended = Edit.of(first, MeterDetails { ..first, last_month: january })
  _ = facility.send(Server.meters.update(alpha.id, alpha.meter_id, ended))
  next = MeterDetails { name: "Cellar", start: 0, first_month: february }
  refitted = Team { ..alpha, meter_id: facility.send(Server.meters.add(alpha.id, next)) }
  refitted.enter_reading(february, 71.25)
  refitted.enter_reading(march, 142.5)
  books
}

// Enters the readings that come to these liters in each month, from January on.
pub fn read_as_liquid(team: Team, returns: [Int]) {
  for at, month in quarter[..returns.size] {
    team.enter_reading(month, CubicMeters.units(100_000 + 75 * returns[..=at].sum()))
  }
}

// Alpha's row in each month, as Beta's manager sees it. A list of months has to agree with each
// one.
pub fn Quarter.alpha_rows(self) -> List<Row> {
  shown = quarter.map(month => @beta.manager.send(Server.reports.one(month)))
  expect @beta.manager.send(Server.reports.past_year())[..3] == shown
  shown.map(month => month.row_of(@alpha.id) else panic("Alpha is on every bill"))
}

// What Alpha brings in, carries on, uses, loses and pays in each month.
pub fn Quarter.figures(self) -> List<Text> {
  @alpha_rows().map(row => {
    (some(recovery), some(charge)) = (row.recovery, row.charge) else return "no charge"
    Recovery { brought_in, carried_on, .. } = recovery
    "{brought_in} {carried_on} {recovery.used()} {recovery.lost()} {charge.total()}"
  })
}

// Closing a month, and then the next, changes none of the figures.
pub fn Quarter.expect_figures(self, expected: [Text]) {
  expect @figures() == expected
  for month in quarter {
    close(@facility, month)
    expect @figures() == expected
  }
}

const steady_figures: List<Text> = [
  "0.0 200.0 100.0 5.0 300.00",
  "200.0 100.0 100.0 5.0 300.00",
  "100.0 0.0 100.0 5.0 300.00",
]

test "a lab that fills once a quarter pays as if it had filled every month" {
  play(() => {
    books = Quarter.steady()
    expect books.alpha_rows().all(row => row.rate() == some(0.95))
    for month in quarter {
      shown = books.facility.send(Server.reports.one(month))
      expect shown.row_of(books.beta.id)?.charge?.total() == some(900)
      expect shown.rate() == some(0.875) and shown.lost() == some(25)
    }

    own_months = books.alpha.manager.send(Server.history.of_lab(books.alpha.id))
    expect own_months[1..].all(month => month.rate == some(0.95) and month.total == some(300))
    books.expect_figures(steady_figures)
  })
}

test "gas that comes back early is credited at once, and a loss waits for the allowance" {
  play(() => {
    books = Quarter()
    books.alpha.add_fill(january, 300, months: 3)
    read_as_liquid(books.alpha, [130, 78, 77])
    books.expect_figures([
      "0.0 170.0 130.0 0.0 113.04",
      "170.0 92.0 78.0 0.0 87.64",
      "92.0 0.0 92.0 15.0 524.40",
    ])
  })
}

test "gas beyond what was brought in and taken earns nothing, then or later" {
  play(() => {
    Quarter.with_extra_gas().expect_figures([
      "0.0 100.0 100.0 0.0 100.00",
      "100.0 0.0 100.0 0.0 100.00",
      "0.0 0.0 50.0 50.0 780.96",
    ])
  })
}

test "the allowance is a sum over the fills that haven't run out" {
  play(() => {
    Quarter.with_three_fills().expect_figures([
      "0.0 200.0 160.0 40.0 789.75",
      "200.0 145.0 145.0 25.0 673.93",
      "145.0 0.0 145.0 25.0 673.93",
    ])
  })
}

test "a lab with no meter is on the bill for as long as it brings anything in" {
  play(() => {
    books = Quarter.unmetered()
    books.expect_figures([
      "0.0 66.6 33.4 33.4 675.54",
      "66.6 33.3 33.3 33.3 674.73",
      "33.3 0.0 33.3 33.3 674.73",
    ])
    expect books.facility.send(Server.reports.one(none)).row_of(books.alpha.id) is none
  })
}

test "a lower limit leaves the figures alone" {
  play(() => {
    books = Quarter.steady()
    set_limit(books.facility, books.alpha, 1)
    books.expect_figures(steady_figures)
  })
}

test "a fill is locked with its own month, and a correction flows into the next ones" {
  play(() => {
    books = Quarter.steady()
    Quarter { facility, alpha, .. } = books
    close(facility, january)
    ListedFill { id, details, .. } = copy alpha.logbook(january).fills[0]
    shorter = Edit.of(details, FillDetails { ..details, months: 2 })
    shortening = Server.fills.update(alpha.id, january, id, shorter)
    expect alpha.manager.send(shortening) fails e
      and e.message.starts_with("January 2027 is closed.")

    reopen(facility, january)
    _ = alpha.manager.send(shortening)
    close(facility, january)
    for _ in 0..2 {
      expect books.figures()
        == ["0.0 150.0 150.0 55.0 853.33", "150.0 0.0 150.0 55.0 853.33", "0.0 0.0 0.0 0.0 0.00"]
      expect books.alpha_rows()[2].rate() is none
      reopened = copy facility.send(Server.checklist.read(january)).reopenings[0]
      expect reopened.correction?.labs[0].difference == some(553.33)
      kill()
      start([])
    }
  })
}

test "a fill that's shortened as its month closes doesn't part February from January's bill" {
  play(() => {
    books = Quarter.steady()
    Quarter { facility, alpha, .. } = books
    closing_call = Server.closing.close(Seen.of(facility.send(Server.reports.one(january))))
    ListedFill { id, details, .. } = copy alpha.logbook(january).fills[0]
    shorter = Edit.of(details, FillDetails { ..details, months: 2 })
    shortening = Server.fills.update(alpha.id, january, id, shorter)
    replies = simulate(only: [], () => tasks.map_index(2, i => {
      if i == 0 { facility.post_call(closing_call) } else { alpha.manager.post_call(shortening) }
    }))

    is_closed = replies[0].status() == 200
    expect (replies[1].status() == 200) != is_closed
    carried: Liters = if is_closed { 200 } else { 150 }
    rows = books.alpha_rows()
    expect rows[0].recovery?.carried_on == carried and rows[1].brought_in == :known(carried)
  })
}

test "later months wait for a missing reading, for as long as the lab has an allowance" {
  months = each(1, 2, 3)
  play(() => {
    books = Quarter.unread(months)
    for at, row in books.alpha_rows() {
      is_waiting = 0 < at < months
      expect row.brought_in == (if is_waiting { :waits_for(january) } else { :known(0) })
      shown = books.facility.send(Server.reports.one(quarter[at]))
      expect shown.rows.all(lab => (lab.charge is none) == (at == 0 or is_waiting))
    }

    books.alpha.enter_reading(january, 1_071.25)
    if months == 3 { books.expect_figures(steady_figures) }
  })
}

test "a month with no factor carries on by the one that it borrows" {
  play(() => {
    books = Quarter()
    books.alpha.add_fill(january, 300, months: 3)
    read_as_liquid(books.alpha, [150, 100, 0])
    set_factor(books.facility, january, 0.9)
    set_factor(books.facility, february, none)

    // At 0.9 m³ per liter, the gas comes to 125 L and 83.3 L.
    expect books.alpha_rows().map(row => row.brought_in) == [:known(0), :known(175), :known(91.7)]

    // At 0.757 it comes to 148.6 L and 99.1 L.
    set_factor(books.facility, january, none)
    expect books.figures() == ["no charge", "no charge", "52.3 0.0 52.3 52.3 792.05"]
  })
}

fn set_factor(facility: TestClient, month: YearMonth, factor: Factor?) {
  saved = facility.send(Server.costs.read(month)).terms
  _ = facility.send(Server.costs.set_terms(month, Edit.of(saved, TermsEntry { ..saved, factor })))
}
