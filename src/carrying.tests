// Fills that last several months, with figures that were worked out by hand.
import calls { Edit }
import server/scenarios { kill, start }
import ../share/units { Liters }
import ./checklist
import ./fills { FillDetails, ListedFill }
import ./helpers {
  close, close_call, edit_lab, february, january, quarter, race, read_as_liquid, reopen, set_terms,
}
import ./history
import ./institute { Quarter }
import ./main { play }
import ./reports

with scenarios

const steady_figures: List<Text> = [
  "0.0 200.0 100.0 5.0 300.00",
  "200.0 100.0 100.0 5.0 300.00",
  "100.0 0.0 100.0 5.0 300.00",
]

test "a lab that fills once a quarter pays as if it had filled every month" {
  play(() => {
    books = Quarter.steady()
    expect books.alpha_rows().all(row => row.rate() == some(0.95))
    for month in quarter {
      shown = books.facility.send(Server.reports.one(month))
      expect shown.row_of(books.beta.id)?.charge?.total() == some(900)
      expect shown.rate() == some(0.875) and shown.lost() == some(25)
    }

    own_months = books.alpha.manager.send(Server.history.of_lab(books.alpha.id))
    expect own_months[1..].all(month => month.rate == some(0.95) and month.total == some(300))
    books.expect_figures(steady_figures)
  })
}

test "gas that comes back early is credited at once, and a loss waits for the allowance" {
  play(() => {
    books = Quarter()
    books.alpha.add_fill(january, 300, months: 3)
    read_as_liquid(books.alpha, [130, 78, 77])
    books.expect_figures([
      "0.0 170.0 130.0 0.0 113.04",
      "170.0 92.0 78.0 0.0 87.64",
      "92.0 0.0 92.0 15.0 524.40",
    ])
  })
}

test "gas beyond what was brought in and taken earns nothing, then or later" {
  play(() => {
    Quarter.with_extra_gas().expect_figures([
      "0.0 100.0 100.0 0.0 100.00",
      "100.0 0.0 100.0 0.0 100.00",
      "0.0 0.0 50.0 50.0 780.96",
    ])
  })
}

test "the allowance is a sum over the fills that last beyond the month" {
  play(() => {
    Quarter.with_three_fills().expect_figures([
      "0.0 200.0 160.0 40.0 789.75",
      "200.0 145.0 145.0 25.0 673.93",
      "145.0 0.0 145.0 25.0 673.93",
    ])
  })
}

test "a lab with no meter is on the bill for as long as it brings anything in" {
  play(() => {
    books = Quarter.unmetered()
    books.expect_figures([
      "0.0 66.6 33.4 33.4 675.54",
      "66.6 33.3 33.3 33.3 674.73",
      "33.3 0.0 33.3 33.3 674.73",
    ])
    expect books.facility.send(Server.reports.one(none)).row_of(books.alpha.id) is none
  })
}

test "a lower limit leaves the figures alone" {
  play(() => {
    books = Quarter.steady()
    edit_lab(books.facility, books.alpha.id, lab => lab.fill_limit = 1)
    books.expect_figures(steady_figures)
  })
}

test "a fill is locked with its own month, and a correction flows into the next ones" {
  play(() => {
    books = Quarter.steady()
    Quarter { facility, alpha, .. } = books
    close(facility, january)
    ListedFill { id, details, .. } = copy alpha.logbook(january).fills[0]
    shorter = Edit.of(details, FillDetails { ..details, months: 2 })
    shortening = Server.fills.update(alpha.id, january, id, shorter)
    expect alpha.manager.send(shortening) fails e
      and e.message.starts_with("January 2027 is closed.")

    reopen(facility, january)
    _ = alpha.manager.send(shortening)
    close(facility, january)
    for _ in 0..2 {
      expect books.figures()
        == ["0.0 150.0 150.0 55.0 853.33", "150.0 0.0 150.0 55.0 853.33", "0.0 0.0 0.0 0.0 0.00"]
      expect books.alpha_rows()[2].rate() is none
      reopened = copy facility.send(Server.checklist.read(january)).reopenings[0]
      expect reopened.correction?.labs[0].difference == some(553.33)
      kill()
      start([])
    }
  })
}

test "a fill that's shortened as its month closes doesn't part February from January's bill" {
  play(() => {
    books = Quarter.steady()
    Quarter { facility, alpha, .. } = books
    closing_call = close_call(facility, january)
    ListedFill { id, details, .. } = copy alpha.logbook(january).fills[0]
    shorter = Edit.of(details, FillDetails { ..details, months: 2 })
    shortening = Server.fills.update(alpha.id, january, id, shorter)
    replies =
      race(() => facility.post_call(closing_call), () => alpha.manager.post_call(shortening))
    is_closed = replies[0].status() == 200
    expect (replies[1].status() == 200) != is_closed
    carried: Liters = if is_closed { 200 } else { 150 }
    rows = books.alpha_rows()
    expect rows[0].recovery?.carried_on == carried and rows[1].brought_in == :known(carried)
  })
}

test "later months wait for a missing reading, for as long as the lab has an allowance" {
  months = each(1, 2, 3)
  play(() => {
    books = Quarter.unread(months)
    for at, row in books.alpha_rows() {
      is_waiting = 0 < at < months
      expect row.brought_in == (if is_waiting { :waits_for(january) } else { :known(0) })
      shown = books.facility.send(Server.reports.one(quarter[at]))
      expect shown.rows.all(lab => (lab.charge is none) == (at == 0 or is_waiting))
    }

    books.alpha.enter_reading(january, 1_071.25)
    if months == 3 { books.expect_figures(steady_figures) }
  })
}

test "a month with no factor carries on by the one that it borrows" {
  play(() => {
    books = Quarter()
    books.alpha.add_fill(january, 300, months: 3)
    read_as_liquid(books.alpha, [150, 100, 0])
    set_terms(books.facility, january, recycling_cost: 200, factor: 0.9)
    set_terms(books.facility, february, recycling_cost: 200, factor: none)

    // At 0.9 m³ per liter, the gas comes to 125 L and 83.3 L.
    expect books.alpha_rows().map(row => row.brought_in) == [:known(0), :known(175), :known(91.7)]

    // At 0.757 it comes to 148.6 L and 99.1 L.
    set_terms(books.facility, january, recycling_cost: 200, factor: none)
    expect books.figures() == ["no charge", "no charge", "52.3 0.0 52.3 52.3 792.05"]
  })
}
