// The books that scenes start from, each with figures that were worked out by hand:
// - `Institute` has two labs, each with a meter and a manager, and suits most scenes.
// - `Trio` has a January that's ready to close, and two labs with no meter.
// - `Quarter` has three months that have ended, for fills that last.
//
// helpers.tests has the steps to take in them.
import calls { Seen }
import time { YearMonth }
import server/scenarios { TestClient, wait }
import ../share/bill { Recovery }
import ../share/report { Row }
import ./helpers {
  Team, add_lab, add_meter, add_team, buy, close, edit_lab, february, january, march, quarter,
  read_as_liquid, retire_meter, set_terms, signed_in, start_books,
}
import ./labs { LabDetails }
import ./meters
import ./state { FillMonths }
import ./reports

pub data Institute { facility: TestClient, nmr: Team, epr: Team }

// Ann manages the NMR lab, and Bo the EPR lab.
pub fn Institute.new() -> Institute {
  facility = signed_in("admin")
  start_books(facility)
  Institute {
    facility,
    nmr: add_team(facility, "NMR", "ann"),
    epr: add_team(facility, "EPR", "bo"),
  }
}

// NMR takes 300 L and loses 20, so it owes €1,600. EPR takes 100 L and loses 60, and owes €3,200.
pub fn Institute.complete_january(self) {
  @nmr.add_fill(january, 180)
  @nmr.add_fill(january, 120)
  @nmr.enter_reading(january, 1_210)
  @epr.add_fill(january, 100)
  @epr.enter_reading(january, 1_030)
  buy(@facility, january, liters: 100, cost: 4_000)
  set_terms(@facility, january, recycling_cost: 800)
}

// Only Alpha has a meter and a manager.
pub data Trio { facility: TestClient, alpha: Team, beta: Team, gamma: Team }

// In January, Alpha and Beta each take 100 L, and Alpha's meter passes 60 m³ at 0.75 m³ per liter.
// 120 L are bought for €1,200, and recycling costs €200.
pub fn Trio.new() -> Trio {
  facility = signed_in("admin")
  start_books(facility)
  trio = Trio {
    facility,
    alpha: add_team(facility, "Alpha", "ann"),
    beta: add_lab(facility, LabDetails { name: "Beta" }),
    gamma: add_lab(facility, LabDetails { name: "Gamma" }),
  }

  for team in [trio.alpha, trio.beta] { team.add_fill(january, 100) }
  trio.alpha.enter_reading(january, 1_060)
  buy(facility, january, liters: 120, cost: 1_200)
  set_terms(facility, january, recycling_cost: 200)
  trio
}

pub data Quarter { facility: TestClient, alpha: Team, beta: Team }

// January to March have ended. Each has a factor of 0.75, purchases of €1,000 and a recycling cost
// of €200, and in each Beta takes 100 L and returns 80. Alpha's limit is 3. Nothing is bought
// before `first_purchase`.
pub fn Quarter.new(first_purchase: YearMonth = january) -> Quarter {
  wait(24h * 31)
  facility = signed_in("admin")
  start_books(facility)
  (alpha, beta) = (add_team(facility, "Alpha", "ann"), add_team(facility, "Beta", "bo"))
  edit_lab(facility, alpha.id, lab => lab.fill_limit = 3)
  for month in quarter {
    set_terms(facility, month, recycling_cost: 200)
    if month >= first_purchase { buy(facility, month, liters: 30, cost: 1_000) }
    beta.add_fill(month, 100)
  }

  read_as_liquid(beta, [80, 80, 80])
  Quarter { facility, alpha, beta }
}

// Alpha takes 300 L in January that last 3 months, and returns 95 L in each.
pub fn Quarter.steady() -> Quarter {
  books = Quarter()
  books.alpha.add_fill(january, 300, months: 3)
  read_as_liquid(books.alpha, [95, 95, 95])
  books
}

// Alpha takes 200 L in January that last 2 months, and 50 L in March. It returns 100, 120 and 0 L.
pub fn Quarter.with_extra_gas() -> Quarter {
  books = Quarter()
  books.alpha.add_fill(january, 200, months: 2)
  books.alpha.add_fill(march, 50)
  read_as_liquid(books.alpha, [100, 120, 0])
  books
}

// Alpha takes 300 L that last 3 months and 60 L in January, and 90 L that last 2 months in
// February. It returns 120 L in each month.
pub fn Quarter.with_three_fills() -> Quarter {
  books = Quarter()
  books.alpha.add_fill(january, 300, months: 3)
  books.alpha.add_fill(january, 60)
  books.alpha.add_fill(february, 90, months: 2)
  read_as_liquid(books.alpha, [120, 120, 120])
  books
}

// Alpha has no meter, and takes 100 L in January that last these months.
pub fn Quarter.unmetered(months: FillMonths = 3) -> Quarter {
  books = Quarter()
  meter = copy books.facility.send(Server.meters.list(books.alpha.id))[0]
  books.facility.send(Server.meters.delete(Seen.of(meter)))
  books.alpha.add_fill(january, 100, months)
  books
}

// Alpha takes 300 L in January. Its first meter ends then and isn't read, and its next one passes
// 95 L in each of February and March.
pub fn Quarter.unread(months: FillMonths) -> Quarter {
  books = Quarter()
  Quarter { facility, alpha, .. } = books
  alpha.add_fill(january, 300, months)
  retire_meter(facility, alpha, january)
  refitted = add_meter(facility, alpha, february)
  refitted.enter_reading(february, 71.25)
  refitted.enter_reading(march, 142.5)
  books
}

// Alpha's row in each month, as Beta's manager sees it. A list of months has to agree with each
// one.
pub fn Quarter.alpha_rows(self) -> List<Row> {
  shown = quarter.map(month => @beta.manager.send(Server.reports.one(month)))
  expect @beta.manager.send(Server.reports.past_year())[..3] == shown
  shown.map(month => month.row_of(@alpha.id) else panic("Alpha is on every bill"))
}

// What Alpha brings in, carries on, uses, loses and pays in each month.
pub fn Quarter.figures(self) -> List<Text> {
  @alpha_rows().map(row => {
    (some(recovery), some(charge)) = (row.recovery, row.charge) else return "no charge"
    Recovery { brought_in, carried_on, .. } = recovery
    "{brought_in} {carried_on} {recovery.used()} {recovery.lost()} {charge.total()}"
  })
}

// Closing a month, and then the next, changes none of the figures.
pub fn Quarter.expect_figures(self, expected: [Text]) {
  expect @figures() == expected
  for month in quarter {
    close(@facility, month)
    expect @figures() == expected
  }
}
