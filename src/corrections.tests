import calls { Edit, Seen }
import test_tabs { BrowserTab, css }
import server/scenarios { kill, start }
import ../share/bill { Bill, Charge }
import ./books { Settings }
import ./helpers { add_meter, close, edit_lab, january, reopen, set_terms }
import ./institute { Trio }
import ./main { play }
import ./state { Books, Closing, Reopening, Stamp }
import ./fills
import ./labs

with scenarios

// The lines of one reopening's table. The first reopening is number 1.
fn lines(tab: BrowserTab, number: Int) -> List<Text> {
  tab.texts(css(".reopening:nth-of-type({number}) tbody tr"))
}

test "each reopening sets the bill that it took back beside the very next one" with test_tabs {
  play(() => {
    Trio { facility, alpha, beta, gamma } = Trio()
    close(facility, january)
    tab = facility.open_tab("/months/2027-01")
    expect not tab.is_visible("Reopenings")

    reopen(facility, january)
    add_meter(facility, beta, january).enter_reading(january, 45)
    tab.reload()
    expect tab.texts(css(".reopening p")) == ["Reopened by Facility manager on Mar 1, 2027: A typo"]
    expect lines(tab, 1) == ["Alpha €300.00", "Beta €1,100.00"]

    tab.click("Close month")
    tab.click("Close and charge")
    first: List<Text> = ["Alpha €300.00 €500.00 +€200.00", "Beta €1,100.00 €900.00 −€200.00"]
    expect tab.texts(css(".reopening thead th")) == ["Lab", "Old bill", "New bill", "Difference"]
    expect lines(tab, 1) == first
    kill()
    start([])
    for person in [facility, alpha.manager] {
      expect lines(person.open_tab("/months/2027-01"), 1) == first
    }

    reopen(facility, january)
    edit_lab(facility, beta.id, lab => lab.name = "Delta")
    set_terms(facility, january, recycling_cost: 300)
    tab.reload()
    expect lines(tab, 1) == first and lines(tab, 2) == ["Alpha €500.00", "Beta €900.00"]
    close(facility, january)
    second: List<Text> = [
      "Alpha €500.00 €550.00 +€50.00",
      "Delta (was Beta) €900.00 €950.00 +€50.00",
    ]
    tab.reload()
    expect lines(tab, 1) == first and lines(tab, 2) == second

    reopen(facility, january)
    gamma.add_fill(january, 100)
    close(facility, january)
    tab.reload()
    expect lines(tab, 1) == first and lines(tab, 2) == second
    expect lines(tab, 3) == [
      "Alpha €550.00 €250.00 −€300.00",
      "Delta €950.00 €400.00 −€550.00",
      "Gamma €0.00 €850.00 +€850.00",
    ]
  })
}

test "a deleted lab keeps its line, apart from the lab that took its name" with test_tabs {
  play(() => {
    Trio { facility, beta, gamma, .. } = Trio()
    close(facility, january)
    reopen(facility, january)
    fill = copy beta.logbook(january).fills[0]
    facility.send(Server.fills.delete(Seen.of(fill)))
    facility.send(Server.labs.delete(Seen.of(facility.send(Server.labs.list())[1])))
    edit_lab(facility, gamma.id, lab => lab.name = "Beta")
    gamma.add_fill(january, 100)
    close(facility, january)
    expect lines(facility.open_tab("/months/2027-01"), 1) == [
      "Alpha €300.00 €300.00 €0.00",
      "Beta €1,100.00 €0.00 −€1,100.00",
      "Beta €0.00 €1,100.00 +€1,100.00",
    ]
  })
}

test "bills in two currencies are each shown in their own, with no difference" with test_tabs {
  play(() => {
    Trio { facility, .. } = Trio()
    close(facility, january)
    reopen(facility, january)
    settings = facility.send(Server.books.settings())
    _ = facility.send(Server.books.update(Edit.of(settings, Settings {
      ..settings,
      currency: "USD",
    })))

    tab = facility.open_tab("/months/2027-01")
    expect lines(tab, 1) == ["Alpha €300.00", "Beta €1,100.00"]

    set_terms(facility, january, recycling_cost: 300)
    close(facility, january)
    reopen(facility, january)
    set_terms(facility, january, recycling_cost: 200)
    close(facility, january)
    tab.reload()
    expect lines(tab, 1) == ["Alpha €300.00 $350.00", "Beta €1,100.00 $1,150.00"]
    expect lines(tab, 2) == ["Alpha $350.00 $300.00 −$50.00", "Beta $1,150.00 $1,100.00 −$50.00"]
    expect tab.texts(css(".reopening > small"))
      == ["The currency changed from EUR to USD, so no difference is shown."]
  })
}

test "a reopening from before bills were kept has none, and doesn't borrow a later one" {
  stamp = Stamp { user_id: "fay", at: Moment.epoch() }
  bill = Bill { costs: Charge { helium: 0, recycling: 0 }, bought: 0, factor: 0.75, lines: [] }
  var db = State {}
  db.books = Books { first_month: january, currency: "EUR", time_zone: "UTC" }
  earlier = Reopening { reason: "A typo", reopened: stamp }
  later = Reopening { ..earlier, taken_back: IssuedBill { bill, currency: "EUR" } }
  db.reopenings.put((january, "1"), earlier)
  db.reopenings.put((january, "2"), later)
  db.closings.put(january, Closing { bill, closed: stamp })
  expect of_month(db, january).map(it => it.correction?.new_currency == "EUR") == [false, true]
  expect of_month(db, january)[0].correction is none
}
