import test_tabs { css }
import server/scenarios { wait }
import ./account { signed_in }
import ./institute { Institute, february, january, march }
import ./main { play }

with scenarios

test "a lab's statement shows how its charge comes about" with test_tabs {
  play(() => {
    institute = Institute()
    institute.complete_january()
    Institute { nmr, epr, .. } = institute
    tab = nmr.manager.open_tab("/labs/{nmr.id}?month=2027-01")
    expect tab.texts(css(".ledger > div")) == [
      "Taken 300.0 L",
      "Returned 280.0 L 210.00 m³ ÷ 0.75 m³/L",
      "Lost 20.0 L",
      "New helium €1,000.00 €4,000.00 × 20.0 L of 80.0 L lost",
      "Recycling €600.00 €800.00 × 300.0 L of 400.0 L taken",
      "Charge so far €1,600.00",
    ]
    expect tab.texts(css(".gauge strong")) == ["93.3%"]
    expect tab.attribute(css(".gauge .recovered"), "stroke-dasharray") == "93.3 100"
    expect tab.has_text(css(".saving"), "€2,000.00 less")

    institute.close(january)
    other = epr.manager.open_tab("/labs/{epr.id}?month=2027-01")
    expect other.texts(css(".ledger .total")) == ["Lost 60.0 L", "Charge €3,200.00"]
    expect other.has_text(css(".saving"), "€2,000.00 more")
  })
}

test "a statement explains a capped credit, and a month with no loss" with test_tabs {
  play(() => {
    institute = Institute()
    institute.complete_january()
    Institute { nmr, epr, .. } = institute
    for team in [nmr, epr] { team.enter_reading(january, 1_225) }
    tab = epr.manager.open_tab("/labs/{epr.id}?month=2027-01")
    expect tab.texts(css(".ledger > div"))[1..5] == [
      "Returned 300.0 L 225.00 m³ ÷ 0.75 m³/L",
      "Credited 100.0 L No more than was taken",
      "Lost 0.0 L",
      "New helium €1,000.00 €4,000.00 × 100.0 L of 400.0 L taken",
    ]
    expect tab.count(css(".saving")) == 0
  })
}

test "a new month opens by itself, and the old one's reading becomes overdue" {
  play(() => {
    Institute { nmr, .. } = Institute()
    for month in january.through(february) { nmr.enter_reading(month, 1_100) }
    expect nmr.logbook(january).overdue is none
    wait(24h * 31)
    book = signed_in("ann").send(Server.logbook.read(nmr.id, none))
    expect "{book.month}" == "2027-04" and book.overdue == march
  })
}
