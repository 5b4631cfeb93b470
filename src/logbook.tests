import test_tabs { css }
import server/scenarios { wait }
import ./helpers { close, february, january, march, quarter, signed_in }
import ./institute { Institute, Quarter }
import ./main { play }
import ./reports

with scenarios

test "a lab's statement shows how its charge comes about" with test_tabs {
  play(() => {
    institute = Institute()
    institute.complete_january()
    Institute { nmr, epr, .. } = institute
    tab = nmr.manager.open_tab("/labs/{nmr.id}?month=2027-01")
    expect tab.texts(css(".ledger > div")) == [
      "Taken 300.0 L",
      "Returned 280.0 L 210.00 m³ ÷ 0.75 m³/L",
      "Lost 20.0 L",
      "New helium €1,000.00 €4,000.00 × 20.0 L of 80.0 L lost",
      "Recycling €600.00 €800.00 × 300.0 L of 400.0 L taken",
      "Charge so far €1,600.00",
    ]
    expect tab.texts(css(".gauge strong")) == ["93.3%"]
    expect tab.attribute(css(".gauge .recovered"), "stroke-dasharray") == "93.3 100"
    expect tab.has_text(css(".saving"), "€2,000.00 less")

    close(institute.facility, january)
    other = epr.manager.open_tab("/labs/{epr.id}?month=2027-01")
    expect other.texts(css(".ledger .total")) == ["Lost 60.0 L", "Charge €3,200.00"]
    expect other.has_text(css(".saving"), "€2,000.00 more")
  })
}

test "a statement explains a capped credit, and a month with no loss" with test_tabs {
  play(() => {
    institute = Institute()
    institute.complete_january()
    Institute { nmr, epr, .. } = institute
    for team in [nmr, epr] { team.enter_reading(january, 1_225) }
    tab = epr.manager.open_tab("/labs/{epr.id}?month=2027-01")
    expect tab.texts(css(".ledger > div"))[1..5] == [
      "Returned 300.0 L 225.00 m³ ÷ 0.75 m³/L",
      "Credited 100.0 L No more than was taken",
      "Lost 0.0 L",
      "New helium €1,000.00 €4,000.00 × 100.0 L of 400.0 L taken",
    ]
    expect tab.count(css(".saving")) == 0
  })
}

test "a statement shows the steps from brought in to lost, with each fill's allowance"
    with test_tabs {
  play(() => {
    Quarter { alpha, beta, .. } = Quarter.with_three_fills()
    tab = alpha.manager.open_tab("/labs/{alpha.id}?month=2027-02")
    expect tab.texts(css(".ledger > div")) == [
      "Brought in 200.0 L",
      "Taken 90.0 L",
      "Returned 120.0 L 90.00 m³ ÷ 0.75 m³/L",
      "Credited 120.0 L Up to the 290.0 L brought in and taken",
      "Allowance 145.0 L Jan 1: 300.0 L × 1 of 3 months left = 100.0 L Feb 1: 90.0 L × 1 of 2 months left = 45.0 L",
      "Carried on 145.0 L The 170.0 L not credited, up to the allowance",
      "Lost 25.0 L",
      "Used 145.0 L Credited plus lost",
      "New helium €555.56 €1,000.00 × 25.0 L of 45.0 L lost",
      "Recycling €118.37 €200.00 × 145.0 L of 245.0 L used",
      "Charge so far €673.93",
    ]
    expect tab.texts(css(".gauge strong")) == ["82.8%"]
    expect tab.has_text(css(".saving"), "€36.28 less")

    tab.click("Next month")
    expect tab.texts(css(".ledger > div"))[4] == "Allowance 0.0 L No fill lasts beyond this month"

    other = beta.manager.open_tab("/labs/{beta.id}?month=2027-02")
    expect other.texts(css(".ledger dt"))
      == ["Taken", "Returned", "Lost", "New helium", "Recycling", "Charge so far"]
    expect other.has_text(css(".statement"), "€200.00 × 100.0 L of 245.0 L used")
  })
}

test "a statement says which earlier reading its month waits for" with test_tabs {
  play(() => {
    Quarter { alpha, beta, .. } = Quarter.unread(3)
    for team in [alpha, beta] {
      tab = team.manager.open_tab("/labs/{team.id}?month=2027-03")
      expect tab.texts(css(".statement .waits"))
        == ["March 2027 waits for Alpha's January 2027 reading."]
      expect not tab.has_text(css(".statement"), "Enter this month's readings")
    }
  })
}

test "a lab sees what it brings in before it has read its meter" with test_tabs {
  play(() => {
    Quarter { alpha, .. } = Quarter.steady()
    alpha.enter_reading(march, none)
    tab = alpha.manager.open_tab("/labs/{alpha.id}?month=2027-03")
    expect tab.texts(css(".ledger > div")) == ["Brought in 100.0 L"]
    expect tab.is_visible("Enter this month's readings to see how much came back.")
  })
}

test "a lab with no meter is told that all that it uses counts as lost" with test_tabs {
  play(() => {
    Quarter { alpha, .. } = Quarter.unmetered()
    tab = alpha.manager.open_tab("/labs/{alpha.id}?month=2027-01")
    expect tab.is_visible("This lab has no meter this month, so all that it uses counts as lost.")
    expect tab.texts(css(".ledger > div"))[5..7]
      == ["Carried on 66.6 L The 100.0 L not credited, up to the allowance", "Lost 33.4 L"]
    tab.click("Meters")
    expect tab.is_visible("With no meter, all that this lab uses counts as lost.")
  })
}

test "whatever a screen says counts as lost is what the lab uses, or the liters that it lost"
    with test_tabs {
  set_time_limit(2m)
  months = each(1, 2, 3)
  play(() => {
    books = Quarter.unmetered(months)
    (tab, lab) = (books.facility.open_tab("/"), "/labs/{books.alpha.id}")
    for at, shown in books.facility.send(Server.reports.past_year())[..months] {
      lost = shown.row_of(books.alpha.id)?.recovery?.lost() else panic("no reading is owed")
      addresses: List<Text> = [
        "/", "/labs", "/months", "/months/{quarter[at]}", "{lab}?month={quarter[at]}",
        "{lab}?tab=history", "{lab}?tab=meters",
      ]

      var said = List<Text>()
      for address in addresses {
        tab.visit(address)
        said.extend(
          tab.screen().lines().filter(line => line.contains("as lost")).map(line => Text(line))
        )
      }

      expect not said.is_empty()
      for line in said {
        expect line.contains(" uses counts ") or line.contains(" {lost} L ")
      }

      close(books.facility, quarter[at])
    }
  })
}

test "a new month opens by itself, and the old one's reading becomes overdue" {
  play(() => {
    Institute { nmr, .. } = Institute()
    for month in january.through(february) { nmr.enter_reading(month, 1_100) }
    expect nmr.logbook(january).overdue is none
    wait(24h * 31)
    book = signed_in("ann").send(Server.logbook.read(nmr.id, none))
    expect "{book.month}" == "2027-04" and book.overdue == march
  })
}
