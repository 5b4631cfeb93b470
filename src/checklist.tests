import calls { Seen }
import test_tabs { css }
import server/scenarios { becomes_true }
import ./helpers { add_meter, buy, close, february, january, march, quarter, set_terms }
import ./institute { Institute, Quarter, Trio }
import ./main { play }

with scenarios

test "the facility manager watches the last reading come in, closes, and reopens" with test_tabs {
  play(() => {
    institute = Institute()
    institute.complete_january()
    institute.epr.enter_reading(january, none)
    tab = institute.facility.open_tab("/months/2027-01")
    expect tab.texts(css(".steps small")) == ["None is open.", "Waiting for EPR.", "Both are in."]
    expect tab.is_disabled("Close month")

    institute.epr.enter_reading(january, 1_030)
    expect becomes_true(15s, () => tab.is_enabled("Close month"))
    tab.reload()
    tab.click("Close month")
    expect tab.has_text(css("dialog"), "€4,800.00")
    tab.click("Close and charge")
    expect tab.is_visible("Closed by Facility manager on Mar 1, 2027. These charges are final.")
    expect not tab.is_visible("Add purchase") and not tab.is_visible("Save figures")

    tab.click("Reopen")
    tab.type("Reason", "A late invoice")
    tab.click("Reopen month")
    lab_tab = institute.nmr.manager.open_tab("/months/2027-01")
    expect lab_tab.is_visible("Reopened by Facility manager on Mar 1, 2027: A late invoice")
    expect not lab_tab.is_visible("Close month") and tab.is_visible("Add purchase")
  })
}

test "a month isn't closed if its figures change while the request is on its way" with test_tabs {
  play(() => {
    institute = Institute()
    institute.complete_january()
    tab = institute.facility.open_tab("/months/2027-01")
    tab.set_network(:late_request(2s))
    tab.click("Close month")
    tab.click("Close and charge")
    institute.epr.enter_reading(january, 1_040)
    expect becomes_true(10s, () => tab.has_text(css("body"), "The figures have just changed."))
    expect tab.is_visible("Ready to close")
  })
}

test "a reading that arrives after the closing is refused, and the logbook locks" with test_tabs {
  play(() => {
    institute = Institute()
    institute.complete_january()
    tab = institute.epr.manager.open_tab("/labs/{institute.epr.id}?month=2027-01")
    tab.type("At the end (m³)", "1070")
    tab.set_network(:late_request(2s))
    tab.click("Save EPR hall")
    close(institute.facility, january)
    expect becomes_true(10s, () => tab.has_text(css("body"), "January 2027 is closed."))
    expect tab.texts(css(".meter dd")) == ["1,000.00 m³", "1,030.00 m³", "30.00 m³"]
    expect not tab.is_visible("Add fill") and not tab.is_visible("Edit the 100.0 L of Jan 1")
  })
}

test "only the facility manager reopens, and only the closing that's latest and was seen" {
  play(() => {
    institute = Institute()
    Institute { facility, nmr, epr } = institute
    institute.complete_january()
    close(facility, january)
    closed = facility.send(Server.checklist.read(january)).closed else panic("it's closed")
    reopening = Server.closing.reopen(january, Seen.of(closed), "A typo")
    expect nmr.manager.send(reopening) fails e and e.kind is :forbidden
    facility.send(reopening)
    expect facility.send(reopening) fails e and e.message == "January 2027 is already open."

    scenarios.wait(1m)
    close(facility, january)
    expect facility.send(reopening) fails e and e.code == "changed_elsewhere"

    for team in [nmr, epr] { team.enter_reading(february, 1_300) }
    buy(facility, february, liters: 100, cost: 0)
    set_terms(facility, february, recycling_cost: 0)
    close(facility, february)
    earlier = facility.send(Server.checklist.read(january))
    expect not earlier.may_reopen
    too_early =
      Server.closing.reopen(january, Seen.of(earlier.closed else panic("it's closed")), "A typo")
    expect facility.send(too_early) fails e
      and e.message == "Only the latest closed month can be reopened."
  })
}

test "figures that look like a mistake get a warning" {
  play(() => {
    institute = Institute()
    Institute { facility, epr, .. } = institute
    institute.complete_january()
    expect facility.send(Server.checklist.read(january)).warnings.is_empty()
    epr.enter_reading(january, 1_090)
    expect facility.send(Server.checklist.read(january)).warnings == [
      "Only 20.0 L was lost, and the labs that lost it pay for all 100.0 L bought.",
      "EPR returned 20.0 L more than it took. The extra earns no credit.",
    ]
    expect facility.send(Server.checklist.read(march)).warnings[0].contains("isn't over")

    epr.add_fill(february, 10)
    epr.enter_reading(february, 1_090)
    institute.nmr.enter_reading(february, 1_210)
    expect facility.send(Server.checklist.read(february)).warnings
      == ["Helium was lost, but no purchases have been entered."]
  })
}

test "a lab that took liquid and has no meter is named, and the month still closes" with test_tabs {
  play(() => {
    Trio { facility, .. } = Trio()
    tab = facility.open_tab("/months/2027-01")
    expect tab.texts(css(".alert"))
      == ["Beta took 100.0 L and had no meter in use, so all of it counts as lost."]
    tab.click("Close month")
    tab.click("Close and charge")
    closed = facility.send(Server.reports.one(january))
    expect closed.stage is :closed
    expect closed.rows.map(row => "{row.lab_name} {row.charge?.total() else 0}")
      == ["Alpha 300.00", "Beta 1100.00"]
  })
}

test "a meter that's in use ends that warning, even if it passed nothing" {
  play(() => {
    Trio { facility, beta, .. } = Trio()
    add_meter(facility, beta, january).enter_reading(january, each(0, 45))
    expect facility.send(Server.checklist.read(january)).warnings.is_empty()
  })
}

fn warnings_by_month(books: Quarter) -> List<Text> {
  quarter.map(month => {
    found = books.facility.send(Server.checklist.read(month)).warnings
    found.filter(warning => warning.starts_with("Alpha")).join(" ")
  })
}

test "the warning of extra gas counts what the lab brought in" {
  play(() => {
    expect warnings_by_month(Quarter.with_extra_gas()) == [
      "",
      "Alpha returned 20.0 L more than it brought in and took. The extra earns no credit.",
      "",
    ]
  })
}

test "a lab with no meter is named with what it used, for as long as its fill lasts" {
  play(() => {
    expect warnings_by_month(Quarter.unmetered()) == [
      "Alpha used 33.4 L and had no meter in use, so all of it counts as lost.",
      "Alpha used 33.3 L and had no meter in use, so all of it counts as lost.",
      "Alpha used 33.3 L and had no meter in use, so all of it counts as lost.",
    ]
  })
}
