import calls { Seen }
import test_tabs { css }
import server/scenarios { becomes_true }
import ./helpers { buy, close, february, january, set_terms }
import ./institute { Institute }
import ./main { play }

with scenarios

test "the facility manager watches the last reading come in, closes, and reopens" with test_tabs {
  play(() => {
    institute = Institute()
    institute.complete_january()
    institute.epr.enter_reading(january, none)
    tab = institute.facility.open_tab("/months/2027-01")
    expect tab.texts(css(".steps small")) == ["None is open.", "Waiting for EPR.", "Both are in."]
    expect tab.is_disabled("Close month")

    institute.epr.enter_reading(january, 1_030)
    expect becomes_true(15s, () => tab.is_enabled("Close month"))
    tab.reload()
    tab.click("Close month")
    expect tab.has_text(css("dialog"), "€4,800.00")
    tab.click("Close and charge")
    expect tab.is_visible("Closed by Facility manager on Mar 1, 2027. These charges are final.")
    expect not tab.is_visible("Add purchase") and not tab.is_visible("Save figures")

    tab.click("Reopen")
    tab.type("Reason", "A late invoice")
    tab.click("Reopen month")
    lab_tab = institute.nmr.manager.open_tab("/months/2027-01")
    expect lab_tab.is_visible("Reopened by Facility manager on Mar 1, 2027: A late invoice")
    expect not lab_tab.is_visible("Close month") and tab.is_visible("Add purchase")
  })
}

test "a month isn't closed if its figures change while the request is on its way" with test_tabs {
  play(() => {
    institute = Institute()
    institute.complete_january()
    tab = institute.facility.open_tab("/months/2027-01")
    tab.set_network(:late_request(2s))
    tab.click("Close month")
    tab.click("Close and charge")
    institute.epr.enter_reading(january, 1_040)
    expect becomes_true(10s, () => tab.has_text(css("body"), "The figures have just changed."))
    expect tab.is_visible("Ready to close")
  })
}

test "a reading that arrives after the closing is refused, and the logbook locks" with test_tabs {
  play(() => {
    institute = Institute()
    institute.complete_january()
    tab = institute.epr.manager.open_tab("/labs/{institute.epr.id}?month=2027-01")
    tab.type("At the end (m³)", "1070")
    tab.set_network(:late_request(2s))
    tab.click("Save EPR hall")
    close(institute.facility, january)
    expect becomes_true(10s, () => tab.has_text(css("body"), "January 2027 is closed."))
    expect tab.texts(css(".meter dd")) == ["1,000.00 m³", "1,030.00 m³", "30.00 m³"]
    expect not tab.is_visible("Add fill") and not tab.is_visible("Edit the 100.0 L of Jan 1")
  })
}

test "only the facility manager reopens, and only the closing that's latest and was seen" {
  play(() => {
    institute = Institute()
    Institute { facility, nmr, epr } = institute
    institute.complete_january()
    close(facility, january)
    closed = facility.send(Server.checklist.read(january)).closed else panic("it's closed")
    reopening = Server.closing.reopen(january, Seen.of(closed), "A typo")
    expect nmr.manager.send(reopening) fails e and e.kind is :forbidden
    facility.send(reopening)
    expect facility.send(reopening) fails e and e.message == "January 2027 is already open."

    scenarios.wait(1m)
    close(facility, january)
    expect facility.send(reopening) fails e and e.code == "changed_elsewhere"

    for team in [nmr, epr] { team.enter_reading(february, 1_300) }
    buy(facility, february, liters: 100, cost: 0)
    set_terms(facility, february, recycling_cost: 0)
    close(facility, february)
    earlier = facility.send(Server.checklist.read(january))
    expect not earlier.may_reopen
    too_early =
      Server.closing.reopen(january, Seen.of(earlier.closed else panic("it's closed")), "A typo")
    expect facility.send(too_early) fails e
      and e.message == "Only the latest closed month can be reopened."
  })
}
