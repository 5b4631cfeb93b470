import test_tabs
import server/scenarios
import ./checklist
import ./helpers { close, february, january, reopen, set_terms, signed_in, start_books }
import ./institute { Institute }
import ./main { play }
import ./reports

with scenarios

test "the books are started, after two mistakes, and their currency is changed" with test_tabs {
  play(() => {
    facility = signed_in("admin")
    tab = facility.open_tab("/")
    expect tab.value("First month to bill") == "2027-03"
    tab.type("First month to bill", "2027-04")
    tab.type("Time zone", "Mars/Olympus")
    tab.click("Start the books")
    expect tab.is_visible("Enter a time zone such as Europe/Berlin.")
    tab.type("Time zone", "Europe/Zurich")
    tab.click("Start the books")
    expect tab.is_visible("Choose this month, or one in the last ten years.")
    tab.type("First month to bill", "2027-01")
    tab.click("Start the books")

    tab.click("Settings")
    tab.type("Currency", "CHF")
    tab.click("Save settings")
    saved = facility.send(Server.books.settings())
    expect "{saved.first_month} {saved.currency} {saved.time_zone}" == "2027-01 CHF Europe/Zurich"
    expect facility.send(Server.books.start(saved)) fails e
      and e.message == "The books have already been started."
  })
}

test "the first month can move back, but not past a meter, and the overview keeps to a year" {
  play(() => {
    Institute { facility, .. } = Institute()
    saved = facility.send(Server.books.settings())
    later = Edit.of(saved, Settings { ..saved, first_month: february })
    expect facility.send(Server.books.update(later)) fails e
      and e.message == "There are meters or entries from before that month."

    earlier = Settings { ..saved, first_month: YearMonth { year: 2025, month: 1 } }
    _ = facility.send(Server.books.update(Edit.of(saved, earlier)))
    year = facility.send(Server.reports.past_year())
    expect year.size == 13 and "{year[0].month}" == "2026-03"
  })
}

test "the first month can't move past a month that was reopened, even once that's empty" {
  play(() => {
    facility = signed_in("admin")
    start_books(facility)
    set_terms(facility, january, recycling_cost: 0)
    close(facility, january)
    reopen(facility, january)
    set_terms(facility, january, recycling_cost: none, factor: none)

    saved = facility.send(Server.books.settings())
    later = Edit.of(saved, Settings { ..saved, first_month: february })
    expect facility.send(Server.books.update(later)) fails e
      and e.message == "January 2027 has been reopened, and the record of that has to stay."
    expect facility.send(Server.checklist.read(january)).reopenings[0].reason == "A typo"

    // It can still move back, and then forward again as far as that month.
    earlier = Settings { ..saved, first_month: YearMonth { year: 2026, month: 6 } }
    _ = facility.send(Server.books.update(Edit.of(saved, earlier)))
    _ = facility.send(Server.books.update(Edit.of(earlier, saved)))
  })
}
