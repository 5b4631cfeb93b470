import test_tabs
import server/scenarios
import ./account { signed_in }
import ./main { play }

with scenarios

test "the books are started, after two mistakes, and their currency is changed" with test_tabs {
  play(() => {
    facility = signed_in("admin")
    tab = facility.open_tab("/")
    expect tab.value("First month to bill") == "2027-03"
    tab.type("First month to bill", "2027-04")
    tab.type("Time zone", "Mars/Olympus")
    tab.click("Start the books")
    expect tab.is_visible("Enter a time zone such as Europe/Berlin.")
    tab.type("Time zone", "Europe/Zurich")
    tab.click("Start the books")
    expect tab.is_visible("Choose this month, or one in the last ten years.")
    tab.type("First month to bill", "2027-01")
    tab.click("Start the books")

    tab.click("Settings")
    tab.type("Currency", "CHF")
    tab.click("Save settings")
    saved = facility.send(Server.books.settings())
    expect "{saved.first_month} {saved.currency} {saved.time_zone}" == "2027-01 CHF Europe/Zurich"
    expect facility.send(Server.books.start(saved)) fails e
      and e.message == "The books have already been started."
  })
}
