import test_tabs { css }
import server/scenarios
import ./helpers { february, invited, january, signed_in }
import ./main { play }
import ./reports
import ./checklist
import ./labs

with scenarios

test "the sample loads once, only for a facility manager, and leaves last month open"
    with test_tabs {
  play(() => {
    expect invited("ann").0.send(Server.sample.load()) fails e and e.kind is :forbidden
    facility = signed_in("admin")
    tab = facility.open_tab("/")
    tab.click("Load a sample institute")
    tab.click("Load it")
    expect facility.send(Server.reports.one(january)).stage is :closed
    expect facility.send(Server.checklist.read(february)).steps[1].detail
      == "Waiting for EPR Spectroscopy."
    expect facility.send(Server.sample.load()) fails e
      and e.message.contains("only be loaded before")
  })
}

test "no screen is wider than a phone" with test_tabs {
  play(() => {
    facility = signed_in("admin")
    facility.send(Server.sample.load())
    lab = "/labs/{facility.send(Server.labs.list())[0].id}"
    tab = facility.open_tab("/account")
    tab.resize(375, 800)
    addresses: List<Text> = [
      "/", "/months", "/months/2027-01", "/months/2027-02", "/labs", "{lab}?month=2027-02",
      "{lab}?tab=history", "{lab}?tab=meters", "/people", "/settings",
    ]

    for address in addresses {
      tab.visit(address)
      expect not tab.overflows_horizontally(css("html, .stats dd"))
    }
  })
}
