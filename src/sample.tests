import test_tabs
import server/scenarios
import ./account { signed_in }
import ./institute { february, january }
import ./main { play }
import ./people { invited }
import ./reports
import ./checklist

with scenarios

test "the sample loads once, only for a facility manager, and leaves last month open"
    with test_tabs {
  play(() => {
    expect invited("ann").0.send(Server.sample.load()) fails e and e.kind is :forbidden
    facility = signed_in("admin")
    tab = facility.open_tab("/")
    tab.click("Load a sample institute")
    tab.click("Load it")
    expect facility.send(Server.reports.one(january)).stage is :closed
    expect facility.send(Server.checklist.read(february)).steps[1].detail
      == "Waiting for EPR Spectroscopy."
    expect facility.send(Server.sample.load()) fails e
      and e.message.contains("only be loaded before")
  })
}
