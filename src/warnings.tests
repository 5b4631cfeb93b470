// The warnings of marks are tested in run_outs.tests, and those of early readings in
// readings.tests.
import test_tabs { css }
import server/scenarios
import ./checklist
import ./helpers { add_meter, february, january, march, quarter }
import ./institute { Institute, Quarter, Trio }
import ./main { play }
import ./reports

with scenarios

test "figures that look like a mistake get a warning" {
  play(() => {
    institute = Institute()
    Institute { facility, epr, .. } = institute
    institute.complete_january()
    expect facility.send(Server.checklist.read(january)).warnings.is_empty()
    epr.enter_reading(january, 1_090)
    expect facility.send(Server.checklist.read(january)).warnings == [
      "Only 20.0 L was lost, and the labs that lost it pay for all 100.0 L bought.",
      "EPR returned 20.0 L more than it took. The extra earns no credit.",
    ]
    expect facility.send(Server.checklist.read(march)).warnings[0].contains("isn't over")

    epr.add_fill(february, 10)
    epr.enter_reading(february, 1_090)
    institute.nmr.enter_reading(february, 1_210)
    expect facility.send(Server.checklist.read(february)).warnings
      == ["Helium was lost, but no purchases have been entered."]
  })
}

test "a lab that took liquid and has no meter is named, and the month still closes" with test_tabs {
  play(() => {
    Trio { facility, .. } = Trio()
    tab = facility.open_tab("/months/2027-01")
    expect tab.texts(css(".alert"))
      == ["Beta took 100.0 L and had no meter in use, so all of it counts as lost."]
    tab.click("Close month")
    tab.click("Close and charge")
    closed = facility.send(Server.reports.one(january))
    expect closed.stage is :closed
    expect closed.rows.map(row => "{row.lab_name} {row.charge?.total() else 0}")
      == ["Alpha 300.00", "Beta 1100.00"]
  })
}

test "a meter that's in use ends that warning, even if it passed nothing" {
  play(() => {
    Trio { facility, beta, .. } = Trio()
    add_meter(facility, beta, january).enter_reading(january, each(0, 45))
    expect facility.send(Server.checklist.read(january)).warnings.is_empty()
  })
}

fn warnings_by_month(books: Quarter) -> List<Text> {
  quarter.map(month => {
    found = books.facility.send(Server.checklist.read(month)).warnings
    found.filter(warning => warning.starts_with("Alpha")).join(" ")
  })
}

test "the warning of extra gas counts what the lab brought in" {
  play(() => {
    expect warnings_by_month(Quarter.with_extra_gas()) == [
      "",
      "Alpha returned 20.0 L more than it brought in and took. The extra earns no credit.",
      "",
    ]
  })
}

test "a lab with no meter is named with what it used, for as long as its fill lasts" {
  play(() => {
    expect warnings_by_month(Quarter.unmetered()) == [
      "Alpha used 33.4 L and had no meter in use, so all of it counts as lost.",
      "Alpha used 33.3 L and had no meter in use, so all of it counts as lost.",
      "Alpha used 33.3 L and had no meter in use, so all of it counts as lost.",
    ]
  })
}
