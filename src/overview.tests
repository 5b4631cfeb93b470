// The first screen, with its reminders and its chart.
import test_tabs { becomes_true, css, role }
import time { YearMonth }
import server/scenarios { TestClient }
import ../share/units { Liters }
import ./helpers {
  Team, add_meter, add_team, buy, close, february, invited, january, march, read_as_liquid,
  set_terms, signed_in, start_books,
}
import ./institute { Institute, Quarter }
import ./labs { LabDetails }
import ./main { play }
import ./meters { MeterDetails }

with scenarios

// In February, which is open, NMR recovers half of 200 L, and EPR hasn't read its meter.
fn two_months() -> Institute {
  institute = Institute()
  institute.complete_january()
  close(institute.facility, january)
  institute.nmr.add_fill(february, 200)
  institute.nmr.enter_reading(february, 1_285)
  institute.epr.add_fill(february, 70)
  institute
}

test "the chart has a point for each rate that's known, at the right height" with test_tabs {
  play(() => {
    tab = two_months().nmr.manager.open_tab("/")
    expect tab.texts(css(".legend button")) == ["EPR", "NMR", "All labs"]
    expect tab.texts(css(".month-axis > span")) == ["Jan 2027", "Feb"]
    expect tab.count(css(".dot")) == 4
    plot = tab.bounding_box(css(".plot"))
    for (label, across, height) in [
      ("EPR, January 2027: 40.0%", 0.25, 0.4),
      ("NMR, January 2027: 93.3%", 0.25, 0.933),
      ("NMR, February 2027: 50.0%", 0.75, 0.5),
      ("All labs, January 2027: 80.0%", 0.25, 0.8),
    ] {
      dot = tab.bounding_box(role(:img, label))
      expect (dot.x + dot.width / 2.0 - (plot.x + across * plot.width)).abs() < 1.0
      expect (dot.y + dot.height / 2.0 - (plot.y + (1.0 - height) * plot.height)).abs() < 1.0
    }

    // Ann's own lab is picked out until she chooses another.
    expect tab.attribute(css(".picked path"), "d") == "M25.0,6.7L75.0,50.0"
    tab.click(css(".legend button", text: "EPR"))
    expect tab.name_of(css(".picked .dot")) == "EPR, January 2027: 40.0%"
  })
}

test "the totals count only figures that are known, and only closed months' charges"
    with test_tabs {
  play(() => {
    institute = two_months()
    tab = institute.facility.open_tab("/")
    tab.resize(1_280, 1_400)
    expect tab.texts(css(".stats > div")) == [
      "Recovery rate 70.0% of 600.0 L taken",
      "Recovered 420.0 L came back for reuse",
      "Lost 180.0 L had to be replaced",
      "Charged €4,800.00 in 1 closed month",
    ]

    institute.epr.enter_reading(february, 1_030)
    buy(institute.facility, february, liters: 100, cost: 900)
    set_terms(institute.facility, february, recycling_cost: 100)
    tab.reload()
    expect tab.texts(css("tbody tr"))
      == ["NMR 500.0 L 120.0 L 76.0% €1,600.00", "EPR 170.0 L 130.0 L 23.5% €3,200.00"]
    expect tab.is_visible("February 2027 is ready to close.")
  })
}

test "the rates, the totals and the chart go by what was used" with test_tabs {
  play(() => {
    Quarter { facility, alpha, .. } = Quarter.steady()

    // Alpha then still has 100 L that it took, and isn't known to have used.
    alpha.enter_reading(march, none)
    tab = facility.open_tab("/")
    tab.resize(1_280, 1_400)
    expect tab.texts(css(".stats > div"))[..3] == [
      "Recovery rate 86.0% of 500.0 L used",
      "Recovered 430.0 L came back for reuse",
      "Lost 70.0 L had to be replaced",
    ]
    expect tab.texts(css("tr")) == [
      "Lab Taken Used Lost Recovery Charged",
      "Alpha 300.0 L 200.0 L 10.0 L 95.0% €0.00",
      "Beta 300.0 L 300.0 L 60.0 L 80.0% €0.00",
    ]
    for month in ["January", "February"] {
      expect tab.is_visible(role(:img, "Alpha, {month} 2027: 95.0%"))
      expect tab.is_visible(role(:img, "All labs, {month} 2027: 87.5%"))
    }

    // Once it has used all that it took, the column goes, even if the table is sorted by it.
    tab.click(css("th button", text: "Used"))
    alpha.enter_reading(march, 1_213.75)
    expect becomes_true(
      10s,
      () => tab.texts(css("thead tr")) == ["Lab Taken Lost Recovery Charged"],
    )
    expect tab.texts(css("tbody tr"))
      == ["Alpha 300.0 L 15.0 L 95.0% €0.00", "Beta 300.0 L 60.0 L 80.0% €0.00"]
  })
}

test "a lab's Taken says how much more it took in months that aren't counted yet" with test_tabs {
  play(() => {
    Quarter { facility, alpha, .. } = Quarter(first_purchase: february)
    for (month, liters) in [(january, 50), (february, 300), (march, 20)] {
      alpha.add_fill(month, Liters(liters))
    }

    read_as_liquid(alpha, [40])
    tab = facility.open_tab("/")
    tab.resize(1_280, 1_400)
    beta = "Beta 300.0 L 60.0 L 80.0% €0.00"
    expect tab.texts(css("tbody tr"))
      == ["Alpha 50.0 L 320.0 L more not yet counted 10.0 L 80.0% €0.00", beta]

    read_as_liquid(alpha, [40, 240])
    tab.reload()
    expect tab.texts(css("tbody tr"))
      == ["Alpha 350.0 L 20.0 L more not yet counted 70.0 L 80.0% €0.00", beta]
  })
}

test "a month that's read, but waits for an earlier reading, isn't counted yet either"
    with test_tabs {
  play(() => {
    Quarter { facility, alpha, .. } = Quarter.unread(months: 3)
    alpha.add_fill(february, 40)
    tab = facility.open_tab("/")
    tab.resize(1_280, 1_400)
    expect tab.texts(css("tbody tr")).has("Alpha 0.0 L 340.0 L more not yet counted 0.0 L – €0.00")
  })
}

test "each person is told just what they have to do" with test_tabs {
  play(() => {
    Institute { facility, nmr, epr } = two_months()
    reminders = css(".reminder span")
    expect nmr.manager.open_tab("/").count(reminders) == 0
    expect epr.manager.open_tab("/").texts(reminders)
      == ["EPR still owes a meter reading for February 2027."]
    expect facility.open_tab("/").texts(reminders)
      == ["February 2027 has ended, and isn't complete yet."]

    newcomer = invited("cy").0.open_tab("/")
    expect newcomer.is_visible("The facility manager hasn't given you a lab yet.")
    expect not newcomer.received_text().contains("K-NMR")
  })
}

test "the reminders reach back further than the chart does" with test_tabs {
  play(() => {
    (facility, june) = (signed_in("admin"), YearMonth { year: 2025, month: 6 })
    start_books(facility, first_month: june)
    nmr = add_team(facility, "NMR", "ann")
    _ = add_meter(facility, nmr, june)

    reminders = css(".reminder span")
    expect nmr.manager.open_tab("/").texts(reminders)
      == ["NMR still owes a meter reading for June 2025."]
    expect facility.open_tab("/").texts(reminders)
      == ["June 2025 has ended, and isn't complete yet."]
  })
}

type Months = Int where 0 <= it <= 26

// Of the months that have ended, how many a lab's meter was in use for, was read in, and are
// closed.
data Backlog { ended: Months, metered: Months, read: Months, closed: Months, has_terms: Bool }

test "each reminder leads to the month where the work can be done" (drawn: Backlog) with test_tabs {
  set_time_limit(3m)
  Backlog { ended, metered, has_terms, .. } = drawn
  read = min(drawn.read, min(metered, ended))
  is_owing = read < min(metered, ended)
  closed = if has_terms {
    min(drawn.closed, if is_owing { read } else { ended })
  } else {
    0
  }

  play(() => {
    months = (march.plus_months(-ended) else panic("it's 2027")).through(march)
    (facility, nmr) = behind_with(months, Backlog { ..drawn, read, closed })

    lab_tab = nmr.manager.open_tab("/")
    expect lab_tab.count(css(".reminder")) == (if is_owing { 1 } else { 0 })
    if is_owing {
      lab_tab.click("Enter the reading")
      expect lab_tab.value("Month") == "{months[read]}" and lab_tab.is_visible("Save Cellar")
    }

    office = facility.open_tab("/")
    expect office.count(css(".reminder")) == (if closed < ended { 1 } else { 0 })
    if closed < ended {
      is_ready = has_terms and (closed < read or not is_owing)
      expect office.has_text(css(".reminder"), "is ready to close") == is_ready
      office.click("Go to the month")
      expect office.value("Month") == "{months[closed]}"
      expect office.is_enabled("Close month") == is_ready
    }
  })
}

fn behind_with(months: [YearMonth], backlog: Backlog) -> (TestClient, Team) {
  facility = signed_in("admin")
  start_books(facility, first_month: months[0])
  (manager, manager_id) = invited("ann")
  id = facility.send(Server.labs.add(LabDetails { name: "NMR", manager_ids: [manager_id] }))
  var nmr = Team { id, manager }
  if backlog.metered > 0 {
    last_month = copy months.get(backlog.metered - 1)
    meter = MeterDetails { name: "Cellar", start: 0, first_month: months[0], last_month }
    nmr.meter_id = facility.send(Server.meters.add(id, meter))
  }

  for month in months[..backlog.read] { nmr.enter_reading(month, 0) }
  if backlog.has_terms {
    for month in months { set_terms(facility, month, recycling_cost: 0) }
  }

  for month in months[..backlog.closed] { close(facility, month) }
  (facility, nmr)
}
