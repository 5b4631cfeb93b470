import calls { Edit, Seen }
import test_tabs { css }
import server/scenarios { wait }
import ../share/months { month_after }
import ./helpers { Team, add_meter, february, january, march, retire_meter, signed_in }
import ./institute { Institute }
import ./main { play }
import ./meters { MeterDetails }
import ./checklist
import ./logbook

with scenarios

test "a lab manager is led to each missing reading, and sees the gas that it adds" with test_tabs {
  play(() => {
    tab = Institute().nmr.manager.open_tab("/")
    tab.click(css("nav a", text: "NMR"))
    tab.click("Enter it now")
    expect tab.value("Month") == "2027-01" and tab.is_visible("Reading missing")
    tab.type("At the end (m³)", "1210.5")
    tab.click("Save NMR hall")
    expect tab.texts(css(".meter dd")) == ["1,000.00 m³", "210.50 m³"]
    expect tab.is_visible("Entered by ann on Mar 1, 2027")

    tab.click("Enter it now")
    expect tab.value("Month") == "2027-02" and tab.value("At the end (m³)") == ""
    tab.type("At the end (m³)", "1210")
    tab.click("Save NMR hall")
    expect tab.is_visible("A meter can't run backward, and this one began the month at 1210.50 m³.")
    tab.type("At the end (m³)", "1300")
    tab.click("Save NMR hall")
    expect tab.texts(css(".meter dd")) == ["1,210.50 m³", "89.50 m³"]
    expect not tab.is_visible("Enter it now")
  })
}

test "readings go in order, and only the latest can be taken back" {
  play(() => {
    Institute { nmr, .. } = Institute()
    expect nmr.enter_reading(february, 1_200) fails e
      and e.message == "Enter the reading for January 2027 first."
    nmr.enter_reading(january, 1_000)
    nmr.enter_reading(february, 1_200)
    expect nmr.enter_reading(january, 1_200.01) fails e and e.message.contains("more than the next")
    nmr.enter_reading(january, 1_200)
    expect nmr.enter_reading(january, none) fails e and e.message.contains("can't be left blank")
    expect nmr.manager.send(nmr.first_reading_call(month_after(march), 1_300)) fails e
      and e.message == "April 2027 hasn't begun yet."
    nmr.enter_reading(february, none)
    nmr.enter_reading(january, none)
  })
}

test "a lab manager can't read another lab's meter, even through their own lab" {
  play(() => {
    Institute { facility, nmr, epr } = Institute()
    expect epr.manager.send(nmr.first_reading_call(january, 1_100)) fails e
      and e.message == "That isn't one of your labs."
    mixed = Team { ..epr, meter_id: nmr.meter_id }
    expect mixed.manager.send(mixed.first_reading_call(january, 1_100)) fails e
      and e.kind is :not_found
    _ = facility.send(nmr.first_reading_call(january, 1_100))
  })
}

test "a meter can't be changed or deleted from under its readings" {
  play(() => {
    Institute { facility, nmr, .. } = Institute()
    nmr.enter_reading(january, 1_100)
    nmr.enter_reading(february, 1_200)
    meter = copy facility.send(Server.meters.list(nmr.id))[0]
    for misfit in [
      MeterDetails { ..meter.details, start: 1_101 },
      MeterDetails { ..meter.details, first_month: february },
      MeterDetails { ..meter.details, last_month: january },
    ] {
      updating = Server.meters.update(nmr.id, meter.id, Edit.of(meter.details, misfit))
      expect facility.send(updating) fails e
        and e.kind is :invalid
        and e.message.contains("reading")
    }

    expect facility.send(Server.meters.delete(Seen.of(meter))) fails e
      and e.message.contains("has readings")
  })
}

test "a reading from early in the month is flagged until it's saved again" with test_tabs {
  play(() => {
    Institute { facility, nmr, epr } = Institute()
    for month in january.through(march) { nmr.enter_reading(month, 1_100) }
    tab = nmr.manager.open_tab("/labs/{nmr.id}")
    expect tab.has_text(css(".meter"), "This was read before the month's end.")
    tab.close()

    // This goes to March 28.
    wait(24h * 27)
    (reading, warning) =
      (Server.checklist.read(march), "NMR read a meter well before the month's end.")
    for person in [nmr.manager, facility] { expect person.send(reading).warnings.has(warning) }
    expect not epr.manager.send(reading).warnings.has(warning)
    nmr.enter_reading(march, 1_100)
    expect not nmr.logbook(march).meters[0].is_early
  })
}

test "a replaced meter's final reading isn't early, though its successor's is" with test_tabs {
  play(() => {
    Institute { facility, nmr, .. } = Institute()
    retire_meter(facility, nmr, march)

    // This goes to March 9.
    wait(24h * 8)
    for month in january.through(march) { nmr.enter_reading(month, 1_100) }
    (reading, warning) =
      (Server.checklist.read(march), "NMR read a meter well before the month's end.")
    for person in [nmr.manager, facility] { expect not person.send(reading).warnings.has(warning) }
    tab = nmr.manager.open_tab("/labs/{nmr.id}")
    expect tab.count(css(".meter")) == 1 and tab.count(css(".meter .alert")) == 0

    add_meter(facility, nmr, march).enter_reading(march, 5)
    for person in [nmr.manager, facility] { expect person.send(reading).warnings.has(warning) }
    tab.reload()
    expect tab.texts(css(".meter:has(.alert) h3")) == ["Cellar"]
  })
}

type MarchDay = Int where 1 <= it <= 31

// A meter may have been given March as its last month by the day that it's read. In April, its last
// month is set anew.
type LastMonth = not_set | march | april
data Life { is_retired_when_read: Bool, last: LastMonth }
type Lives = List<Life> where 1 <= it.size <= 3

test "a reading is called early just where its meter ran on for over three days of the month" (
  day: MarchDay,
  lives: Lives,
) {
  set_time_limit(5m)
  play(() => {
    Institute { nmr, .. } = Institute()
    april = month_after(march)
    wait(24h * (day - 1))
    var facility = signed_in("admin"), added = List<(Text, MeterDetails)>()
    for life in lives {
      last_month = if life.is_retired_when_read { some(march) } else { none }
      details = MeterDetails { name: "Cellar", start: 0, first_month: march, last_month }
      meter_id = facility.send(Server.meters.add(nmr.id, details))
      _ = facility.send(Team { ..nmr, meter_id }.first_reading_call(march, 5))
      added.push((meter_id, details))
    }

    wait(24h * (32 - day))
    facility = signed_in("admin")
    for i, (meter_id, details) in added {
      last_month = [none, some(march), some(april)][Int(lives[i].last)]
      change = Edit.of(details, MeterDetails { ..details, last_month })
      _ = facility.send(Server.meters.update(nmr.id, meter_id, change))
    }

    for person in [signed_in("ann"), facility] {
      // The meters that ran on are those that April's logbook asks for a reading of.
      running = person.send(Server.logbook.read(nmr.id, april)).meters.map(it => copy it.id)
      listed = person.send(Server.logbook.read(nmr.id, march)).meters
      cut_short = listed.filter(it => it.entered is not none and running.has(it.id) and day < 28)
      expect listed.filter(it => it.is_early) == cut_short
      warnings = person.send(Server.checklist.read(march)).warnings
      expect warnings.any(it => it.contains("read a meter")) != cut_short.is_empty()
    }
  })
}

test "of two people who enter the same reading, the second is asked which to keep" with test_tabs {
  play(() => {
    Institute { facility, nmr, .. } = Institute()
    address = "/labs/{nmr.id}?month=2027-01"
    (anns_tab, office) = (nmr.manager.open_tab(address), facility.open_tab(address))
    anns_tab.type("At the end (m³)", "1210")
    office.type("At the end (m³)", "1200")
    office.click("Save NMR hall")
    anns_tab.click("Save NMR hall")
    expect anns_tab.has_text(css(".meter"), "while you were editing")
    expect nmr.logbook(january).meters[0].entry.dial == some(1_200)

    anns_tab.click("Keep mine")
    anns_tab.click("Save NMR hall")
    expect nmr.logbook(january).meters[0].entry.dial == some(1_210)
  })
}
