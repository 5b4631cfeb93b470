import test_tabs { BrowserTab, css, role }
import server/scenarios { kill, start, wait }
import ./institute { Institute, february, january, march }
import ./main { play }
import ./logbook

with scenarios

fn add_by_form(tab: BrowserTab, date: Str, liters: Str, note: Str = "") {
  tab.type("Taken on", date)
  tab.type("Liters", liters)
  tab.type("Instrument or note", note)
  tab.click("Add fill")
}

test "fills are listed by date with their total, and can be moved or deleted" with test_tabs {
  play(() => {
    Institute { nmr, epr, .. } = Institute()
    epr.add_fill(february, 7)
    tab = nmr.manager.open_tab("/labs/{nmr.id}?month=2027-02")
    add_by_form(tab, "2027-02-20", "120.5", "800 MHz")
    add_by_form(tab, "2027-02-03", "60", "600 MHz")
    add_by_form(tab, "2027-01-31", "9")
    expect tab.is_visible("Added 9.0 L to January 2027.")
    expect tab.texts(css("tbody tr")) == ["Feb 3 60.0 L 600 MHz ann", "Feb 20 120.5 L 800 MHz ann"]
    expect tab.texts(css(".sum")) == ["180.5 L"]

    tab.click("Edit the 60.0 L of Feb 3")
    tab.type("Day", "2027-03-01")
    tab.type("Liters taken", "65")
    tab.click("Save fill")
    tab.click("Delete the 120.5 L of Feb 20")
    tab.click(role(:button, "Delete"))
    expect tab.is_visible("No fills have been entered for February 2027.")
    tab.click("Next month")
    expect tab.texts(css("tbody tr")) == ["Mar 1 65.0 L 600 MHz ann"]
    expect tab.value("Taken on") == "2027-03-01"
  })
}

test "a fill needs some liters, and a day that the books have" with test_tabs {
  play(() => {
    Institute { nmr, .. } = Institute()
    tab = nmr.manager.open_tab("/labs/{nmr.id}")
    add_by_form(tab, "2027-03-01", "-5")
    expect tab.is_visible("Enter from 0.1 to 100,000 liters.")
    add_by_form(tab, "2027-03-02", "5")
    expect tab.is_visible("That day hasn't come yet.")
    add_by_form(tab, "2026-12-31", "5")
    expect tab.is_visible("The books begin in January 2027.")
  })
}

test "a lab manager can't see, add, edit or delete another lab's fills" {
  play(() => {
    Institute { nmr, epr, .. } = Institute()
    nmr.add_fill(january, 100)
    (bo, fill) = (epr.manager, copy nmr.logbook(january).fills[0])
    change = Edit.of(fill.details, FillDetails { ..fill.details, liters: 900 })
    expect bo.send(Server.logbook.read(nmr.id, january)) fails e and e.kind is :not_found
    expect bo.send(Server.fills.add(nmr.id, fill.details)) fails e and e.kind is :not_found
    for lab_id in [nmr.id, epr.id] {
      expect bo.send(Server.fills.update(lab_id, january, fill.id, change)) fails e
        and e.kind is :not_found
      expect bo.send(Server.fills.delete(Seen.of(ListedFill { ..fill, lab_id }))) fails e
        and e.kind is :not_found
    }

    expect nmr.logbook(january).fills == [fill]
  })
}

test "a fill is added once, whatever the network does, and outlasts a restart" with test_tabs {
  play(() => {
    Institute { nmr, .. } = Institute()
    tab = nmr.manager.open_tab("/labs/{nmr.id}")
    tab.set_network(each(:lost_request(1), :lost_reply(1), :repeat(5s)))
    add_by_form(tab, "2027-03-01", "80")
    wait(45s)
    tab.close()
    kill()
    start([])
    expect nmr.logbook(march).fills.size == 1
  })
}

test "a busy month's fills are all listed" with test_tabs {
  play(() => {
    Institute { nmr, .. } = Institute()
    for _ in 0..110 { nmr.add_fill(march, 2) }
    tab = nmr.manager.open_tab("/labs/{nmr.id}")
    expect tab.count(css("tbody tr")) == 110 and tab.texts(css(".sum")) == ["220.0 L"]
  })
}
