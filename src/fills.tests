import calls { ExportCall }
import test_tabs { BrowserTab, css, role }
import server/scenarios { TestClient, kill, start, wait }
import ./helpers { edit_lab, edit_lab_call, february, january, march, race }
import ./institute { Institute }
import ./main { play }
import ./logbook
import ../share/units { Liters }

with scenarios

fn add_by_form(tab: BrowserTab, date: Str, liters: Str, note: Str = "") {
  tab.type("Taken on", date)
  tab.type("Liters", liters)
  tab.type("Instrument or note", note)
  tab.click("Add fill")
}

test "fills are listed by date with their total, and can be moved or deleted" with test_tabs {
  play(() => {
    Institute { nmr, epr, .. } = Institute()
    epr.add_fill(february, 7)
    tab = nmr.manager.open_tab("/labs/{nmr.id}?month=2027-02")
    add_by_form(tab, "2027-02-20", "120.5", "800 MHz")
    add_by_form(tab, "2027-02-03", "60", "600 MHz")
    add_by_form(tab, "2027-01-31", "9")
    expect tab.is_visible("Added 9.0 L to January 2027.")
    expect tab.texts(css("tbody tr")) == ["Feb 3 60.0 L 600 MHz ann", "Feb 20 120.5 L 800 MHz ann"]
    expect tab.texts(css(".sum")) == ["180.5 L"]

    tab.click("Edit the 60.0 L of Feb 3")
    tab.type("Day", "2027-03-01")
    tab.type("Liters taken", "65")
    tab.click("Save fill")
    tab.click("Delete the 120.5 L of Feb 20")
    tab.click(role(:button, "Delete"))
    expect tab.is_visible("No fills have been entered for February 2027.")
    tab.click("Next month")
    expect tab.texts(css("tbody tr")) == ["Mar 1 65.0 L 600 MHz ann"]
    expect tab.value("Taken on") == "2027-03-01"
  })
}

test "a fill needs some liters, and a day that the books have" with test_tabs {
  play(() => {
    Institute { nmr, .. } = Institute()
    tab = nmr.manager.open_tab("/labs/{nmr.id}")
    add_by_form(tab, "2027-03-01", "-5")
    expect tab.is_visible("Enter from 0.1 to 100,000 liters.")
    add_by_form(tab, "2027-03-02", "5")
    expect tab.is_visible("That day hasn't come yet.")
    add_by_form(tab, "2026-12-31", "5")
    expect tab.is_visible("The books begin in January 2027.")
  })
}

test "a lab manager can't see, add, edit or delete another lab's fills" {
  play(() => {
    Institute { nmr, epr, .. } = Institute()
    nmr.add_fill(january, 100)
    (bo, fill) = (epr.manager, copy nmr.logbook(january).fills[0])
    change = Edit.of(fill.details, FillDetails { ..fill.details, liters: 900 })
    expect bo.send(Server.logbook.read(nmr.id, january)) fails e and e.kind is :not_found
    expect bo.send(Server.fills.add(nmr.id, fill.details)) fails e and e.kind is :not_found
    for lab_id in [nmr.id, epr.id] {
      expect bo.send(Server.fills.update(lab_id, january, fill.id, change)) fails e
        and e.kind is :not_found
      expect bo.send(Server.fills.delete(Seen.of(ListedFill { ..fill, lab_id }))) fails e
        and e.kind is :not_found
    }

    expect nmr.logbook(january).fills == [fill]
  })
}

test "a fill is added once, whatever the network does, and outlasts a restart" with test_tabs {
  play(() => {
    Institute { nmr, .. } = Institute()
    tab = nmr.manager.open_tab("/labs/{nmr.id}")
    tab.set_network(each(:lost_request(1), :lost_reply(1), :repeat(5s)))
    add_by_form(tab, "2027-03-01", "80")
    wait(45s)
    tab.close()
    kill()
    start([])
    expect nmr.logbook(march).fills.size == 1
  })
}

test "a busy month's fills are all listed" with test_tabs {
  play(() => {
    Institute { nmr, .. } = Institute()
    for _ in 0..110 { nmr.add_fill(march, 2) }
    tab = nmr.manager.open_tab("/labs/{nmr.id}")
    expect tab.count(css("tbody tr")) == 110 and tab.texts(css(".sum")) == ["220.0 L"]
  })
}

test "a facility manager sets a lab's limit, and a fill can then last that long" with test_tabs {
  play(() => {
    Institute { facility, nmr, .. } = Institute()
    office = facility.open_tab("/labs")
    office.click("Edit NMR")
    expect office.value("Longest fill (months)") == "1"
    for limit in ["0", "13", "3"] {
      office.type("Longest fill (months)", limit)
      office.click("Save lab")
      expect office.is_visible("Enter from 1 to 12 months.") == (limit != "3")
    }

    tab = nmr.manager.open_tab("/labs/{nmr.id}")
    expect tab.is_visible("Up to 3")
    for (months, message) in [
      ("0", "Enter from 1 to 12 months."),
      ("4", "This lab's limit is 3 months."),
      ("3", "Added 300.0 L to March 2027."),
    ] {
      tab.type("Lasts (months)", months)
      add_by_form(tab, "2027-03-01", "300")
      expect tab.is_visible(message)
    }

    fill_rows = css("[aria-label=Fills] tbody tr")
    expect tab.texts(fill_rows) == ["Mar 1 300.0 L for 3 months ann"]
    expect tab.value("Lasts (months)") == "1"
    tab.click("Edit the 300.0 L of Mar 1")
    tab.type("Months that it lasts", "2")
    tab.click("Save fill")
    expect tab.texts(fill_rows) == ["Mar 1 300.0 L for 2 months ann"]
  })
}

// Sends a call that has a 3 in one field, with a number that the field's type rules out.
fn status_with<T: Owned>(person: TestClient, call: ExportCall<T>, field: Str, number: Int) -> Int {
  var request = person.new_call(call)
  request.body = request.body.replace("\"{field}\":3", "\"{field}\":{number}")
  request.send().status()
}

test "nobody goes over a lab's limit, and its own manager can't change it" {
  play(() => {
    Institute { facility, nmr, epr } = Institute()
    edit_lab(facility, nmr.id, lab => lab.fill_limit = 3)
    fill = FillDetails { date: january.first_day(), liters: 300, months: 3 }
    for (team, months) in [(nmr, 4), (epr, 2)] {
      for person in [team.manager, facility] {
        expect person.send(Server.fills.add(team.id, FillDetails { ..fill, months })) fails e
          and e.message.starts_with("This lab's limit is")
      }
    }

    expect status_with(facility, Server.fills.add(nmr.id, fill), "months", 0) == 400
    raising = edit_lab_call(facility, epr.id, lab => lab.fill_limit = 3)
    for limit in [0, 13] {
      expect status_with(facility, raising, "fill_limit", limit) == 400
    }

    changing = edit_lab_call(facility, nmr.id, lab => lab.fill_limit = each(2, 4))
    expect nmr.manager.send(changing) fails e and e.kind is :forbidden
    expect [nmr, epr].map(team => team.logbook(january).fill_limit) == [3, 1]
    expect [nmr, epr].all(team => team.logbook(january).fills.is_empty())
  })
}

test "a fill that's over a lowered limit can be edited, but not given other months over it" {
  play(() => {
    Institute { facility, nmr, .. } = Institute()
    edit_lab(facility, nmr.id, lab => lab.fill_limit = 3)
    nmr.add_fill(january, 300, months: 3)
    edit_lab(facility, nmr.id, lab => lab.fill_limit = 1)
    ListedFill { id, details, .. } = copy nmr.logbook(january).fills[0]
    shortened = Edit.of(details, FillDetails { ..details, months: 2 })
    expect nmr.manager.send(Server.fills.update(nmr.id, january, id, shortened)) fails e
      and e.message == "This lab's limit is 1 month."

    (date, liters) = (each(january, february).last_day(), Liters(each(300, 450)))
    edited = FillDetails { ..details, note: "600 MHz", date, liters }
    _ = nmr.manager.send(Server.fills.update(nmr.id, january, id, Edit.of(details, edited)))
    expect nmr.logbook(edited.date.year_month()).fills.map(fill => fill.details) == [edited]
  })
}

test "a fill that's sent as the limit is lowered is either saved whole, or refused" {
  play(() => {
    Institute { facility, nmr, .. } = Institute()
    edit_lab(facility, nmr.id, lab => lab.fill_limit = 3)
    lowering = edit_lab_call(facility, nmr.id, lab => lab.fill_limit = 1)
    adding = Server.fills.add(nmr.id, FillDetails { date: march.first_day(), liters: 9, months: 3 })
    replies = race(() => facility.post_call(lowering), () => nmr.manager.post_call(adding))
    expect replies[0].status() == 200 and replies[1].status() is 200 | 400
    book = nmr.logbook(march)
    expect book.fill_limit == 1
    expect book.fills.sum(fill => fill.details.months)
      == (if replies[1].status() == 200 { 3 } else { 0 })
  })
}
