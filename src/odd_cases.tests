// Odd cases in which several rules meet, each played from fresh books.
import test_tabs { css }
import time { YearMonth }
import server/scenarios { TestClient, anonymous, checkpoint }
import ./checklist
import ./helpers {
  Team, add_lab, add_meter, buy, close, edit_lab, february, id_of, invited, january, mailed_code,
  march, set_terms, signed_in, start_books,
}
import ./labs { LabDetails }
import ./main { play }
import ./people
import ./reports
import ./reset

with scenarios

// Every month has a factor of 0.75 and a recycling cost of €200. Returns the facility manager.
fn fresh_books(first_month: YearMonth = january) -> TestClient {
  facility = signed_in("admin")
  start_books(facility, first_month)
  for month in first_month.through(march) { set_terms(facility, month, recycling_cost: 200) }
  facility
}

const alpha_details = LabDetails { name: "Alpha", fill_limit: 3 }
const beta_details = LabDetails { name: "Beta", fill_limit: 3 }

fn warnings(person: TestClient, month: YearMonth) -> List<Text> {
  person.send(Server.checklist.read(month)).warnings
}

test "purchases are warned of just when they're over twice a loss" {
  play(() => {
    facility = fresh_books()
    alpha = add_meter(facility, add_lab(facility, alpha_details), january)
    alpha.add_fill(january, 100)
    alpha.enter_reading(january, 60)
    buy(facility, january, liters: 40, cost: 400)
    expect warnings(facility, january).is_empty()

    buy(facility, january, liters: 0.1, cost: 1)
    expect warnings(facility, january)
      == ["Only 20.0 L was lost, and the labs that lost it pay for all 40.1 L bought."]

    alpha.enter_reading(january, 75)
    expect facility.send(Server.reports.one(january)).lost() == some(0)
    expect warnings(facility, january).is_empty()
  })
}

test "the warnings come in a fixed order, and leave out other labs' logbooks" {
  play(() => {
    facility = fresh_books(first_month: march)
    (bo, bo_id) = invited("bo")
    alpha = add_meter(facility, add_lab(facility, alpha_details), march)
    beta = add_lab(facility, LabDetails { ..beta_details, manager_ids: [bo_id] })
    gamma = add_lab(facility, LabDetails { name: "Gamma", fill_limit: 3, manager_ids: [bo_id] })
    alpha.add_fill(march, 300, months: 3)
    alpha.enter_reading(march, 30)
    alpha.mark(march)
    beta.add_fill(march, 100)
    add_meter(facility, gamma, march).enter_reading(march, 15)

    expected: List<Text> = [
      "The month isn't over, and labs can't add to it once it's closed.",
      "Helium was lost, but no purchases have been entered.",
      "Beta took 100.0 L and had no meter in use, so all of it counts as lost.",
      "Gamma returned 20.0 L more than it took. The extra earns no credit.",
      "Alpha read a meter well before the month's end.",
      "Alpha has a fill marked as run out: the 300.0 L of Mar 1, which was due to last through May 2027.",
      "Gamma read a meter well before the month's end.",
    ]
    expect warnings(facility, march) == expected
    expect warnings(bo, march) == expected.filter(warning => not warning.starts_with("Alpha"))
  })
}

test "a month can wait for a reading that has to follow an earlier one" {
  play(() => {
    facility = fresh_books()
    alpha = add_meter(facility, add_lab(facility, alpha_details), january)
    alpha.add_fill(february, 100, months: 2)
    expect facility.send(Server.reports.one(march)).rows[0].brought_in == :waits_for(february)
    expect alpha.enter_reading(february, 30) fails e
      and e.message == "Enter the reading for January 2027 first."

    alpha.enter_reading(january, 0)
    alpha.enter_reading(february, 30)
    expect facility.send(Server.reports.one(march)).rows[0].brought_in == :known(50)
  })
}

test "a lab undoes a facility manager's mark, which leaves no trace" {
  play(() => {
    facility = fresh_books()
    (ann, ann_id) = invited("ann")
    details = LabDetails { ..alpha_details, manager_ids: [ann_id] }
    alpha = Team { ..add_lab(facility, details), manager: ann }
    alpha.add_fill(january, 100, months: 2)
    for _ in 0..2 {
      add_meter(facility, alpha, january).enter_reading(january, 10)
    }

    bill = facility.send(Server.reports.one(january))
    (logbook, warned) = (alpha.logbook(january), warnings(facility, january))

    // The gas is added up before it's rounded. Each meter's alone would come to 13.3 L.
    expect bill.credited() == some(26.7) and bill.carried_on() == some(50)

    facility.send(alpha.mark_call(january))
    expect facility.send(Server.reports.one(january)).carried_on() == some(0)

    alpha.undo(january)
    expect facility.send(Server.reports.one(january)) == bill
    expect alpha.logbook(january) == logbook and warnings(facility, january) == warned
  })
}

test "a renamed lab keeps its figures, and its old name on a closed bill, when another takes that"
    with test_tabs {
  play(() => {
    facility = fresh_books()
    unmetered = add_lab(facility, LabDetails { ..alpha_details, account_code: "004110" })
    alpha = add_meter(facility, unmetered, january)
    for month in [january, february] { alpha.add_fill(month, 100) }
    alpha.enter_reading(january, 60)
    alpha.enter_reading(february, 90)
    add_lab(facility, LabDetails { ..beta_details, account_code: "MAR12" }).add_fill(january, 100)
    close(facility, january)
    edit_lab(facility, alpha.id, lab => lab.name = "Delta")
    _ = add_lab(facility, alpha_details)

    tab = facility.open_tab("/")
    tab.resize(1_280, 1_400)
    expect tab.texts(css("tbody tr"))
      == ["Delta 200.0 L 80.0 L 60.0% €100.00", "Beta 100.0 L 100.0 L 0.0% €100.00"]

    tab.visit("/months/2027-01")
    expect tab.texts(css(".bill a")) == ["Alpha", "Beta"]
    tab.click("Download CSV")
    lines = tab.downloads()[0].text().replace(`"`, "").lines()
    expect lines.size == 3
    expect lines[1].starts_with("2027-01,Alpha,'004110,")
    expect lines[2].starts_with("2027-01,Beta,MAR12,")
  })
}

test "withdrawing an invitation takes away every lab, and the next one is new" {
  play(() => {
    facility = fresh_books()
    (_, bo_id) = invited("bo")
    alpha = add_lab(facility, alpha_details)
    beta = add_lab(facility, LabDetails { ..beta_details, manager_ids: [bo_id] })
    since = checkpoint()
    _ = facility.send(Server.people.invite("d", "d@example.com", :lab_manager, alpha.id))
    (code, id) = (mailed_code("d", since), id_of(facility, "d"))
    edit_lab(facility, beta.id, lab => lab.manager_ids.push(id))

    facility.send(Server.people.withdraw(id))
    managers = facility.send(Server.labs.list()).map(lab => copy lab.details.manager_ids)
    expect managers[0].is_empty() and managers[1] == [bo_id]
    expect anonymous().send(Server.reset.set_password(code, "a-password")) fails e
      and e.code == "bad-link"
    expect facility.send(Server.people.invite("d", "d@example.com", :facility_manager, beta.id))
      is none
  })
}
