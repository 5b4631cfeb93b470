import calls { Edit, Seen }
import time { YearMonth }
import server/access_test { Customer }
import server/request_search
import server/scenarios { Reply, TestClient, anonymous, wait }
import server/two_worlds
import ./account
import ./costs { PurchaseDetails, TermsEntry }
import ./fills { FillDetails }
import ./helpers {
  Team, add_meter, add_team, buy, close, edit_lab, february, invited, january, march, reopen,
  set_terms, signed_in, start_books,
}
import ./institute { Institute }
import ./labs { LabDetails }
import ./main { play }
import ./meters { MeterDetails }
import ./people
import ./state { Dial }
import ./reports
import ./checklist
import ./logbook
import ./readings

with scenarios

const november = YearMonth { year: 2026, month: 11 }
const december = YearMonth { year: 2026, month: 12 }

// This fails if a lab manager can see or change what's another lab's, or use what's only for
// facility managers. It finds each export by itself.
test "each route keeps labs apart" {
  set_time_limit(10m)
  access_test.run(play_with_books, set_up_lab, [
    :shared("/_calls/reset/*"),
    // Every lab sees the whole bill.
    :shared("/_calls/reports/*"),
    :shared("/_calls/checklist/read"),
    :shared("/_calls/costs/read"),
    :shared("/_calls/history/of_institute"),
    // A lab's own charge depends on what the others took and lost.
    :shared_reply("/_calls/history/of_lab"),
  ])
}

test "no request breaks a rule, or makes the server panic" (seed: request_search.Seed) {
  set_time_limit(5m)
  request_search.run(play_with_books, seed, set_up_busy_lab)
}

// The first test lets a shared route send anything. These play a scene twice, changing only a
// secret, and fail if any route then sends an outsider something different.
test "another lab learns a lab's total, and nothing else about its fills" {
  set_time_limit(5m)
  two_worlds.run(play, worlds => {
    Institute { nmr, epr, .. } = Institute()
    one = FillDetails { date: january.first_day(), liters: 80, note: "Routine" }
    another = FillDetails { date: january.last_day(), liters: 80, note: "After the quench" }
    _ = worlds.secretly_either(
      owner: nmr.manager,
      outsiders: [epr.manager, anonymous()],
      () => nmr.manager.post_call(Server.fills.add(nmr.id, one)),
      () => nmr.manager.post_call(Server.fills.add(nmr.id, another)),
    )
    for person in [nmr.manager, epr.manager] { read_month(person, [nmr, epr], january) }
  })
}

test "another lab learns what a lab carries on, and not its allowance or how long its fills last" {
  set_time_limit(5m)
  two_worlds.run(play, worlds => {
    Institute { facility, nmr, epr } = Institute()
    edit_lab(facility, nmr.id, lab => lab.fill_limit = 12)
    for month in [january, february] { set_terms(facility, month, recycling_cost: 0) }

    // The lab carries on 40 L and then none, which is within either allowance.
    nmr.enter_reading(january, 1_195)
    nmr.enter_reading(february, 1_225)
    fill = FillDetails { date: january.first_day(), liters: 300, months: 2 }
    _ = worlds.secretly_either(
      owner: nmr.manager,
      outsiders: [epr.manager, anonymous()],
      () => nmr.manager.post_call(Server.fills.add(nmr.id, fill)),
      () => nmr.manager.post_call(Server.fills.add(nmr.id, FillDetails { ..fill, months: 12 })),
    )
    expect epr.manager.send(Server.reports.one(february)).brought_in() == some(40)
    for person in [nmr.manager, epr.manager] {
      for month in january.through(march) { read_month(person, [nmr, epr], month) }
    }
  })
}

test "another lab can't tell that a fill was marked as run out, if no total changes" {
  set_time_limit(5m)
  two_worlds.run(play, worlds => {
    Institute { facility, nmr, epr } = Institute()
    edit_lab(facility, nmr.id, lab => lab.fill_limit = 3)
    for month in [january, february] { set_terms(facility, month, recycling_cost: 0) }

    // The lab carries on 40 L, which all comes back in February.
    nmr.add_fill(january, 300, months: 3)
    nmr.enter_reading(january, 1_195)
    nmr.enter_reading(february, 1_225)
    (marking, undoing) = (nmr.mark_call(february), nmr.undo_call(february))
    _ = worlds.secretly(owner: nmr.manager, outsiders: [epr.manager, anonymous()], () => {
      nmr.manager.post_call(marking)
    })

    for call in [marking, undoing] { _ = epr.manager.post_call(call) }
    for person in [nmr.manager, epr.manager] {
      for month in january.through(march) { read_month(person, [nmr, epr], month) }
    }
  })
}

test "another lab can't tell how many fills a lab's total is made of" {
  set_time_limit(5m)
  two_worlds.run(play, worlds => {
    Institute { nmr, epr, .. } = Institute()
    nmr.add_fill(january, 30)
    nmr.add_fill(january, 50)
    listed = copy nmr.logbook(january).fills
    merged = Edit.of(listed[0].details, FillDetails { ..listed[0].details, liters: 80 })
    _ = worlds.secretly(owner: nmr.manager, outsiders: [epr.manager, anonymous()], () => {
      nmr.manager.send(Server.fills.delete(Seen.of(listed[1])))
      nmr.manager.post_call(Server.fills.update(nmr.id, january, listed[0].id, merged))
    })

    for person in [nmr.manager, epr.manager] { read_month(person, [nmr, epr], january) }
  })
}

test "another lab learns a lab's gas, and nothing else about its dials" {
  set_time_limit(5m)
  two_worlds.run(play, worlds => {
    institute = Institute()
    Institute { facility, nmr, epr } = institute
    institute.complete_january()

    // The lab's two meters pass 260 m³ in each world, but no dial is the same.
    _ = worlds.secretly_either(
      owner: nmr.manager,
      outsiders: [epr.manager, anonymous()],
      () => {
        nmr.enter_reading(january, 1_220)
        read_new_meter(facility, nmr, start: 300, end: 340)
      },
      () => {
        nmr.enter_reading(january, 1_070)
        read_new_meter(facility, nmr, start: 52_000, end: 52_190)
      },
    )
    for person in [nmr.manager, epr.manager] { read_month(person, [nmr, epr], january) }
    close(facility, january)
    read_month(epr.manager, [nmr, epr], january)
  })
}

fn read_new_meter(facility: TestClient, team: Team, start: Dial, end: Dial) -> Reply {
  team.manager.post_call(add_meter(facility, team, january, start).first_reading_call(january, end))
}

test "another lab can't tell who read a lab's meter, or on what day" {
  set_time_limit(5m)

  // After the long wait, a sign-in that's slowed by wrong guesses draws another random token in
  // each world. The other tests here still try that route.
  except: [Str] = ["POST /_calls/account/sign_in"]
  two_worlds.run(play, except: except, worlds => {
    Institute { facility, nmr, epr } = Institute()
    for month in january.through(march) { nmr.enter_reading(month, 1_100) }
    wait(24h * 27)

    // March's was read on the 1st, which is too early. In one world it's saved again on the 28th.
    same = nmr.logbook(march).meters[0].entry
    saving = Server.readings.enter(nmr.id, nmr.meter_id, march, Edit.of(same, same))
    _ = worlds.secretly(owner: nmr.manager, outsiders: [epr.manager, anonymous()], () => {
      facility.post_call(saving)
    })

    for person in [nmr.manager, epr.manager] { read_month(person, [nmr, epr], march) }
  })
}

test "someone with no lab learns nothing about the helium" {
  set_time_limit(5m)
  two_worlds.run(play, worlds => {
    Institute { nmr, .. } = Institute()
    (newcomer, _) = invited("cy")
    adding = Server.fills.add(nmr.id, FillDetails { date: january.first_day(), liters: 80 })
    _ = worlds.secretly(owner: nmr.manager, outsiders: [newcomer, anonymous()], () => {
      nmr.enter_reading(january, 1_030)
      nmr.manager.post_call(adding)
    })

    for person in [nmr.manager, newcomer] { read_month(person, [nmr], january) }
  })
}

test "only a facility manager can tell what someone's email address is" {
  set_time_limit(5m)
  two_worlds.run(play, worlds => {
    Institute { facility, nmr, epr } = Institute()
    _ = worlds.secretly_either(
      owner: facility,
      outsiders: [epr.manager, anonymous()],
      () => facility.post_call(Server.people.invite("Cy", "cy@example.com", :lab_manager, epr.id)),
      () => facility.post_call(Server.people.invite("Cy", "di@example.com", :lab_manager, epr.id)),
    )
    read_month(epr.manager, [nmr, epr], january)
  })
}

test "someone who is taken off a lab can no longer read it or add to it" {
  play(() => {
    Institute { facility, epr, .. } = Institute()
    edit_lab(facility, epr.id, lab => lab.manager_ids = [])
    expect epr.logbook(january) fails e and e.message == "That isn't one of your labs."
    expect epr.add_fill(january, 5) fails e and e.message == "That isn't one of your labs."
    expect epr.manager.send(Server.reports.one(january)) fails e and e.kind is :forbidden
  })
}

// two_worlds can't make up a month, so the scenes send the queries that take one.
fn read_month(person: TestClient, teams: [Team], month: YearMonth) {
  _ = person.post_call(Server.reports.one(month))
  _ = person.post_call(Server.checklist.read(month))
  _ = person.post_call(Server.costs.read(month))
  for team in teams { _ = person.post_call(Server.logbook.read(team.id, month)) }
}

// No lab has a part in the first two months, so each one's set-up can close December in the same
// way.
fn play_with_books(scene: fn()) {
  play(() => {
    facility = signed_in("admin")
    start_books(facility, first_month: november)
    for month in [november, december, january] { set_terms(facility, month, recycling_cost: 0) }
    close(facility, november)
    scene()
  })
}

// This is called for each of two labs, on one server.
fn set_up_lab(name: Str) -> Customer {
  facility = signed_in("admin")
  team = add_team(facility, "Lab {name}", name)
  team.enter_reading(january, 1_030)
  team.manager.send(Server.fills.add(team.id, FillDetails {
    date: january.first_day(),
    liters: 80,
    note: "For {name}",
  }))

  buy(facility, january, liters: 50, cost: 900)
  read_month(team.manager, [team], january)

  (signed_out, _) = invited("old-{name}")
  expect signed_out.post("/_calls/sign_out", "").status() == 204
  (leaver, leaver_id) = invited("left-{name}", :facility_manager)
  correct_fills(facility, team)

  // The tests copy what they decide on from these replies: a month to reopen, and one to close.
  close(facility, december)
  reopen(facility, december)
  _ = facility.send(Server.checklist.read(november))
  _ = facility.send(Server.reports.one(december))
  Customer {
    people: [team.manager],
    staff: [copy facility],
    staff_only: [
      "/_calls/books/*", "/_calls/closing/*", "/_calls/labs/*", "/_calls/people/*",
      "/_calls/sample/*", "/_calls/costs/add_purchase", "/_calls/costs/delete_purchase",
      "/_calls/costs/set_terms", "/_calls/meters/add", "/_calls/meters/update",
      "/_calls/meters/delete",
    ],
    refused: [(signed_out, "/_calls/account/me")],
    leavers: [(leaver, facility.new_call(Server.people.set_disabled(leaver_id, true)))],
  }
}

// The search gets to save each kind of write that its set-up has sent.
fn set_up_busy_lab(name: Str) -> Customer {
  customer = set_up_lab(name)
  facility = copy customer.staff[0]
  correct_meters(facility, lab_id: customer.people[0].send(Server.account.me()).labs[0].id)
  correct_labs(facility)
  correct_costs(facility)
  customer
}

// The search can only replay an edit that starts from what's saved, so each edit here is undone.
fn correct_fills(facility: TestClient, team: Team) {
  team.add_fill(february, 5)
  fill = copy team.logbook(february).fills[0]
  more = FillDetails { ..fill.details, liters: 9 }
  for change in [Edit.of(fill.details, more), Edit.of(more, fill.details)] {
    _ = team.manager.send(Server.fills.update(team.id, february, fill.id, change))
  }

  facility.send(Server.fills.add(team.id, fill.details))
  team.manager.send(Server.fills.delete(Seen.of(team.logbook(february).fills[1])))

  // This leaves one fill to mark, and one mark to undo. The fill that's left is the first to be
  // marked, so that the search can replay that.
  edit_lab(facility, team.id, lab => lab.fill_limit = 2)
  for liters in [6, 7] { team.add_fill(february, Liters(liters), months: 2) }
  for at in [1, 0] {
    team.mark(february, at)
    team.undo(february, at)
  }

  team.mark(february)
  _ = team.logbook(february)
}

fn correct_meters(facility: TestClient, lab_id: Str) {
  spare = MeterDetails { name: "Spare", start: 0, first_month: february }
  meter_id = facility.send(Server.meters.add(lab_id, spare))
  retired = MeterDetails { ..spare, last_month: february }
  for change in [Edit.of(spare, retired), Edit.of(retired, spare)] {
    _ = facility.send(Server.meters.update(lab_id, meter_id, change))
  }

  facility.send(Server.meters.delete(Seen.of(facility.send(Server.meters.list(lab_id))[1])))
}

fn correct_labs(facility: TestClient) {
  typo = LabDetails { name: "A typo" }
  lab_id = facility.send(Server.labs.add(typo))
  coded = LabDetails { ..typo, account_code: "K" }
  for change in [Edit.of(typo, coded), Edit.of(coded, typo)] {
    _ = facility.send(Server.labs.update(lab_id, change))
  }

  facility.send(Server.labs.delete(Seen.of(facility.send(Server.labs.list())[0])))
}

fn correct_costs(facility: TestClient) {
  blank = TermsEntry { recycling_cost: none, factor: none }
  entered = TermsEntry { recycling_cost: 10, factor: 0.8 }
  for change in [Edit.of(blank, entered), Edit.of(entered, blank)] {
    _ = facility.send(Server.costs.set_terms(february, change))
  }

  details = PurchaseDetails { supplier: "Polar", liters: 5, cost: 90 }
  facility.send(Server.costs.add_purchase(february, details))
  purchase = copy facility.send(Server.costs.read(february)).purchases[0]
  facility.send(Server.costs.delete_purchase(Seen.of(purchase)))
}
