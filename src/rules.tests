// These tests break each rule on purpose. The mutations never do, so nothing else would notice if
// one were weakened.
import time { YearMonth }
import server/members
import server/private_rows { Private }
import server/saved_state
import ../share/bill { Bill, Charge }
import ../share/months { month_before }
import ./dials { Meter, Reading }
import ./helpers { february, january, march }
import ./lab_names
import ./roles { Role }
import ./state {
  Books, Closing, Dial, Fill, FillMonths, IssuedBill, Lab, Name, Purchase, Reopening, RunOut, Stamp,
  Terms, database,
}

const stamp = Stamp { user_id: "ann", at: Moment.epoch() }
const hall = Meter("Hall", 100, january, last_month: none)
const wound_back = Meter("Hall", 0, january, last_month: none)
const dewar = Purchase { supplier: "Boreal", liters: 100, cost: 3_000 }
const usual_terms = Terms { recycling_cost: 500, factor: 0.75 }

const empty_bill = Bill {
  costs: Charge { helium: 0, recycling: 0 },
  bought: 0,
  factor: 0.75,
  lines: [],
}

// Ann's lab has readings for three months, of which January is closed.
fn sample_state() -> State {
  var sample = State {}
  sample.books = Books { first_month: january, currency: "EUR", time_zone: "UTC" }
  sample.labs.put("nmr", Lab { name: "NMR", account_code: "", manager_ids: ["ann"] })
  sample.labs.put("epr", Lab { name: "EPR", account_code: "", manager_ids: ["bo"] })
  sample.meters.put(("nmr", "hall"), hall)
  put_reading(edit sample, january, 200)
  put_reading(edit sample, february, 300)
  put_reading(edit sample, march, 400)
  for month in [january, february, march] {
    sample.terms.put(month, Terms { ..usual_terms, recycling_cost: 0 })
  }

  force_closing(edit sample, january)
  sample
}

// Closes a month with no checks, and with an empty bill if it has no true one.
fn force_closing(edit db: State, month: YearMonth) {
  db.closings.put(month, Closing {
    bill: tally.complete_bill(db, month) else empty_bill,
    closed: stamp,
  })
}

fn put_fill(edit db: State, month: YearMonth, months: FillMonths = 1, id: Str = "1") {
  fill = Fill { date: month.first_day(), liters: 200, note: "", entered: stamp, months }
  db.fills.put(("nmr", month, id), Private("nmr", fill))
}

fn put_mark(edit db: State, filled: YearMonth, month: YearMonth) {
  db.run_outs.put(("nmr", filled, "1"), Private("nmr", RunOut { month, marked: stamp }))
}

fn put_reading(edit db: State, month: YearMonth, dial: Dial) {
  db.readings.put(("nmr", "hall", month), Reading(dial, stamp))
}

// Returns the name of the rule that an edit breaks, or "" if it's allowed. Fay runs the facility.
fn broken_rule(user_id: Str, make_edit: fn(edit State)) -> Text {
  broken_from(sample_state(), user_id, make_edit)
}

fn broken_from(before: State, user_id: Str, make_edit: fn(edit State)) -> Text {
  role = if user_id == "fay" { Role.facility_manager } else { Role.lab_manager }
  var after = copy before, tx = saved_state.fake_tx(user_id, Moment.epoch(), role.rank)
  make_edit(edit after)
  saved_state.run_rules(before, after, edit tx)
  if tx.broken_rule is some(rule) { "{rule.text()}" } else { "" }
}

test "only a facility manager changes the facility's own records" {
  rule = "only a facility manager changes the facility's own records"
  expect broken_rule("fay", db => db.labs.remove("nmr")) == ""
  expect broken_rule("ann", db => db.labs.remove("nmr")) == rule
  expect broken_rule("ann", db => db.names.put("bo", "Bo")) == rule
  expect broken_rule("ann", db => db.books = none) == rule
  expect broken_rule("ann", db => db.purchases.put((march, "1"), dewar)) == rule
  expect broken_rule("ann", db => db.terms.put(march, usual_terms)) == rule
  expect broken_rule("ann", db => db.meters.put(("nmr", "hall"), wound_back)) == rule
  expect broken_rule("ann", db => db.senders.put("ann", "fay")) == rule
  expect broken_rule("ann", db => db.names.put("ann", "Ann")) == ""
}

test "an invitation doesn't outlive its sender's access" {
  var tx = saved_state.fake_tx("fay", Moment.epoch(), Role.facility_manager.rank)
  sender = members.add_account(edit tx, "gus@example.com", members.no_password(), database)
  guest = members.add_account(edit tx, "cy@example.com", members.no_password(), database)
  var sent = State {}
  sent.senders.put(guest.id, sender.id)

  (role, is_disabled) = (each(Role.lab_manager, Role.facility_manager), each(false, true))
  members.set_role(edit tx, sender.id, role.rank, members.allowed_by_app(), database)
  if is_disabled {
    members.disable(edit tx, sender.id, members.allowed_by_app(), database)
  }

  is_forgotten = each(false, true)
  after = if is_forgotten { State {} } else { copy sent }
  saved_state.run_rules(sent, after, edit tx)
  if role is :facility_manager and not is_disabled and not is_forgotten {
    expect tx.broken_rule is none
  } else {
    expect tx.broken_rule is some(rule)
      and "{rule.text()}" == "an invitation doesn't outlive its sender's access"
  }
}

test "a lab manager changes only their own labs' entries" {
  rule = "a lab manager changes only their own labs' entries"
  expect broken_rule(each("ann", "fay"), db => put_reading(edit db, march, 450)) == ""
  expect broken_rule(each("bo", ""), db => put_reading(edit db, march, 450)) == rule
  expect broken_rule("bo", db => db.readings.remove(("nmr", "hall", march))) == rule
  expect broken_rule("ann", db => put_fill(edit db, march)) == ""
  expect broken_rule("bo", db => put_fill(edit db, march)) == rule
}

test "a mark is its own lab's entry, in the month that it names" {
  var lasting = sample_state()
  put_fill(edit lasting, january, months: 4)
  expect broken_from(lasting, each("ann", "fay"), db => put_mark(edit db, january, february)) == ""
  expect broken_from(lasting, "bo", db => put_mark(edit db, january, february))
    == "a lab manager changes only their own labs' entries"

  rule = "nothing in a closed month changes"
  expect broken_from(lasting, "fay", db => put_mark(edit db, january, january)) == rule
  put_mark(edit lasting, january, january)
  expect broken_from(lasting, "fay", db => put_mark(edit db, january, february)) == rule
  expect broken_from(lasting, "fay", db => db.run_outs.remove(("nmr", january, "1"))) == rule
}

test "no fill is given more months than its lab's limit" {
  rule = "no fill is given more months than its lab's limit"
  who = each("ann", "fay")
  var lowered = sample_state()
  put_fill(edit lowered, march, months: 4)
  _ = lowered.labs.update("nmr", lab => { lab.fill_limit = 2 })
  expect broken_from(lowered, who, db => put_fill(edit db, march, months: 2)) == ""
  expect broken_from(lowered, who, db => put_fill(edit db, march, months: each(3, 5))) == rule
  expect broken_from(lowered, who, db => put_fill(edit db, march, months: 4, id: "2")) == rule
  expect broken_from(lowered, who, db => {
    db.fills.remove(("nmr", march, "1"))
    put_fill(edit db, february, months: 4)
  }) == ""
}

test "a meter never runs backward or skips a month" {
  rule = "a meter never runs backward or skips a month"
  expect broken_rule("ann", db => put_reading(edit db, february, each(200, 400))) == ""
  expect broken_rule("ann", db => put_reading(edit db, february, each(199, 401))) == rule
  expect broken_rule("ann", db => db.readings.remove(("nmr", "hall", february))) == rule
  retired = Meter("Hall", 100, january, last_month: february)
  expect broken_rule("fay", db => db.meters.put(("nmr", "hall"), retired)) == rule
}

test "no lab is given a name that another has" {
  rule = "no lab is given a name that another has"
  (id, name) = (each("new", "epr"), each("NMR", " nmr", "N\u{200b}MR"))
  expect broken_rule("fay", db => db.labs.put(id, lab_named(Name(name)))) == rule
  expect broken_rule("fay", db => db.labs.put(id, lab_named("MRI"))) == ""
}

test "no two labs have the same name, apart from a saved pair that differs invisibly" {
  var saved = sample_state()
  saved.labs.put("new", lab_named("N\u{200b}MR"))
  expect lab_names.gives_no_taken_name(State {}, saved, :counting_invisibles)
  saved.labs.put("new", lab_named(each("NMR", " nmr")))
  expect not lab_names.gives_no_taken_name(State {}, saved, :counting_invisibles)
}

fn lab_named(name: Name) -> Lab { Lab { name, account_code: "", manager_ids: [] } }

// A start compares the saved rows with an empty State.
fn broken_at_start(damage: fn(edit State)) -> Text {
  broken_from(State {}, "fay", db => {
    db = sample_state()
    db.closings.remove(january)
    damage(edit db)
  })
}

test "a release doesn't start on rows that a bill would get wrong or leave out" {
  expect broken_at_start(db => put_fill(edit db, march)) == ""
  expect broken_at_start(db => put_reading(edit db, february, 199))
    == "a meter never runs backward or skips a month"

  fill = Fill { date: march.first_day(), liters: 200, note: "", entered: stamp }
  no_lab = "every meter and fill has a lab"
  expect broken_at_start(db => db.labs.remove("nmr")) == no_lab
  expect broken_at_start(db => db.fills.put(("mri", march, "1"), Private("mri", fill))) == no_lab

  misfiled = "a fill is filed under its own lab and month"
  expect broken_at_start(db => db.fills.put(("nmr", march, "1"), Private("epr", fill))) == misfiled
  expect broken_at_start(db => db.fills.put(("nmr", january, "1"), Private("nmr", fill)))
    == misfiled

  (too_early, december) = ("no entry is from before the books begin", month_before(january))
  expect broken_at_start(db => put_fill(edit db, december)) == too_early
  expect broken_at_start(db => db.purchases.put((december, "1"), dewar)) == too_early
  expect broken_at_start(db => db.terms.put(december, usual_terms)) == too_early
  expect broken_at_start(db => db.meters.put(("epr", "old"), Meter("Old", 0, december, none)))
    == too_early
}

test "a release doesn't start on a mark that doesn't fit its fill" {
  misfit = "a mark is in a month that its fill would last beyond"
  for month in january.through(march) {
    broken = broken_at_start(db => {
      _ = db.labs.update("nmr", lab => { lab.fill_limit = 2 })
      put_fill(edit db, february, months: 2)
      put_mark(edit db, february, month)
    })

    expect broken == (if month == february { "" } else { misfit })
  }

  expect broken_at_start(db => put_mark(edit db, february, february)) == misfit
}

test "nothing in a closed month changes" {
  rule = "nothing in a closed month changes"
  in_dollars = Books { first_month: january, currency: "USD", time_zone: "UTC" }
  expect broken_rule(each("ann", "fay"), db => put_reading(edit db, january, 250)) == rule
  expect broken_rule("fay", db => put_fill(edit db, january)) == rule
  expect broken_rule("fay", db => db.purchases.put((january, "1"), dewar)) == rule
  expect broken_rule("fay", db => db.terms.put(january, usual_terms)) == rule
  expect broken_rule("fay", db => db.meters.put(("epr", "new"), hall)) == rule
  expect broken_rule("fay", db => db.meters.put(("nmr", "hall"), wound_back)) == rule
  expect broken_rule("fay", db => db.closings.put(january, Closing {
    bill: empty_bill,
    closed: stamp,
  })) == rule

  expect broken_rule("fay", db => db.books = in_dollars) == rule
}

test "an edit of a meter can't give a closed month another reading to need, or figure to start from" {
  rule = "nothing in a closed month changes"
  var two_closed = sample_state()
  two_closed.readings.remove(("nmr", "hall", march))
  force_closing(edit two_closed, february)
  upsetting = [
    none,
    some(wound_back),
    some(Meter("Hall", 100, month_before(january), last_month: none)),
    some(Meter("Hall", 200, february, last_month: none)),
    some(Meter("Hall", 100, january, last_month: january)),
  ]

  for meter in upsetting {
    expect two_closed.closed_month_upset_by(hall, meter) is not none
    expect broken_from(two_closed, "fay", db => replace_hall(edit db, meter)) == rule
  }

  harmless = Meter("Cellar", 100, january, last_month: each(none, some(february), some(march)))
  expect two_closed.closed_month_upset_by(hall, harmless) is none
  expect broken_from(two_closed, "fay", db => replace_hall(edit db, harmless)) == ""
}

fn replace_hall(edit db: State, replacement: Meter?) {
  db.meters.remove(("nmr", "hall"))
  if replacement is some(meter) { db.meters.put(("nmr", "hall"), meter) }
}

test "a month closes with every reading, and with the bill that they give" {
  expect broken_rule("fay", db => force_closing(edit db, february)) == ""
  expect broken_rule("ann", db => force_closing(edit db, february))
    .contains("only a facility manager")

  unread = broken_rule("fay", db => {
    db.meters.put(("epr", "new"), Meter("Hall", 100, february, last_month: none))
    force_closing(edit db, february)
  })

  expect unread == "a month can't close with a reading missing"

  outdated = broken_rule("fay", db => {
    force_closing(edit db, february)
    put_fill(edit db, february)
  })

  expect outdated == "a month closes with the bill that its entries give"
}

test "a month brings in what the one before carried on" {
  var carrying = sample_state()
  put_fill(edit carrying, january, months: 2)
  force_closing(edit carrying, january)
  right = tally.complete_bill(carrying, february) else panic("it's complete")
  expect right.lines[0].recovery.brought_in == 66.7
  expect broken_from(carrying, "fay", db => force_closing(edit db, february)) == ""

  var wrong = copy right
  if each(true, false) { wrong.lines.clear() } else { wrong.lines[0].recovery.brought_in = 66.8 }
  expect broken_from(carrying, "fay", db => db.closings.put(february, Closing {
    bill: wrong,
    closed: stamp,
  })) == "a month brings in what the one before carried on"
}

test "months close in order, and reopen in reverse" {
  rule = "months close in order, and reopen in reverse"
  expect broken_rule("fay", db => force_closing(edit db, march)) == rule

  var two_closed = sample_state()
  force_closing(edit two_closed, february)
  expect broken_from(two_closed, "fay", db => force_reopening(edit db, february)) == ""
  expect broken_from(two_closed, "fay", db => force_reopening(edit db, january)) == rule
}

test "every reopening stays on record" {
  rule = "every reopening stays on record"
  expect broken_rule("fay", db => db.closings.remove(january)) == rule

  var reopened = sample_state()
  force_reopening(edit reopened, january)
  expect broken_from(reopened, "fay", db => db.reopenings.remove((january, "1"))) == rule
  expect broken_from(reopened, "fay", db => begin_books(edit db, february)) == rule
  expect broken_from(reopened, "fay", db => begin_books(edit db, month_before(january))) == ""
}

fn begin_books(edit db: State, first_month: YearMonth) {
  db.books = Books { first_month, currency: "EUR", time_zone: "UTC" }
}

fn force_reopening(edit db: State, month: YearMonth) {
  reopen_keeping(edit db, month, issued(db, month))
}

fn reopen_keeping(edit db: State, month: YearMonth, taken_back: IssuedBill?) {
  db.closings.remove(month)
  db.reopenings.put((month, "1"), Reopening { reason: "A typo", reopened: stamp, taken_back })
}

fn issued(db: State, month: YearMonth) -> IssuedBill {
  IssuedBill { bill: db.closings.get(month)?.bill else panic("it's closed"), currency: "EUR" }
}

test "a reopening keeps the bill that it takes back, which then never changes" {
  rule = "a reopening keeps the bill that it takes back"
  right = issued(sample_state(), january)
  wrong = each(
    none,
    some(IssuedBill { ..right, bill: empty_bill }),
    some(IssuedBill { ..right, currency: "USD" }),
  )
  expect broken_rule("fay", db => reopen_keeping(edit db, january, right)) == ""
  expect broken_rule("fay", db => reopen_keeping(edit db, january, wrong)) == rule

  // A month that stays closed has taken nothing back.
  made_up = Reopening { reason: "A typo", reopened: stamp, taken_back: right }
  expect broken_rule("fay", db => db.reopenings.put((january, "1"), made_up)) == rule

  var reopened = sample_state()
  force_reopening(edit reopened, january)
  expect broken_from(reopened, "fay", db => reopen_keeping(edit db, january, wrong))
    == "every reopening stays on record"
}
