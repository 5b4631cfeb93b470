// These tests break each rule on purpose. The mutations never do, so nothing else would notice if
// one were weakened.
import time { YearMonth }
import server/private_rows { Private }
import server/saved_state
import ./institute { february, january, march }
import ./roles { Role }
import ./state { Books, Dial, Fill, Lab, Meter, Purchase, Reading, Stamp, Terms }

const stamp = Stamp { user_id: "ann", at: Moment.epoch() }
const hall = Meter { name: "Hall", start: 100, first_month: january, last_month: none }
const dewar = Purchase { supplier: "Boreal", liters: 100, cost: 3_000 }
const usual_terms = Terms { recycling_cost: 500, factor: 0.75 }

fn sample_state() -> State {
  var sample = State {}
  sample.books = Books { first_month: january, currency: "EUR", time_zone: "UTC" }
  sample.labs.put("nmr", Lab { name: "NMR", account_code: "", manager_ids: ["ann"] })
  sample.labs.put("epr", Lab { name: "EPR", account_code: "", manager_ids: ["bo"] })
  sample.meters.put(("nmr", "hall"), hall)
  put_reading(edit sample, january, 200)
  put_reading(edit sample, february, 300)
  put_reading(edit sample, march, 400)
  sample
}

fn put_fill(edit db: State, month: YearMonth) {
  fill = Fill { date: month.first_day(), liters: 200, note: "", entered: stamp }
  db.fills.put(("nmr", month, "1"), Private("nmr", fill))
}

fn put_reading(edit db: State, month: YearMonth, dial: Dial) {
  db.readings.put(("nmr", "hall", month), Reading { dial, entered: stamp })
}

// Returns the name of the rule that an edit breaks, or "" if it's allowed. Fay runs the facility.
fn broken_rule(user_id: Str, make_edit: fn(edit State)) -> Text {
  before = sample_state()
  role = if user_id == "fay" { Role.facility_manager } else { Role.lab_manager }
  var after = copy before, tx = saved_state.fake_tx(user_id, Moment.epoch(), role.rank)
  make_edit(edit after)
  saved_state.run_rules(before, after, edit tx)
  if tx.broken_rule is some(rule) { "{rule.text()}" } else { "" }
}

test "only a facility manager changes the facility's own records" {
  rule = "only a facility manager changes the facility's own records"
  expect broken_rule("fay", db => db.labs.remove("nmr")) == ""
  expect broken_rule("ann", db => db.labs.remove("nmr")) == rule
  expect broken_rule("ann", db => db.names.put("bo", "Bo")) == rule
  expect broken_rule("ann", db => db.books = none) == rule
  expect broken_rule("ann", db => db.purchases.put((march, "1"), dewar)) == rule
  expect broken_rule("ann", db => db.terms.put(march, usual_terms)) == rule
  expect broken_rule("ann", db => db.meters.put(("nmr", "hall"), Meter { ..hall, start: 0 }))
    == rule
  expect broken_rule("ann", db => db.names.put("ann", "Ann")) == ""
}

test "a lab manager changes only their own labs' entries" {
  rule = "a lab manager changes only their own labs' entries"
  expect broken_rule(each("ann", "fay"), db => put_reading(edit db, march, 450)) == ""
  expect broken_rule(each("bo", ""), db => put_reading(edit db, march, 450)) == rule
  expect broken_rule("bo", db => db.readings.remove(("nmr", "hall", march))) == rule
  expect broken_rule("ann", db => put_fill(edit db, march)) == ""
  expect broken_rule("bo", db => put_fill(edit db, march)) == rule
}

test "a meter never runs backward or skips a month" {
  rule = "a meter never runs backward or skips a month"
  expect broken_rule("ann", db => put_reading(edit db, february, each(200, 400))) == ""
  expect broken_rule("ann", db => put_reading(edit db, february, each(199, 401))) == rule
  expect broken_rule("ann", db => db.readings.remove(("nmr", "hall", february))) == rule
  retired = Meter { ..hall, last_month: february }
  expect broken_rule("fay", db => db.meters.put(("nmr", "hall"), retired)) == rule
}
