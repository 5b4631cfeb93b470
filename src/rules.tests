// These tests break each rule on purpose. The mutations never do, so nothing else would notice if
// one were weakened.
import server/saved_state
import ./institute { january }
import ./roles { Role }
import ./state { Books, Lab }

fn sample_state() -> State {
  var sample = State {}
  sample.books = Books { first_month: january, currency: "EUR", time_zone: "UTC" }
  sample.labs.put("nmr", Lab { name: "NMR", account_code: "", manager_ids: ["ann"] })
  sample
}

// Returns the name of the rule that an edit breaks, or "" if it's allowed. Fay runs the facility.
fn broken_rule(user_id: Str, make_edit: fn(edit State)) -> Text {
  before = sample_state()
  role = if user_id == "fay" { Role.facility_manager } else { Role.lab_manager }
  var after = copy before, tx = saved_state.fake_tx(user_id, Moment.epoch(), role.rank)
  make_edit(edit after)
  saved_state.run_rules(before, after, edit tx)
  if tx.broken_rule is some(rule) { "{rule.text()}" } else { "" }
}

test "only a facility manager changes the facility's own records" {
  rule = "only a facility manager changes the facility's own records"
  expect broken_rule("fay", db => db.labs.remove("nmr")) == ""
  expect broken_rule("ann", db => db.labs.remove("nmr")) == rule
  expect broken_rule("ann", db => db.names.put("bo", "Bo")) == rule
  expect broken_rule("ann", db => db.books = none) == rule
  expect broken_rule("ann", db => db.names.put("ann", "Ann")) == ""
}
