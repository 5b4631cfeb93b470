// The labs that share the bill, as a facility manager sets them up.
import calls { Edit, Seen }
import fields
import server/backend { Staff, Tx }
import ./account
import ./lab_names
import ./state { AccountCode, FillMonths, Lab, Name, State }

pub data LabDetails {
  name: Name,
  account_code: AccountCode = "",
  manager_ids: List<Text> = [],
  fill_limit: FillMonths = 1,
}

pub data ListedLab { key id: Text, details: LabDetails, managers: Text, meter_count: Int }

pub LabDetails is fields.Fields
pub ListedLab is fields.Fields

export query list(_: Staff, db: State) -> List<ListedLab> {
  db.labs_by_name().map(((id, lab)) => listed(db, id, lab))
}

export mutation add(_: Staff, edit db: State, edit tx: Tx, details: LabDetails) -> Text {
  id = tx.new_id()
  save(edit db, id, details)
  id
}

export mutation update(_: Staff, edit db: State, id: Text, change: Edit<LabDetails>) -> LabDetails {
  details = change.over(details_of(db.lab(id)))
  save(edit db, id, details)
  details
}

export mutation delete(_: Staff, edit db: State, seen: Seen<ListedLab>) {
  id = seen.value.id
  seen.check_unchanged(listed(db, id, db.lab(id)))
  if db.meters.count_under(id) > 0 or db.fills.count_under(id) > 0 {
    fail calls.invalid(
      "A lab that has meters or fills can't be deleted. If it has left, give each of its meters a last month."
    )
  }

  db.labs.remove(id)
}

fn details_of(lab: Lab) -> LabDetails {
  Lab { name, account_code, manager_ids, fill_limit } = lab
  LabDetails { name, account_code, manager_ids, fill_limit }
}

fn listed(db: State, id: Str, lab: Lab) -> ListedLab {
  managers = lab.manager_ids.map(manager_id => account.name_of(db, manager_id))
  meter_count = db.meters_of(id).count(((_, meter)) => meter.last_month is none)
  ListedLab { id, details: details_of(lab), managers: managers.join(", "), meter_count }
}

pub fn save(edit db: State, id: Str, details: LabDetails) {
  claim if lab_names.all_differ(old db, :ignoring_invisibles) {
    lab_names.all_differ(db, :ignoring_invisibles)
  }

  LabDetails { name, account_code, manager_ids, fill_limit } = details
  is_taken = db.labs.all().to_list().any(((other_id, other)) => {
    other_id != id and lab_names.are_same(other.name, name, :ignoring_invisibles)
  })

  // A lab may keep its name, since earlier releases saved some that differ only invisibly.
  if is_taken and name != db.labs.get(id)?.name {
    fail calls.invalid("There's already a lab with that name.", field: "name")
  }

  if not manager_ids.all(manager_id => db.names.has(manager_id)) {
    fail calls.invalid("One of those managers no longer has an account.")
  }

  db.labs.put(id, Lab { name, account_code, manager_ids, fill_limit })
}
