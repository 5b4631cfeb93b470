// The labs that share the bill.
import calls
import fields
import unicode
import server/backend { Staff, Tx }
import ./state { AccountCode, Lab, Name, State }

pub data LabDetails { name: Name, account_code: AccountCode = "" }
pub data ListedLab { key id: Text, details: LabDetails }

pub LabDetails is fields.Fields
pub ListedLab is fields.Fields

export query list(_: Staff, db: State) -> List<ListedLab> {
  listed = db.labs.all().to_list().map(((id, lab)) => ListedLab { id, details: details_of(lab) })
  listed.sorted_by(lab => unicode.name_key(lab.details.name))
}

export mutation add(_: Staff, edit db: State, edit tx: Tx, details: LabDetails) -> Text {
  id = tx.new_id()
  save(edit db, id, details)
  id
}

fn details_of(lab: Lab) -> LabDetails {
  LabDetails { name: lab.name, account_code: lab.account_code }
}

fn save(edit db: State, id: Str, details: LabDetails) {
  LabDetails { name, account_code } = details
  for (other_id, other) in db.labs.all().to_list() {
    if other_id != id and unicode.name_key(other.name) == unicode.name_key(name) {
      fail calls.invalid("There's already a lab with that name.", field: "name")
    }
  }

  db.labs.put(id, Lab { name, account_code })
}
