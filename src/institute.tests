// The small institute in which most scenes take place.
import server/scenarios { TestClient }
import ./account { signed_in }
import ./labs { LabDetails }
import ./people { invited }

// A lab, and a client for its manager.
pub data Team { id: Text, manager: TestClient }

pub data Institute { facility: TestClient, nmr: Team, epr: Team }

// Ann manages the NMR lab, and Bo the EPR lab.
pub fn Institute.new() -> Institute {
  facility = signed_in("admin")
  Institute {
    facility,
    nmr: add_team(facility, "NMR", "ann"),
    epr: add_team(facility, "EPR", "bo"),
  }
}

pub fn add_team(facility: TestClient, name: Str, manager_name: Str) -> Team {
  (manager, manager_id) = invited(manager_name)
  details = LabDetails { name, account_code: "K-{name}", manager_ids: [manager_id] }
  Team { id: facility.send(Server.labs.add(details)), manager }
}
