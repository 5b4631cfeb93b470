// Who may see and do what. An export that's only for facility managers takes `Staff`. Every other
// one asks this module, and doesn't test the user itself.
import calls
import server/backend { User }
import ./roles { Role }
import ./state { Lab, State }

pub fn runs_facility(user: User) -> Bool { user.role >= Role.facility_manager.rank }

// A lab whose logbook the caller may read and write. Only `lab` can make one.
pub check OwnLab { pub readonly id: Text, pub readonly saved: Lab }

pub fn lab(db: State, user: User, id: Str) -> OwnLab {
  claim succeeds
    == (db.labs.get(id) is some(found)
      and (user.role >= Role.facility_manager.rank or found.manager_ids.has(user.id)))
  claim if succeeds { result.id == id }

  if db.labs.get(id) is some(saved) and may_open(user, saved) { return OwnLab { id, saved } }
  fail calls.not_found("That isn't one of your labs.")
}

pub fn may_open(user: User, saved: Lab) -> Bool {
  runs_facility(user) or saved.manager_ids.has(user.id)
}
