// The rules that every change has to follow. Each compares the State before a change with the one
// after it, and state.stet enforces them.
import ./state { State }

pub fn leaves_facility_alone(before: State, after: State) -> Bool {
  after.names.all_changes(before.names, (_, _, _) => false)
    and after.labs.all_changes(before.labs, (_, _, _) => false)
}
