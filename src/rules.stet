// The rules that every change has to follow. Each compares the State before a change with the one
// after it, and state.stet enforces them.
import ./state { State }

// Anyone may change their own name.
pub fn leaves_facility_alone(before: State, after: State, user_id: Str) -> Bool {
  after.books == before.books
    and after.names.all_changes(before.names, (id, _, _) => id == user_id)
    and after.labs.all_changes(before.labs, (_, _, _) => false)
    and after.meters.all_changes(before.meters, (_, _, _) => false)
}
