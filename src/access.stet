// Who may see and do what. An export that's only for facility managers takes `Staff`. Every other
// one asks this module, and doesn't test the user itself.
import server/backend { User }
import ./state { Lab, State }

// The labs that this user has been given, with their ids.
pub fn own_labs(db: State, user: User) -> List<(Text, Lab)> {
  db.labs_by_name().filter(((_, lab)) => lab.manager_ids.has(user.id))
}
