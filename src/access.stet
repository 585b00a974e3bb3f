// Who may see and do what. Queries and mutations ask these functions, and don't test the user
// themselves.
import server/backend { User }
import ./state { Machine, State }

pub fn machines(db: State, _user: User) -> Map<Text, Machine> { db.machines.all().to_map() }
