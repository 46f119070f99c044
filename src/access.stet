// Who may see and do what. Queries and mutations get their rows from these functions, and don't
// test the user themselves.
import calls
import server/backend { User }
import ./bag { Bag }
import ./roles { Role }
import ./state { State }

// A caller who has been let into the group. Only this module can make one, so an export can't skip
// the check.
pub check Viewer { pub readonly id: Text }

pub fn viewer(user: User) -> Viewer {
  claim succeeds == (user.role >= Role.pilgrim.rank())

  if user.role < Role.pilgrim.rank() {
    fail calls.forbidden("Your group leader hasn't let you in yet.").with_code("waiting")
  }

  Viewer { id: user.id }
}

pub fn own_bag(db: State, me: Viewer) -> Bag? { db.bags.get(me.id) }
