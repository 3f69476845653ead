// Who may see and do what. Queries and mutations get their rows from these functions, and don't
// test the user themselves.
import calls
import server/backend { User }
import ./roles { Role }
import ./state { Plot, State }

// The crew and the chief foresters are both foresters.
pub fn is_forester(user: User) -> Bool { user.role >= Role.crew.rank() }

fn may_see(user: User, saved: Plot) -> Bool { is_forester(user) or saved.owner_id == user.id }

// An owner can't tell someone else's plot from one that doesn't exist.
pub fn plot(db: State, user: User, id: Str) -> Plot {
  if db.plots.get(id) is some(saved) and may_see(user, saved) { return saved }
  fail calls.not_found("That plot can't be found.")
}

// The plots that this user may see, with their ids.
pub fn plots(db: State, user: User) -> List<(Text, Plot)> {
  db.plots.all().to_list().filter(((_, saved)) => may_see(user, saved))
}
