// The plots, and whose they are.
import calls
import unicode
import server/backend { Staff, Tx, User }
import ./access
import ./account
import ./roles { Role }
import ./state { Location, Plot, PlotName, State }

pub data Details { name: PlotName, location: Location, owner_id: Text }
pub data ListedPlot { key id: Text, name: Text, location: Text, owner_id: Text, owner: Text }

export query list(user: User, db: State) -> List<ListedPlot> {
  access.plots(db, user).map(((id, plot)) => ListedPlot {
    id,
    name: plot.name,
    location: plot.location,
    owner_id: plot.owner_id,
    owner: account.name_of(db, plot.owner_id),
  })
}

export mutation add(_: Staff, edit db: State, edit tx: Tx, details: Details) -> Text {
  id = tx.new_id()
  save(edit db, tx, id, details)
  id
}

fn save(edit db: State, tx: Tx, id: Str, details: Details) {
  Details { name, location, owner_id } = details
  is_new_owner = db.plots.get(id)?.owner_id != owner_id
  if is_new_owner and tx.members.get(owner_id)?.role != Role.owner.rank() {
    fail calls.invalid("Choose one of the owners.", field: "owner_id")
  }

  for row in db.plots.all_with_key(it => it.owner, owner_id) {
    if row.key() != id and unicode.name_key(row.value().name) == unicode.name_key(name) {
      fail calls.invalid("That owner already has a plot with this name.", field: "name")
    }
  }

  db.plots.put(id, Plot { name, location, owner_id })
}
