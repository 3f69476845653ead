// The plots, and whose they are.
import calls { Edit, Seen }
import time
import unicode
import server/backend { Staff, Tx, User }
import ../share/lines { Tally }
import ../share/trees { CubicMeters }
import ./access
import ./account
import ./matching
import ./roles { Role }
import ./state { Location, Plot, PlotName, Stage, State }

pub data Details { name: PlotName, location: Location, owner_id: Text }
pub data Progress { survey_id: Text, date: time.Date, stage: Stage, tally: Tally }

// `surveyed` and `volume` are from the latest published survey.
pub data Overview {
  key id: Text,
  details: Details,
  owner: Text,
  surveyed: time.Date?,
  volume: CubicMeters?,
  under_way: Progress?,
}

export query list(user: User, db: State) -> List<Overview> {
  claim succeeds and every shown in result {
    access.is_visible(db, user, shown.id) and is_true_to_book(shown, db, user)
  }

  claim succeeds and every id: Text {
    if access.is_visible(db, user, id) {
      any shown in result { shown.id == id }
    }
  }

  access.plots(db, user).map(((id, plot)) => overview(db, user, id, plot))
}

export query one(user: User, db: State, id: Text) -> Overview {
  claim succeeds == access.is_visible(db, user, id)
  claim if succeeds { result.id == id and is_true_to_book(result, db, user) }

  overview(db, user, id, access.plot(db, user, id))
}

// The volume is the latest published total, and an owner is told of no survey that's under way.
spec fn is_true_to_book(shown: Overview, db: State, user: User) -> Bool {
  (user.role > Role.owner.rank() or shown.under_way is none)
    and if db.is_valid() {
      match db.latest(shown.id) {
        some(survey) =>
          shown.surveyed == survey.date and shown.volume == matching.total(survey.readings)
        none => shown.surveyed is none and shown.volume is none
      }
    }
}

fn overview(db: State, user: User, id: Str, plot: Plot) -> Overview {
  claim result.id == id
  claim if access.is_visible(db, user, id) { is_true_to_book(result, db, user) }

  latest = access.latest(db, user, id)
  under_way = access.fieldwork_on(db, user, id).map(work => Progress {
    survey_id: work.id,
    date: work.survey.date,
    stage: work.survey.stage,
    tally: lines.tally(matching.match_tags(latest?.readings else Map(), work.survey.readings)),
  })

  Overview {
    id,
    details: details_of(plot),
    owner: account.name_of(db, plot.owner_id),
    surveyed: latest?.date,
    volume: latest.map(survey => matching.total(survey.readings)),
    under_way,
  }
}

fn details_of(plot: Plot) -> Details {
  Details { name: plot.name, location: plot.location, owner_id: plot.owner_id }
}

export mutation add(_: Staff, edit db: State, edit tx: Tx, details: Details) -> Text {
  id = tx.new_id()
  save(edit db, tx, id, details)
  id
}

export mutation update(
  chief: Staff,
  edit db: State,
  edit tx: Tx,
  id: Text,
  change: Edit<Details>,
) -> Details {
  details = change.over(details_of(access.plot(db, User.of_staff(chief), id)))
  save(edit db, tx, id, details)
  details
}

export mutation remove(chief: Staff, edit db: State, id: Text, seen: Seen<Details>) {
  seen.check_unchanged(details_of(access.plot(db, User.of_staff(chief), id)))
  if db.has_surveys(id) {
    fail calls.invalid("A plot that has surveys can't be removed.")
  }

  db.plots.remove(id)
}

fn save(edit db: State, tx: Tx, id: Str, details: Details) {
  Details { name, location, owner_id } = details
  is_new_owner = db.plots.get(id)?.owner_id != owner_id
  if is_new_owner and tx.members.get(owner_id)?.role != Role.owner.rank() {
    fail calls.invalid("Choose one of the owners.", field: "owner_id")
  }

  for row in db.plots.all_with_key(it => it.owner, owner_id) {
    if row.key() != id and unicode.name_key(row.value().name) == unicode.name_key(name) {
      fail calls.invalid("That owner already has a plot with this name.", field: "name")
    }
  }

  db.plots.put(id, Plot { name, location, owner_id })
}
