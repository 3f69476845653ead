// How a survey ends: the crew hands it in, and a chief forester publishes it, sends it back or
// discards it.
import calls { Seen }
import server/backend { Staff, Tx, User }
import server/private_rows { Private }
import ../share/trees { Readings, Reason }
import ./access { Fieldwork }
import ./fieldwork
import ./matching
import ./state { State, Survey }

pub type Remarks = state.Remarks

// A decision applies only to the survey as its maker saw it.
pub data Version { id: Text, revision: Int }

export mutation hand_in(user: User, edit db: State, seen: Seen<Version>) {
  var work = as_seen(db, user, seen)
  check_complete(access.latest(db, user, work.plot_id)?.readings else Map(), work.survey.readings)
  work.survey.stage = :handed_in
  fieldwork.save(edit db, work)
}

export mutation send_back(chief: Staff, edit db: State, seen: Seen<Version>, reason: Reason) {
  var work = as_seen(db, User.of_staff(chief), seen)
  if work.survey.stage is not :handed_in { fail calls.invalid("The crew still has this survey.") }
  work.survey.stage = :sent_back(reason)
  fieldwork.save(edit db, work)
}

// Returns the survey's number.
export mutation publish(
  chief: Staff,
  edit db: State,
  edit tx: Tx,
  seen: Seen<Version>,
  remarks: Remarks,
) -> Int {
  // What's published is the revision that the chief forester saw, as its plot's next survey.
  claim if succeeds {
    (old db).open_surveys.row(seen.value.id) is some(row)
      and (old db).under_way(seen.value.id) is some(draft)
      and draft.revision == seen.value.revision
      and result == (old db).published.count_in(:under(row.owner)) + 1
      and db.survey(row.owner, result) is some(saved)
      and saved.readings == draft.readings
      and saved.date == draft.date
      and db.under_way(seen.value.id) is none
  }

  user = User.of_staff(chief)
  Fieldwork { id, plot_id, survey } = as_seen(db, user, seen)
  number = db.published.count_under(plot_id) + 1
  var before: Readings = Map()
  if number > 1 {
    previous = access.published(db, user, plot_id, number - 1)
    check_complete(previous.readings, survey.readings)
    if survey.date < previous.date { panic("fieldwork.check_date refuses such a date") }
    before = previous.readings
  }

  if not matching.counts_once(before, survey.readings) {
    panic("objections.refusal turns away a second entry for a tree")
  }

  final = Survey {
    date: survey.date,
    readings: survey.readings,
    crew_ids: survey.crew_ids,
    publisher_id: user.id,
    published_at: tx.now,
    remarks,
  }

  db.published.insert((plot_id, number), Private(plot_id, final))
  db.open_surveys.remove(id)
  number
}

export mutation discard(chief: Staff, edit db: State, seen: Seen<Version>) {
  work = as_seen(db, User.of_staff(chief), seen)
  db.open_surveys.remove(work.id)
}

fn as_seen(db: State, user: User, seen: Seen<Version>) -> Fieldwork {
  work = access.fieldwork(db, user, seen.value.id)
  seen.check_unchanged(
    Version { id: work.id, revision: work.survey.revision },
    message: "This survey has changed since you saw it. Look it over, and try again.",
  )
  work
}

fn check_complete(previous: Readings, current: Readings) {
  claim succeeds == matching.accounts_for(previous, current)

  if matching.accounts_for(previous, current) { return }
  missing = matching.match_tags(previous, current).filter(line => line.is_missing())
  named = missing[..min(5, missing.size)].map(line => Text(line.tag)).join(", ")
  rest = if missing.size > 5 { " and {missing.size - 5} more" } else { "" }
  fail calls.invalid("Every tagged tree has to be accounted for. Still missing: {named}{rest}.")
}
