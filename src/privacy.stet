// Proves that an owner can't tell that a survey is under way. Each function here makes one
// query, changes such a survey, and gets the same reply or refusal again. Nothing calls them.
// Add one for each new query that an owner can send.
import server/backend { User }
import server/private_rows { Private }
import ./account
import ./fieldwork
import ./plots
import ./reports
import ./roles { Role }
import ./state { OpenSurvey, State }
import ./statements

type Outcome<T, E> = replied(T) | refused(E)

fn outcome<T: Owned, E: Owned>(ask: fn() -> T fails E) -> Outcome<T, E> {
  :replied(ask() catch refusal { return :refused(refusal) })
}

// A survey is started or changed, or with no row, discarded.
pub data Work { id: Text, row: Private<OpenSurvey>? }

fn tells_nothing<T: Owned + Copy, E: Owned + Copy>(
  edit db: State,
  user: User,
  work: Work,
  ask: fn(State) -> T fails E,
) -> ProofOnly<Bool> {
  if user.role > Role.owner.rank() { return proof_only(true) }
  before = outcome(() => ask(db))
  if work.row is some(row) {
    db.open_surveys.put(work.id, row)
  } else {
    db.open_surveys.remove(work.id)
  }

  after = outcome(() => ask(db))
  proof_only(identical(before, after))
}

pub fn hidden_from_own_account(edit db: State, user: User, work: Work) -> ProofOnly<Bool>
    fails nothing {
  claim result

  tells_nothing(edit db, user, work, book => account.me(user, book))
}

pub fn hidden_from_sheet(edit db: State, user: User, work: Work, id: Text) -> ProofOnly<Bool>
    fails nothing {
  claim result

  tells_nothing(edit db, user, work, book => fieldwork.sheet(user, book, id))
}

pub fn hidden_from_plot_list(edit db: State, user: User, work: Work) -> ProofOnly<Bool>
    fails nothing {
  claim result

  tells_nothing(edit db, user, work, book => plots.list(user, book))
}

pub fn hidden_from_plot(edit db: State, user: User, work: Work, id: Text) -> ProofOnly<Bool>
    fails nothing {
  claim result

  tells_nothing(edit db, user, work, book => plots.one(user, book, id))
}

pub fn hidden_from_report(
  edit db: State,
  user: User,
  work: Work,
  id: Text,
  number: Int,
) -> ProofOnly<Bool> fails nothing {
  claim result

  tells_nothing(edit db, user, work, book => reports.survey(user, book, id, number))
}

pub fn hidden_from_summaries(edit db: State, user: User, work: Work, id: Text) -> ProofOnly<Bool>
    fails nothing {
  claim result

  tells_nothing(edit db, user, work, book => reports.surveys(user, book, id))
}

pub fn hidden_from_tree(
  edit db: State,
  user: User,
  work: Work,
  id: Text,
  tag: Text,
) -> ProofOnly<Bool> fails nothing {
  claim result

  tells_nothing(edit db, user, work, book => reports.tree(user, book, id, tag))
}

pub fn hidden_from_statement(
  edit db: State,
  user: User,
  work: Work,
  id: Text?,
  year: Int?,
) -> ProofOnly<Bool> fails nothing {
  claim result

  tells_nothing(edit db, user, work, book => statements.of(user, book, id, year))
}
