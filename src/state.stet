// What the server saves, and the rules that it follows. Rows are held in memory, and each change is
// synced to a log on disk before the reply is sent.
import server/members
import server/saved_state
import server/store
import ./roles { Role }

// A form shows the message that follows each `where`.
pub type UserName = Text
  where not it.is_blank() and it.char_count() <= 100, "Enter a name of up to 100 characters."

pub type PlotName = Text
  where not it.is_blank() and it.char_count() <= 80, "Enter a name of up to 80 characters."

pub type Location = Text where it.char_count() <= 200, "Keep the location to 200 characters."

pub data Plot { name: PlotName, location: Location, owner_id: Text }
pub data PlotIndexes { owner: store.Index<Text> }

pub PlotIndexes is store.Indexes<Text, Plot> {
  fn add_keys(edit self, _id: Text, plot: Plot) { @owner.add(plot.owner_id) }
}

pub type State {
  // By user id. Show these to others, and not email addresses.
  pub names: store.Table<Text, UserName> = store.Table(),
  pub plots: store.Table<Text, Plot, store.InMemory, PlotIndexes> = store.Table(),  // by id
}

pub State is store.Tables

pub const database = saved_state.Database<State>.new()

// Users sign in with an email address that they've shown is theirs. Their session is in a cookie.
pub const store_options: saved_state.Options = saved_state.Options {
  members: members.Options {
    token_transport: :cookie,
    names: :confirmed_emails,
    // So that a chief forester who leaves can be removed by another.
    top_role: Role.chief.rank(),
  },
}

pub State is saved_state.Stored {
  keeps_members = true
  keeps_jobs = true
  staff_role = Role.chief.rank()  // The lowest rank for an export that takes `Staff`.

  // This runs after every change, whichever mutation, job or sign-up made it. If a rule is broken,
  // nothing is saved.
  fn rules(before: State, after: State, edit tx: saved_state.Tx) {
    State { names, plots } = after
    is_chief = tx.role >= Role.chief.rank()

    only_own_name = names.all_changes(before.names, (member_id, _, _) => member_id == tx.user_id)
    tx.guard_rule("only a chief forester can set someone else's name", only_own_name or is_chief)

    plots_by_chief = plots.all_changes(before.plots, (_, _, _) => is_chief)
    kept_plots_by_chief = tx.keeps_rule("only a chief forester can change a plot", plots_by_chief)
    proved require kept_plots_by_chief
  }
}
