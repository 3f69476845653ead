// The first screen is an owner's statement, or the foresters' list of plots.
import ../../src/account
import ../../src/plots
import ../../src/statements
import ./layout { Shell }
import ./plot_list { PlotList }
import ./statement_screen { StatementView }

view HomeScreen(edit from: Int? = none) at "/" in Shell {
  live me = await Server.account.me()
  live statement = await Server.statements.of(none, @from)
  live listed = await Server.plots.list()

  if @me.role is :owner {
    <StatementView title="Your timber" statement={@statement} from={edit @from}/>
  } else {
    <PlotList listed={@listed} may_add={@me.role is :chief}/>
  }
}
