// An owner's statement, which is their first screen. A forester can open anyone's.
import locale
import ../../src/statements { PlotChange, Statement }
import ./bridge_table { BridgeTable }
import ./chart { Chart, Headline }
import ./layout { Shell }
import ./rounding { Precision }

// No crew can measure a forest to the liter, and nobody checks a single tree here.
const precision = Precision.tenth

view OwnerScreen(id: Text, edit from: Int? = none) at "/owners/{id}" in Shell {
  live statement = await Server.statements.of(id, @from)

  <StatementView title="{@statement.owner}'s timber" statement={@statement} from={edit @from}/>
}

pub view StatementView(title: Str, statement: Statement, edit from: Int?) {
  live newcomers =
    statement.plots.filter(plot => plot.old_date is none and plot.new_date is not none)

  <title>{title}</title>
  <header>
    <hgroup>
      <h1>{title}</h1><p>"Why the reported volume has changed, in all plots together."</p>
    </hgroup>
    if not statement.years.is_empty() {
      <select aria-label="Period" class="period" value={edit @from}>
        <option value="">"Latest survey of each plot"</option>
        for year in statement.years { <option value={year}>"All surveys from {year} on"</option> }
      </select>
    }
  </header>
  if statement.plots.is_empty() {
    <p class="empty">"There are no plots here yet. A chief forester adds them."</p>
    return
  }
  if statement.years.is_empty() {
    <p class="empty">"The chart will be here once a survey has been published."</p>
  } else {
    <Headline whole={statement.bridge} precision={precision}/>
    <Chart
      whole={statement.bridge}
      old_note={
        if @from is some(year) {
          "As last surveyed before {year}."
        } else {
          "At each plot's previous survey."
        }
      }
      new_note="At each plot's latest survey."
      precision={precision}
    />
    if @from is not none {
      <p class="muted">
        "Mistakes that were both made and corrected within this period are left out, except that an overlooked or struck-off tree may show under Corrections."
      </p>
    }
  }
  if not @newcomers.is_empty() {
    <p class="alert">
      "This includes the first survey of {locale.list(@newcomers.map(plot => copy plot.name))}, in which every tree counts as new."
    </p>
  }
  <section>
    <h2>"Plot by plot"</h2>
    <BridgeTable rows={rows_of(statement)} label="Plots" heading="Plot" precision={precision}/>
  </section>
}

fn rows_of(statement: Statement) -> List<bridge_table.Row> {
  statement.plots.map(plot => bridge_table.Row {
    plot_id: plot.id,
    title: plot.name,
    note: period_of(plot),
    bridge: plot.bridge,
  })
}

fn period_of(plot: PlotChange) -> Text {
  latest = locale.date(plot.new_date else return "Not surveyed yet")
  earlier = plot.old_date else return "Up to {latest}"
  if plot.old_date == plot.new_date {
    "Last surveyed {latest}"
  } else {
    "{locale.date(earlier)} to {latest}"
  }
}
