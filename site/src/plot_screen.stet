// One plot, with its published surveys.
import locale
import ../../src/account
import ../../src/plots
import ../../src/reports { Summary }
import ./bridge_table { BridgeTable }
import ./chart { Chart, Headline }
import ./layout { BackLink, Shell }
import ./plot_forms { EditPlotDialog }
import ./survey_card { StartDialog, SurveyCard }

view PlotScreen(id: Text) at "/plots/{id}" in Shell {
  live me = await Server.account.me()
  live plot = await Server.plots.one(id)
  live surveys = await Server.reports.surveys(id)
  var is_editing = false
  var is_starting = false

  <title>{@plot.details.name}</title>
  <BackLink href="/">"All plots"</BackLink>
  <header>
    <hgroup>
      <h1>{@plot.details.name}</h1>
      <p>
        "Owned by " <a href="/owners/{@plot.details.owner_id}">{@plot.owner}</a>
        if not @plot.details.location.is_blank() { " · {@plot.details.location}" }
      </p>
    </hgroup>
    if @me.role is :chief { <button on.click={@is_editing = true}>"Edit plot"</button> }
    if @me.role is not :owner and @plot.under_way is none {
      <button class="primary" on.click={@is_starting = true}>"Start a survey"</button>
    }
  </header>
  <SurveyCard plot={@plot}/>
  if @surveys.is_empty() {
    <p class="empty">"No survey of this plot has been published yet."</p>
  } else {
    <LatestChange surveys={@surveys}/>
    <section>
      <h2>"Published surveys"</h2>
      <BridgeTable rows={rows_of(id, @surveys)} label="Published surveys" heading="Survey"/>
    </section>
  }
  if @is_starting {
    <StartDialog plot_id={id} on.close={@is_starting = false}/>
  }
  if @is_editing {
    <EditPlotDialog plot={@plot} on.close={@is_editing = false}/>
  }
}

view LatestChange(surveys: List<Summary>) {
  latest = surveys.last() else return
  previous = surveys.get(surveys.size - 2) else return

  <Headline whole={latest.bridge}/>
  <Chart
    whole={latest.bridge}
    old_note={locale.date(previous.date)}
    new_note={locale.date(latest.date)}
  />
}

fn rows_of(plot_id: Str, surveys: [Summary]) -> List<bridge_table.Row> {
  surveys.reversed().map(survey => bridge_table.Row {
    plot_id,
    number: survey.number,
    title: "Survey of {locale.date(survey.date)}",
    note: survey.tree_count.with_noun("standing tree", "standing trees"),
    bridge: survey.bridge,
  })
}
