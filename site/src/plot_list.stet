// A forester's first screen.
import fields
import icons { Icon }
import locale
import time
import extra/data_table { DataTable }
import ../../share/trees { CubicMeters }
import ../../src/plots { Overview }
import ./amounts
import ./plot_forms { NewPlotDialog }
import ./survey_card { SurveyCard }

pub data PlotRow {
  id: Text,
  name: Text,
  location: Text,
  owner: Text,
  surveyed: time.Date?,
  volume: CubicMeters?,
  shown_volume: Text,  // Search would otherwise only know it with English marks.
}

pub PlotRow is fields.Fields

pub view PlotList(listed: List<Overview>, may_add: Bool) {
  var is_adding = false

  <title>"Plots"</title>
  <header>
    <h1>"Plots"</h1>
    if may_add {
      <button class="primary" on.click={@is_adding = true}>
        <Icon name={icons.plus}/>"Add a plot"
      </button>
    }
  </header>
  if listed.any(plot => plot.under_way is not none) {
    <section>
      <h2>"Surveys under way"</h2>
      <div class="surveys">
        for plot in listed { <SurveyCard plot={plot}/> }
      </div>
    </section>
  }
  <section><h2>"All plots"</h2><PlotTable listed={listed}/></section>
  if @is_adding { <NewPlotDialog on.close={@is_adding = false}/> }
}

view PlotTable(listed: List<Overview>) {
  live rows = listed.map(plot => PlotRow {
    id: plot.id,
    name: plot.details.name,
    location: plot.details.location,
    owner: plot.owner,
    surveyed: plot.surveyed,
    volume: plot.volume,
    shown_volume: plot.volume.map(known => amounts.plain(known)) else "",
  })

  live columns = [
    data_table.column("name", "Plot", cell_class: "wrap", also_shows: ["location"]),
    data_table.column("owner", "Owned by", filter: true),
    data_table.column("surveyed", "Last surveyed"),
    data_table.column("volume", "Timber (m³)", also_shows: ["shown_volume"]),
  ]
  live table = data_table.table(@rows, row => row.id, @columns, default_sort: "name")

  <DataTable
    table={@table}
    label="Plots"
    empty="There are no plots yet. A chief forester adds them."
  >
    view cell(row, field) {
      match field {
        "name" => {
          <a class="row-link" href="/plots/{row.id}">{row.name}</a>
          <small class="under">{row.location}</small>
        }
        "surveyed" => if row.surveyed is some(date) {
          "{locale.date(date)}"
        } else {
          <span class="muted">"Never"</span>
        }
        "volume" => "{amounts.or_dash(row.volume)}"
        else => "{row.owner}"
      }
    }
  </DataTable>
}
