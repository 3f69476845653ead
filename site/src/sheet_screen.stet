// A survey that's under way, where the crew records its trees.
import icons { Icon }
import locale
import extra/data_table { DataTable }
import ../../share/lines { Line }
import ../../share/trees { Tag }
import ../../src/fieldwork
import ./entry_editor { EntryEditor }
import ./flags { Flags }
import ./layout { BackLink, Shell }
import ./quick_entry { QuickEntry }
import ./survey_card { ProgressBar, StageBadge }
import ./tree_table { TreeCell }

view SheetScreen(id: Text) at "/surveys/{id}" in Shell {
  live sheet = await Server.fieldwork.sheet(id)
  live ordered = tree_table.in_tag_order(@sheet.lines)
  live is_locked = @sheet.stage is :handed_in
  var open_tag: Tag? = none

  <title>"Survey of {@sheet.plot}"</title>
  <BackLink href="/plots/{@sheet.plot_id}">{@sheet.plot}</BackLink>
  <header>
    <hgroup>
      <h1>"Survey of {locale.date(@sheet.date)}"</h1>
      <p><StageBadge stage={@sheet.stage}/>" Hidden from {@sheet.owner} until it's published."</p>
    </hgroup>
  </header>
  <ProgressBar tally={lines.tally(@ordered)}/>
  <div class="desk">
    if not @is_locked { <QuickEntry sheet={@sheet} on.open={@open_tag = value}/> }
    <div class="stack">
      <Flags ordered={@ordered} is_locked={@is_locked} on.open={@open_tag = value}/>
    </div>
  </div>
  <Trees ordered={@ordered} is_locked={@is_locked} on.open={@open_tag = Tag.of(value)}/>
  if @open_tag is some(tag) {
    line = @ordered.first_where(it => it.tag == tag)
      else Line { tag, reported: none, reading: none }
    <EntryEditor key={tag} sheet={@sheet} line={line} on.close={@open_tag = none}/>
  }
}

view Trees(ordered: List<Line>, is_locked: Bool, on.open: Text) {
  live rows = ordered.map(line => tree_table.row_of(line))
  live columns = tree_table.columns() + [data_table.actions_column("Actions")]
  live table = data_table.table(@rows, row => row.tag, @columns)

  <DataTable table={@table} label="Trees" empty="No tree has been recorded yet.">
    view cell(row, field) {
      if field != "actions" {
        <TreeCell row={row} field={field}/>
      } else if not is_locked {
        <button
          class="ghost icon small"
          aria-label="Edit tree {row.tag}"
          on.click={on.open(row.tag)}
        >
          <Icon name={icons.pencil}/>
        </button>
      }
    }
  </DataTable>
}
