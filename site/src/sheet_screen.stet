// A survey that's under way, where the crew records its trees.
import locale
import extra/data_table { DataTable }
import ../../share/lines { Line }
import ../../src/fieldwork
import ./layout { BackLink, Shell }
import ./quick_entry { QuickEntry }
import ./survey_card { ProgressBar, StageBadge }
import ./tree_table { TreeCell }

view SheetScreen(id: Text) at "/surveys/{id}" in Shell {
  live sheet = await Server.fieldwork.sheet(id)
  live ordered = tree_table.in_tag_order(@sheet.lines)

  <title>"Survey of {@sheet.plot}"</title>
  <BackLink href="/plots/{@sheet.plot_id}">{@sheet.plot}</BackLink>
  <header>
    <hgroup>
      <h1>"Survey of {locale.date(@sheet.date)}"</h1>
      <p><StageBadge stage={@sheet.stage}/>" Hidden from {@sheet.owner} until it's published."</p>
    </hgroup>
  </header>
  <ProgressBar tally={lines.tally(@ordered)}/>
  if @sheet.stage is not :handed_in { <QuickEntry sheet={@sheet}/> }
  <Trees ordered={@ordered}/>
}

view Trees(ordered: List<Line>) {
  live rows = ordered.map(line => tree_table.row_of(line))
  live columns = tree_table.columns()
  live table = data_table.table(@rows, row => row.tag, @columns)

  <DataTable table={@table} label="Trees" empty="No tree has been recorded yet.">
    view cell(row, field) { <TreeCell row={row} field={field}/> }
  </DataTable>
}
