// The table of a survey's trees, which the crew's sheet and the published report share.
import fields
import locale
import extra/data_table { Column, DataTable, FilterOption, Query }
import ../../share/lines { Line, WriteOff }
import ../../share/trees { CubicMeters }
import ./amounts { Change }
import ./status { Status, StatusLabel }

// `change` is what has really happened to the tree, and leaves out any correction. Search only
// matches text, so `searched_as` has any word of the search that's a tag of this tree's with zeros.
pub data TreeRow {
  tag: Text,
  former_tag: Text,
  searched_as: Text,
  species: Text,
  status: Status,
  is_corrected: Bool,
  reported: CubicMeters?,
  correction: CubicMeters,
  change: CubicMeters,
  now: CubicMeters?,
  note: Text,
}

pub TreeRow is fields.Fields

pub view TreeTable(
  lines: List<Line>,
  empty: Str,
  cell: view(TreeRow, Text),
  has_actions: Bool = false,
) {
  var query = Query {}
  live padded = @query.search_words().filter(word => word.starts_with("0"))
  live rows = lines.map(line => row_of(line, @padded))
  live all_columns = columns(has_actions)
  live table =
    data_table.table(@rows, row => row.tag, @all_columns, @query, on.query: @query = value)

  <DataTable table={@table} label="Trees" empty={empty} cell={cell}/>
}

fn row_of(line: Line, padded: [Text]) -> TreeRow {
  own = padded.filter(
    word => trees.read_tag(word) == line.tag or trees.read_tag(word) == line.earlier_tag()
  )
  explained = line.explain()
  TreeRow {
    tag: line.tag,
    former_tag: line.former_tag() else "",
    searched_as: own.join(" "),
    species: line.species,
    status: status.of(line),
    is_corrected: line.reading?.mistake() is not none,
    reported: line.reported,
    correction: explained.changes.corrections,
    change: explained.new_total - explained.old_total - explained.changes.corrections,
    now: line.reading?.volume(),
    note: line.reading?.note else "",
  }
}

pub fn in_tag_order(take lines: List<Line>) -> List<Line> {
  locale.sort_by(edit lines, line => line.tag)
  lines
}

fn columns(has_actions: Bool) -> List<Column> {
  statuses = Status.all.map(it => FilterOption { value: it.name, label: it.label })
  var all: List<Column> = [
    data_table.column("tag", "Tag", also_shows: ["former_tag", "searched_as"]),
    data_table.column("species", "Species", filter: true),
    data_table.column("status", "Status", options: statuses, cell_class: "card-top"),
    data_table.column("is_corrected", "Corrected", filter: true, hidden: true),
    data_table.column("reported", "Before", searchable: false),
    data_table.column("correction", "Correction", searchable: false),
    data_table.column("change", "Change", searchable: false),
    data_table.column("now", "Now", searchable: false),
    data_table.column("note", "Note", cell_class: "wrap"),
  ]
  if has_actions { all.push(data_table.actions_column("Actions")) }
  all
}

pub view TreeCell(row: TreeRow, field: Str) {
  match field {
    "species" => "{row.species}"
    "status" => <StatusLabel status={row.status}/>
    "reported" => "{amounts.or_dash(row.reported)}"
    "is_corrected" => if row.is_corrected { "Yes" }
    "correction" => <Change amount={row.correction}/>
    "change" => <Change amount={row.change}/>
    "now" => "{amounts.or_dash(row.now)}"
    "note" => "{row.note}"
    else => {
      <span class="tag">{row.tag}</span>
      <Formerly row={row}/>
    }
  }
}

pub view Formerly(row: TreeRow) {
  if not row.former_tag.is_empty() { <small class="muted">" formerly {row.former_tag}"</small> }
}

pub view Retaggings(lines: List<Line>) {
  live retagged = in_tag_order(lines.filter(line => line.former_tag() is not none))

  if @retagged.is_empty() { return }
  <section>
    <h2>"Retagged trees"</h2>
    <ul class="retaggings">
      for line in @retagged { <li>"Tree {line.earlier_tag()} is now tree {line.tag}"</li> }
    </ul>
  </section>
}

// Each mistake that a survey puts right, with the crew's reason.
pub view Corrections(lines: List<Line>) {
  live corrected = in_tag_order(lines.filter(line => line.reading?.mistake() is not none))

  if @corrected.is_empty() { return }
  <section>
    <h2>"Corrections to the previous survey"</h2>
    <ul class="list corrections">
      for line in @corrected {
        <li>
          <div>
            <span>"Tree {line.tag} {what_was_wrong(line)}"</span>
            <small>{line.reading?.mistake() else ""}</small>
          </div>
          <strong class="number">"{amounts.signed(line.explain().changes.corrections)} m³"</strong>
        </li>
      }
    </ul>
  </section>
}

pub fn what_was_wrong(line: Line) -> Text {
  correction = line.reading?.correction else return "shouldn't have been counted"
  had = amounts.plain(correction.volume)
  reported = line.reported else return "{why_not_counted(line.written_off)}, but had {had} m³"
  "was reported as {amounts.plain(reported)} m³, but had {had}"
}

table why_not_counted(written_off: WriteOff?) -> Str {
  none              => "was left out"
  some(:dead)       => "had been reported as dead"
  some(:harvested)  => "had been reported as harvested"
  some(:struck_off) => "had been struck off"
}
