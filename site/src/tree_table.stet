// The table of a survey's trees, which the crew's sheet and the published report share.
import fields
import extra/data_table { Column, DataTable, FilterOption, Query }
import ../../share/lines { Line }
import ../../share/trees { CubicMeters }
import ./amounts { Change }
import ./status { Status, StatusLabel }

// `change` leaves out any correction.
//
// The table's search only matches text, so “007” wouldn't find tree 7, and no row could hold every
// way of padding its tag. So the rows are made again for each search: a word that's one of a tree's
// tags with zeros in front is copied into its `searched_as`, which is searched but never drawn.
pub data TreeRow {
  tag: Text,
  former_tag: Text,
  searched_as: Text,
  species: Text,
  status: Status,
  is_corrected: Bool,
  reported: CubicMeters?,
  correction: CubicMeters,
  change: CubicMeters,
  now: CubicMeters?,
  note: Text,
}

pub TreeRow is fields.Fields

pub view TreeTable(
  lines: List<Line>,
  empty: Str,
  cell: view(TreeRow, Text),
  has_actions: Bool = false,
) {
  var query = Query {}
  live padded_words = @query.search_words().filter(word => word.starts_with("0"))
  live rows = lines.map(line => row_of(line, @padded_words))
  live all_columns = columns(has_actions)
  live table =
    data_table.table(@rows, row => row.tag, @all_columns, @query, on.query: @query = value)

  <DataTable table={@table} label="Trees" empty={empty} cell={cell}/>
}

fn row_of(line: Line, padded_words: [Text]) -> TreeRow {
  own_words = padded_words.filter(
    word => trees.read_tag(word) == line.tag or trees.read_tag(word) == line.earlier_tag()
  )
  explained = line.explain()
  TreeRow {
    tag: line.tag,
    former_tag: line.former_tag() else "",
    searched_as: own_words.join(" "),
    species: line.species,
    status: status.of(line),
    is_corrected: line.reading?.mistake() is not none,
    reported: line.reported,
    correction: explained.changes.corrections,
    change: explained.real_change(),
    now: line.reading?.volume(),
    note: line.reading?.note else "",
  }
}

fn columns(has_actions: Bool) -> List<Column> {
  statuses = Status.all.map(it => FilterOption { value: it.name, label: it.label })
  var all: List<Column> = [
    data_table.column("tag", "Tag", also_shows: ["former_tag", "searched_as"]),
    data_table.column("species", "Species", filter: true),
    data_table.column("status", "Status", options: statuses, cell_class: "card-top"),
    data_table.column("is_corrected", "Corrected", filter: true, hidden: true),
    data_table.column("reported", "Before", searchable: false),
    data_table.column("correction", "Correction", searchable: false),
    data_table.column("change", "Change", searchable: false),
    data_table.column("now", "Now", searchable: false),
    data_table.column("note", "Note", cell_class: "wrap"),
  ]
  if has_actions { all.push(data_table.actions_column("Actions")) }
  all
}

pub view TreeCell(row: TreeRow, field: Str) {
  match field {
    "species" => "{row.species}"
    "status" => <StatusLabel status={row.status}/>
    "reported" => "{amounts.or_dash(row.reported)}"
    "is_corrected" => if row.is_corrected { "Yes" }
    "correction" => <Change amount={row.correction}/>
    "change" => <Change amount={row.change}/>
    "now" => "{amounts.or_dash(row.now)}"
    "note" => "{row.note}"
    else => {
      <span class="tag">{row.tag}</span>
      <Formerly row={row}/>
    }
  }
}

pub view Formerly(row: TreeRow) {
  if not row.former_tag.is_empty() { <small class="muted">" formerly {row.former_tag}"</small> }
}
