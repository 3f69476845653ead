// A table in which each row adds up from left to right.
import fields
import extra/data_table
import ../../share/bridge { Bridge, Cause }
import ./amounts { Change }
import ./rounding { Precision }

// A row leads to a plot, or with a `number`, to that survey of it.
pub data Row { plot_id: Text, number: Int? = none, title: Text, note: Text, bridge: Bridge }

pub Row is fields.Fields

pub view BridgeTable(rows: List<Row>, label: Str, heading: Str, precision: Precision = :liter) {
  live has_gap = rows.any(row => precision.gap_in(row.bridge) != 0)
  live columns = columns_for(heading, @has_gap)
  live table = data_table.table(rows, row => "{row.plot_id} {row.number else 0}", @columns)

  <data_table.Table table={@table} label={label}>
    view cell(row, field) {
      match field {
        "title" => <Title row={row}/>
        "bridge.old_total" => "{amounts.plain(row.bridge.old_total, precision)}"
        "bridge.new_total" => <strong>{amounts.plain(row.bridge.new_total, precision)}</strong>
        "rounding" => <Change amount={precision.gap_in(row.bridge)} precision={precision}/>
        else => if Cause.from_name(field.cut_last('.').1 else "") is some(cause) {
          <Change amount={row.bridge.changes.due_to(cause)} precision={precision}/>
        }
      }
    }
  </data_table.Table>
  if @table.page_count > 1 { <data_table.Footer table={@table}/> }
}

fn columns_for(heading: Str, has_gap: Bool) -> List<data_table.Column> {
  var columns: List<data_table.Column> = [
    data_table.column("title", heading, sortable: false),
    data_table.column("bridge.old_total", "Old total"),
  ]
  for cause in Cause.all {
    columns.push(data_table.column("bridge.changes.{cause.name}", cause.label))
  }

  if has_gap {
    columns.push(data_table.column("rounding", "Rounding", numeric: true, has_data: false))
  }

  columns.push(data_table.column("bridge.new_total", "New total"))
  columns
}

view Title(row: Row) {
  if row.number is some(number) {
    <a class="row-link" href="/plots/{row.plot_id}/surveys/{number}">{row.title}</a>
  } else {
    <a class="row-link" href="/plots/{row.plot_id}">{row.title}</a>
  }
  <small class="under">" {row.note}"</small>
}
