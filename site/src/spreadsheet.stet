// A published survey as a spreadsheet, in which anyone can check the sums.
import csv
import ../../share/bridge { Cause }
import ../../share/lines { Line }
import ./status

pub fn of(lines: [Line]) -> Text {
  var formats: List<csv.ColumnFormat> = [:codes, :words, :words]
  formats.grow_by(Cause.all.size + 2, :general)  // the causes, and the old and new volumes
  formats.extend([:words, :words, :codes])
  var sheet = csv.Writer.for_people(',', formats)
  for heading in ["Tag", "Species", "Status", "Old volume"] { sheet.write_cell(heading) }
  for cause in Cause.all { sheet.write_cell(cause.label) }
  for heading in ["New volume", "Reason for correction", "Note", "Former tag"] {
    sheet.write_cell(heading)
  }

  sheet.end_row()
  for line in lines { sheet.write_row(cells_of(line)) }

  // Without this mark, Excel doesn't read the file as UTF-8.
  "\u{feff}{sheet.take_text()}"
}

fn cells_of(line: Line) -> List<Text> {
  explained = line.explain()
  var cells: List<Text> = [line.tag, line.species, status.of(line).label, "{explained.old_total}"]
  for cause in Cause.all { cells.push("{explained.changes.due_to(cause)}") }
  cells.push("{explained.new_total}")
  cells.push(line.reading?.mistake() else "")
  cells.push(line.reading?.note else "")
  cells.push(line.former_tag() else "")
  cells
}
