// Reads the rows that a crew brings from a spreadsheet or a data logger. Each has a tag, then a
// volume or "dead" or "harvested", and then perhaps a species. A later column that's headed "Former
// tag" says which trees are retagged.
import csv
import ./trees { CubicMeters, Finding, Reading, Readings, Species, Tag, Volume }

pub data Unreadable { message: Text }

// `dropped` names each later column that has something for a tree, but isn't read.
pub data Contents { readings: Readings, dropped: List<Text> }

const tag_column = 0
const volume_column = 1
const species_column = 2
const first_later_column = 3

// A file with no heading row has no names, and no column of former tags.
data Headings { names: List<Text> = [], former_column: Size? = none }

pub fn read(text: Str) -> Contents {
  var rows = rows_of(text)
  headings = take_headings(edit rows)
  rows.retain(cells => not cells.all(cell => cell.is_blank()))
  if rows.is_empty() { fail Unreadable { message: "There are no trees in that." } }
  Contents { readings: readings_of(rows, headings), dropped: dropped_columns(rows, headings) }
}

// Removes the heading row, if the file starts with one.
fn take_headings(edit rows: List<List<Text>>) -> Headings {
  if not (rows.first() is some(top) and cell_at(top, tag_column).equals_no_case_ascii("tag")) {
    return Headings {}
  }

  names = rows.remove(0)
  check_headings(names)

  // Only a later column can have this heading, now that the others have been checked.
  former_column = names.find_where(name => name.trim().equals_no_case_ascii("former tag"))
  Headings { names, former_column }
}

fn readings_of(rows: [List<Text>], headings: Headings) -> Readings {
  var found: Readings = Map()
  for cells in rows {
    tag = tag_of(cell_at(cells, tag_column))
    if found.has(tag) { fail Unreadable { message: "Tree {tag} is listed twice." } }
    found[tag] = reading_of(tag, cells, headings.former_column)
  }

  found
}

fn dropped_columns(rows: [List<Text>], headings: Headings) -> List<Text> {
  var filled = Set<Size>()
  for cells in rows {
    for column in first_later_column..cells.size {
      if headings.former_column != column and not cells[column].is_blank() { filled.add(column) }
    }
  }

  filled.keys().sorted().map(column => name_of(headings, column))
}

fn name_of(headings: Headings, column: Size) -> Text {
  name = cell_at(headings.names, column)
  if name.is_blank() { "column {column + 1}" } else { name }
}

// A row is one line. CSV lets a quoted cell run on, but then two ditto marks would swallow the
// trees between them.
fn rows_of(text: Str) -> List<List<Text>> {
  separator = separator_of(text)
  repaired = csv.repair(text, separator)
  var reader = csv.reader(repaired, separator), rows = List<List<Text>>()
  while (reader.next() catch _ { fail misquoted(reader.line) }) {
    if reader.row.any(cell => cell.has('\n') or cell.has('\r')) { fail misquoted(reader.line) }
    rows.push(reader.row)
  }

  rows
}

fn misquoted(line: Size) -> Unreadable {
  Unreadable { message: "Line {line} can't be read. Check its quotation marks." }
}

// A tag has no separator in it, so the file's is the one that ends its first tag. After a comma,
// the guess lets a file with mixed separators be refused.
fn separator_of(text: Str) -> csv.Separator {
  match text.trim().bytes.first_where(c => c is ',' | ';' | '\t' | '|') {
    some(';') => ';'
    some('\t') => '\t'
    some('|') => '|'
    else => csv.guess_separator(text)
  }
}

fn cell_at(cells: [Text], column: Int) -> Str { cells.get(column)?.trim() else "" }

// A diameter, or a volume in cubic feet, looks just like one in cubic meters, and a remark looks
// like a species. Only their headings can tell them apart.
fn check_headings(cells: [Text]) {
  volume = cell_at(cells, volume_column).lower_ascii()
  species = cell_at(cells, species_column).lower_ascii()
  if not volume.contains("vol") {
    fail Unreadable {
      message: "The second column has to be the volume, with a heading such as “Volume”.",
    }
  }

  if not (volume is "vol" | "volume" or volume.ends_with("(m³)") or volume.ends_with("(m3)")) {
    fail Unreadable {
      message: "Volumes have to be in cubic meters, under a heading such as “Volume (m³)”.",
    }
  }

  if not (species.is_blank() or species.contains("species")) {
    fail Unreadable {
      message: "The third column has to be the species, with a heading such as “Species”.",
    }
  }
}

fn read_tag(cell: Str) -> Tag {
  trees.read_tag(cell) else fail Unreadable { message: "“{cell.first_bytes(40)}” isn't a tag." }
}

fn tag_of(cell: Str) -> Tag {
  tag = read_tag(cell)

  // A row that sums up the others would pass for a new tree.
  if tag is "TOTAL" | "TOTALS" | "SUBTOTAL" | "SUB-TOTAL" | "SUM" | "MEAN" | "AVERAGE" | "COUNT" {
    fail Unreadable { message: "“{cell}” isn't a tree. Remove that row." }
  }

  tag
}

fn reading_of(tag: Tag, cells: [Text], former_column: Size?) -> Reading {
  finding = finding_of(cell_at(cells, volume_column)) else fail Unreadable {
    message: "Tree {tag} needs “dead”, “harvested” or a volume from 0.001 to 2,000, with up to three decimals.",
  }

  // Some crews measure a dead tree too, and have another column for what became of it.
  for column, cell in cells {
    if column <= volume_column or former_column == column { continue }
    if finding is :standing(_) and finding_of(cell.trim()) is some(:dead | :harvested) {
      fate = cell.trim().lower_ascii()
      fail Unreadable {
        message: "Tree {tag} has both a volume and “{fate}”. Keep one, in the second column.",
      }
    }
  }

  // A decimal comma in a file that's split at commas would put half of a volume in this column.
  if Species.of(cell_at(cells, species_column)) is some(species) and species.to_float() is none {
    return Reading { finding, species, former_tag: former_tag_of(cells, former_column) }
  }

  fail Unreadable { message: "The third column of tree {tag} should be its species." }
}

fn former_tag_of(cells: [Text], column: Size?) -> Tag? {
  cell = cell_at(cells, try column)
  if cell.is_blank() { none } else { read_tag(cell) }
}

fn finding_of(cell: Str) -> Finding? {
  match cell.lower_ascii() {
    "dead" => :dead
    "harvested" => :harvested
    else => :standing(try Volume.of(try CubicMeters.read(cell.replace(",", "."))))
  }
}
