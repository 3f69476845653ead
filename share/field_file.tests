test "rows are read however a spreadsheet writes them" {
  found = read(
    each(
      "Tag,Volume,Species\r\n01,1.25,Ash\r\n2,Dead,\r\n,,\r\n",
      "1;1,25;Ash\n2;dead;",
      "1\t1,25\tAsh\n\n2\tdead",
      "1, 1.25, Ash\n2, dead",
    )
  ).readings
  expect found.size == 2 and found.get("1") == Reading { finding: :standing(1.25), species: "Ash" }
  expect found.get("2") == Reading { finding: :dead }
}

expect read("1,Harvested").readings.get("1") == Reading { finding: :harvested }

test "a row that could be misread stops the whole file" {
  expect read("1,2\n01,3") fails e and e.message == "Tree 1 is listed twice."
  expect read("1,2,5") fails e and e.message.contains("third column of tree 1")
  expect read(each("1,0", "1,", "1,big", "1,1.2345")) fails e
    and e.message.starts_with("Tree 1 needs")
  expect read("a b,1") fails e and e.message == "“a b” isn't a tag."
  expect read("1,2,5;Oak") fails e and e.message == "“1,2,5” isn't a tag."
  expect read(each("", "tag,volume")) fails e and e.message == "There are no trees in that."
}

test "any volumes are read back" (volumes: List<Volume>) {
  if volumes.is_empty() { return }
  (separator, mark) = each((",", "."), (";", ","), ("\t", ","))
  var text = ""
  for i, volume in volumes { text.add("{i}{separator}{volume}\n".replace(".", mark)) }
  expect read(text).readings.values()
    == volumes.map(volume => Reading { finding: :standing(volume) })
}

test "cubic meters and species are read under their usual headings, or under none" {
  found = read(
    each(
      "Tag,Net VOL (m³),Species\n1,1.2,Oak",
      "TAG;VOLUME (M3);Tree species;Notes\n1;1,2;Oak;forked",
      "Tag,vol,\n1,1.2,Oak",
      "1,1.2,Oak",
    )
  ).readings
  expect found.size == 1 and found.get("1") == Reading { finding: :standing(1.2), species: "Oak" }
}

// What a column's heading tells a person about it.
type Holds = cubic_meters | unsure_volume | species | unsaid | other

table Column   | heading: Str        | holds: Holds {
  volume       | "Volume"            | :cubic_meters
  short_volume | " vOL "             | :cubic_meters
  net_volume   | "Net VOL (m³)"      | :cubic_meters
  plain_volume | "Stemvol(M3)"       | :cubic_meters
  stem_volume  | "stemvol"           | :unsure_volume
  cubic_feet   | "Vol (ft³)"         | :unsure_volume
  liters       | "Volume (dm3)"      | :unsure_volume
  per_hectare  | "Vol (m³/ha)"       | :unsure_volume
  thousands    | "Vol (m³) x 1000"   | :unsure_volume
  old_volume   | "Volume 2020"       | :unsure_volume
  species      | "Species"           | :species
  species_code | "Tree SPECIES code" | :species
  diameter     | "DBH"               | :other
  height       | "Height (m)"        | :other
  value        | "Value"             | :other
  decay        | "Decay (m³)"        | :other
  status       | "Status"            | :other
  unnamed      | ""                  | :unsaid
  spaces       | " \u{a0}"           | :unsaid
}

test "whatever a file's columns, none is read as something that its heading doesn't say" (
  cells: List<(Column, Volume)>,
) {
  separator = each(",", ";", "\t")
  var headings = Text(each("Tag", " TAG", "\u{feff}tag", "\nTag")), row = "1"
  for i, (column, volume) in cells {
    headings.add("{separator}{column.heading}")
    row.add(if i == 1 { "{separator}Oak" } else { "{separator}{volume}" })
  }

  expect_as_headed("{headings}\n{row}", cells.map(cell => cell.0), cells.first()?.1 else 1)
}

test "each pair of headings is read as it says, or refused" {
  for second in Column.all {
    for third in Column.all {
      file = "Tag,{second.heading},{third.heading}\n1,1.2,Oak"
      expect_as_headed(file, [second, third], 1.2)
    }
  }
}

// `columns` are those after the tag's. The file's one row has `volume`, and then perhaps "Oak".
fn expect_as_headed(file: Str, columns: [Column], volume: Volume) {
  species: Species = if columns.size > 1 { "Oak" } else { "" }
  match (columns.get(0)?.holds, columns.get(1)?.holds) {
    (some(:cubic_meters), none | some(:species | :unsaid)) =>
      expect read(file).readings.values() == [Reading { finding: :standing(volume), species }]
    (some(:cubic_meters), _) => expect read(file) fails e
      and e.message == "The third column has to be the species, with a heading such as “Species”."
    (some(:unsure_volume), _) => expect read(file) fails e
      and e.message == "Volumes have to be in cubic meters, under a heading such as “Volume (m³)”."
    else => expect read(file) fails e
      and e.message == "The second column has to be the volume, with a heading such as “Volume”."
  }
}

test "headings that aren't recognized as such let no diameters in" {
  expect read(each("Tree,DBH\n1,35", "Tag no.,DBH\n1,35", ",,\nTag,DBH\n1,35")) fails Unreadable {
    ..,
  }
}

test "a dead tree with a volume isn't read as standing" {
  expect read(each("3,2.1,dead", "Tag,Volume,Species,Status\n3,2.1,Oak,Dead")) fails e
    and e.message == "Tree 3 has both a volume and “dead”. Keep one, in the second column."
}

table Remark | text: Str    | is_loss: Bool {
  blank      | ""           | false
  species    | "Oak"        | false
  live       | "Live"       | false
  damage     | "dead top"   | false
  dead       | "DEAD"       | true
  harvested  | " Harvested" | true
}

test "a tree with a volume is read as standing just if no column says it's gone" (
  volume: Volume,
  remarks: List<Remark>,
) {
  separator = each(",", ";", "\t")
  var row = "1{separator}{volume}"
  for remark in remarks { row.add("{separator}{remark.text}") }
  if remarks.any(remark => remark.is_loss) {
    expect read(row) fails e and e.message.starts_with("Tree 1 has both")
  } else {
    expect read(row).readings.get("1")?.finding == :standing(volume)
  }
}

test "a spreadsheet's total isn't read as a tree" {
  expect read("Tag,Volume\n1,2\n2,3\nTotal,5") fails e
    and e.message == "“Total” isn't a tree. Remove that row."
}

test "no row that sums up the others is read, wherever it is" (volumes: List<Volume>, place: u8) {
  var rows = List<Text>()
  for i, volume in volumes { rows.push("SUM-{i},{volume}") }
  rows.push("A,1")
  expect read(rows.join("\n")).readings.size == rows.size

  label = each("Total", "TOTALS", "Subtotal", "Sub-total", "sum", "Mean", "Average", "Count")
  rows.insert(Int(place) % (rows.size + 1), " {label} ,1")
  expect read(rows.join("\n")) fails e and e.message == "“{label}” isn't a tree. Remove that row."
}

test "rows with decimal commas are read when only a later one has a species" {
  expect read(each("1;2,5\n2;3,5;Oak", "1\t2,5\n2\t3,5\tOak")).readings.values()
    == [Reading { finding: :standing(2.5) }, Reading { finding: :standing(3.5), species: "Oak" }]
}

test "any trees are read back, whichever of them have a species" (listed: List<(Volume?, Bool)>) {
  if listed.is_empty() { return }
  (separator, mark) = each((",", "."), (";", ","), ("\t", ","), ("|", ","))
  named: Species = if separator == "," { "Red oak" } else { "Oak, red" }
  var text = "", expected = List<Reading>()
  for i, (volume, has_species) in listed {
    cell = volume.map(known => "{known}".replace(".", mark)) else "dead"
    text.add("\n{i}{separator}{cell}")
    if has_species { text.add("{separator}{named}") }
    expected.push(Reading {
      finding: volume.map(known => Finding.standing(known)) else :dead,
      species: if has_species { named } else { "" },
    })
  }

  expect read(text).readings.values() == expected
}

test "former tags are read from a later column with that heading, and a blank cell gives none" {
  found = read(
    each(
      "Tag,Volume,Species,Notes,FORMER TAG\n501,5.4,,nail gone,017\n18,2.1,,,",
      "Tag;Volume;; former tag ;Notes\n501;5,4;; 17 ;9\n18;2,1;; ;9",
      "Tag\tVolume\tSpecies\tFormer tag\n501\t5.4\t\t17\n18\t2.1",
    )
  ).readings
  expect found.values()
    == [Reading { finding: :standing(5.4), former_tag: "17" }, Reading { finding: :standing(2.1) }]
}

test "no other column gives a former tag" {
  expect read(each("501,5.4,Oak,17", "Tag,Volume,Species,Old tag\n501,5.4,Oak,17")).readings
      .values()
    == [Reading { finding: :standing(5.4), species: "Oak" }]
  expect read(each("Tag,Former tag\n501,17", "Tag,Volume,Former tag\n501,5.4,A17")) fails e
    and e.message.contains("column has to be the")
}

test "a former tag is read like a typed one" {
  heading = "Tag,Volume,Species,Former tag"
  word = each("a7", "Total", "dead")
  expect read("{heading}\n501,5.4,,{word}").readings.get("501")?.former_tag == trees.read_tag(word)
  expect read("{heading}\n501,5.4,,1 7") fails e and e.message == "“1 7” isn't a tag."
  expect read("{heading},Status\n501,5.4,,17,dead") fails e
    and e.message.starts_with("Tree 501 has both")
}

// ## A row is one line

table Cell | text: Str {
  empty    | ""
  plain    | "Oak"
  quoted   | `"Oak, red"`
  doubled  | `"Oak, 5"" thick"`
}

// A line's last cell, with a quotation mark that has no partner on that line.
table Unpaired | text: Str {
  ditto        | `"`
  opening      | `"Oak`
  closing      | `red"`
  reopening    | `"Oak""`
}

data TreeLine { cells: List<Cell>, unpaired: Unpaired?, follows_blank_line: Bool }

test "each line of a file is a tree, or else it's refused at its first unpaired quotation mark" (
  listed: List<TreeLine>,
  has_headings: Bool,
) {
  if listed.is_empty() { return }
  (separator, ending) = (each(",", ";", "\t", "|"), each("\n", "\r\n", "\r"))
  var lines = List<Text>(), first_unpaired: Int? = none
  if has_headings { lines.push("Tag{separator}Volume") }
  for i, tree in listed {
    if tree.follows_blank_line { lines.push("") }
    var line = "{i}{separator}1"
    for cell in tree.cells { line.add("{separator}{cell.text}") }
    if tree.unpaired is some(cell) {
      line.add("{separator}{cell.text}")
      if first_unpaired is none { first_unpaired = lines.size + 1 }
    }

    lines.push(line)
  }

  file = lines.join(ending)
  if first_unpaired is some(number) {
    expect read(file) fails e
      and e.message == "Line {number} can't be read. Check its quotation marks."
  } else {
    expect read(file).readings.keys().map(tag => Text(tag))
      == List.filled_by(listed.size, i => "{i}")
  }
}

test "a quoted cell can't run on in any column, or from the heading row" {
  (before, ending) = (each("", "1,", "1,2,", "1,2,Oak,", "Tag,Volume,Species,"), each("\n", "\r"))
  expect read("{before}\"{ending}2,3,\"{ending}3,4") fails e
    and e.message == "Line 1 can't be read. Check its quotation marks."
}

test "dropped columns are listed in the file's order, whichever row fills them first" {
  file = "Tag;Volume;Species;Height;;Note\n1;2;Oak;;;;9\n2;3;;;;forked\n3;dead;;20"
  expect read(file).dropped == ["Height", "Note", "column 7"]
}
