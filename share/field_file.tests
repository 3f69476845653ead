test "rows are read however a spreadsheet writes them" {
  found = read(
    each(
      "Tag,Volume,Species\r\n01,1.25,Ash\r\n2,Dead,\r\n,,\r\n",
      "1;1,25;Ash\n2;dead;",
      "1\t1,25\tAsh\n\n2\tdead",
      "1, 1.25, Ash\n2, dead",
    )
  )
  expect found.size == 2 and found.get("1") == Reading { finding: :standing(1.25), species: "Ash" }
  expect found.get("2") == Reading { finding: :dead }
}

test "a row that could be misread stops the whole file" {
  expect read("1,2\n01,3") fails e and e.message == "Tree 1 is listed twice."
  expect read("1,2,5") fails e and e.message.contains("third column of tree 1")
  expect read(each("1,0", "1,", "1,big", "1,1.2345")) fails e
    and e.message.starts_with("Tree 1 needs")
  expect read("a b,1") fails e and e.message == "“a b” isn't a tag."
  expect read(each("", "tag,volume")) fails e and e.message == "There are no trees in that."
}

test "any volumes are read back" (volumes: List<Volume>) {
  if volumes.is_empty() { return }
  (separator, mark) = each((",", "."), (";", ","), ("\t", ","))
  var text = ""
  for i, volume in volumes { text.add("{i}{separator}{volume}\n".replace(".", mark)) }
  expect read(text).values() == volumes.map(volume => Reading { finding: :standing(volume) })
}
