import ../share/trees { Correction, Finding, Volume }

// Tree 1 has stood throughout, and now has 2 m³. Tree 2 died two surveys ago.
fn objection_to(tag: Tag, finding: Finding, corrected_to: Volume? = none) -> Objection? {
  var history: List<Readings> = [Map(), Map()]
  history[0]["1"] = Reading { finding: :standing(1) }
  history[0]["2"] = Reading { finding: :dead }
  history[1]["1"] = Reading { finding: :standing(2) }
  correction = corrected_to.map(volume => Correction { volume, reason: "Misread" })
  find(history, tag, Reading { finding, correction })
}

test "anything may have become of a standing tree" {
  expect objection_to("1", each(Finding.dead, :harvested, :standing(1), :struck_off("Twice")))
    is none
}

test "an unknown tag is a new tree, or one that was overlooked" {
  expect objection_to("3", :standing(1)) is none
  expect objection_to("3", :harvested, 1) is none
  expect objection_to("3", each(Finding.dead, :harvested, :struck_off("Twice"))) == :unknown_tree
}

test "a tag that was written off, however long ago, needs a correction" {
  expect objection_to("2", :standing(1)) == :retired_tag
  expect objection_to("2", :standing(1), 0.9) is none
}

test "a correction has to correct something" {
  expect objection_to("1", :standing(3), 2) == :same_volume
  expect objection_to("1", :standing(3), 1) is none
  expect objection_to("1", :struck_off("Twice"), 1) == :corrected_and_struck
  corrected = Reading { finding: :dead, correction: Correction { volume: 1, reason: "Misread" } }
  expect find([], "1", corrected) == :nothing_to_correct
}
