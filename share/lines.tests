import ./trees { Finding }

fn line(reported: Volume?, finding: Finding, corrected_to: Volume? = none) -> Line {
  correction = corrected_to.map(volume => Correction { volume, reason: "Misread" })
  Line { tag: "1", reported, reading: Reading { finding, correction } }
}

test "each fate of a tree has its own cause" {
  expect line(2, :standing(2.25)).explain().changes == Changes { growth: 0.25 }
  expect line(2, :dead).explain().changes == Changes { death: -2 }
  expect line(2, :harvested).explain().changes == Changes { harvest: -2 }
  expect line(none, :standing(0.1)).explain().changes == Changes { new_trees: 0.1 }
  expect line(2, :struck_off("Counted twice")).explain().changes == Changes { corrections: -2 }
}

test "a tree grows, dies or is felled from its corrected volume" {
  expect line(1, :standing(3.2), 3).explain().changes == Changes { corrections: 2, growth: 0.2 }
  expect line(5, :dead, 3).explain().changes == Changes { corrections: -2, death: -3 }
  expect line(1, :harvested, 3).explain().changes == Changes { corrections: 2, harvest: -3 }
}

test "a tree that was overlooked isn't new" {
  expect line(none, :standing(3.2), 3).explain().changes == Changes { corrections: 3, growth: 0.2 }
}

test "a tree is shrinking if it's smaller than it really was" {
  expect line(2, :standing(1.999)).is_shrinking()
  expect line(1, :standing(2), 3).is_shrinking()
  expect not line(2, :standing(2)).is_shrinking()
  expect not line(20, :standing(2.1), 2).is_shrinking()
  expect not line(2, :dead).is_shrinking()
}
