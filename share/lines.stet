// A line of the survey book has what two surveys in a row say about one tree, under its later tag.
import ./bridge { Bridge, Changes }
import ./trees { Correction, CubicMeters, Reading, Species, Tag, Volume }

// `reported` is the tree's volume in the previous survey, if it was standing in that. `reading` is
// none until the crew has accounted for the tree. `written_off` is set if the tree is brought back:
// it's what its latest earlier entry said, however long ago.
pub data Line {
  key tag: Tag,
  species: Species = "",
  reported: Volume?,
  reading: Reading?,
  written_off: WriteOff? = none,
}

pub type WriteOff = dead | harvested | struck_off

pub fn Line.former_tag(self) -> Tag? { @reading?.former_tag }

// The tag that earlier surveys know the tree by.
pub fn Line.earlier_tag(self) -> Tag {
  claim if @reading?.former_tag is some(former) { result == former } else { result == @tag }

  @former_tag() else @tag
}

// The tree's volume at the previous survey, once any mistake has been corrected.
pub fn Line.restated(self) -> Volume? {
  if @reading?.correction is some(correction) { correction.volume } else { @reported }
}

pub fn Line.is_missing(self) -> Bool { @reading is none }

pub fn Line.is_shrinking(self) -> Bool {
  // No tree lowers an owner's growth without being flagged, and no other tree is.
  claim result == (@explain().changes.growth < 0)

  @reading?.finding is some(:standing(now)) and @restated() is some(before) and now < before
}

pub data Tally { recorded: Int, missing: Int, shrinking: Int }

pub fn tally(lines: [Line]) -> Tally {
  claim result.recorded == lines.count(line => line.reading is not none)
  claim result.missing == lines.count(line => line.reading is none)
  claim result.shrinking == lines.count(line => line.explain().changes.growth < 0)

  missing = lines.count(line => line.is_missing())
  Tally {
    recorded: lines.size - missing,
    missing,
    shrinking: lines.count(line => line.is_shrinking()),
  }
}

spec fn true_volume(reported: Volume?, correction: Correction?) -> CubicMeters {
  correction?.volume else reported else 0
}

// Says why the tree's volume has changed. A missing tree counts for nothing, on either side.
pub fn Line.explain(self) -> Bridge {
  spec finding = @reading?.finding
  spec really_had = true_volume(@reported, @reading?.correction)
  claim result.adds_up()
  claim if finding is none { result == Bridge {} } else { result.old_total == (@reported else 0) }

  // Only a dead tree is a death, and only a felled one a harvest. Each is lost at its true volume.
  claim result.changes.death == if finding is some(:dead) { -really_had } else { 0 }
  claim result.changes.harvest == if finding is some(:harvested) { -really_had } else { 0 }

  // A standing tree is new if it had no volume before, even as corrected. Otherwise it has grown.
  claim (result.changes.new_trees, result.changes.growth) == match finding {
    some(:standing(now)) => if really_had == 0 { (now, 0) } else { (0, now - really_had) }
    else => (0, 0)
  }

  // A tree that's struck off is a correction, and nothing else.
  claim if finding is some(:struck_off(_)) {
    result.changes == Changes { corrections: -result.old_total }
  }

  reading = @reading else return Bridge {}
  old_total: CubicMeters = @reported else 0
  before: CubicMeters = @restated() else 0
  corrections = before - old_total
  changes = match reading.finding {
    :standing(now) if @restated() is none => Changes { new_trees: now }
    :standing(now) => Changes { corrections, growth: now - before }
    :dead => Changes { corrections, death: -before }
    :harvested => Changes { corrections, harvest: -before }
    :struck_off(_) => Changes { corrections: -old_total }
  }

  Bridge { old_total, changes, new_total: reading.volume() }
}

// The whole of a mistake goes to corrections, and growth is measured from the corrected figure.
pub proof fn mistake_is_a_correction(line: Line, now: Volume, fix: Correction) {
  require line.reading is some(found)
    and found.finding == :standing(now)
    and found.correction == fix
  claim line.explain().changes.growth == now - fix.volume
  claim line.explain().changes.corrections == fix.volume - line.explain().old_total
  claim line.explain().changes.new_trees == 0
}

// However wrong the previous survey was, and even if it overlooked the tree, nobody is told of any
// more or less growth because of it.
pub proof fn mistake_never_moves_growth(line: Line, other_mistake: Volume?) {
  require line.reading is some(found) and (found.correction is not none or not found.is_standing())
  claim line.explain().changes.growth
    == Line { ..line, reported: other_mistake }.explain().changes.growth
}
