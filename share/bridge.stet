// A bridge leads from an old total to a new one, by way of the five causes of change.
import ./trees { CubicMeters }

// Corrections come first, since they restate the old total that the rest are measured from.
pub table Cause | label: Str    | meaning: Str {
  corrections   | "Corrections" | "Mistakes put right. No timber was gained or lost."
  growth        | "Growth"      | "What the surviving trees put on, less any shrinkage."
  new_trees     | "New trees"   | "Trees that were tagged for the first time."
  death         | "Death"       | "Trees that died, at their last volume."
  harvest       | "Harvest"     | "Trees that were felled, at their last volume."
}

// A loss is negative.
pub data Changes {
  corrections: CubicMeters = 0,
  growth: CubicMeters = 0,
  new_trees: CubicMeters = 0,
  death: CubicMeters = 0,
  harvest: CubicMeters = 0,
}

pub fn Changes.due_to(self, cause: Cause) -> CubicMeters {
  match cause {
    :corrections => @corrections
    :growth => @growth
    :new_trees => @new_trees
    :death => @death
    :harvest => @harvest
  }
}

pub fn Changes.add(edit self, more: Changes) {
  @corrections += more.corrections
  @growth += more.growth
  @new_trees += more.new_trees
  @death += more.death
  @harvest += more.harvest
}

pub data Bridge {
  old_total: CubicMeters = 0,
  changes: Changes = Changes {},
  new_total: CubicMeters = 0,
}

// What has happened in the forest, which is all of the change but the corrections.
pub fn Bridge.real_change(self) -> CubicMeters { @new_total - @old_total - @changes.corrections }

// The old total plus the listed changes equals the new total, exactly.
pub spec fn Bridge.adds_up(self) -> Bool {
  Changes { corrections, growth, new_trees, death, harvest } = @changes
  @old_total + corrections + growth + new_trees + death + harvest == @new_total
}

// Both totals, and each of the five causes, are the sums of the parts'.
pub spec fn Bridge.is_sum_of(self, parts: [Bridge]) -> Bool {
  Changes { corrections, growth, new_trees, death, harvest } = @changes
  @old_total == parts.sum(part => part.old_total)
    and corrections == parts.sum(part => part.changes.corrections)
    and growth == parts.sum(part => part.changes.growth)
    and new_trees == parts.sum(part => part.changes.new_trees)
    and death == parts.sum(part => part.changes.death)
    and harvest == parts.sum(part => part.changes.harvest)
    and @new_total == parts.sum(part => part.new_total)
}

// Adds up the bridges of several trees, or of several plots.
pub fn combined(parts: [Bridge]) -> Bridge {
  claim result.is_sum_of(parts)
  claim if (every part in parts { part.adds_up() }) { result.adds_up() }

  var whole = Bridge {}
  for part in parts {
    whole.old_total += part.old_total
    whole.changes.add(part.changes)
    whole.new_total += part.new_total
  }

  whole
}
