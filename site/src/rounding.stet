// Rounding is only for show, so it's done here in the page, after every sum has been worked out.
import messages { Decimals }
import ../../share/bridge { Bridge, Changes }
import ../../share/trees { CubicMeters }

// Volumes are saved to the liter, so that precision rounds nothing.
pub table Precision | decimals: Decimals {
  liter             | 3
  tenth             | 1
}

// Halves go away from zero.
pub fn Precision.round(self, amount: CubicMeters) -> CubicMeters {
  claim if self is :liter { result == amount }
  claim if self is :tenth {
    result.units % 100 == 0 and -50 <= result.units - amount.units <= 50
  }

  claim if result.units - amount.units == 50 { amount > 0 }
  claim if result.units - amount.units == -50 { amount < 0 }

  // A gain is never shown as a loss, nor a loss as a gain.
  claim (if result > 0 { amount > 0 }) and (if result < 0 { amount < 0 })

  amount.round(@decimals, :half_up) else panic("no forest has that much timber")
}

// Figures that are rounded one by one may no longer add up: 1.04 + 0.04 = 1.08 would be shown as
// 1.0 + 0.0 = 1.1. This is the amount to list after the changes, so that they do. It leaves out
// whatever the exact figures lack, so it can't hide a sum that was wrong to begin with.
pub fn Precision.gap(
  self,
  old_total: CubicMeters,
  changes: [CubicMeters],
  new_total: CubicMeters,
) -> CubicMeters {
  // With this, the figures that are shown add up just if the exact ones do.
  claim (@round(old_total) + changes.sum(change => @round(change)) + result == @round(new_total))
    == (old_total + changes.sum() == new_total)

  // It needs no rounding itself.
  claim if old_total + changes.sum() == new_total { @round(result) == result }

  var shown = @round(old_total), exact = old_total
  for change in changes {
    invariant if self is :tenth { shown.units % 100 == 0 }

    shown += @round(change)
    exact += change
  }

  (@round(new_total) - shown) - (new_total - exact)
}

// The gap where all five causes are shown, as on a chart or in a table's row.
pub fn Precision.gap_in(self, whole: Bridge) -> CubicMeters {
  claim whole.adds_up()
    == (@round(whole.new_total)
      == @round(whole.old_total)
        + @round(whole.changes.corrections)
        + @round(whole.changes.growth)
        + @round(whole.changes.new_trees)
        + @round(whole.changes.death)
        + @round(whole.changes.harvest)
        + result)

  // No timber to speak of is put down to rounding, and none at all where liters are shown.
  claim if whole.adds_up() { -0.3 <= result <= 0.3 }
  claim if self is :liter { result == 0 }

  Changes { corrections, growth, new_trees, death, harvest } = whole.changes
  @gap(whole.old_total, [corrections, growth, new_trees, death, harvest], whole.new_total)
}
