// Rounding is only for show, so it's done here in the page, after every sum has been worked out.
import messages { Decimals }
import ../../share/bridge { Bridge, Cause }
import ../../share/trees { CubicMeters }

// Volumes are saved to the liter, so that precision rounds nothing.
pub table Precision | decimals: Decimals {
  liter             | 3
  tenth             | 1
}

// Halves go away from zero.
pub fn Precision.round(self, amount: CubicMeters) -> CubicMeters {
  amount.round(@decimals, :half_up) else panic("no forest has that much timber")
}

// Figures that are rounded one by one may no longer add up: 1.04 + 0.04 = 1.08 would be shown as
// 1.0 + 0.0 = 1.1. This is the amount to list after the changes, so that they do. It's worked out
// from what each figure's rounding moved, so it can't hide a sum that was wrong to begin with.
pub fn Precision.gap(
  self,
  old_total: CubicMeters,
  changes: [CubicMeters],
  new_total: CubicMeters,
) -> CubicMeters {
  @moves_by(new_total) - @moves_by(old_total) - changes.sum(change => @moves_by(change))
}

fn Precision.moves_by(self, amount: CubicMeters) -> CubicMeters { @round(amount) - amount }

// The gap where all five causes are shown, as on a chart or in a table's row.
pub fn Precision.gap_in(self, whole: Bridge) -> CubicMeters {
  @gap(whole.old_total, Cause.all.map(cause => whole.changes.due_to(cause)), whole.new_total)
}
