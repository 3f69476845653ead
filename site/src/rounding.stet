// Rounding is only for show, so it's done here in the page, after every sum has been worked out.
import messages { Decimals }
import ../../share/trees { CubicMeters }

// Volumes are saved to the liter, so that precision rounds nothing.
pub table Precision | decimals: Decimals {
  liter             | 3
  tenth             | 1
}

// Halves go away from zero.
pub fn Precision.round(self, amount: CubicMeters) -> CubicMeters {
  amount.round(@decimals, :half_up) else panic("no forest has that much timber")
}
