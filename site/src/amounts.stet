// How volumes are written. Every decimal of the precision is shown, so that figures line up.
import locale
import ../../share/trees { CubicMeters }
import ./rounding { Precision }

pub fn plain(amount: CubicMeters, precision: Precision = :liter) -> Text {
  locale.number(precision.round(amount), decimals: precision.decimals)
}

// A change that rounds to zero has no sign.
pub fn signed(amount: CubicMeters, precision: Precision = :liter) -> Text {
  shown = precision.round(amount)
  sign = if shown > 0 { "+" } else if shown < 0 { "−" } else { "" }
  "{sign}{plain(shown.abs(), precision)}"
}

pub fn or_dash(amount: CubicMeters?) -> Text { amount.map(known => plain(known)) else "–" }

// A change in a table, where a dash lets the eye skip what hasn't changed at all.
pub view Change(amount: CubicMeters, precision: Precision = :liter) {
  if amount == 0 { <span class="muted">"–"</span> } else { "{signed(amount, precision)}" }
}
