// How volumes are written. All three decimals are always shown, so that figures add up by eye.
import locale
import ../../share/trees { CubicMeters }

pub fn plain(amount: CubicMeters) -> Text { locale.number(amount, decimals: 3) }

pub fn signed(amount: CubicMeters) -> Text {
  sign = if amount > 0 { "+" } else if amount < 0 { "−" } else { "" }
  "{sign}{plain(amount.abs())}"
}

pub fn or_dash(amount: CubicMeters?) -> Text { amount.map(known => plain(known)) else "–" }

// A change in a table, where a dash lets the eye skip what hasn't changed.
pub view Change(amount: CubicMeters) {
  if amount == 0 { <span class="muted">"–"</span> } else { "{signed(amount)}" }
}
