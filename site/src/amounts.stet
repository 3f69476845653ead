// How volumes are written. Every decimal of the precision is shown, so that figures line up.
import browser
import locale
import messages { Decimals }
import ../../share/trees { CubicMeters }
import ./rounding { Precision }

// The browser's formats are slow to make, so they're kept, by their least number of decimals. There
// are none while the server draws a visit's first screen, since it has no browser to ask.
var formats = Map<Decimals, NumberFormat>()

task read_language {
  for decimals in [0, Precision.tenth.decimals, Precision.liter.decimals] {
    // A few browsers name their language with a tag that isn't valid.
    format = NumberFormat(navigator.language, minimum_fraction_digits: decimals) catch _ { return }
    @formats[decimals] = format
  }
}

pub fn plain(amount: CubicMeters, precision: Precision = :liter) -> Text {
  written(precision.round(amount), decimals: precision.decimals)
}

// A mark on a chart's scale is never rounded, and has only the decimals that it needs.
pub fn on_scale(amount: CubicMeters) -> Text { written(amount) }

// Volumes are in the browser's language. `locale` can't do that, since it only follows the browser
// among the kinds of English, which is the page's language.
fn written(amount: CubicMeters, decimals: Decimals? = none) -> Text {
  format = @formats.get(decimals else 0) else return locale.number(amount, decimals: decimals)
  format.format(F64(amount))
}

// A change that rounds to zero has no sign.
pub fn signed(amount: CubicMeters, precision: Precision = :liter) -> Text {
  shown = precision.round(amount)
  sign = if shown > 0 { "+" } else if shown < 0 { "−" } else { "" }
  "{sign}{plain(shown.abs(), precision)}"
}

pub fn or_dash(amount: CubicMeters?) -> Text { amount.map(known => plain(known)) else "–" }

// A change in a table, where a dash lets the eye skip what hasn't changed at all.
pub view Change(amount: CubicMeters, precision: Precision = :liter) {
  if amount == 0 { <span class="muted">"–"</span> } else { "{signed(amount, precision)}" }
}
