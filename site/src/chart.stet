// The chart that leads from an old total to a new one, and the figures that sum it up.
import ../../share/bridge { Bridge }
import ../../share/trees { CubicMeters }
import ./amounts
import ./rounding { Precision }
import ./waterfall { Bar }

pub view Headline(whole: Bridge, precision: Precision = :liter) {
  live real_change = whole.real_change()
  live gap =
    precision.gap(whole.old_total, [whole.changes.corrections, @real_change], whole.new_total)

  <dl class="stats">
    <div><dt>"Reported before"</dt><dd>"{amounts.plain(whole.old_total, precision)} m³"</dd></div>
    <div>
      <dt>"Mistakes corrected"</dt>
      <dd>"{amounts.signed(whole.changes.corrections, precision)} m³"</dd>
    </div>
    <div>
      <dt>"Change in the forest"</dt><dd>"{amounts.signed(@real_change, precision)} m³"</dd>
    </div>
    if @gap != 0 {
      <div><dt>"Rounding"</dt><dd class="muted">"{amounts.signed(@gap, precision)} m³"</dd></div>
    }
    <div><dt>"Standing timber"</dt><dd>"{amounts.plain(whole.new_total, precision)} m³"</dd></div>
  </dl>
}

// `old_note` and `new_note` say when each total is from.
pub view Chart(whole: Bridge, old_note: Str, new_note: Str, precision: Precision = :liter) {
  live chart = waterfall.lay_out(whole)
  live gap = precision.gap_in(whole)

  <figure class="card chart" class.cut-short={@chart.floor > 0}>
    <div class="drawing">
      <div class="scale" aria-hidden="true">
        for i, tick in @chart.ticks key i {
          <div style.bottom="{tick.place}%">
            <span>{amounts.on_scale(tick.amount)}</span>
          </div>
        }
      </div>
      <ol aria-label="From the old total to the new, in cubic meters">
        for i, bar in @chart.bars key i {
          match bar.cause {
            some(cause) => <Step
              bar={bar}
              label={cause.label}
              note={cause.meaning}
              precision={precision}
            />
            none if i == 0 => <Step
              bar={bar}
              label="Old total"
              note={old_note}
              precision={precision}
            />
            none => {
              if @gap != 0 {
                <RoundingStep gap={@gap} level={bar.end} precision={precision}/>
              }
              <Step bar={bar} label="New total" note={new_note} precision={precision}/>
            }
          }
        }
      </ol>
    </div>
    <figcaption class="muted">
      "Volumes are in cubic meters."
      if @chart.floor > 0 {
        " The scale starts at {amounts.on_scale(@chart.floor)}, so that small changes show."
      }
    </figcaption>
  </figure>
}

view Step(bar: Bar, label: Str, note: Str, precision: Precision) {
  <li
    class={if bar.cause is some(cause) { "cause-{cause.name}" } else { "total" }}
    style.--low="{min(bar.start, bar.end)}%"
    style.--size="{(bar.end - bar.start).abs()}%"
    style.--end="{bar.end}%"
  >
    <div class="name"><strong>{label}</strong><small class="muted">{note}</small></div>
    <div class="track">
      <div class="bar" class.nothing={bar.amount == 0}></div>
      <span class="amount">
        if bar.cause is none {
          "{amounts.plain(bar.amount, precision)}"
        } else {
          "{amounts.signed(bar.amount, precision)}"
        }
      </span>
    </div>
  </li>
}

// This has no bar, since the others are drawn from exact volumes and already reach the new total.
view RoundingStep(gap: CubicMeters, level: F64, precision: Precision) {
  <li class="muted" style.--low="{level}%" style.--size="0%" style.--end="{level}%">
    <div class="name">
      <strong>"Rounding"</strong><small>"Makes the rounded figures add up. It isn't timber."</small>
    </div>
    <div class="track"><span class="amount">{amounts.signed(gap, precision)}</span></div>
  </li>
}
