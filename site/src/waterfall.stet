// Lays a bridge out as a waterfall: each change's bar starts where the one before it ended.
import ../../share/bridge { Bridge, Cause }
import ../../share/trees { CubicMeters }

// `start` and `end` are places on the scale, from 0 to 100. A total has no cause.
pub data Bar { cause: Cause?, amount: CubicMeters, start: F64, end: F64 }
pub data Tick { amount: CubicMeters, place: F64 }

// `floor` is the amount at the foot of the scale.
pub data Waterfall { floor: CubicMeters, ticks: List<Tick>, bars: List<Bar> }

// In liters.
data Scale { floor: Int, ceiling: Int, step: Int }

pub fn lay_out(whole: Bridge) -> Waterfall {
  var levels: List<CubicMeters> = [whole.old_total]
  for i, cause in Cause.all { levels.push(levels[i] + whole.changes.due_to(cause)) }
  scale = scale_for((levels.min() else 0).units, (levels.max() else 0).units)

  var bars: List<Bar> = [scale.total_bar(whole.old_total)]
  for i, cause in Cause.all {
    (start, end) = (scale.place(levels[i]), scale.place(levels[i + 1]))
    bars.push(Bar { cause, amount: whole.changes.due_to(cause), start, end })
  }

  bars.push(scale.total_bar(whole.new_total))
  Waterfall { floor: CubicMeters.units(scale.floor), ticks: scale.ticks(), bars }
}

// A few years' change is small beside a forest's volume, and wouldn't show on a scale from zero. So
// the scale starts a little below the lowest level. That can be below zero, if trees that are new
// in the period have shrunk, since growth is drawn before new trees.
fn scale_for(lowest: Int, highest: Int) -> Scale {
  margin = if lowest == highest { lowest } else { (highest - lowest).ceil_div(3) }
  start = if lowest < 0 { lowest } else { max(0, lowest - margin) }
  step = round_step((highest - start).ceil_div(6))
  floor = start.floor_div(step) * step
  Scale { floor, ceiling: max(floor + step, highest.ceil_div(step) * step), step }
}

// The first of 1, 2, 5, 10, 20 and so on that's large enough.
fn round_step(least: Int) -> Int {
  var power = 1
  while power * 5 < least { power *= 10 }
  if least <= power { power } else if least <= power * 2 { power * 2 } else { power * 5 }
}

fn Scale.place(self, amount: CubicMeters) -> F64 {
  F64(amount.units - @floor) * 100.0 / F64(@ceiling - @floor)
}

fn Scale.total_bar(self, amount: CubicMeters) -> Bar {
  Bar { cause: none, amount, start: max(0.0, @place(0)), end: @place(amount) }
}

fn Scale.ticks(self) -> List<Tick> {
  var ticks = List<Tick>()
  for count in 0..=(@ceiling - @floor) / @step {
    amount = CubicMeters.units(@floor + count * @step)
    ticks.push(Tick { amount, place: @place(amount) })
  }

  ticks
}
