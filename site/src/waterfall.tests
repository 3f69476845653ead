import ../../share/bridge { Changes }
import ../../share/lines { Line }

test "the bars join up, and stay on the scale" (trees: List<Line>) {
  chart = lay_out(bridge.combined(trees.map(line => line.explain())))
  bars = chart.bars
  expect bars.size == 7 and bars[5].end == bars[6].end
  for i in 1..=5 { expect bars[i].start == bars[i - 1].end }
  expect bars.all(bar => 0.0 <= bar.start <= 100.0 and 0.0 <= bar.end <= 100.0)
  expect 2 <= chart.ticks.size <= 9
}

test "a forest that hasn't changed is drawn from zero" {
  chart = lay_out(Bridge { old_total: 50, new_total: 50 })
  expect chart.floor == 0 and chart.bars[0].end == 100.0
}

test "the scale goes below zero if a period starts from nothing and its first change is a loss" {
  chart = lay_out(Bridge { changes: Changes { corrections: -10, new_trees: 50 }, new_total: 40 })
  expect chart.floor == -10
  expect chart.bars.map(bar => (bar.start, bar.end)) == [
    (20.0, 20.0), (20.0, 0.0), (0.0, 0.0), (0.0, 100.0), (100.0, 100.0), (100.0, 100.0),
    (20.0, 100.0),
  ]
}
