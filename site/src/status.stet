// What has become of a tree, in a word or two.
import ../../share/bridge { Cause }
import ../../share/lines { Line }
import ./amounts

pub table Status | label: Str     | class: Literal {
  missing        | "Missing"      | "badge danger"
  shrinking      | "Shrinking"    | "badge warning"
  standing       | "Standing"     | "dot cause-growth"
  new_tree       | "New"          | "dot cause-new_trees"
  overlooked     | "Overlooked"   | "dot cause-corrections"
  brought_back   | "Brought back" | "dot cause-corrections"
  dead           | "Dead"         | "dot cause-death"
  harvested      | "Harvested"    | "dot cause-harvest"
  struck_off     | "Struck off"   | "dot cause-corrections"
}

pub fn of(line: Line) -> Status {
  match line.reading?.finding else return :missing {
    :standing(_) if line.is_shrinking() => :shrinking
    :standing(_) if line.restated() is none => :new_tree
    :standing(_) if line.written_off is not none => :brought_back
    :standing(_) if line.reported is none => :overlooked
    :standing(_) => :standing
    :dead => :dead
    :harvested => :harvested
    :struck_off(_) => :struck_off
  }
}

pub view StatusLabel(status: Status) { <span class={status.class}>{status.label}</span> }

// What one tree adds to each bar of the chart.
pub view Causes(line: Line) {
  changes = line.explain().changes

  <span class="row causes">
    for cause in Cause.all if changes.due_to(cause) != 0 {
      <span class="dot cause-{cause.name}">
        "{cause.label} {amounts.signed(changes.due_to(cause))}"
      </span>
    }
  </span>
}
