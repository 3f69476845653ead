// What a survey amends of the earlier ones, in words: the mistakes that it corrects, and the tags
// that it replaces.
import ../../share/lines { Line, WriteOff }
import ./amounts
import ./tag_order { in_tag_order }

// Each mistake that a survey puts right, with the crew's reason.
pub view Corrections(lines: List<Line>) {
  live corrected = in_tag_order(lines.filter(line => line.reading?.mistake() is not none))

  if @corrected.is_empty() { return }
  <section>
    <h2>"Corrections to the previous survey"</h2>
    <ul class="list corrections">
      for line in @corrected {
        <li>
          <div>
            <span>"Tree {line.tag} {what_was_wrong(line)}"</span>
            <small>{line.reading?.mistake() else ""}</small>
          </div>
          <strong class="number">"{amounts.signed(line.explain().changes.corrections)} m³"</strong>
        </li>
      }
    </ul>
  </section>
}

pub fn what_was_wrong(line: Line) -> Text {
  correction = line.reading?.correction else return "shouldn't have been counted"
  had = amounts.plain(correction.volume)
  reported = line.reported else return "{why_not_counted(line.written_off)}, but had {had} m³"
  "was reported as {amounts.plain(reported)} m³, but had {had}"
}

table why_not_counted(written_off: WriteOff?) -> Str {
  none              => "was left out"
  some(:dead)       => "had been reported as dead"
  some(:harvested)  => "had been reported as harvested"
  some(:struck_off) => "had been struck off"
}

pub view Retaggings(lines: List<Line>) {
  live retagged = in_tag_order(lines.filter(line => line.former_tag() is not none))

  if @retagged.is_empty() { return }
  <section>
    <h2>"Retagged trees"</h2>
    <ul class="retaggings">
      for line in @retagged { <li>"Tree {line.earlier_tag()} is now tree {line.tag}"</li> }
    </ul>
  </section>
}
