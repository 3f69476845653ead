// The line under the quick-entry form, which says what's known of the tag that's being typed.
import ../../share/lines { Line }
import ../../share/trees { Tag }
import ../../src/fieldwork { Sheet }
import ./amounts
import ./entry_editor { Purpose }
import ./status

pub data Hint { text: Text, links: List<Link> = [] }

// Each link opens the entry of the typed tag.
pub data Link { label: Text, purpose: Purpose = :entering }

// `known` is the typed tag's line, if it has one. `last_saved` is the tag that the form last saved.
pub fn of(sheet: Sheet, tag: Tag?, known: Line?, last_saved: Str) -> Hint {
  if known is some(line) { return about_known(line) }
  if tag is some(typed) and about_unknown(sheet, typed) is some(hint) { return hint }
  between_trees(sheet, last_saved)
}

fn about_known(line: Line) -> Hint {
  label = if line.is_missing() { "Was that a mistake?" } else { "Change its entry" }
  Hint { text: describe(line), links: [Link { label }] }
}

// For a tag that has no line on the sheet. In a first survey, there's nothing to say of one.
fn about_unknown(sheet: Sheet, tag: Tag) -> Hint? {
  if sheet.lines.first_where(it => it.former_tag() == tag) is some(line) {
    return Hint { text: "Tree {tag} has been retagged as {line.tag}." }
  }

  if sheet.previous_date is none { return none }
  Hint {
    text: "No tree with that tag was standing last time.",
    links: [
      Link { label: "Was it overlooked?" },
      Link { label: "Was it retagged?", purpose: :retagging(none) },
    ],
  }
}

fn between_trees(sheet: Sheet, last_saved: Str) -> Hint {
  line = sheet.lines.first_where(it => it.tag == last_saved)
    else return Hint { text: "Type a tag and its volume, and press Enter." }
  Hint { text: describe(line) }
}

fn describe(line: Line) -> Text {
  tree: Text = if line.species.is_empty() {
    "Tree {line.tag}"
  } else {
    "Tree {line.tag} ({line.species})"
  }

  before = amounts.or_dash(line.restated())
  match line.reading?.finding {
    none => "{tree} had {before} m³ last time."
    some(:standing(now)) if line.is_shrinking() =>
      "{tree} is recorded at {amounts.plain(now)} m³, down from {before}. Check it."
    some(:standing(now)) => "{tree} is recorded at {amounts.plain(now)} m³."
    some(_) => "{tree} is recorded as {status.of(line).label.lower_ascii()}."
  }
}
