// What the crew uses to give a tree a new tag.
import calls
import text_search
import widgets/combobox { Combobox }
import widgets/dialog
import ../../share/lines { Line }
import ../../share/trees { Tag }
import ./amounts
import ./layout { Buttons }
import ./tag_order { in_tag_order }

// An earlier survey has this line's own tag, so it can't be a new one.
pub fn has_old_tag(line: Line) -> Bool {
  line.former_tag() is none and (line.reported is not none or line.written_off is not none)
}

// Asks for a missing tree's new tag, which may already have been recorded as a new tree.
pub view NewTagDialog(lines: List<Line>, former: Tag, on.choose: Tag, on.close) {
  var typed = ""

  fn choose() {
    tag = trees.read_tag(@typed) else fail calls.invalid(trees.bad_tag)

    // Its entry is about to be opened, so that mustn't be another tree's.
    if lines.first_where(it => it.tag == tag) is some(line) {
      if has_old_tag(line) { fail calls.invalid("Tag {tag} has been used before.") }
      if line.former_tag() is some(other) {
        fail calls.invalid("Tree {other} has been retagged as {tag}.")
      }
    }

    on.choose(tag)
  }

  <dialog.AlertDialog aria-label="Retagging" on.close={on.close()}>
    <form on.submit={choose()}>
      <hgroup>
        <h2>"Retag tree {former}"</h2><p>"It keeps its history under the new tag."</p>
      </hgroup>
      <TagField
        label="New tag"
        text={@typed}
        likely={lines.filter(line => line.former_tag() is none and not has_old_tag(line))}
        required
        on.type={@typed = value}
      />
      <Buttons accept="Continue" on.cancel={on.close()}/>
    </form>
  </dialog.AlertDialog>
}

// Takes any tag, and suggests those of `likely`.
pub view TagField(label: Str, text: Str, likely: List<Line>, on.type: Text, ...input) {
  live typed: Text = trees.read_tag(text) else Text(text.trim())
  live offered = in_tag_order(likely.filter(line => text_search.contains(line.tag, @typed)))

  <div>
    <label>
      {label}
      <Combobox
        aria-label={label}
        text={text}
        options={@offered}
        on.input={on.type(if value.is_blank() { "" } else { value })}
        on.pick={on.type(value.tag)}
        ...
      >
        view row(line) {
          <span class="tag">{line.tag}</span>
          " {line.species} {amounts.or_dash(line.reading?.volume() else line.reported)} m³"
        }
      </Combobox>
    </label>
  </div>
}
