// What the crew uses to give a tree a new tag.
import text_search
import widgets/combobox { Combobox }
import ../../share/lines { Line }
import ../../share/trees
import ./amounts
import ./tree_table

// Takes any tag, and suggests those of `likely`.
pub view TagField(label: Str, text: Str, likely: List<Line>, on.type: Text, ...input) {
  live typed: Text = trees.read_tag(text) else Text(text.trim())
  live offered = tree_table.in_tag_order(likely.filter(line => text_search.contains(line.tag, @typed)))

  <div>
    <label>
      {label}
      <Combobox
        aria-label={label}
        text={text}
        options={@offered}
        on.input={on.type(if value.is_blank() { "" } else { value })}
        on.pick={on.type(value.tag)}
        ...
      >
        view row(line) {
          <span class="tag">{line.tag}</span>
          " {line.species} {amounts.or_dash(line.reading?.volume() else line.reported)} m³"
        }
      </Combobox>
    </label>
  </div>
}
