// The form that a crew uses as it walks the plot: a tag, a volume, and Enter.
import calls { Edit }
import text_search
import widgets/combobox
import ../../share/lines { Line }
import ../../share/trees { Finding, Reading, Species, Volume }
import ../../src/fieldwork { Sheet }
import ./entry_editor { Opening, Purpose }
import ./hints

pub view QuickEntry(sheet: Sheet, on.open: Opening) {
  var typed_tag = ""
  var typed_species = ""
  var last_saved = ""
  live tag = trees.read_tag(@typed_tag)
  live known: Line? = sheet.lines.first_where(line => @tag == line.tag)
  live is_new = @tag is not none and @known is none
  live is_missing = @known?.is_missing() else false
  live hint = hints.of(sheet, @tag, @known, @last_saved)

  fn save(finding: Finding) {
    species = Species.of(@known?.species else Text(@typed_species.trim()))
      else fail calls.invalid(trees.long_species)
    entry = Edit.of(none, some(Reading { finding, species }))
    _ = await Server.fieldwork.record(sheet.id, @typed_tag, entry)
    @last_saved = @tag else ""
    @typed_tag = ""
  }

  fn open(purpose: Purpose) {
    on.open(Opening { tag: @tag else return, purpose })
    @typed_tag = ""
  }

  fn submit(outcome: Outcome, volume: Volume?) {
    // The buttons are side by side, so this is more likely a slip of the thumb than a choice.
    if outcome is not :standing and volume is not none {
      fail calls.invalid("A {outcome.name} tree takes no volume. Clear it, or press Record.")
    }

    await save(match outcome {
      :standing => :standing(volume else fail calls.invalid("Enter the tree's volume."))
      :dead => :dead
      :harvested => :harvested
    })
  }

  // allow(unchecked-edit): This only adds, and the server refuses it if the tree has an entry.
  <form
    class="card quick-entry"
    aria-label="Record a tree"
    on.submit={
      await submit(form)
      form.reset()
      Window.focus("quick-tag")
    }
  >
    <div class="row">
      <label>
        "Tag" <input id="quick-tag" value={edit @typed_tag} autocomplete="off" required/>
      </label>
      <div>
        <label>"Volume (m³)" <input name="volume" inputmode="decimal" autocomplete="off"/></label>
      </div>
      if @is_new or sheet.previous_date is none {
        <SpeciesField lines={sheet.lines} typed={edit @typed_species}/>
      }
      <div class="row">
        <button
          class="primary"
          name="outcome"
          value="standing"
          disabled={@known?.reading is not none}
        >
          if @is_new { "Add new tree" } else { "Record" }
        </button>
        if sheet.previous_date is not none {
          <button name="outcome" value="dead" disabled={not @is_missing}>"Dead"</button>
          <button name="outcome" value="harvested" disabled={not @is_missing}>"Harvested"</button>
        }
      </div>
    </div>
    <p class="muted hint" role="status">
      <span>{@hint.text}</span>
      for i, link in @hint.links key i {
        <button
          type="button"
          class="link"
          on.click={
            open(link.purpose)
            form.reset()
          }
        >
          {link.label}
        </button>
      }
    </p>
  </form>
}

type Outcome = standing | dead | harvested

// Suggests the species that the plot already has, so that each is spelled one way.
view SpeciesField(lines: List<Line>, edit typed: Text) {
  live in_plot = Set.of(lines.map(line => copy line.species)).keys().sorted()
  live offered = @in_plot.filter(name => not name.is_empty() and text_search.contains(name, @typed))

  <label>
    "Species"
    <combobox.Combobox
      aria-label="Species of the new tree"
      text={@typed}
      options={@offered}
      on.input={@typed = value}
      on.pick={@typed = value}
    >
      view row(name) { "{name}" }
    </combobox.Combobox>
  </label>
}
