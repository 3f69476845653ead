// The whole of one tree's entry, including any correction to the previous survey.
import calls { Edit }
import editing { Draft }
import widgets/dialog
import ../../share/lines { Line }
import ../../share/trees { Finding, Reading, Tag }
import ../../src/fieldwork { Sheet }
import ./amounts
import ./layout { Field }
import ./retagging { TagField }
import ./status { Causes }

// Which entry is opened, and why.
pub data Opening { tag: Tag, purpose: Purpose = :entering }

pub type Purpose =
  | entering
  // The crew has said that its tag is a new one on an old tree, and perhaps which tree.
  | retagging(Tag?)

pub view EntryEditor(sheet: Sheet, line: Line, purpose: Purpose, on.retag, on.close) {
  var draft = Draft.of(line.reading).preset((edit new) => {
    if line.reading is none {
      new.switch(true)
      new.species.set(line.species)

      // A tree that neither survey has is only opened here because it was overlooked or retagged.
      if line.reported is none and purpose is :entering { new.correction.switch(true) }

      // Choosing a case takes a value, which is then cleared for the crew to fill in.
      new.finding.set(:standing(1))
      editing.enter(edit new.finding.standing, "")
    }

    if purpose is :retagging(some(former)) { new.former_tag.set(former) }
  })

  // Clearing is refused if a colleague has changed the entry since this opened.
  var first_seen = line.reading

  // What the previous survey reported depends on the former tag, as it's typed.
  live known_as = trees.read_tag(@draft.former_tag.text()) else line.tag
  live reported = sheet.lines.first_where(it => it.earlier_tag() == @known_as)?.reported

  <dialog.AlertDialog aria-label="Entry for tree {line.tag}" on.close={on.close()}>
    <form
      edits={edit @draft}
      key={line.tag}
      on.submit={
        await Server.fieldwork.record(sheet.id, line.tag, form)
        on.close()
      }
    >
      <hgroup>
        <h2>"Tree {line.tag}"</h2>
        if @reported is some(reported) {
          <p>"The previous survey reported {amounts.plain(reported)} m³."</p>
        }
      </hgroup>
      if sheet.previous_date is not none and not retagging.has_old_tag(line) {
        <TagField
          label="Former tag"
          text={@draft.former_tag.text()}
          likely={sheet.lines.filter(it => it.is_missing())}
          required={purpose is :retagging(_)}
          form-part={edit @draft.former_tag}
          on.type={editing.enter(edit @draft.former_tag, value.trim(), shown: value)}
        />
      }
      <FindingFields reading={edit @draft} has_choice={sheet.previous_date is not none}/>
      if sheet.previous_date is not none and not @draft.finding.struck_off.is_on() {
        <CorrectionFields reading={edit @draft} was_reported={@reported is not none}/>
      }
      <Field label="Note for the owner" value={edit @draft.note}/>
      if @draft.value() is some(reading) {
        <p class="preview"><Causes line={Line { ..line, reported: @reported, reading }}/></p>
      }
      <footer>
        if line.reading is not none {
          <button
            type="button"
            class="ghost danger apart"
            on.click={
              _ = await Server.fieldwork.record(sheet.id, line.tag, Edit.of(@first_seen, none))
              on.close()
            }
          >
            "Clear entry"
          </button>
        } else if line.reported is not none {
          <button type="button" class="ghost apart" on.click={on.retag()}>
            "It has a new tag"
          </button>
        }
        <button type="button" on.click={on.close()}>"Cancel"</button>
        <button class="primary">"Save"</button>
      </footer>
    </form>
  </dialog.AlertDialog>
}

view FindingFields(edit reading: Draft<Reading?>, has_choice: Bool) {
  if has_choice {
    <label>
      "What did you find?"
      <select
        value={edit @reading.finding}
        on.change={if @reading.finding.struck_off.is_on() { @reading.correction.switch(false) }}
      >
        <option value="standing">"It's standing"</option>
        <option value="dead">"It has died"</option>
        <option value="harvested">"It was harvested"</option>
        <option value="struck_off">"It should never have been counted"</option>
      </select>
    </label>
  }
  if @reading.finding.struck_off.is_on() {
    <Field label="Why shouldn't it count?" value={edit @reading.finding.struck_off} required/>
  }
  <div class="pair">
    if @reading.finding.standing.is_on() {
      <Field
        label="Volume now (m³)"
        inputmode="decimal"
        value={edit @reading.finding.standing}
        required
        autofocus
      />
    }
    <Field label="Its species" value={edit @reading.species}/>
  </div>
}

view CorrectionFields(edit reading: Draft<Reading?>, was_reported: Bool) {
  <div class="stack correction cause-corrections">
    <label>
      <input type="checkbox" checked={edit @reading.correction}/>
      if was_reported {
        "The previous volume was a mistake"
      } else {
        "The previous survey should have counted it"
      }
    </label>
    if @reading.correction.is_on() {
      <Field
        label="What it really had then (m³)"
        inputmode="decimal"
        value={edit @reading.correction.volume}
        required
      />
      <Field label="What went wrong?" value={edit @reading.correction.reason} required/>
    }
  </div>
}
