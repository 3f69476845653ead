// Records many trees at once, from rows that are pasted or read from a file.
import calls
import uploads
import widgets/dialog
import ../../share/field_file
import ../../share/trees { Readings }
import ../../src/fieldwork { Sheet }
import ./layout { Buttons }

pub view ImportDialog(sheet: Sheet, on.close) {
  var text = ""

  fn load(files: List<File>) {
    file = files.first() else return
    @text = await Files.read_text(file) else fail calls.invalid("Save that file as CSV, in UTF-8.")
  }

  <dialog.AlertDialog aria-label="Importing" on.close={on.close()}>
    <form
      on.submit={
        await Server.fieldwork.record_many(sheet.id, @text)
        on.close()
      }
    >
      <hgroup>
        <h2>"Import trees"</h2>
        <p>
          "Each row has a tag, then its volume in m³ or “dead” or “harvested”, and then a species if it's new. "
          "To retag trees, start with the headings “Tag, Volume, Species, Former tag”."
        </p>
      </hgroup>
      <textarea
        class="rows-to-import"
        aria-label="Rows"
        placeholder="101, 2.35\n102, dead\n305, 0.12, Red cedar"
        value={edit @text}
        required
      ></textarea>
      <div>
        <uploads.FileButton accept=".csv,.tsv,.txt" multiple={false} on.files={await load(value)}>
          "Choose a file"
        </uploads.FileButton>
      </div>
      <p role="status">
        if not @text.is_blank() {
          (summary, dropped) = preview(sheet, @text)
          <span>{summary}</span>
          if not dropped.is_empty() {
            " "<span class="alert warning dropped">"Not imported: {dropped.join(", ")}"</span>
          }
        }
      </p>
      <Buttons accept="Record them" on.cancel={on.close()}/>
    </form>
  </dialog.AlertDialog>
}

// Returns what the rows would record or why they can't be read, and the columns that are left out.
fn preview(sheet: Sheet, text: Str) -> (Text, List<Text>) {
  file = field_file.read(text) catch problem { return (problem.message, []) }
  (counts(sheet, file.readings), file.dropped)
}

fn counts(sheet: Sheet, found: Readings) -> Text {
  on_sheet = Set.of(sheet.lines.map(line => copy line.tag))
  replaced = Set.of(found.filter_map((_, reading) => copy reading.former_tag))
  matched = found.count((tag, reading) => on_sheet.has(tag) or reading.former_tag is not none)
  missing = sheet.lines.count(
    line => line.is_missing() and not found.has(line.tag) and not replaced.has(line.tag)
  )
  "{matched} matched · {found.size - matched} new · {missing} still missing"
}
