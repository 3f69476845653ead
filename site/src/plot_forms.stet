// The chief forester's forms for adding and editing a plot.
import calls
import editing { Draft }
import router
import widgets/dialog
import ../../src/people
import ../../src/plots { Details, Overview }
import ./layout { Buttons, Field }

pub view NewPlotDialog(on.close) {
  var draft = Draft<Details>.blank()

  <dialog.AlertDialog aria-label="New plot" on.close={on.close()}>
    <form
      edits={edit @draft}
      key={1}
      on.submit={
        id = await Server.plots.add(form)
        router.push("/plots/{id}")
      }
    >
      <h2>"Add a plot"</h2>
      <PlotFields plot={edit @draft}/>
      <Buttons accept="Add" on.cancel={on.close()}/>
    </form>
  </dialog.AlertDialog>
}

pub view EditPlotDialog(plot: Overview, on.close) {
  var draft = Draft.of(plot.details)
  live decision = calls.deciding_on(plot.details)

  <dialog.AlertDialog aria-label="Plot details" on.close={on.close()}>
    <form
      edits={edit @draft}
      key={plot.id}
      on.submit={
        await Server.plots.update(plot.id, form)
        on.close()
      }
    >
      <h2>"Edit {plot.details.name}"</h2>
      <PlotFields plot={edit @draft}/>
      <footer>
        if plot.surveyed is none and plot.under_way is none {
          <button
            type="button"
            class="ghost danger apart"
            on.click={
              await Server.plots.remove(plot.id, @decision.seen)
              router.replace("/")
            }
          >
            "Remove plot"
          </button>
        }
        <button type="button" on.click={on.close()}>"Cancel"</button>
        <button class="primary">"Save"</button>
      </footer>
    </form>
  </dialog.AlertDialog>
}

view PlotFields(edit plot: Draft<Details>) {
  live everyone = Server.people.list()

  <Field label="Name" value={edit @plot.name} required autofocus/>
  <Field label="Location" value={edit @plot.location} placeholder="How a crew would find it"/>

  accounts = @everyone else return

  <label>
    "Owner"
    // Anyone can join under any name, so the address is what shows who they are.
    <select aria-label="Owner" value={edit @plot.owner_id} required>
      <option value="">"Choose an owner"</option>
      for person in accounts if person.role is :owner or person.id == @plot.owner_id.text() {
        <option value={person.id}>"{person.name} ({person.email})"</option>
      }
    </select>
    <small>
      "They'll see all of this plot's published surveys. Invite new owners under People."
    </small>
  </label>
}
