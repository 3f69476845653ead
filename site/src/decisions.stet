// The buttons that move a survey on, each with the question that it asks first.
import calls
import editing { Draft }
import icons { Icon }
import router
import widgets/dialog
import widgets/menus
import ../../share/lines
import ../../src/fieldwork { Sheet }
import ../../src/review { Version }
import ./amounts
import ./layout { Buttons, Field }

pub view Decisions(sheet: Sheet, is_chief: Bool) {
  live is_handed_in = sheet.stage is :handed_in

  if is_chief or not @is_handed_in { <MoreMenu sheet={sheet} is_chief={is_chief}/> }
  if is_chief {
    if @is_handed_in { <SendBack sheet={sheet}/> }
    <Publish sheet={sheet}/>
  } else if not @is_handed_in {
    <HandIn sheet={sheet}/>
  }
}

view HandIn(sheet: Sheet) {
  live decision = calls.deciding_on(version_of(sheet))

  fn hand_in() {
    detail = "{shrinking_warning(sheet)}It can't be changed unless a chief forester sends it back."
    if await dialog.confirm("Hand this survey in?", detail, accept: "Hand it in") {
      await Server.review.hand_in(@decision.seen)
    }
  }

  <button class="primary" disabled={has_missing(sheet)} on.click={await hand_in()}>
    "Hand in"
  </button>
}

view Publish(sheet: Sheet) {
  live decision = calls.deciding_on(version_of(sheet))
  var is_asking = false

  <button class="primary" disabled={has_missing(sheet)} on.click={@is_asking = true}>
    "Publish"
  </button>
  if not @is_asking { return }
  <dialog.AlertDialog aria-label="Publishing" on.close={@is_asking = false}>
    <form
      on.submit={
        number = await Server.review.publish(@decision.seen, form)
        router.replace("/plots/{sheet.plot_id}/surveys/{number}")
      }
    >
      <h2>"Publish this survey?"</h2>
      <p>
        "{sheet.owner} will see that {sheet.plot} has {amounts.plain(sheet.bridge.new_total)} m³."
      </p>
      <p>"{shrinking_warning(sheet)}A published survey can only be corrected by the next one."</p>
      <label>"Remarks for the owner" <textarea name="remarks"></textarea></label>
      <Buttons accept="Publish it" on.cancel={@is_asking = false}/>
    </form>
  </dialog.AlertDialog>
}

view SendBack(sheet: Sheet) {
  live decision = calls.deciding_on(version_of(sheet))
  var is_asking = false

  <button on.click={@is_asking = true}>"Send back"</button>
  if not @is_asking { return }
  <dialog.AlertDialog aria-label="Sending back" on.close={@is_asking = false}>
    <form on.submit={await Server.review.send_back(@decision.seen, form)}>
      <h2>"Send this survey back"</h2>
      <label>"What should the crew check?" <textarea name="reason" required></textarea></label>
      <Buttons accept="Send it back" on.cancel={@is_asking = false}/>
    </form>
  </dialog.AlertDialog>
}

view MoreMenu(sheet: Sheet, is_chief: Bool) {
  live decision = calls.deciding_on(version_of(sheet))
  var is_redating = false

  fn discard() {
    detail = "Everything that has been recorded in it will be lost."
    if await dialog.confirm(
      "Discard this survey?",
      detail,
      accept: "Discard it",
      is_destructive: true,
    ) {
      await Server.review.discard(@decision.seen)
      router.replace("/plots/{sheet.plot_id}")
    }
  }

  <menus.Menu class="icon" aria-label="More">
    view label() { <Icon name={icons.ellipsis}/> }
    if sheet.stage is not :handed_in {
      <menus.MenuItem on.click={@is_redating = true}>"Change the date"</menus.MenuItem>
    }
    if is_chief {
      <menus.MenuItem on.click={await discard()}>"Discard the survey"</menus.MenuItem>
    }
  </menus.Menu>
  if @is_redating {
    <DateDialog sheet={sheet} on.close={@is_redating = false}/>
  }
}

view DateDialog(sheet: Sheet, on.close) {
  var draft = Draft.of(sheet.date)

  <dialog.AlertDialog aria-label="The survey's date" on.close={on.close()}>
    <form
      edits={edit @draft}
      key={sheet.id}
      on.submit={
        await Server.fieldwork.set_date(sheet.id, form)
        on.close()
      }
    >
      <Field label="Date of the fieldwork" type="date" value={edit @draft} required/>
      <Buttons accept="Save" on.cancel={on.close()}/>
    </form>
  </dialog.AlertDialog>
}

fn version_of(sheet: Sheet) -> Version { Version { id: sheet.id, revision: sheet.revision } }

fn has_missing(sheet: Sheet) -> Bool { lines.tally(sheet.lines).missing > 0 }

fn shrinking_warning(sheet: Sheet) -> Text {
  count = lines.tally(sheet.lines).shrinking
  if count == 0 { return "" }
  "{count.with_noun("tree is", "trees are")} still flagged as shrinking. "
}
