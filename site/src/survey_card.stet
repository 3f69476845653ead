// How a survey that's under way is shown away from its own screen, and how one is started.
import locale
import router
import widgets/dialog
import ../../share/lines { Tally }
import ../../src/fieldwork { Stage }
import ../../src/plots { Overview }
import ./layout { Buttons, Field }

pub view SurveyCard(plot: Overview) {
  survey = plot.under_way else return

  <a
    class="card stack survey-card"
    href="/surveys/{survey.survey_id}"
    aria-label="Open the survey of {plot.details.name}"
  >
    <div class="row">
      <div>
        <strong>{plot.details.name}</strong>
        <small class="under">"Survey of {locale.date(survey.date)}, for {plot.owner}"</small>
      </div>
      <span class="end"><StageBadge stage={survey.stage}/></span>
    </div>
    <ProgressBar tally={survey.tally}/>
  </a>
}

pub view StageBadge(stage: Stage) {
  match stage {
    :in_field => <span class="badge">"In the field"</span>
    :handed_in => <span class="badge success">"Handed in"</span>
    :sent_back(_) => <span class="badge warning">"Sent back"</span>
  }
}

pub view ProgressBar(tally: Tally) {
  <div class="tally">
    <progress
      aria-label="Trees recorded"
      value={tally.recorded}
      max={max(1, tally.recorded + tally.missing)}
    ></progress>
    <small class="muted">
      "{tally.recorded} recorded · {tally.missing} missing · {tally.shrinking} shrinking"
    </small>
  </div>
}

pub view StartDialog(plot_id: Str, on.close) {
  var today = locale.local_date(Clock.now())

  <dialog.AlertDialog aria-label="New survey" on.close={on.close()}>
    // allow(unchecked-edit): Today's date is only a suggestion.
    <form
      on.submit={
        id = await Server.fieldwork.start(plot_id, form)
        router.push("/surveys/{id}")
      }
    >
      <h2>"Start a survey"</h2>
      <Field label="Date of the fieldwork" name="date" type="date" value={@today} required/>
      <p class="muted">"The owner sees nothing of it until a chief forester publishes it."</p>
      <Buttons accept="Start" on.cancel={on.close()}/>
    </form>
  </dialog.AlertDialog>
}
