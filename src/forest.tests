// The people, plots and surveys that the scenes share.
import calls { Edit }
import time
import server/scenarios { TestClient }
import ../share/trees { Correction, Finding, Reading, Volume }
import ./account { signed_in }
import ./fieldwork
import ./people { invited }
import ./plots { add_plot }

pub data Forest { chief: TestClient, crew: TestClient, ann: TestClient, ann_id: Text, ridge: Text }

// Ann owns a plot called Ridge, which hasn't been surveyed.
pub fn new_forest() -> Forest {
  (chief, (crew, _), (ann, ann_id)) = (signed_in("admin"), invited("cy", :crew), invited("ann"))
  ridge = add_plot(chief, "Ridge", ann_id)
  Forest { chief, crew, ann, ann_id, ridge }
}

pub fn day(text: Str) -> time.Date { time.Date.parse(text) else panic("that isn't a date") }

pub fn start_survey(forester: TestClient, plot_id: Str, date: Str) -> Text {
  forester.send(Server.fieldwork.start(plot_id, day(date)))
}

pub fn record(
  forester: TestClient,
  id: Str,
  tag: Str,
  finding: Finding,
  corrected_to: Volume? = none,
) {
  correction = corrected_to.map(volume => Correction { volume, reason: "Misread the tape" })
  reading = Reading { finding, correction, species: "Oak" }
  _ = forester.send(Server.fieldwork.record(id, tag, Edit.of(none, some(reading))))
}
