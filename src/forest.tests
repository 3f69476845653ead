// The people, plots and surveys that the scenes share.
import calls { Edit, Seen }
import time
import server/scenarios { TestClient }
import ../share/trees { Correction, Finding, Reading, Species, Tag, Volume }
import ./account { signed_in }
import ./fieldwork
import ./people { invited }
import ./plots { add_plot }
import ./review { Version }

pub data Forest { chief: TestClient, crew: TestClient, ann: TestClient, ann_id: Text, ridge: Text }

// Ann owns a plot called Ridge, which hasn't been surveyed.
pub fn new_forest() -> Forest {
  (chief, (crew, _), (ann, ann_id)) = (signed_in("admin"), invited("cy", :crew), invited("ann"))
  ridge = add_plot(chief, "Ridge", ann_id)
  Forest { chief, crew, ann, ann_id, ridge }
}

pub fn day(text: Str) -> time.Date { time.Date.parse(text) else panic("that isn't a date") }

pub fn start_survey(forester: TestClient, plot_id: Str, date: Str) -> Text {
  forester.send(Server.fieldwork.start(plot_id, day(date)))
}

pub fn record(
  forester: TestClient,
  id: Str,
  tag: Str,
  finding: Finding,
  corrected_to: Volume? = none,
  species: Species = "Oak",
  formerly: Tag? = none,
) {
  correction = corrected_to.map(volume => Correction { volume, reason: "Misread the tape" })
  reading = Reading { finding, correction, species, former_tag: formerly }
  _ = forester.send(Server.fieldwork.record(id, tag, Edit.of(none, some(reading))))
}

pub fn seen_now(forester: TestClient, id: Str) -> Seen<Version> {
  Seen.of(Version { id, revision: forester.send(Server.fieldwork.sheet(id)).revision })
}

pub fn publish_survey(chief: TestClient, id: Str) {
  _ = chief.send(Server.review.publish(seen_now(chief, id), ""))
}

// Ridge was surveyed in 2020, and had 30 m³ in six trees.
pub fn surveyed_forest() -> Forest {
  site = new_forest()
  id = start_survey(site.crew, site.ridge, "2020-06-01")
  volumes: List<(Str, Volume)> = [("1", 4), ("2", 1), ("3", 2), ("4", 5), ("5", 17.5), ("10", 0.5)]
  for (tag, volume) in volumes { record(site.crew, id, tag, :standing(volume)) }
  publish_survey(site.chief, id)
  site
}

// Something different has happened to each tree by 2025. Worked out by hand, that's 30 m³, plus 3.5
// of corrections, 0.85 of growth and 0.125 of new trees, less 2 of death and 5 of harvest: 27.475.
pub fn open_second_survey(site: Forest) -> Text {
  id = start_survey(site.crew, site.ridge, "2025-06-01")
  record(site.crew, id, "1", :standing(4.75))
  record(site.crew, id, "2", :standing(3.2), corrected_to: 3)
  record(site.crew, id, "3", :dead)
  record(site.crew, id, "4", :harvested)
  record(site.crew, id, "5", :standing(17.1))
  record(site.crew, id, "10", :struck_off("Outside the plot"))
  record(site.crew, id, "11", :standing(0.125))
  record(site.crew, id, "12", :standing(2.3), corrected_to: 2)
  id
}

// In 2010 Ridge had tree 17, an oak of 5 m³, and tree 18, an ash of 2. Returns the survey of 2015,
// which has no entries yet.
pub fn two_trees() -> (Forest, Text) {
  site = new_forest()
  first = start_survey(site.crew, site.ridge, "2010-06-01")
  record(site.crew, first, "17", :standing(5))
  record(site.crew, first, "18", :standing(2), species: "Ash")
  publish_survey(site.chief, first)
  id = start_survey(site.crew, site.ridge, "2015-06-01")
  (site, id)
}
