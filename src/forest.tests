// The people, plots and surveys that the scenes share. Build a plot's past from these.
import calls { Edit, Seen }
import time
import server/scenarios { TestClient }
import ../share/trees { Correction, Finding, Reading, Species, Tag, Volume }
import ./account { signed_in }
import ./fieldwork
import ./people { invited }
import ./plots { add_plot }
import ./review { Version }

pub data Forest { chief: TestClient, crew: TestClient, ann: TestClient, ann_id: Text, ridge: Text }

// Ann owns a plot called Ridge, which hasn't been surveyed.
pub fn new_forest() -> Forest {
  (chief, (crew, _), (ann, ann_id)) = (signed_in("admin"), invited("cy", :crew), invited("ann"))
  ridge = add_plot(chief, "Ridge", ann_id)
  Forest { chief, crew, ann, ann_id, ridge }
}

// ## One step at a time

pub fn day(text: Str) -> time.Date { time.Date.parse(text) else panic("that isn't a date") }

pub fn start_survey(forester: TestClient, plot_id: Str, date: Str) -> Text {
  forester.send(Server.fieldwork.start(plot_id, day(date)))
}

pub fn record(
  forester: TestClient,
  id: Str,
  tag: Str,
  finding: Finding,
  corrected_to: Volume? = none,
  species: Species = "Oak",
  formerly: Tag? = none,
) {
  correction = corrected_to.map(volume => Correction { volume, reason: "Misread the tape" })
  reading = Reading { finding, correction, species, former_tag: formerly }
  _ = forester.send(Server.fieldwork.record(id, tag, Edit.of(none, some(reading))))
}

pub fn seen_now(forester: TestClient, id: Str) -> Seen<Version> {
  Seen.of(Version { id, revision: forester.send(Server.fieldwork.sheet(id)).revision })
}

pub fn publish_survey(chief: TestClient, id: Str) {
  _ = chief.send(Server.review.publish(seen_now(chief, id), ""))
}

// ## A whole survey at a time
// Each is dated the first of June, and is of Ridge unless it names a plot.

pub data Entry {
  tag: Text = "1",
  found: Finding,
  corrected_to: Volume? = none,
  species: Species = "Oak",
  formerly: Tag? = none,
}

pub fn standing(
  volume: Volume,
  corrected_to: Volume? = none,
  tag: Str = "1",
  species: Species = "Oak",
  formerly: Tag? = none,
) -> Entry {
  Entry { tag, found: :standing(volume), corrected_to, species, formerly }
}

pub fn dead(corrected_to: Volume? = none, tag: Str = "1") -> Entry {
  Entry { tag, found: :dead, corrected_to }
}

pub fn harvested(corrected_to: Volume? = none, tag: Str = "1") -> Entry {
  Entry { tag, found: :harvested, corrected_to }
}

pub fn struck_off(tag: Str = "1") -> Entry { Entry { tag, found: :struck_off("Outside the plot") } }

// The crew starts a survey and types these entries. Returns its id.
pub fn enter_survey(site: Forest, year: Int, entries: [Entry], plot_id: Text? = none) -> Text {
  id = start_survey(site.crew, plot_id else site.ridge, "{year}-06-01")
  for it in entries {
    record(site.crew, id, it.tag, it.found, it.corrected_to, it.species, it.formerly)
  }

  id
}

// The heading row of a file that retags trees.
pub const headings = "Tag,Volume,Species,Former tag"

// The crew starts a survey and imports these rows. Returns its id.
pub fn import_survey(site: Forest, year: Int, rows: Str) -> Text {
  id = start_survey(site.crew, site.ridge, "{year}-06-01")
  site.crew.send(Server.fieldwork.record_many(id, rows))
  id
}

pub fn publish_entries(site: Forest, year: Int, entries: [Entry], plot_id: Text? = none) {
  publish_survey(site.chief, enter_survey(site, year, entries, plot_id))
}

pub fn publish_rows(site: Forest, year: Int, rows: Str) {
  publish_survey(site.chief, import_survey(site, year, rows))
}

// Ridge has these published surveys, five years apart.
pub fn forest_of(surveys: [List<Entry>], from: Int = 2010) -> Forest {
  site = new_forest()
  for i, entries in surveys { publish_entries(site, from + 5 * i, entries) }
  site
}

// ## Plots that many scenes use

// Ridge was surveyed in 2020, and had 30 m³ in six trees.
pub fn surveyed_forest() -> Forest {
  volumes: List<(Str, Volume)> = [("1", 4), ("2", 1), ("3", 2), ("4", 5), ("5", 17.5), ("10", 0.5)]
  forest_of([volumes.map(((tag, volume)) => standing(volume, tag: tag))], from: 2020)
}

// Something different has happened to each tree by 2025. Worked out by hand, that's 30 m³, plus 3.5
// of corrections, 0.85 of growth and 0.125 of new trees, less 2 of death and 5 of harvest: 27.475.
pub fn open_second_survey(site: Forest) -> Text {
  enter_survey(site, 2025, [
    standing(4.75, tag: "1"),
    standing(3.2, corrected_to: 3, tag: "2"),
    dead(tag: "3"),
    harvested(tag: "4"),
    standing(17.1, tag: "5"),
    struck_off(tag: "10"),
    standing(0.125, tag: "11"),
    standing(2.3, corrected_to: 2, tag: "12"),
  ])
}

// In 2010 Ridge had tree 17, an oak of 5 m³, and tree 18, an ash of 2. Returns the survey of 2015,
// which has no entries yet.
pub fn two_trees() -> (Forest, Text) {
  site = forest_of([[standing(5, tag: "17"), standing(2, tag: "18", species: "Ash")]])
  id = enter_survey(site, 2015, [])
  (site, id)
}
