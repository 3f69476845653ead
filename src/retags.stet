// A tree whose tag is lost is given a new one, in an entry that names the former tag.
import ../share/trees { Reading, Readings, Tag }

// The tags that a survey replaces, each with the one that takes its place.
pub fn new_tags(survey: Readings) -> Map<Tag, Tag> {
  claim every former, tag in result { survey.get(tag)?.former_tag == former }
  claim every _, reading in survey {
    if reading.former_tag is some(former) { result.has(former) }
  }

  var found = Map<Tag, Tag>()
  for tag, reading in survey {
    if reading.former_tag is some(former) { found[former] = tag }
  }

  found
}

// The tag that a tree has after these surveys, which are oldest first.
pub fn latest_tag(surveys: [Readings], tag: Tag) -> Tag {
  var latest = copy tag
  for survey in surveys { latest = new_tags(survey).get(latest) else latest }
  latest
}

// Knows a tree by any of the tags that it had in the surveys that have been followed.
pub type FirstTags { by_new_tag: Map<Tag, Tag> }

pub fn FirstTags.new() -> FirstTags { FirstTags { by_new_tag: Map() } }

pub fn FirstTags.of(self, tag: Tag) -> Tag { @by_new_tag.get(tag) else tag }

// Takes in the plot's next survey.
pub fn FirstTags.follow(edit self, survey: Readings) {
  claim every tag: Tag {
    @of(tag) == (old self).of(survey.get(tag)?.former_tag else tag)
  }

  var added = Map<Tag, Tag>()
  for tag, reading in survey {
    if reading.former_tag is some(former) { added[tag] = @of(former) }
  }

  for tag, first in added { @by_new_tag[tag] = first }
}

// A plot's surveys, oldest first, as they would be had each tree kept its first tag.
pub fn under_first_tags(take history: List<Readings>) -> List<Readings> {
  var firsts = FirstTags()
  for edit survey in history {
    firsts.follow(survey)
    if not firsts.by_new_tag.is_empty() { survey = refiled(survey, firsts) }
  }

  history
}

fn refiled(survey: Readings, firsts: FirstTags) -> Readings {
  var kept: Readings = Map()
  for tag, reading in survey {
    first = firsts.of(tag)
    if kept.has(first) { panic("State.rules lets no survey have a tree twice") }
    kept[first] = Reading { ..reading, former_tag: none }
  }

  kept
}

// ## For claims

// The tag that a tree started with, if it has `tag` at the end of these surveys.
pub spec fn first_tag(surveys: [Readings], tag: Tag) -> Tag {
  last = surveys.last() else return tag
  first_tag(surveys[..surveys.size - 1], last.get(tag)?.former_tag else tag)
}

pub spec fn replaces(survey: Readings, tag: Tag) -> Bool {
  any _, reading in survey { reading.former_tag == tag }
}

pub spec fn was_replaced(surveys: [Readings], tag: Tag) -> Bool {
  any survey in surveys { replaces(survey, tag) }
}
