// A tree whose tag is lost is given a new one, in an entry that names the former tag.
import ../share/trees { Readings, Tag }

// The tags that a survey replaces, each with the one that takes its place.
pub fn new_tags(survey: Readings) -> Map<Tag, Tag> {
  claim every former, tag in result { survey.get(tag)?.former_tag == former }
  claim every _, reading in survey {
    if reading.former_tag is some(former) { result.has(former) }
  }

  var found = Map<Tag, Tag>()
  for tag, reading in survey {
    if reading.former_tag is some(former) { found[former] = tag }
  }

  found
}

// The tag that a tree has after these surveys, which are oldest first.
pub fn latest_tag(surveys: [Readings], tag: Tag) -> Tag {
  var latest = copy tag
  for survey in surveys { latest = new_tags(survey).get(latest) else latest }
  latest
}

pub spec fn replaces(survey: Readings, tag: Tag) -> Bool {
  any _, reading in survey { reading.former_tag == tag }
}

pub spec fn was_replaced(surveys: [Readings], tag: Tag) -> Bool {
  any survey in surveys { replaces(survey, tag) }
}
