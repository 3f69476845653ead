// A tree whose tag is lost is given a new one, in an entry that names the former tag.
import ../share/trees { Reading, Readings, Tag }
import ./matching

// The tags that a survey replaces, each with the one that takes its place.
pub fn new_tags(survey: Readings) -> Map<Tag, Tag> {
  claim every former, tag in result { survey.get(tag)?.former_tag == former }
  claim every _, reading in survey {
    if reading.former_tag is some(former) { result.has(former) }
  }

  var found = Map<Tag, Tag>()
  for tag, reading in survey {
    if reading.former_tag is some(former) { found[former] = tag }
  }

  found
}

// The tags that were replaced in any of a plot's published surveys, or by any of `entries`.
pub fn replaced_tags(history: [Readings], entries: Readings) -> Set<Tag> {
  claim every tag: Tag {
    result.has(tag) == (was_replaced(history, tag) or replaces(entries, tag))
  }

  var replaced = Set<Tag>()
  for survey in history { add_former_tags(edit replaced, survey) }
  add_former_tags(edit replaced, entries)
  replaced
}

fn add_former_tags(edit tags: Set<Tag>, survey: Readings) {
  claim every tag: Tag {
    tags.has(tag) == ((old tags).has(tag) or replaces(survey, tag))
  }

  for _, reading in survey {
    if reading.former_tag is some(former) { tags.add(former) }
  }
}

// The tag that a tree has after these surveys, which are oldest first.
pub fn latest_tag(history: [Readings], tag: Tag) -> Tag {
  var latest = copy tag
  for survey in history { latest = new_tags(survey).get(latest) else latest }
  latest
}

// Knows a tree by any of the tags that it had in the surveys that have been followed.
pub type FirstTags { by_new_tag: Map<Tag, Tag> }

pub fn FirstTags.new() -> FirstTags {
  claim every tag: Tag { result.of(tag) == tag }

  FirstTags { by_new_tag: Map() }
}

pub fn FirstTags.of(self, tag: Tag) -> Tag { @by_new_tag.get(tag) else tag }

// Takes in the plot's next survey.
pub fn FirstTags.follow(edit self, survey: Readings) {
  claim every tag: Tag {
    @of(tag) == (old self).of(survey.get(tag)?.former_tag else tag)
  }

  claim if @by_new_tag.is_empty() {
    every _, reading in survey { reading.former_tag is none }
  }

  var added = Map<Tag, Tag>()
  for tag, reading in survey {
    invariant every done: Tag {
      added.get(done)
        == if not _rest.has(done) and survey.get(done)?.former_tag is some(former) {
          some(@of(former))
        } else {
          none
        }
    }

    if reading.former_tag is some(former) { added[tag] = @of(former) }
  }

  for tag, first in added {
    invariant every done: Tag {
      @by_new_tag.get(done)
        == if added.has(done) and not _rest.has(done) {
          added.get(done)
        } else {
          (old self).by_new_tag.get(done)
        }
    }

    @by_new_tag[tag] = first
  }
}

// Follows all of a plot's surveys.
pub fn first_tags(history: [Readings]) -> FirstTags {
  claim every tag: Tag { result.of(tag) == first_tag(history, tag) }

  var firsts = FirstTags()
  for survey in history { firsts.follow(survey) }
  firsts
}

// A plot's surveys, oldest first, as they would be had each tree kept its first tag.
pub fn under_first_tags(take history: List<Readings>) -> List<Readings> {
  claim keeps_first_tags(result, old history)

  var firsts = FirstTags()
  for i, edit survey in history {
    invariant every tag: Tag { firsts.of(tag) == first_tag((old history)[..i], tag) }
    invariant every done in 0..i {
      is_refiled(history[done], (old history)[done], (old history)[..done + 1])
    }

    firsts.follow(survey)
    prove every tag: Tag { firsts.of(tag) == first_tag((old history)[..i + 1], tag) }
    if not firsts.by_new_tag.is_empty() { survey = refiled(survey, firsts) }
    prove is_refiled(survey, (old history)[i], (old history)[..i + 1])
  }

  history
}

fn refiled(survey: Readings, firsts: FirstTags) -> Readings {
  claim matching.total(result) == matching.total(survey)
  claim every tag, reading in survey {
    result.get(firsts.of(tag)) == Reading { ..reading, former_tag: none }
  }

  claim every first, _ in result {
    any tag, _ in survey { firsts.of(tag) == first }
  }

  claim every tag, _ in survey {
    every other, _ in survey { other == tag or firsts.of(other) != firsts.of(tag) }
  }

  var kept: Readings = Map()
  for tag, reading in survey {
    invariant matching.total(kept) + _rest.entry_list().sum(left => left.value.volume())
      == matching.total(survey)
    invariant every done, was in survey {
      _rest.has(done) or kept.get(firsts.of(done)) == Reading { ..was, former_tag: none }
    }

    invariant every done, _ in survey {
      every other, _ in survey {
        _rest.has(done) or _rest.has(other) or other == done or firsts.of(other) != firsts.of(done)
      }
    }

    first = firsts.of(tag)
    if kept.has(first) { panic("State.rules lets no survey have a tree twice") }
    kept[first] = Reading { ..reading, former_tag: none }
  }

  kept
}

// ## For claims

// The tag that a tree started with, if it has `tag` at the end of these surveys.
pub spec fn first_tag(history: [Readings], tag: Tag) -> Tag {
  last = history.last() else return tag
  first_tag(history[..history.size - 1], last.get(tag)?.former_tag else tag)
}

// `kept` is `history` as it would be had each tree kept its first tag.
pub spec fn keeps_first_tags(kept: [Readings], history: [Readings]) -> Bool {
  kept.size == history.size
    and every i in 0..history.size { is_refiled(kept[i], history[i], history[..i + 1]) }
}

// It has each of the survey's entries once, under its tree's first tag, and nothing else.
pub spec fn is_refiled(kept: Readings, survey: Readings, so_far: [Readings]) -> Bool {
  matching.total(kept) == matching.total(survey)
    and (every tag, reading in survey {
      kept.get(first_tag(so_far, tag)) == Reading { ..reading, former_tag: none }
    })
    and (every first, _ in kept {
      any tag, _ in survey { first_tag(so_far, tag) == first }
    })
    and has_each_tree_once(survey, so_far)
}

pub spec fn has_each_tree_once(survey: Readings, so_far: [Readings]) -> Bool {
  every tag, _ in survey {
    every other, _ in survey {
      other == tag or first_tag(so_far, other) != first_tag(so_far, tag)
    }
  }
}

pub spec fn replaces(survey: Readings, tag: Tag) -> Bool {
  any _, reading in survey { reading.former_tag == tag }
}

pub spec fn was_replaced(history: [Readings], tag: Tag) -> Bool {
  any survey in history { replaces(survey, tag) }
}
