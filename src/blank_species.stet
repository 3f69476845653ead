// There are two rules for filling in a species that's left blank. An imported row goes through
// both, in this order, and a typed entry only through the second.
import ../share/trees { Reading, Readings, Tag }
import ./write_offs

// An imported tree has the species that its tag had in the previous survey, even if that was blank.
pub fn fill_from_previous(previous: Readings, take imported: Readings) -> Readings {
  claim every tag: Tag { is_as_entered(result.get(tag), (old imported).get(tag)) }

  for tag, edit reading in imported {
    if reading.species.is_empty() { reading.species = previous.get(tag)?.species else "" }
  }

  imported
}

// A tree that's brought back or retagged has the last species that any survey gave it. So a new tag
// starts with a species if its tree ever had one, and older tags needn't be searched.
pub fn fill_from_history(history: [Readings], tag: Tag, reading: Reading) -> Reading {
  claim is_as_entered(result, reading)
  claim if reading.former_tag is none and write_offs.latest(history, tag) is none {
    result == reading
  }

  if not reading.species.is_blank() { return reading }
  if reading.former_tag is none and write_offs.latest(history, tag) is none { return reading }
  known_as = reading.earlier_tag(tag)
  at = history.find_last_where(survey => survey.get(known_as)?.species.is_blank() == false)
    else return reading
  Reading { ..reading, species: history[at][known_as].species }
}

// Nothing differs, except that a blank species may have been filled in.
pub spec fn is_as_entered(saved: Reading?, entered: Reading?) -> Bool {
  saved == entered
    or (saved is some(filled)
      and entered is some(typed)
      and typed.species.is_blank()
      and filled == Reading { ..typed, species: filled.species })
}
