// What a crew writes down about one tree.

// Volumes are exact to the liter, so that sums of them never need rounding.
pub type CubicMeters = Decimal(3)

// The largest tree on earth has about 1,500 m³.
pub type Volume = CubicMeters where 0 < it <= 2_000, "Enter a volume above 0, up to 2,000 m³."

const tag_characters = ascii_set_where(c => c is 'A'..='Z' | '0'..='9' | '-')

// A form shows the message after a `where`, which Stet wants written out. Code that refuses a tag
// or a species by itself uses the constant below the type.
pub type Tag = Text where 1 <= it.size <= 12, "Enter a tag of up to 12 letters, digits and dashes."
pub const bad_tag = "Enter a tag of up to 12 letters, digits and dashes."

pub type Species = Text where it.char_count() <= 60, "Keep the species to 60 characters."
pub const long_species = "Keep the species to 60 characters."

pub type Note = Text where it.char_count() <= 300, "Keep the note to 300 characters."

pub type Reason = Text
  where not it.is_blank() and it.char_count() <= 300, "Say why, in up to 300 characters."

pub type Finding =
  | standing(Volume)
  | dead
  | harvested
  // The previous survey shouldn't have counted it, as when it's outside the plot.
  | struck_off(Reason)

// `volume` is what the previous survey should have said.
pub data Correction { volume: Volume, reason: Reason }

// `former_tag` is set if the tree is given a new tag in this survey.
pub data Reading {
  finding: Finding,
  correction: Correction? = none,
  species: Species = "",
  note: Note = "",
  former_tag: Tag? = none,
}

pub type Readings = Map<Tag, Reading>

pub fn Reading.is_standing(self) -> Bool { @finding is :standing(_) }

// The tag that earlier surveys know the tree by, if this is the reading for `tag`.
pub fn Reading.earlier_tag(self, tag: Tag) -> Tag {
  claim if @former_tag is some(former) { result == former } else { result == tag }

  @former_tag else tag
}

// If this reading corrects the previous survey, returns what was wrong with that.
pub fn Reading.mistake(self) -> Text? {
  if @finding is :struck_off(reason) { reason } else { @correction?.reason }
}

// What the tree adds to its survey's total.
pub fn Reading.volume(self) -> CubicMeters {
  claim if @finding is :standing(measured) { result == measured } else { result == 0 }

  match @finding {
    :standing(volume) => volume
    :dead | :harvested | :struck_off(_) => 0
  }
}

// Tags are matched whatever their case. A spreadsheet drops a number's leading zeros, so those
// don't count either.
pub fn read_tag(typed: Str) -> Tag? {
  tag = try Tag.of(typed.trim().upper_ascii())
  if not tag.bytes.all(c => tag_characters.has(c)) { return none }
  if tag.parse_digits(10) is some(number) { Tag.of("{number}") } else { tag }
}

expect read_tag(" a-07 ") == "A-07"
expect read_tag("007") == "7" and read_tag("0") == "0"
expect read_tag(each("", " ", "7 8", "a/b", "é", "1234567890123")) is none
