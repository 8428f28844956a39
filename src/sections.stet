// The form of a fridge file: lines of words, in sections that begin at `cable`, `plate` or
// `group`.
import ./units { Quantity }

// A mistake in the file. It has no line if something is missing from the settings at the top.
pub data Mistake { line: Int?, message: Text }

pub data Entry { line: Int, key: Text, values: List<Text> }

// The first section has the settings for the room and the first group, and no heading.
pub data Section { heading: Entry?, entries: List<Entry> }

pub fn split(text: Str) -> List<Section> {
  claim result.size > 0

  var sections = List<Section>(), section = Section { heading: none, entries: [] }
  for index, line in text.trim_prefix("\u{feff}").lines() {
    words = words_before_comment(line)
    key = words.first() else continue
    entry = Entry { line: index + 1, key, values: copy words[1..] }
    if key == "cable" or key == "plate" or key == "group" {
      sections.push(replace(edit section, Section { heading: entry, entries: [] }))
    } else {
      section.entries.push(entry)
    }
  }

  sections.push(section)
  sections
}

// A `#` starts a comment only where it begins a word.
fn words_before_comment(line: Str) -> List<Text> {
  var words = List<Text>()
  for word in line.words() {
    if word.starts_with("#") { break }
    words.push(word)
  }

  words
}

pub fn Entry.mistake(self, message: Str) -> Mistake { Mistake { line: @line, message } }

// Returns the entry's only value.
pub fn Entry.value(self) -> Str {
  if @values.size != 1 { fail @mistake("`{@key}` takes one value") }
  @values[0]
}

// Reads `word`, which is one of the entry's values. It may be zero.
pub fn Entry.amount(self, word: Str, quantity: Quantity) -> F64 {
  units.parse(word, quantity) else fail @mistake("expected {quantity.example}, but found `{word}`")
}

pub fn Entry.positive(self, word: Str, quantity: Quantity) -> F64 {
  amount = @amount(word, quantity)
  if amount == 0.0 { fail @mistake("`{word}` has to be above zero") }
  amount
}

pub fn Section.mistake(self, message: Str) -> Mistake { Mistake { line: @heading?.line, message } }

pub fn Section.allow_only(self, keys: [Str]) {
  if @entries.first_where(entry => not keys.has(entry.key)) is some(stray) {
    fail stray.mistake("expected one of {keys.join(", ")}, but found `{stray.key}`")
  }
}

pub fn Section.all(self, key: Str) -> List<Entry> { @entries.filter(entry => entry.key == key) }

pub fn Section.optional(self, key: Str) -> Entry? {
  found = @all(key)
  if found.get(1) is some(second) { fail second.mistake("`{key}` is given twice") }
  found.first()
}

pub fn Section.required(self, key: Str) -> Entry {
  @optional(key) else fail @mistake("`{key}` is missing")
}

// Reads a required amount that's above zero.
pub fn Section.positive(self, key: Str, quantity: Quantity) -> F64 {
  entry = @required(key)
  entry.positive(entry.value(), quantity)
}
