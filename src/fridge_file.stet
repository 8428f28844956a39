// Reads a fridge file, and refuses one that the solvers would have to guess about.
import ./curve { Curve, Point }
import ./fridge {
  Cable, Choices, Decibels, Fridge, Group, Plate, max_decibels, max_lines, max_loom,
}
import ./sections { Entry, Mistake, Section }
import ./units { Quantity }

// Every group has these settings. The first group's are at the top of the file.
const setting_keys: List<Str> = ["lines", "loom", "signal", "frequency", "attenuation", "noise"]
const top_keys: List<Str> = ["name", "room"] + setting_keys
const group_keys: List<Str> = setting_keys + ["cables", "attenuators"]

pub fn parse(text: Str) -> Fridge {
  all = sections.split(text)
  top = all[0]
  top.allow_only(top_keys)
  room = top.positive("room", :temperature)
  first_name: Text = if top.optional("name") is some(entry) { read_name(entry) } else { "main" }
  var first = read_settings(first_name, top)

  var cables = Map<Text, Cable>()
  each_named(all, "cable", [], (name, section) => { cables[name] = read_cable(name, section) })

  var plates = List<Plate>()
  each_named(all, "plate", [], (name, section) => {
    (plate, choices) = read_plate(name, section, cables)
    plates.push(plate)
    check_coverage(section.required("cables"), choices.cables, plates, room)
    first.choices.push(choices)
  })

  if plates.is_empty() { fail top.mistake("there's no plate") }
  var fridge = Fridge { room, plates, groups: [first] }, further = List<Group>()
  each_named(all, "group", [first_name], (name, section) => {
    further.push(read_group(name, section, fridge, cables))
  })

  fridge.groups.append(further)
  fridge
}

// Passes on each section of one kind, with its name. Refuses a name that's repeated, or `taken`.
fn each_named(all: [Section], kind: Str, taken: [Text], visit: fn(Str, Section) fails Mistake) {
  var names = Set.of(taken)
  for section in all {
    if section.heading is some(heading) and heading.key == kind {
      name = read_name(heading)
      if names.has(name) {
        fail heading.mistake("there's already a {kind} named {name}")
      }

      names.add(name)
      visit(name, section)
    }
  }
}

// A further group has the first group's choices, but for the lists that it replaces.
fn read_group(name: Str, section: Section, fridge: Fridge, known: Map<Text, Cable>) -> Group {
  section.allow_only(group_keys)
  var group = Group { ..read_settings(name, section), choices: copy fridge.groups[0].choices }
  for at, entry in plate_lists(section, "cables", fridge.plates) {
    group.choices[at].cables = read_cables(entry, entry.values[1..], known)
    check_coverage(entry, group.choices[at].cables, fridge.plates[..at + 1], fridge.room)
  }

  for at, entry in plate_lists(section, "attenuators", fridge.plates) {
    group.choices[at].attenuators = read_attenuators(entry, entry.values[1..])
  }

  group
}

// Returns a group's entries for `key`, by the plate that each names before its choices.
fn plate_lists(section: Section, key: Str, plates: [Plate]) -> Map<Size, Entry> {
  var lists = Map<Size, Entry>()
  for entry in section.all(key) {
    name = entry.values.first() else fail entry.mistake("`{key}` takes a plate and its choices")
    at = plates.find_where(plate => plate.name == name)
      else fail entry.mistake("there's no plate named {name}")
    if lists.has(at) { fail entry.mistake("`{key}` is given twice for {name}") }
    lists[at] = entry
  }

  lists
}

// Returns a group that has no choices yet.
fn read_settings(name: Str, section: Section) -> Group {
  lines = read_count(section.required("lines"), max_lines)
  loom = if section.optional("loom") is some(entry) { read_count(entry, max_loom) } else { none }
  signal = read_amount(section.required("signal"), :power)
  frequency = section.positive("frequency", :frequency)
  total = section.required("attenuation")
  attenuation = read_decibels(total, total.value())
  noise_limit = if section.optional("noise") is some(entry) {
    read_amount(entry, :number)
  } else {
    none
  }

  Group { name, lines, loom, signal, frequency, attenuation, noise_limit, choices: [] }
}

fn read_cable(name: Str, section: Section) -> Cable {
  section.allow_only(["area", "conductivity"])
  area = section.positive("area", :area)
  conductivity = read_curve(section, "conductivity", :number)
  for at, entry in section.all("conductivity") {
    if conductivity.points[at].value == 0.0 {
      fail entry.mistake("a conductivity has to be above zero")
    }
  }

  Cable { name, area, conductivity }
}

fn read_plate(name: Str, section: Section, known: Map<Text, Cable>) -> (Plate, Choices) {
  section.allow_only(["length", "cables", "attenuators", "cooling", "load", "limit"])
  length = section.positive("length", :length)
  named = section.required("cables")
  cables = read_cables(named, named.values, known)
  listed = section.required("attenuators")
  attenuators = read_attenuators(listed, listed.values)
  cooling = read_cooling(section)
  load = if section.optional("load") is some(entry) { read_amount(entry, :power) } else { 0.0 }
  limit = read_limit(section, cooling)
  (Plate { name, length, cooling, load, limit }, Choices { cables, attenuators })
}

// These two read `words`, which are among the entry's values.
fn read_cables(entry: Entry, words: [Text], known: Map<Text, Cable>) -> List<Cable> {
  cables = words.map(word => {
    copy (known.get(word) else fail entry.mistake("there's no cable named {word}"))
  })

  check_choices(entry, words)
  cables
}

fn read_attenuators(entry: Entry, words: [Text]) -> List<Decibels> {
  attenuators = words.map(word => read_decibels(entry, word))
  check_choices(entry, attenuators)
  attenuators
}

// Cooling that rises with temperature gives a plan at most one set of temperatures to settle at.
fn read_cooling(section: Section) -> Curve {
  cooling = read_curve(section, "cooling", :power)
  for at, entry in section.all("cooling") {
    if at > 0 and cooling.points[at].value <= cooling.points[at - 1].value {
      fail entry.mistake("the cooling power has to rise with temperature")
    }
  }

  cooling
}

fn read_limit(section: Section, cooling: Curve) -> F64 {
  entry = section.optional("limit") else return cooling.warmest()
  limit = read_amount(entry, :temperature)
  if limit <= cooling.coldest() or limit > cooling.warmest() {
    fail entry.mistake("the limit has to be on the cooling curve, above its first point")
  }

  limit
}

fn read_curve(section: Section, key: Str, quantity: Quantity) -> Curve {
  var points = List<Point>()
  for entry in section.all(key) {
    [temperature, value] =
      entry.values else fail entry.mistake("`{key}` takes a temperature and a value")

    kelvin = entry.positive(temperature, :temperature)
    if points.last() is some(last) and kelvin <= last.kelvin {
      fail entry.mistake("the temperatures have to rise")
    }

    points.push(Point { kelvin, value: entry.amount(value, quantity) })
  }

  if points.size < 2 { fail section.mistake("`{key}` needs at least two points") }
  Curve { points }
}

// A conductivity is never extrapolated, so it has to be known wherever a cable's ends can be.
// The cables come down to the last of `plates`.
fn check_coverage(entry: Entry, cables: [Cable], plates: [Plate], room: F64) {
  above: read Plate? = plates.get(plates.size - 2)
  below = plates[plates.size - 1]
  coldest = min(below.cooling.coldest(), above?.cooling.coldest() else room)
  warmest = max(below.cooling.warmest(), above?.cooling.warmest() else room)
  for cable in cables {
    if not (cable.conductivity.covers(coldest) and cable.conductivity.covers(warmest)) {
      range = "{units.show(coldest, "K")} to {units.show(warmest, "K")}"
      fail entry.mistake("{cable.name}'s conductivity has to cover {range}")
    }
  }
}

// A choice that was listed twice would make two plans of one.
fn check_choices<T: Key + Copy>(entry: Entry, choices: [T]) {
  if choices.is_empty() {
    fail entry.mistake("`{entry.key}` needs at least one choice")
  }

  if Set.of(choices).size < choices.size { fail entry.mistake("a choice is listed twice") }
}

// Names are printed as they are, in reports and in CSV.
fn read_name(heading: Entry) -> Str {
  name = heading.value()
  if name.char_list().any(c => c is ',' | '"' or c.is_unsafe_to_print()) {
    fail heading.mistake("a name can't have a comma, a quote or a control character")
  }

  name
}

fn read_amount(entry: Entry, quantity: Quantity) -> F64 { entry.amount(entry.value(), quantity) }

fn read_count(entry: Entry, most: Int) -> Int {
  if entry.value().to_int() is some(count) and 1 <= count <= most { return count }
  fail entry.mistake("expected a whole number from 1 to {most.with_commas()}")
}

fn read_decibels(entry: Entry, word: Str) -> Decibels {
  digits = word.trim_suffix("dB")
  if digits.to_int() is some(number) and Decibels.of(number) is some(decibels) { return decibels }
  fail entry.mistake("expected whole decibels from 0 to {max_decibels}, but found `{word}`")
}
