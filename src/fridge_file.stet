// Reads a fridge file, and refuses one that the solvers would have to guess about.
import ./curve { Curve, Point }
import ./fridge { Cable, Decibels, Fridge, Lines, Plate, max_decibels, max_lines }
import ./sections { Entry, Section }
import ./units { Quantity }

pub fn parse(text: Str) -> Fridge {
  all = sections.split(text)
  top = all[0]
  top.allow_only(["room", "lines", "signal", "frequency", "attenuation", "noise"])
  room = top.positive("room", :temperature)
  lines = read_lines(top.required("lines"))
  signal = read_amount(top.required("signal"), :power)
  frequency = top.positive("frequency", :frequency)
  total = top.required("attenuation")
  attenuation = read_decibels(total, total.value())
  noise_limit = if top.optional("noise") is some(entry) {
    read_amount(entry, :number)
  } else {
    none
  }

  var cables = Map<Text, Cable>(), plates = List<Plate>()
  for section in all {
    if section.heading is some(heading) and heading.key == "cable" {
      name = read_name(heading)
      if cables.has(name) { fail heading.mistake("there's already a cable named {name}") }
      cables[name] = read_cable(name, section)
    }
  }

  for section in all {
    if section.heading is some(heading) and heading.key == "plate" {
      name = read_name(heading)
      if plates.any(plate => plate.name == name) {
        fail heading.mistake("there's already a plate named {name}")
      }

      plate = read_plate(name, section, cables)
      check_coverage(section, plate, plates.last()?.cooling, room)
      plates.push(plate)
    }
  }

  if plates.is_empty() { fail top.mistake("there's no plate") }
  Fridge { room, lines, signal, frequency, attenuation, noise_limit, plates }
}

fn read_cable(name: Str, section: Section) -> Cable {
  section.allow_only(["area", "conductivity"])
  area = section.positive("area", :area)
  conductivity = read_curve(section, "conductivity", :number)
  for at, entry in section.all("conductivity") {
    if conductivity.points[at].value == 0.0 {
      fail entry.mistake("a conductivity has to be above zero")
    }
  }

  Cable { name, area, conductivity }
}

fn read_plate(name: Str, section: Section, known: Map<Text, Cable>) -> Plate {
  section.allow_only(["length", "cables", "attenuators", "cooling", "load", "limit"])
  length = section.positive("length", :length)
  named = section.required("cables")
  cables = named.values.map(word => {
    copy (known.get(word) else fail named.mistake("there's no cable named {word}"))
  })

  check_choices(named, named.values)
  listed = section.required("attenuators")
  attenuators = listed.values.map(word => read_decibels(listed, word))
  check_choices(listed, attenuators)
  cooling = read_cooling(section)
  load = if section.optional("load") is some(entry) { read_amount(entry, :power) } else { 0.0 }
  limit = read_limit(section, cooling)
  Plate { name, length, cables, attenuators, cooling, load, limit }
}

// Cooling that rises with temperature gives a plan at most one set of temperatures to settle at.
fn read_cooling(section: Section) -> Curve {
  cooling = read_curve(section, "cooling", :power)
  for at, entry in section.all("cooling") {
    if at > 0 and cooling.points[at].value <= cooling.points[at - 1].value {
      fail entry.mistake("the cooling power has to rise with temperature")
    }
  }

  cooling
}

fn read_limit(section: Section, cooling: Curve) -> F64 {
  entry = section.optional("limit") else return cooling.warmest()
  limit = read_amount(entry, :temperature)
  if limit <= cooling.coldest() or limit > cooling.warmest() {
    fail entry.mistake("the limit has to be on the cooling curve, above its first point")
  }

  limit
}

fn read_curve(section: Section, key: Str, quantity: Quantity) -> Curve {
  var points = List<Point>()
  for entry in section.all(key) {
    [temperature, value] =
      entry.values else fail entry.mistake("`{key}` takes a temperature and a value")

    kelvin = entry.positive(temperature, :temperature)
    if points.last() is some(last) and kelvin <= last.kelvin {
      fail entry.mistake("the temperatures have to rise")
    }

    points.push(Point { kelvin, value: entry.amount(value, quantity) })
  }

  if points.size < 2 { fail section.mistake("`{key}` needs at least two points") }
  Curve { points }
}

// A conductivity is never extrapolated, so it has to be known wherever a cable's ends can be.
fn check_coverage(section: Section, plate: Plate, above: Curve?, room: F64) {
  coldest = min(plate.cooling.coldest(), above?.coldest() else room)
  warmest = max(plate.cooling.warmest(), above?.warmest() else room)
  for cable in plate.cables {
    if not (cable.conductivity.covers(coldest) and cable.conductivity.covers(warmest)) {
      range = "{units.show(coldest, "K")} to {units.show(warmest, "K")}"
      fail section.required("cables").mistake("{cable.name}'s conductivity has to cover {range}")
    }
  }
}

// A choice that was listed twice would make two plans of one.
fn check_choices<T: Key + Copy>(entry: Entry, choices: [T]) {
  if choices.is_empty() {
    fail entry.mistake("`{entry.key}` needs at least one choice")
  }

  if Set.of(choices).size < choices.size { fail entry.mistake("a choice is listed twice") }
}

// Names are printed as they are, in reports and in CSV.
fn read_name(heading: Entry) -> Str {
  name = heading.value()
  if name.char_list().any(c => c is ',' | '"' or c.is_unsafe_to_print()) {
    fail heading.mistake("a name can't have a comma, a quote or a control character")
  }

  name
}

fn read_amount(entry: Entry, quantity: Quantity) -> F64 { entry.amount(entry.value(), quantity) }

fn read_lines(entry: Entry) -> Lines {
  if entry.value().to_int() is some(number) and Lines.of(number) is some(lines) { return lines }
  fail entry.mistake("expected a whole number from 1 to {max_lines.with_commas()}")
}

fn read_decibels(entry: Entry, word: Str) -> Decibels {
  digits = word.trim_suffix("dB")
  if digits.to_int() is some(number) and Decibels.of(number) is some(decibels) { return decibels }
  fail entry.mistake("expected whole decibels from 0 to {max_decibels}, but found `{word}`")
}
