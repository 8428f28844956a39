import ./samples
import ./sections { Mistake }

test "the example's settings, plates and cables are read" {
  example = samples.example()
  [group] = example.groups else panic("expected one group")
  expect (example.room, group.lines, group.frequency) == (295.0, 48, 6e9)
  expect (group.attenuation, group.noise_limit) == (60, some(0.01))
  expect group.signal.is_near(158.489e-6, 1e-9)
  expect example.plates.map(plate => plate.name).join(" ") == "50K 4K still cold mixing"
  (mixing, choices) = (example.plates[4], group.choices[4])
  expect (mixing.length, mixing.load, mixing.limit) == (0.14, 1e-6, 0.02)
  expect choices.attenuators == [0, 10, 20, 23, 30, 40]
  expect mixing.cooling.points[1] == Point { kelvin: 0.01, value: 2.8e-6 }
  expect choices.cables.map(cable => cable.name).join(" ") == "stainless NbTi"
  expect choices.cables[1].area == 1.8e-6
  expect choices.cables[1].conductivity.points[4] == Point { kelvin: 4.0, value: 0.2 }
}

test "what's left out has a default" {
  simple = samples.simple()
  expect simple.groups[0].noise_limit is none
  expect (simple.plates[0].load, simple.plates[0].limit) == (0.0, 120.0)
}

test "a byte-order mark, tabs and CR LF don't change what's read" {
  text = "\u{feff}" + samples.simple_text.replace("\n", "\r\n").replace(" ", "\t")
  expect parse(text) == samples.simple()
}

// Returns what's said of the simple fridge after one edit.
fn complaint(from: Str, to: Str) -> Text {
  text = samples.simple_text_with([(from, to)])
  _ = parse(text) catch Mistake { line, message } { return "{line else 0}: {message}" }
  "no mistake"
}

test "mistakes in the settings" {
  expect parse("") fails Mistake { line: none, .. }
  expect complaint("room 300K", "") == "0: `room` is missing"
  expect complaint("room 300K", "room 300K 4K") == "1: `room` takes one value"
  expect complaint("room 300K", "room 0K") == "1: `0K` has to be above zero"
  expect complaint("room 300K", "room 300")
    == "1: expected a temperature, such as 4.2K or 20mK, but found `300`"
  expect complaint("lines 10", "room 300K") == "2: `room` is given twice"
  expect complaint("lines 10", "lines {each("0", "1.5", "1000000001")}")
    == "2: expected a whole number from 1 to 1,000,000,000"
  expect complaint("lines 10", "wires 10").ends_with("attenuation, noise, but found `wires`")
  expect complaint("20dB", each("20.5dB", "-1", "1001")).starts_with("5: expected whole decibels")
  expect parse(samples.simple_text.cut_text("plate").0) fails Mistake { line: none, .. }
}

test "mistakes in a cable" {
  expect complaint("area 1mm2", "") == "6: `area` is missing"
  expect complaint("1K 100", "1K 0") == "8: a conductivity has to be above zero"
  expect complaint("1K 100", "1K") == "8: `conductivity` takes a temperature and a value"
  expect complaint("1K 100", "300K 100") == "9: the temperatures have to rise"
  expect complaint("plate lower", "cable wire") == "16: there's already a cable named wire"
  expect complaint("1K 100", "3K 100") == "18: wire's conductivity has to cover 2.000 K to 120.0 K"
  expect complaint("300K 100", "299K 100")
    == "12: wire's conductivity has to cover 20.00 K to 300.0 K"

  // The warm end of a cable may be its lower one.
  expect complaint("room 300K", "room 0.5K")
    == "12: wire's conductivity has to cover 500.0 mK to 120.0 K"
  expect complaint("12K 1W", "400K 1W") == "18: wire's conductivity has to cover 2.000 K to 400.0 K"
}

test "mistakes in a plate" {
  expect complaint("plate lower", "plate upper") == "16: there's already a plate named upper"
  expect complaint("lower", each("a,b", "a\"b", "a\u{1b}b")).starts_with("16: a name can't have")
  expect complaint("cables wire", "cables rope") == "12: there's no cable named rope"
  expect complaint("cables wire", "cables") == "12: `cables` needs at least one choice"
  expect complaint("cables wire", "cables wire wire") == "12: a choice is listed twice"
  expect complaint("0 10 20", "0 10 10dB") == "13: a choice is listed twice"
  expect complaint("cooling 20K 0W", "") == "10: `cooling` needs at least two points"
  expect complaint("20K 0W", "20K 10W") == "15: the cooling power has to rise with temperature"
  expect complaint("12K 1W", "12K 1W\nlimit {each("2K", "13K")}")
    == "22: the limit has to be on the cooling curve, above its first point"
}

const pump = "group pump\nlines 3\nsignal 1mW\nfrequency 8GHz\nattenuation 10dB"

test "the first group is main, unless it's named" {
  expect samples.simple().groups[0].name == "main"
  expect samples.simple([("lines 10", "lines 10\nname drive")]).groups[0].name == "drive"
}

test "a group has the plates' lists, but for those that it replaces, wherever it comes" {
  rope = "cable rope\narea 2mm2\nconductivity 1K 1\nconductivity 120K 1"
  own = "{pump}\nnoise 7\ncables lower rope wire\nattenuators upper 3 10dB"
  before = each("cable wire", "plate upper", "plate lower")
  text = samples.simple_text_with([(before, "{own}\n{before}"), ("20dB", "20dB\nnoise 99")])
  [first, second, third] = parse("{text}\n{pump.replace("pump", "flux")}\n{rope}").groups
    else panic("expected three groups")

  expect first == Group { ..samples.simple().groups[0], noise_limit: 99.0 }
  expect third == Group {
    name: "flux",
    lines: 3,
    signal: 0.001,
    frequency: 8e9,
    attenuation: 10,
    noise_limit: none,
    choices: first.choices,
  }

  expect second.name == "pump" and second.noise_limit == 7.0
  expect second.choices[0] == Choices { ..first.choices[0], attenuators: [3, 10] }
  expect second.choices[1].cables.map(cable => cable.name).join(" ") == "rope wire"
  expect second.choices[1].attenuators == [0, 10, 20]
}

// Returns what's said of `text`, which begins at line 22.
fn complaint_of(text: Str) -> Text { complaint("12K 1W", "12K 1W\n{text}") }

test "mistakes in a group's name or settings" {
  expect complaint_of("{pump}\n{pump}") == "27: there's already a group named pump"
  expect complaint_of(pump.replace("pump", "main")) == "22: there's already a group named main"
  expect complaint("20dB", "20dB\nname pump\n{pump}") == "7: there's already a group named pump"
  expect complaint("20dB", "20dB\nname drive\n{pump.replace("pump", "main")}") == "no mistake"
  expect complaint("20dB", "20dB\nname a,b").starts_with("6: a name can't have")
  expect complaint_of("group a,b").starts_with("22: a name can't have")
  expect complaint_of("group") == "22: `group` takes one value"
  expect complaint_of(pump.replace("lines 3", "lines 0")).starts_with("23: expected a whole number")
  expect complaint_of("{pump}\nlines 4") == "27: `lines` is given twice"
  expect complaint_of("{pump}\nroom 4K").ends_with("cables, attenuators, but found `room`")
  key = each("lines", "signal", "frequency", "attenuation")
  expect complaint_of(pump.replace(key, "#")) == "22: `{key}` is missing"
}

test "mistakes in a group's lists" {
  expect complaint_of("{pump}\ncables upper rope") == "27: there's no cable named rope"
  expect complaint_of("{pump}\nattenuators upper 1001").starts_with("27: expected whole decibels")
  rope = "cable rope\narea 2mm2\nconductivity 3K 1\nconductivity 120K 1"
  expect complaint_of("{pump}\ncables upper wire rope\n{rope}")
    == "27: rope's conductivity has to cover 20.00 K to 300.0 K"
  expect complaint_of("{pump}\ncables lower rope\n{rope}")
    == "27: rope's conductivity has to cover 2.000 K to 120.0 K"

  (key, choice) = each(("cables", "wire"), ("attenuators", "10"))
  expect complaint_of("{pump}\n{key}") == "27: `{key}` takes a plate and its choices"
  expect complaint_of("{pump}\n{key} still {choice}") == "27: there's no plate named still"
  expect complaint_of("{pump}\n{key} upper") == "27: `{key}` needs at least one choice"
  expect complaint_of("{pump}\n{key} upper {choice} {choice}") == "27: a choice is listed twice"
  expect complaint_of("{pump}\n{key} upper {choice}\n{key} lower {choice}\n{key} upper {choice}")
    == "29: `{key}` is given twice for upper"
}

test "a loom is for its own group alone" {
  size = each(1, 12, 1000)
  top = samples.simple([("lines 10", "lines 10\nloom {size}"), ("12K 1W", "12K 1W\n{pump}")])
  expect top.groups[0].loom == size and top.groups[1].loom is none
  further = samples.simple([("12K 1W", "12K 1W\n{pump}\nloom {size}")])
  expect further.groups[0].loom is none and further.groups[1].loom == size
}

test "mistakes in a loom" {
  (values, message) = each(
    ("0", "expected a whole number from 1 to 1,000"),
    ("-12", "expected a whole number from 1 to 1,000"),
    ("1001", "expected a whole number from 1 to 1,000"),
    ("1.5", "expected a whole number from 1 to 1,000"),
    ("99999999999999999999", "expected a whole number from 1 to 1,000"),
    ("", "`loom` takes one value"),
    ("12 24", "`loom` takes one value"),
  )

  expect complaint("lines 10", "lines 10\nloom {values}") == "3: {message}"
  expect complaint_of("{pump}\nloom {values}") == "27: {message}"
}

test "a second loom, or one that's in no group" {
  expect complaint("lines 10", "loom 12\nlines 10\nloom 12") == "4: `loom` is given twice"
  expect complaint_of("{pump}\nloom 12\nloom 24") == "28: `loom` is given twice"
  expect complaint("1mm2", "1mm2\nloom 12")
    == "8: expected one of area, conductivity, but found `loom`"
  expect complaint_of("loom 12").starts_with("22: expected one of length,")
}

// Any of these may be in a name, though a # can't come first.
const marks = "#;%/\\!*=+-@&|:'()[]<>?$~^_.aµ"

type Picks = List<u8> where it.size <= 6

fn spelled(picks: Picks) -> Text {
  (all, hash) = (marks.char_list(), '#')
  picks.map(pick => "{if pick % 3 == 0 { hash } else { all[Int(pick) % all.size] }}").join("")
}

test "names and lists are read whole, and comments not at all" (tail: Picks, remark: Picks) {
  (end, comment) = (spelled(tail), "#{spelled(remark)} 7")
  text = samples.simple_text_with([
    ("lines 10", "lines 10\nname drive"),
    ("cables wire", "cables wire rope"),
    ("12K 1W", "12K 1W\n{pump}\ncables lower rope wire\nattenuators upper 3 10"),
    ("plate upper", "cable rope\narea 2mm2\nconductivity 1K 1\nconductivity 300K 1\nplate upper"),
  ])

  var renamed = copy text, expected = parse(text)
  for name in ["drive", "pump", "wire", "rope", "upper", "lower"] {
    renamed = renamed.replace(name, name + end)
  }

  for edit plate in expected.plates { plate.name.add(end) }
  for edit group in expected.groups {
    group.name.add(end)
    for edit choices in group.choices {
      for edit cable in choices.cables { cable.name.add(end) }
    }
  }

  expect parse(renamed.replace("\n", "{each(" ", "\t", "\n", "\n  ")}{comment}\n")) == expected
}

test "nothing that's joined to the end of a word is ignored" (tail: Picks, last: u8) {
  set_time_limit(120s)
  text = "{samples.simple_text}\n{pump}\ncables lower wire\nattenuators upper 3 10\n"
  (whole, end) = (parse(text), spelled(tail) + spelled([last]))
  for at in 1..text.size {
    // A point after a whole number doesn't change it.
    if text[at - 1].is_space() or not text[at].is_space() or end == "." { continue }
    changed = parse("{text[..at]}{end}{text[at..]}") catch _ { continue }
    expect changed != whole
  }
}
