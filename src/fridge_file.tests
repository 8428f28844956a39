import ./samples
import ./sections { Mistake }

test "the example" {
  example = samples.example()
  [group] = example.groups else panic("expected one group")
  expect (example.room, group.lines, group.frequency) == (295.0, 48, 6e9)
  expect (group.attenuation, group.noise_limit) == (60, some(0.01))
  expect group.signal.is_near(158.489e-6, 1e-9)
  expect example.plates.map(plate => plate.name).join(" ") == "50K 4K still cold mixing"
  (mixing, choices) = (example.plates[4], group.choices[4])
  expect (mixing.length, mixing.load, mixing.limit) == (0.14, 1e-6, 0.02)
  expect choices.attenuators == [0, 10, 20, 23, 30, 40]
  expect mixing.cooling.points[1] == Point { kelvin: 0.01, value: 2.8e-6 }
  expect choices.cables.map(cable => cable.name).join(" ") == "stainless NbTi"
  expect choices.cables[1].area == 1.8e-6
  expect choices.cables[1].conductivity.points[4] == Point { kelvin: 4.0, value: 0.2 }
}

test "what's left out has a default" {
  simple = samples.simple()
  expect simple.groups[0].noise_limit is none
  expect (simple.plates[0].load, simple.plates[0].limit) == (0.0, 120.0)
}

test "a file from another editor" {
  text = "\u{feff}" + samples.simple_text.replace("\n", "\r\n").replace(" ", "\t")
  expect parse(text) == samples.simple()
}

// Returns what's said of the simple fridge after one edit.
fn complaint(from: Str, to: Str) -> Text {
  text = samples.simple_text_with([(from, to)])
  _ = parse(text) catch Mistake { line, message } { return "{line else 0}: {message}" }
  "no mistake"
}

test "mistakes in the settings" {
  expect parse("") fails Mistake { line: none, .. }
  expect complaint("room 300K", "") == "0: `room` is missing"
  expect complaint("room 300K", "room 300K 4K") == "1: `room` takes one value"
  expect complaint("room 300K", "room 0K") == "1: `0K` has to be above zero"
  expect complaint("room 300K", "room 300")
    == "1: expected a temperature, such as 4.2K or 20mK, but found `300`"
  expect complaint("lines 10", "room 300K") == "2: `room` is given twice"
  expect complaint("lines 10", "lines {each("0", "1.5", "1000000001")}")
    == "2: expected a whole number from 1 to 1,000,000,000"
  expect complaint("lines 10", "wires 10").ends_with("attenuation, noise, but found `wires`")
  expect complaint("20dB", each("20.5dB", "-1", "1001")).starts_with("5: expected whole decibels")
  expect parse(samples.simple_text.cut_text("plate").0) fails Mistake { line: none, .. }
}

test "mistakes in a cable" {
  expect complaint("area 1mm2", "") == "6: `area` is missing"
  expect complaint("1K 100", "1K 0") == "8: a conductivity has to be above zero"
  expect complaint("1K 100", "1K") == "8: `conductivity` takes a temperature and a value"
  expect complaint("1K 100", "300K 100") == "9: the temperatures have to rise"
  expect complaint("plate lower", "cable wire") == "16: there's already a cable named wire"
  expect complaint("1K 100", "3K 100") == "18: wire's conductivity has to cover 2.000 K to 120.0 K"
  expect complaint("300K 100", "299K 100")
    == "12: wire's conductivity has to cover 20.00 K to 300.0 K"

  // The warm end of a cable may be its lower one.
  expect complaint("room 300K", "room 0.5K")
    == "12: wire's conductivity has to cover 500.0 mK to 120.0 K"
  expect complaint("12K 1W", "400K 1W") == "18: wire's conductivity has to cover 2.000 K to 400.0 K"
}

test "mistakes in a plate" {
  expect complaint("plate lower", "plate upper") == "16: there's already a plate named upper"
  expect complaint("lower", each("a,b", "a\"b", "a\u{1b}b")).starts_with("16: a name can't have")
  expect complaint("cables wire", "cables rope") == "12: there's no cable named rope"
  expect complaint("cables wire", "cables") == "12: `cables` needs at least one choice"
  expect complaint("cables wire", "cables wire wire") == "12: a choice is listed twice"
  expect complaint("0 10 20", "0 10 10dB") == "13: a choice is listed twice"
  expect complaint("cooling 20K 0W", "") == "10: `cooling` needs at least two points"
  expect complaint("20K 0W", "20K 10W") == "15: the cooling power has to rise with temperature"
  expect complaint("12K 1W", "12K 1W\nlimit {each("2K", "13K")}")
    == "22: the limit has to be on the cooling curve, above its first point"
}
