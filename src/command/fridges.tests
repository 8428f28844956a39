// Fridge files for the tests of the whole command.
import /src/samples

// Three plates, and one group with six plans.
pub const drive = """
  name drive
  room 295K
  lines 24
  signal -12dBm
  frequency 6GHz
  attenuation 60dB
  noise 0.01
  cable steel
    area 1.8mm2
    conductivity 5mK 0.0003
    conductivity 4K 0.27
    conductivity 50K 5.8
    conductivity 300K 15.3
  cable NbTi
    area 1.8mm2
    conductivity 5mK 0.0000004
    conductivity 1K 0.015
    conductivity 4K 0.2
    conductivity 10K 0.7
  plate 4K
    length 500mm
    cables steel
    attenuators 10 20
    load 200mW
    limit 4.2K
    cooling 2.5K 0W
    cooling 4.2K 1.5W
    cooling 6K 3.2W
  plate cold
    length 400mm
    cables steel NbTi
    attenuators 0 10 20
    load 20uW
    limit 140mK
    cooling 60mK 0W
    cooling 100mK 80uW
    cooling 140mK 200uW
    cooling 200mK 450uW
  plate mixing
    length 140mm
    cables steel
    attenuators 0 20 30
    load 1uW
    limit 20mK
    cooling 7mK 0W
    cooling 20mK 19uW
    cooling 50mK 130uW

  """

// These two are further groups for that fridge.
pub const flux = """
  group flux
    lines 12
    signal -13dBm
    frequency 500MHz
    attenuation 20dB
    noise 400

  """

pub const pump = """
  group pump
    lines 4
    signal -3dBm
    frequency 8GHz
    attenuation 50dB
    noise 0.05
    cables cold NbTi
    attenuators 4K 17 20 30
    attenuators cold 0 10 13
    attenuators mixing 10 20

  """

// The drive lines with a loom, and no name.
pub fn lone_loom(size: Int) -> Text {
  drive.trim_prefix("name drive\n").replace("lines 24", "lines 24\nloom {size}")
}

// One plate, whose lines are too thin ever to fill it.
pub const hair = """
  room 295K
  lines 10
  loom 12
  signal -60dBm
  frequency 6GHz
  attenuation 20dB
  cable hair
    area 0.0001mm2
    conductivity 1K 0.07
    conductivity 300K 15.3
  plate 4K
    length 500mm
    cables hair
    attenuators 20
    load 200mW
    cooling 2.5K 0W
    cooling 4.2K 1.5W

  """

// The example's plates, with one plan for two like groups. The first has 3 dB at each of the top
// two plates, and the second has 6 dB at the top.
pub fn twins(signal: Str, at_cold: Int) -> Text {
  settings = "lines 1\nsignal {signal}\nfrequency 6GHz\nattenuation {6 + at_cold}dB"
  example = samples.example_text()
  var text = "room 295K\n{settings}\n", decibels: List<Int> = [3, 3, 0, at_cold, 0]
  for line in example[example.find_bytes("cable stainless") else panic("it has one")..].lines() {
    text.add(match line.words().first() else "" {
      "cables" => "cables stainless\n"
      "attenuators" => "attenuators {decibels.remove(0)}\n"
      else => "{line}\n"
    })
  }

  "{text}group second\n{settings}\nattenuators 50K 6\nattenuators 4K 0\n"
}

// The simple fridge with `count` groups, each of which doubles the plans.
pub fn doubling_groups(count: Int) -> Text {
  var text = samples.simple_text_with([("20dB", "10dB")])
  for at in 2..=count {
    text.add("\ngroup g{at}\nlines 10\nsignal 0W\nfrequency 6GHz\nattenuation 10dB")
  }

  text
}
