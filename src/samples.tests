// Fridges for the tests to share.
import ./fridge { Fridge }
import ./fridge_file

const example_bytes: [u8] = embed "../examples/fridge.txt"

pub fn example_text() -> Text { example_bytes.utf8() else panic("the example is text") }

pub fn example() -> Fridge { fridge_file.parse(example_text()) }

// This one can be worked out by hand. A span carries 1 mW for each kelvin between its ends.
pub const simple_text = """
  room 300K
  lines 10
  signal 100mW
  frequency 6GHz
  attenuation 20dB
  cable wire
    area 1mm2
    conductivity 1K 100
    conductivity 300K 100
  plate upper
    length 10cm
    cables wire
    attenuators 0 10 20
    cooling 20K 0W
    cooling 120K 10W
  plate lower
    length 10cm
    cables wire
    attenuators 0 10 20
    cooling 2K 0W
    cooling 12K 1W
  """

// Returns the text of the simple fridge, with each pair's first text replaced by its second.
pub fn simple_text_with(edits: [(Str, Str)]) -> Text {
  var text: Text = simple_text
  for (from, to) in edits {
    expect text.contains(from)
    text = text.replace(from, to)
  }

  text
}

pub fn simple(edits: [(Str, Str)] = []) -> Fridge { fridge_file.parse(simple_text_with(edits)) }
