// What the technician supplies. Every amount is in its SI unit.
import ./curve { Curve }

pub const max_decibels = 1000
pub const max_lines = 1_000_000_000
pub const max_loom = 1000

pub type Decibels = Int where 0 <= it <= max_decibels
pub type Lines = Int where 1 <= it <= max_lines
pub type Loom = Int where 1 <= it <= max_loom

pub data Cable { name: Text, area: F64, conductivity: Curve }

pub data Plate {
  name: Text,
  length: F64,  // of the span that comes down to this plate
  cooling: Curve,
  load: F64,   // the heat from everything but the lines
  limit: F64,  // the warmest that it may be, which is on its cooling curve
}

// Returns the least cooling above zero that its curve has a point for.
pub fn Plate.small_cooling(self) -> F64 {
  points = @cooling.points
  points[if points[0].value > 0.0 { 0 } else { 1 }].value
}

// What a group may have at one plate, and in the span that comes down to it.
pub data Choices { cables: List<Cable>, attenuators: List<Decibels> }
  where cables.size > 0 and has_no_repeats(attenuators)

// A choice that was listed twice would make two plans of one.
pub fn has_no_repeats(choices: [Decibels]) -> Bool {
  every j in 0..choices.size {
    every i in 0..j { choices[i] != choices[j] }
  }
}

// Lines that are wired alike.
pub data Group {
  name: Text,
  lines: Lines,
  loom: Loom? = none,  // how many lines are ordered at a time
  signal: F64,         // the average power that enters each line
  frequency: F64,
  attenuation: Decibels,   // what each line's attenuators have to add up to
  noise_limit: F64?,       // in thermal photons
  choices: List<Choices>,  // for each plate
}

pub data Fridge {
  room: F64,            // the temperature at the top of the lines
  plates: List<Plate>,  // from the top down
  groups: List<Group>,  // in the file's order
}
  where plates.size > 0
    and groups.size > 0
    and groups.all(group => group.choices.size == plates.size)

pub fn Fridge.lines(self) -> List<Lines> { @groups.map(group => group.lines) }
