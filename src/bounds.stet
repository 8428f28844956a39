// What's known of all the plans in a family, without solving any of them.

pub data Range { low: F64, high: F64 }

pub type Extreme = least | most

pub inline fn Range.end(self, extreme: Extreme) -> F64 {
  if extreme is :least { @low } else { @high }
}

pub inline fn Range.width(self) -> F64 { @high - @low }

pub inline fn Range.add(edit self, count: F64, other: Range) {
  (@low, @high) = (@low + count * other.low, @high + count * other.high)
}

const anything = Range { low: -F64.infinity(), high: F64.infinity() }

pub data PlateBounds {
  // The net heat, which may be more or less than the curve has cooling for.
  heat: Range = anything,
  kelvin: Range = anything,
  // These are for one bundle, and mean what they do in the plain solver's PlateState.
  signal_heat: Range = anything,
  heat_above: Range = anything,
  heat_below: Range = anything,
  // The plate is in one of the cells from the first to the last.
  first_cell: Size = 0,
  last_cell: Size = 0,
}

pub inline fn PlateBounds.own_heat(self) -> Range {
  Range { low: @heat_above.low + @heat_below.low, high: @heat_above.high + @heat_below.high }
}

// The bounds on a whole family. The plates above `first` have those of the family that it was
// divided from.
pub data Bounds {
  plates: List<PlateBounds>,
  first: Size,
  noises: List<NoiseBounds>,
  // This is none if every plan is sure to balance or leave a curve before the sweeps run out.
  slowest: Size?,
  // This many of the first groups are known to be within their noise limits.
  quiet_groups: Size = 0,
}

// A group's noise as it comes down to plate `at`. Its attenuators above that are chosen.
pub data NoiseBounds { at: Size, photons: Range }
