// The arithmetic of balancing one plate. Both solvers use these very operations in the same order,
// so that they agree to the last bit, even on a plan that's right at a limit.
import ./tables { Piece, Tables }

// A plate has settled when its heat and its cooling agree to within this share of the cooling.
pub const tolerance = 1e-9

// The share of a plate's demand that rounding may have lost.
const rounding = 1e-15

pub type Ending = settled | above_curve(plate: Size) | below_curve(plate: Size) | unsettled

// Only the ending means anything unless the plan settled.
pub data Outcome {
  ending: Ending,
  kelvin: List<F64>,
  // The noise that reaches the device, on each group.
  photons: List<F64>,
  // The largest share that any plate uses of the cooling that it would have at its limit.
  strain: F64,
}

pub fn Outcome.blank(tables: Tables) -> Outcome {
  Outcome {
    ending: :unsettled,
    kelvin: List.filled(tables.stages.size, 0.0),
    photons: List.filled(tables.groups.size, 0.0),
    strain: 0.0,
  }
}

pub inline fn demand(load: F64, lines: F64, signal_heat: F64, above: F64, below: F64) -> F64 {
  load + lines * (signal_heat + above + below)
}

// Given the cooling and the two cables' H, this is the uptake. Given their slopes, it's its slope.
pub inline fn uptake(cooling: F64, lines: F64, above: F64, below: F64) -> F64 {
  cooling + lines * (above + below)
}

// Returns the rise at which `linear * rise + square * rise^2` makes up the shortfall, or 0 if there
// isn't one. This form of the root doesn't cancel when `square` is small.
//
// Where the uptake is nearly flat, rounding can put the root far past the cell's `width`, or make
// it NaN. The shortfall is then made up at the cell's end, to within that rounding.
pub inline fn rise(shortfall: F64, linear: F64, square: F64, width: F64) -> F64 {
  claim if width >= 0.0 { result <= width }

  wanted = if shortfall < 0.0 { 0.0 } else { shortfall }
  root = 2.0 * wanted / (linear + (linear * linear + 4.0 * square * wanted).sqrt())
  if root < width { root } else { width }
}

pub inline fn heat_at(piece: Piece, rise: F64) -> F64 {
  piece.base + rise * (piece.linear + rise * piece.square)
}

// A sweep balances a plate and then moves the one below it. `moved` is what that did to H_below,
// which is all that can have upset the balance. This is false for NaN.
pub inline fn holds(moved: F64, lines: F64, demand: F64, cooling: F64, small_cooling: F64) -> Bool {
  claim if result and not (demand < 0.0) {
    is_within_a_billionth(lines * moved.abs(), cooling, small_cooling)
  }

  scale = if cooling < small_cooling { small_cooling } else { cooling }
  lines * moved.abs() + rounding * demand <= tolerance * scale
}

pub spec fn is_within_a_billionth(watts: F64, cooling: F64, small_cooling: F64) -> Bool {
  watts <= 1e-9 * cooling or watts <= 1e-9 * small_cooling
}
