// The arithmetic of balancing one plate. Both solvers use these very operations in the same order,
// so that they agree to the last bit, even on a plan that's right at a limit.
import ./tables { Piece, Stage, Tables }

// A plate has settled when its heat and its cooling agree to within this share of the cooling.
pub const tolerance = 1e-9

// The share of a plate's demand that rounding may have lost. Each further kind of cable in a bundle
// adds a rounding to both the demand and the uptake.
const rounding = 1e-15

pub type Ending = settled | above_curve(plate: Size) | below_curve(plate: Size) | unsettled

// Only the ending means anything unless the plan settled.
pub data Outcome {
  ending: Ending,
  kelvin: List<F64>,
  // The noise that reaches the device, on each group.
  photons: List<F64>,
  // The largest share that any plate uses of the cooling that it would have at its limit.
  budget: F64,
}

pub fn Outcome.blank(tables: Tables) -> Outcome {
  Outcome {
    ending: :unsettled,
    kelvin: List.filled(tables.stages.size, 0.0),
    photons: List.filled(tables.groups.size, 0.0),
    budget: 0.0,
  }
}

// A sum that keeps what its rounding lost. Two like groups can then swap their attenuators without
// changing a plate's signal heat, so that those plans tie.
pub data Sum { total: F64 = 0.0, lost: F64 = 0.0 }

pub inline fn Sum.plus(self, watts: F64) -> Sum {
  total = @total + watts
  added = total - @total
  Sum { total, lost: @lost + ((@total - (total - added)) + (watts - added)) }
}

pub inline fn Sum.value(self) -> F64 { @total + @lost }

expect Sum {}.plus(0.1).plus(0.2).plus(0.3).value() == Sum {}.plus(0.3).plus(0.2).plus(0.1).value()

pub inline fn demand(load: F64, copies: F64, signal_heat: F64, above: F64, below: F64) -> F64 {
  load + copies * (signal_heat + above + below)
}

// Given the cooling and the two cables' H, this is the uptake. Given their slopes, it's its slope.
pub inline fn uptake(cooling: F64, copies: F64, above: F64, below: F64) -> F64 {
  cooling + copies * (above + below)
}

// Returns the rise at which `linear * rise + square * rise^2` makes up the shortfall, or 0 if there
// isn't one. This form of the root doesn't cancel when `square` is small.
//
// Where the uptake is nearly flat, rounding can put the root far past the cell's `width`, or make
// it NaN. The shortfall is then made up at the cell's end, to within that rounding.
pub inline fn rise(shortfall: F64, linear: F64, square: F64, width: F64) -> F64 {
  claim if width >= 0.0 { result <= width }

  wanted = if shortfall < 0.0 { 0.0 } else { shortfall }
  root = 2.0 * wanted / (linear + (linear * linear + 4.0 * square * wanted).sqrt())
  if root < width { root } else { width }
}

pub inline fn heat_at(piece: Piece, rise: F64) -> F64 {
  piece.base + rise * (piece.linear + rise * piece.square)
}

// A sweep balances a plate and then moves the one below it. `moved` is what that did to H_below,
// which is all that can have upset the balance. This is false for NaN.
pub inline fn holds(moved: F64, copies: F64, demand: F64, cooling: F64, stage: Stage) -> Bool {
  claim if result and not (demand < 0.0) {
    is_within_a_billionth(copies * moved.abs(), cooling, stage.small_cooling)
  }

  scale = if cooling < stage.small_cooling { stage.small_cooling } else { cooling }
  lost = rounding + F64(stage.extra_kinds) * F64.epsilon()
  prove 0.0 < lost < 100.0
  copies * moved.abs() + lost * demand <= tolerance * scale
}

pub spec fn is_within_a_billionth(watts: F64, cooling: F64, small_cooling: F64) -> Bool {
  watts <= 1e-9 * cooling or watts <= 1e-9 * small_cooling
}
