// How far the solvers can stray from exact arithmetic, and how many sweeps they can take. Bounds on
// a family's temperatures have to allow for the first, and can't give a verdict without the second.
import ./balance { tolerance }
import ./layout_set { LayoutSet }
import ./layouts { Layouts }
import ./tables { Piece, Stage, Tables }

// Balancing a plate loses less than this share of its demand. It's some ninety roundings' worth.
const rounding = 1e-14

// Where cables outweigh a plate's cooling by more than this, `balance.rise` may cancel badly.
const max_coupling = 1e4

pub type Margin {
  // A balanced plate's cooling is within `watts` of its net heat.
  pub readonly watts: F64,
  // Its temperature is within `kelvin` of where its curve has that cooling.
  pub readonly kelvin: F64,
  // The heat that rounding can bring in by the cables, in every sweep.
  jitter: F64,
  small_cooling: F64,
  plate: PlateLimits,
}

data PlateLimits { most_demand: F64, kelvin_error: F64, up: Couplings, down: Couplings }

// How the cables on one side of a plate tie it to its neighbor. A cable's share is the most of any
// change in the plate's demand that it passes on. `most_heat` is the largest H for all the lines.
data Couplings { shares: List<F64>, largest_share: F64, most_heat: F64 }

fn Couplings.share(self, plans: Layouts, family: LayoutSet, span: Size) -> F64 {
  var largest = 0.0
  family.each_cable(plans, span, index => { largest = max(largest, @shares[index]) })
  largest
}

// Returns a margin for each plate, or none if the fridge is too extreme to bound.
pub fn find(tables: Tables, lines: F64) -> List<Margin>? {
  var plates = List<PlateLimits>()
  for at, stage in tables.stages {
    plates.push(try plate_limits(stage, tables.groups[0].kinds[at..], lines))
  }

  List.filled_by(plates.size, at => {
    (plate, stage) = (plates[at], tables.stages[at])
    var conducted = plate.up.most_heat + plate.down.most_heat
    if plates.get(at - 1) is some(above) {
      conducted += above.down.largest_share * above.most_demand
    }

    if plates.get(at + 1) is some(below) { conducted += below.up.largest_share * below.most_demand }
    jitter = rounding * conducted
    Margin {
      watts: 2.0 * tolerance * stage.warm_end().cooling + 4.0 * jitter,
      kelvin: plate.kelvin_error,
      jitter,
      small_cooling: stage.small_cooling,
      plate,
    }
  })
}

fn plate_limits(stage: Stage, kinds: [List<Size>], lines: F64) -> PlateLimits? {
  most_demand = stage.warm_end().cooling + lines * (most_heat(stage.above) + most_heat(stage.below))
  var least_slope = F64.infinity()
  for cell in stage.cells { least_slope = min(least_slope, cell.slope) }
  kelvin_error = rounding * (most_demand / least_slope + stage.warm_end().kelvin)
  PlateLimits {
    most_demand,
    kelvin_error,
    up: try couplings(stage, stage.above, kinds[0], lines, kelvin_error),
    down: try couplings(stage, stage.below, kinds.get(1) else [], lines, kelvin_error),
  }
}

fn most_heat(pieces: [Piece]) -> F64 {
  var most = 0.0
  for piece in pieces { most = max(most, piece.base) }
  most
}

fn couplings(
  stage: Stage,
  all_pieces: [Piece],
  kinds: [Size],
  lines: F64,
  kelvin_error: F64,
) -> Couplings? {
  var shares = List<F64>(), largest_share = 0.0
  for kind in kinds {
    pieces = all_pieces.chunk(kind, stage.cells.size)
    var ratio = 0.0
    for at in 0..stage.cells.size - 1 {
      (cell, piece) = (stage.cells[at], pieces[at])
      bend = 2.0 * lines * piece.square.abs()

      // A conductance has to be all but constant within the rounding of a temperature.
      if not (bend * kelvin_error * max_coupling <= cell.slope) { return none }
      ratio = max(ratio, (lines * piece.linear + bend * cell.width) / cell.slope)
    }

    if not (ratio <= max_coupling) { return none }
    share = ratio / (1.0 + ratio)
    largest_share = max(largest_share, share)
    shares.push(share)
  }

  Couplings { shares, largest_share, most_heat: lines * most_heat(all_pieces) }
}

// Following more sweeps than this would take longer than solving the plans.
const max_followed = 200

// Returns true only if every plan in the family balances or leaves a curve within `max_sweeps`.
// `least_cooling` is what a plate is known to
// have once no plate's imbalance is more than the tolerance of its whole curve.
//
// The first sweep changes a plate's demand by no more than its whole range. After that, it changes
// only by what its neighbors pass on, and the part that comes from below is its imbalance.
pub fn is_sure_to_end(
  margins: [Margin],
  plans: Layouts,
  family: LayoutSet,
  max_sweeps: Size,
  least_cooling: fn(Size) -> F64,
) -> Bool {
  var changes = margins.map(margin => margin.plate.most_demand)
  for _ in 0..min(max_sweeps, max_followed) {
    var is_balanced = true
    for at, margin in margins {
      var from_above = 0.0, from_below = 0.0
      if at > 0 {
        from_above = margins[at - 1].plate.down.share(plans, family, at) * changes[at - 1]
      }

      if at + 1 < margins.size {
        from_below = margins[at + 1].plate.up.share(plans, family, at + 1) * changes[at + 1]
      }

      changes[at] = from_above + from_below + margin.jitter

      // The other half of the tolerance covers the rounding of the plate's own cooling.
      allowed = tolerance / 2.0 * max(margin.small_cooling, least_cooling(at))
      is_balanced = is_balanced and from_below + 3.0 * margin.jitter <= allowed
    }

    if is_balanced { return true }
  }

  false
}
