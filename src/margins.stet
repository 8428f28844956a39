// How far the solvers can stray from exact arithmetic, and how many sweeps they can take. Bounds on
// a family's temperatures have to allow for the first, and can't give a verdict without the second.
import ./balance { tolerance }
import ./family { Family }
import ./fridge { Lines }
import ./plans { Plans }
import ./tables { Piece, Stage, Tables }

// Balancing a plate loses less than this share of its demand. It's some ninety roundings' worth,
// and another twenty for adding each further group.
fn rounding(tables: Tables) -> F64 { 1e-14 + F64(tables.groups.size - 1) * 10.0 * F64.epsilon() }

// Where cables outweigh a plate's cooling by more than this, `balance.rise` may cancel badly.
const max_coupling = 1e4

pub type Margin {
  // A balanced plate's cooling is within `watts` of its net heat.
  pub readonly watts: F64,
  // Its temperature is within `kelvin` of where its curve has that cooling.
  pub readonly kelvin: F64,
  // The heat that rounding can bring in by the cables, in every sweep.
  jitter: F64,
  small_cooling: F64,
  plate: PlateLimits,
}

data PlateLimits { most_demand: F64, kelvin_error: F64, up: Couplings, down: Couplings }

// How the cables on one side of a plate tie it to its neighbor. `ratios` has, for each group and
// each of its cables, the most that those lines conduct over the slope of the plate's cooling. The
// cables' *share* is the most of any change in the plate's demand that they pass on. `most_heat` is
// the largest H for all the lines.
data Couplings { ratios: List<List<F64>>, largest_share: F64, most_heat: F64 }

fn share_for(ratio: F64) -> F64 { ratio / (1.0 + ratio) }

fn Couplings.share(self, plans: Plans, family: Family, span: Size) -> F64 {
  var total = 0.0
  for group, ratios in @ratios {
    var largest = 0.0
    family.sets[group].each_cable(plans.groups[group], span, index => {
      largest = max(largest, ratios[index])
    })

    total += largest
  }

  share_for(total)
}

// Returns a margin for each plate, or none if the fridge is too extreme to bound.
pub fn find(tables: Tables, lines: [Lines]) -> List<Margin>? {
  var plates = List<PlateLimits>()
  for at in 0..tables.stages.size { plates.push(try plate_limits(tables, at, lines)) }
  List.filled_by(plates.size, at => {
    (plate, stage) = (plates[at], tables.stages[at])
    var conducted = plate.up.most_heat + plate.down.most_heat
    if plates.get(at - 1) is some(above) {
      conducted += above.down.largest_share * above.most_demand
    }

    if plates.get(at + 1) is some(below) { conducted += below.up.largest_share * below.most_demand }
    jitter = rounding(tables) * conducted
    Margin {
      watts: 2.0 * tolerance * stage.warm_end().cooling + 4.0 * jitter,
      kelvin: plate.kelvin_error,
      jitter,
      small_cooling: stage.small_cooling,
      plate,
    }
  })
}

// One group's lines on one side of a plate, with the pieces for each of its choices of cable.
data Side { lines: F64, cables: List<[Piece]> }

fn sides(
  tables: Tables,
  lines: [Lines],
  span: Size,
  pieces: [Piece],
  cell_count: Size,
) -> List<Side> {
  var all = List<Side>()
  if span == tables.stages.size { return all }
  for group, known in tables.groups {
    var cables = List<[Piece]>()
    for kind in known.kinds[span] { cables.push(pieces.chunk(kind, cell_count)) }
    all.push(Side { lines: F64(lines[group]), cables })
  }

  all
}

fn plate_limits(tables: Tables, at: Size, lines: [Lines]) -> PlateLimits? {
  stage = tables.stages[at]
  above = sides(tables, lines, at, stage.above, stage.cells.size)
  below = sides(tables, lines, at + 1, stage.below, stage.cells.size)
  most_demand = stage.warm_end().cooling + most_heat(above) + most_heat(below)
  var least_slope = F64.infinity()
  for cell in stage.cells { least_slope = min(least_slope, cell.slope) }
  kelvin_error = rounding(tables) * (most_demand / least_slope + stage.warm_end().kelvin)
  PlateLimits {
    most_demand,
    kelvin_error,
    up: try couplings(stage, above, kelvin_error),
    down: try couplings(stage, below, kelvin_error),
  }
}

fn most_heat(groups: [Side]) -> F64 {
  groups.sum(side => {
    var most = 0.0
    for pieces in side.cables {
      for piece in pieces { most = max(most, piece.base) }
    }

    side.lines * most
  })
}

fn couplings(stage: Stage, groups: [Side], kelvin_error: F64) -> Couplings? {
  var all = List<List<F64>>(), total = 0.0
  for side in groups {
    var ratios = List<F64>(), largest = 0.0
    for pieces in side.cables {
      var ratio = 0.0
      for at in 0..stage.cells.size - 1 {
        (cell, piece) = (stage.cells[at], pieces[at])
        bend = 2.0 * side.lines * piece.square.abs()

        // The groups' conductance has to be all but constant within the rounding of a temperature.
        if not (F64(groups.size) * bend * kelvin_error * max_coupling <= cell.slope) { return none }
        ratio = max(ratio, (side.lines * piece.linear + bend * cell.width) / cell.slope)
      }

      if not (total + ratio <= max_coupling) { return none }
      largest = max(largest, ratio)
      ratios.push(ratio)
    }

    total += largest
    all.push(ratios)
  }

  Couplings { ratios: all, largest_share: share_for(total), most_heat: most_heat(groups) }
}

// The most that a sweep changes a plate's demand, and the shares of it that its cables pass on.
data Change { watts: F64, share_up: F64, share_down: F64 }

// Following more sweeps than this would take longer than solving the plans.
const max_followed = 200

// Returns true only if every plan in the family balances or leaves a curve within `max_sweeps`.
// `least_cooling` is what a plate is known to
// have once no plate's imbalance is more than the tolerance of its whole curve.
//
// The first sweep changes a plate's demand by no more than its whole range. After that, it changes
// only by what its neighbors pass on, and the part that comes from below is its imbalance.
pub fn is_sure_to_end(
  margins: [Margin],
  plans: Plans,
  family: Family,
  max_sweeps: Size,
  least_cooling: fn(Size) -> F64,
) -> Bool {
  var plates = List.filled_by(margins.size, at => Change {
    watts: margins[at].plate.most_demand,
    share_up: margins[at].plate.up.share(plans, family, at),
    share_down: margins[at].plate.down.share(plans, family, at + 1),
  })

  for _ in 0..min(max_sweeps, max_followed) {
    var is_balanced = true
    for at, margin in margins {
      from_above = if plates.get(at - 1) is some(above) {
        above.share_down * above.watts
      } else {
        0.0
      }

      from_below = if plates.get(at + 1) is some(below) {
        below.share_up * below.watts
      } else {
        0.0
      }

      plates[at].watts = from_above + from_below + margin.jitter

      // The other half of the tolerance covers the rounding of the plate's own cooling.
      allowed = tolerance / 2.0 * max(margin.small_cooling, least_cooling(at))
      is_balanced = is_balanced and from_below + 3.0 * margin.jitter <= allowed
    }

    if is_balanced { return true }
  }

  false
}
