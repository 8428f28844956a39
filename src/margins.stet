// How far the solvers can stray from exact arithmetic, and how many sweeps they can take. Bounds on
// a family's temperatures have to allow for the first, and can't give a verdict without the second.
import ./balance { tolerance }
import ./fridge { Lines }
import ./tables { Piece, Tables }

// Balancing a plate loses less than this share of its demand. It's some ninety roundings' worth,
// and another twenty for adding each further group.
fn rounding(tables: Tables) -> F64 { 1e-14 + F64(tables.groups.size - 1) * 10.0 * F64.epsilon() }

// Both are in watts. Rounding can move a plate far along a flat stretch of its curve, but even
// there it barely changes the uptake.
pub type Margin {
  // A balanced plate's cooling is within this of its net heat.
  pub readonly heat: F64,
  // Its curve, at its temperature, is within this of its cooling.
  pub readonly cooling: F64,
}

// Returns a margin for each plate.
pub fn find(tables: Tables, lines: [Lines]) -> List<Margin> {
  List.filled_by(tables.stages.size, at => {
    stage = tables.stages[at]
    most_cooling = stage.warm_end().cooling
    conducted = most_heat(tables, lines, at, stage.above, stage.cells.size)
      + most_heat(tables, lines, at + 1, stage.below, stage.cells.size)
    lost = rounding(tables) * (most_cooling + conducted)
    Margin { heat: 2.0 * tolerance * most_cooling + 4.0 * lost, cooling: lost }
  })
}

// Returns the largest H that all the lines in a span can have, from the pieces for one of its ends.
fn most_heat(tables: Tables, lines: [Lines], span: Size, pieces: [Piece], cell_count: Size) -> F64 {
  if span == tables.stages.size { return 0.0 }
  var total = 0.0
  for group, table in tables.groups {
    var most = 0.0
    for kind in table.kinds[span] { most = max(most, pieces[(kind + 1) * cell_count - 1].base) }
    total += F64(lines[group]) * most
  }

  total
}

// The cables on one side of a plate. `heat` is their largest H, and `ratio` the most that they
// conduct over the slope of the plate's cooling.
pub data Side { heat: F64, ratio: F64 }

// Returns the most of any change in the plate's demand that the cables pass on.
fn Side.share(self) -> F64 { @ratio / (1.0 + @ratio) }

// What's known of a plate after any sweep. But `least_cooling` only has to hold once no plate's
// imbalance is more than the tolerance of its whole curve.
pub data Coupling { up: Side, down: Side, least_cooling: F64, most_cooling: F64 }

fn Coupling.most_demand(self) -> F64 { @most_cooling + @up.heat + @down.heat }

data Change {
  // The most that the last sweep changed the H of the cables above the plate.
  up: F64,
  share_up: F64,
  share_down: F64,
  // The heat that rounding can bring in by the cables, in every sweep.
  jitter: F64,
  allowed: F64,
}

fn first_change(tables: Tables, plates: [Coupling], at: Size) -> Change {
  plate = plates[at]
  var conducted = plate.up.heat + plate.down.heat
  if plates.get(at - 1) is some(above) { conducted += above.down.share() * above.most_demand() }
  if plates.get(at + 1) is some(below) { conducted += below.up.share() * below.most_demand() }
  Change {
    up: plate.up.heat,
    share_up: plate.up.share(),
    share_down: plate.down.share(),
    jitter: rounding(tables) * conducted,
    // The other half of the tolerance covers the rounding of the plate's own cooling.
    allowed: tolerance / 2.0 * max(tables.stages[at].small_cooling, plate.least_cooling),
  }
}

// Following more sweeps than this would take longer than solving the plans.
const max_followed = 200

// Returns none only if every plan with these couplings balances or leaves a curve within
// `max_sweeps`. Otherwise it returns the plate that may be furthest from its balance.
//
// The first sweep changes a plate's H by no more than all of it. After that, its demand changes
// only by what its neighbors pass on, and the part that comes from below is its imbalance.
pub fn slowest_plate(tables: Tables, plates: [Coupling], max_sweeps: Size) -> Size? {
  var changes = List.filled_by(plates.size, at => first_change(tables, plates, at))
  var slowest: Size? = 0
  for _ in 0..min(max_sweeps, max_followed) {
    var from_above = 0.0, worst = 1.0
    slowest = none
    for at in 0..changes.size {
      from_below = changes.get(at + 1)?.up else 0.0
      edit change = changes[at]
      watts = from_above + from_below + change.jitter
      (change.up, from_above) = (change.share_up * watts, change.share_down * watts)
      excess = (from_below + 3.0 * change.jitter) / change.allowed
      if not (excess <= worst) { (slowest, worst) = (at, excess) }
    }

    if slowest is none { break }
  }

  slowest
}
