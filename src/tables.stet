// The fridge as both solvers read it.
//
// A cable carries `H(top) - H(bottom)` down its span, where H is the integral of its conductance.
// So with its neighbors' temperatures held still, a plate balances where
//
//     cooling(T) + copies * (H_above(T) + H_below(T))
//       == load + copies * (signal heat + H_above(T_above) + H_below(T_below))
//
// Here H and the signal heat are for one copy of a bundle, which has all the groups (bundle.stet).
// The left side is the plate's *uptake*, which rises with T, and the right side is its *demand*.
// Each cooling curve is cut into *cells* wherever it or a conductivity bends. Within a cell the
// uptake is a quadratic, so the balance has a closed form.
import math
import ./attenuator
import ./curve { Curve }
import ./fridge { Cable, Fridge, Group }

// A cell begins at `kelvin`, where the plate has `cooling` watts and gains `slope` for each kelvin.
pub data Cell { kelvin: F64, width: F64, cooling: F64, slope: F64 }

// One cable's H within a cell, as a quadratic in the rise above the cell's beginning.
pub data Piece { base: F64, linear: F64, square: F64 }

pub data Stage {
  // The last cell has no width, and marks the end of the curve.
  cells: List<Cell>,
  // These have a piece for each cell, for one kind of cable after another.
  above: List<Piece>,
  below: List<Piece>,
  load: F64,
  // The least cooling above zero that the curve has a point for.
  small_cooling: F64,
  cooling_at_limit: F64,
  // The most kinds of cable, beyond one, that a plan can have in the span above or below.
  extra_kinds: Size,
  index: CellIndex,
}
  where cells.size >= 2
    and index.cells.all(cell => cell + 1 < cells.size)
    and cooling_never_falls(cells)
    and heat_never_falls(above, cells.size)
    and heat_never_falls(below, cells.size)

// The solvers search the cells in different orders. They find the same one because the uptake never
// falls from a cell to the next.
pub fn cooling_never_falls(cells: [Cell]) -> Bool {
  every at in 1..cells.size { 0.0 <= cells[at - 1].cooling <= cells[at].cooling }
}

pub fn heat_never_falls(pieces: [Piece], cell_count: Size) -> Bool {
  cell_count > 0 and pieces.size % cell_count == 0 and every at in 1..pieces.size {
    at % cell_count == 0 or 0.0 <= pieces[at - 1].base <= pieces[at].base
  }
}

pub inline fn Stage.warm_end(self) -> Cell { @cells[@cells.size - 1] }

// Cuts the range of cooling into equal steps, and has the cell in the middle of each.
pub type CellIndex { steps_per_watt: F64, cells: List<u32> } where cells.size > 0

const index_steps = 1024

fn CellIndex.new(all: [Cell]) -> CellIndex {
  steps_per_watt = F64(index_steps) / all[all.size - 1].cooling
  var at = 0
  found = List.filled_by(index_steps, step => {
    while at + 2 < all.size and all[at + 1].cooling * steps_per_watt <= F64(step) + 0.5 { at += 1 }
    u32(at)
  })

  CellIndex { steps_per_watt, cells: found }
}

// Returns the last cell with a width for which `is_reached` is true, or else the first cell. That
// has to be true up to some cell, and false from there on. The search begins where the plate has
// `cooling` watts, which only has to be a guess.
pub inline fn Stage.find_cell(self, cooling: F64, is_reached: fn(Size) -> Bool) -> Size {
  claim result + 1 < @cells.size
  claim result == 0 or is_reached(result)
  claim result + 2 == @cells.size or not is_reached(result + 1)

  step = (cooling * @index.steps_per_watt).to_int_clamped(0, @index.cells.size - 1)
  end = @cells.size - 1
  var low: Size = @index.cells[step], high = low + 1, reach = 1
  while low > 0 and not is_reached(low) {
    invariant low < high <= end

    (low, high, reach) = (max(low - reach, 0), low, 2 * reach)
  }

  while high < end and is_reached(high) {
    invariant low < high <= end and (low == 0 or is_reached(low))

    (low, high, reach) = (high, min(high + reach, end), 2 * reach)
  }

  while high - low > 1 {
    invariant low < high <= end and (low == 0 or is_reached(low))
    invariant high == end or not is_reached(high)

    middle = (low + high) / 2
    if is_reached(middle) { low = middle } else { high = middle }
  }

  low
}

pub data GroupTable {
  // For each span, the kind of each of the group's choices of cable.
  kinds: List<List<Size>>,
  room_photons: F64,
  photon_kelvin: F64,
  signal: F64,
}

pub data Tables {
  stages: List<Stage>,
  // A piece that begins at room temperature, for each kind of top cable.
  room: List<Piece>,
  groups: List<GroupTable>,
}

pub fn Tables.new(fridge: Fridge) -> Tables {
  spans = List.filled_by(fridge.plates.size, at => Span(fridge.groups, at))
  Tables {
    stages: List.filled_by(fridge.plates.size, at => stage(fridge, spans, at)),
    room: spans[0].cables.flat_map(cable => pieces(cable, fridge.plates[0].length, [fridge.room])),
    groups: List.filled_by(fridge.groups.size, group => {
      photon_kelvin = attenuator.photon_kelvin(fridge.groups[group].frequency)
      GroupTable {
        kinds: spans.map(span => copy span.kinds[group]),
        room_photons: attenuator.thermal_photons(photon_kelvin, fridge.room),
        photon_kelvin,
        signal: fridge.groups[group].signal,
      }
    }),
  }
}

// Cables that conduct alike are of one *kind*, whatever their names and whichever groups list them.
// This has a cable of each kind in a span, and for each group, the kind of each of its choices.
data Span { cables: List<read Cable>, kinds: List<List<Size>> }

fn Span.new(groups: [Group], at: Size) -> Span {
  var span = Span { cables: [], kinds: [] }, known = Map<List<u64>, Size>()
  for group in groups {
    var kinds = List<Size>()
    for cable in group.choices[at].cables {
      kind = known.get_or_insert(measurements(cable), span.cables.size)
      if kind == span.cables.size { span.cables.push(cable) }
      kinds.push(kind)
    }

    span.kinds.push(kinds)
  }

  span
}

fn measurements(cable: Cable) -> List<u64> {
  var all: List<u64> = [cable.area.bits()]
  for point in cable.conductivity.points { all.extend([point.kelvin.bits(), point.value.bits()]) }
  all
}

fn stage(fridge: Fridge, spans: [Span], at: Size) -> Stage {
  plate = fridge.plates[at]
  cooling = plate.cooling
  grid = bends(cooling, spans[at..].first_items(2))
  above = spans[at].cables.flat_map(cable => pieces(cable, plate.length, grid))
  below = if fridge.plates.get(at + 1) is some(next) {
    spans[at + 1].cables.flat_map(cable => pieces(cable, next.length, grid))
  } else {
    // The last plate has one kind of cable below it, which carries nothing.
    List.filled(grid.size, Piece { base: 0.0, linear: 0.0, square: 0.0 })
  }

  all = cells(cooling, grid)
  kind_count = max(above.size, below.size) / grid.size
  Stage {
    index: CellIndex(all),
    cells: all,
    above,
    below,
    load: plate.load,
    small_cooling: plate.small_cooling(),
    cooling_at_limit: cooling.value_at(plate.limit),
    extra_kinds: min(fridge.groups.size, kind_count) - 1,
  }
}

// Returns the temperatures on `cooling` where it, or a cable in one of `spans`, has a point.
fn bends(cooling: Curve, spans: [Span]) -> List<F64> {
  var grid = cooling.points.map(point => point.kelvin)
  for span in spans {
    for cable in span.cables {
      grid.append(cable.conductivity.points.map(point => point.kelvin))
    }
  }

  grid.retain(kelvin => cooling.covers(kelvin))
  grid.sort_by(kelvin => kelvin)
  grid.dedup()
  grid
}

// Rounding mustn't make the cooling dip.
fn cells(cooling: Curve, grid: [F64]) -> List<Cell> {
  var all = List<Cell>(), watts = 0.0
  for at, kelvin in grid {
    watts = max(watts, cooling.value_at(kelvin))
    width = width_between(kelvin, grid.get(at + 1) else kelvin)
    all.push(Cell { kelvin, width, cooling: watts, slope: cooling.slope_at(kelvin) })
  }

  all
}

// Adding this to `from` never gives more than `to`.
fn width_between(from: F64, to: F64) -> F64 {
  width = to - from
  if from + width > to { width.nextafter(0.0) } else { width }
}

// A cable's heat is a difference of two H's, so their rounding mustn't grow with the number of
// cells.
fn pieces(cable: Cable, length: F64, grid: [F64]) -> List<Piece> {
  conductivity = cable.conductivity
  shape = cable.area / length
  var all = List<Piece>(), integral = math.ExactSum.new(), from = conductivity.coldest()
  for kelvin in grid {
    integral.add(conductivity.integral(from, kelvin))
    from = kelvin
    all.push(Piece {
      base: shape * integral.value(),
      linear: shape * conductivity.value_at(kelvin),
      square: shape * conductivity.slope_at(kelvin) / 2.0,
    })
  }

  all
}
