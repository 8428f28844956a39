// Bounds on where each plate settles, for all the plans of a family at once.
//
// They begin as the whole cooling curves. Given the bounds on a plate and its neighbors, interval
// arithmetic bounds its net heat, and its curve turns that into closer bounds on its temperature.
// An upper bound holds after every sweep, and a lower one once the plan has balanced.
import ./attenuator
import ./balance
import ./layout_set { Cables, LayoutSet }
import ./fridge { Decibels, Fridge }
import ./margins { Margin }
import ./layouts { Layouts }
import ./tables { Piece, Stage, Tables }

pub data Range { low: F64, high: F64 }

pub inline fn Range.width(self) -> F64 { @high - @low }

const nothing = Range { low: 0.0, high: 0.0 }
const anything = Range { low: -F64.infinity(), high: F64.infinity() }

pub data PlateBounds {
  // The net heat, which may be more or less than the curve has cooling for.
  heat: Range = anything,
  kelvin: Range = anything,
  // These are for one line, and mean what they do in the plain solver's PlateState.
  signal_heat: Range = anything,
  heat_above: Range = anything,
  heat_below: Range = anything,
}

// One group's choices for a span. `least` has a quadratic for each cell that's below every cable's.
// `most` has one that's above the two lightest cables' for each cell, then one for the three
// lightest, and so on.
data Envelope { kinds: List<Size> = [], least: List<Piece> = [], most: List<Piece> = [] }

fn Envelope.new(
  pieces: [Piece],
  cell_count: Size,
  kinds: [Size],
  lightest_first: [Size],
) -> Envelope {
  if lightest_first.size < 2 { return Envelope { kinds } }
  lightest = pieces.chunk(kinds[lightest_first[0]], cell_count)
  var least = copy lightest, most = List<Piece>()
  most.reserve_exact(pieces.size - cell_count)
  for cable in lightest_first[1..] {
    for at, piece in pieces.chunk(kinds[cable], cell_count) {
      least[at] = combined(least[at], piece, (a, b) => min(a, b))
      most.push(
        combined(most.get(most.size - cell_count) else lightest[at], piece, (a, b) => max(a, b))
      )
    }
  }

  Envelope { kinds, least, most }
}

fn combined(a: Piece, b: Piece, pick: fn(F64, F64) -> F64) -> Piece {
  Piece {
    base: pick(a.base, b.base),
    linear: pick(a.linear, b.linear),
    square: pick(a.square, b.square),
  }
}

data StageExtremes {
  above: Envelope,
  below: Envelope,
  // The plate's largest attenuator, and the most that those below it can add up to.
  most_here: Decibels,
  most_below: Int,
}

// What bounds need to know of a fridge, beside the solvers' tables.
pub type Extremes {
  pub readonly margins: List<Margin>,
  room: Envelope,
  lines: F64,
  stages: List<StageExtremes>,
}

// Returns none if the fridge has no margins.
pub fn Extremes.of(fridge: Fridge, tables: Tables, plans: Layouts) -> Extremes? {
  kinds = tables.groups[0].kinds
  Extremes {
    margins: try margins.find(tables, F64(fridge.groups[0].lines)),
    room: Envelope(tables.room, 1, kinds[0], plans.levels[0].cables),
    lines: F64(fridge.groups[0].lines),
    stages: List.filled_by(tables.stages.size, at => {
      stage = tables.stages[at]
      StageExtremes {
        above: Envelope(stage.above, stage.cells.size, kinds[at], plans.levels[at].cables),
        below: if plans.levels.get(at + 1) is some(next) {
          Envelope(stage.below, stage.cells.size, kinds[at + 1], next.cables)
        } else {
          Envelope {}
        },
        most_here: fridge.groups[0].choices[at].attenuators.max() else 0,
        most_below: fridge.groups[0].choices[at + 1..].sum(
          plate => Int(plate.attenuators.max() else 0)
        ),
      }
    }),
  }
}

// Of `left` decibels, these return the most that can go at plate `at`, and below it.
pub inline fn Extremes.most_here(self, at: Size, left: Decibels) -> Decibels {
  min(left, @stages[at].most_here)
}

pub inline fn Extremes.most_below(self, at: Size, left: Decibels) -> Decibels {
  min(left, @stages[at].most_below)
}

// Returns H at the warm end of the cable that comes down to plate `at`.
pub inline fn Extremes.from_above(
  self,
  tables: Tables,
  family: LayoutSet,
  plates: [PlateBounds],
  at: Size,
) -> Range {
  if at > 0 { return plates[at - 1].heat_below }
  room = Place { cell: 0, rise: 0.0 }
  cable_heat(tables.room, @room, family.cables[0], 1, room, room)
}

// Returns the bounds that say only that each plate is somewhere on its curve.
pub fn Extremes.whole_curves(self, tables: Tables, family: LayoutSet) -> List<PlateBounds> {
  var plates = List.filled(tables.stages.size, PlateBounds {})
  for at, edit plate in plates { @place(tables.stages[at], family, at, edit plate) }
  plates
}

// Goes down the stack once from plate `first`, and narrows bounds that hold for `family` or a
// family that includes it.
pub fn Extremes.narrow(
  self,
  tables: Tables,
  family: LayoutSet,
  first: Size,
  edit plates: [PlateBounds],
) {
  require plates.size == tables.stages.size, first <= family.attenuators.size

  // The signal that passes the chosen attenuators, and the most that enters the next plate.
  var signal = tables.groups[0].signal
  for decibels in family.attenuators[..first] { signal *= attenuator.share_passed(decibels) }
  var entering = signal
  for at in first..plates.size {
    stage = tables.stages[at]
    from_above = @from_above(tables, family, plates, at)
    from_below = plates.get(at + 1)?.heat_above else nothing
    edit plate = plates[at]
    if family.attenuators.get(at) is some(decibels) {
      passed = if at + 1 == tables.stages.size { 0.0 } else { attenuator.share_passed(decibels) }
      plate.signal_heat = Range { low: signal * (1.0 - passed), high: signal * (1.0 - passed) }
      signal *= passed
      entering = signal
    } else {
      plate.signal_heat = Range { low: 0.0, high: entering }
      entering = signal * attenuator.share_passed(family.left - @most_below(at, family.left))
    }

    least = plate.signal_heat.low
      + from_above.low
      + from_below.low
      - (plate.heat_above.high + plate.heat_below.high)
    most = plate.signal_heat.high
      + from_above.high
      + from_below.high
      - (plate.heat_above.low + plate.heat_below.low)
    margin = @margins[at].watts

    // `most` counts on the plate being no colder than its lower bound. In an early sweep it may be,
    // so the new upper bound can't go below that.
    plate.heat = Range {
      low: max(plate.heat.low, stage.load + @lines * least - margin),
      high: min(plate.heat.high, max(plate.heat.low, stage.load + @lines * most + margin)),
    }

    @place(stage, family, at, edit plate)
  }
}

// Returns the least net heat that the first sweep can bring to plate `last`. It leaves out the heat
// from below, since those plates are still at their coldest.
pub fn Extremes.least_first_heat(
  self,
  tables: Tables,
  family: LayoutSet,
  plates: [PlateBounds],
  last: Size,
) -> F64 {
  var from_above = @from_above(tables, family, plates, 0).low, plate = plates[0]
  for at, stage in tables.stages[..last + 1] {
    plate = plates[at]
    least = plate.signal_heat.low + from_above - (plate.heat_above.high + plate.heat_below.high)
    plate.heat.low = stage.load + @lines * least - @margins[at].watts
    @place(stage, family, at, edit plate)
    from_above = plate.heat_below.low
  }

  plate.heat.low
}

// A point on a cooling curve, as a rise above the beginning of a cell.
data Place { cell: Size, rise: F64 }

// Returns where the plate has `watts` of cooling, or else the nearer end of its curve.
inline fn locate(stage: Stage, watts: F64) -> Place {
  if watts >= stage.warm_end().cooling { return Place { cell: stage.cells.size - 1, rise: 0.0 } }
  if watts <= stage.cells[0].cooling { return Place { cell: 0, rise: 0.0 } }
  at = stage.find_cell(watts, cell => stage.cells[cell].cooling <= watts)
  cell = stage.cells[at]
  Place { cell: at, rise: min((watts - cell.cooling) / cell.slope, cell.width) }
}

// Works out the bounds on a plate's temperature and its cables' H, from those on its heat.
inline fn Extremes.place(self, stage: Stage, family: LayoutSet, at: Size, edit plate: PlateBounds) {
  (low, high) = (locate(stage, plate.heat.low), locate(stage, plate.heat.high))
  margin = @margins[at].kelvin
  plate.kelvin = Range {
    low: stage.cells[low.cell].kelvin + max(low.rise - margin, 0.0),
    high: stage.cells[high.cell].kelvin + high.rise + margin,
  }

  count = stage.cells.size
  plate.heat_above = cable_heat(stage.above, @stages[at].above, family.cables[at], count, low, high)
  plate.heat_below = if at + 1 == family.cables.size {
    nothing
  } else {
    cable_heat(stage.below, @stages[at].below, family.cables[at + 1], count, low, high)
  }
}

inline fn cable_heat(
  pieces: [Piece],
  envelope: Envelope,
  cables: Cables,
  cell_count: Size,
  low: Place,
  high: Place,
) -> Range {
  (least, most) = match cables {
    :only(index) => {
      first = envelope.kinds[index] * cell_count
      (pieces[first + low.cell], pieces[first + high.cell])
    }
    :lightest(count) =>
      (envelope.least[low.cell], envelope.most[(count - 2) * cell_count + high.cell])
  }

  Range { low: balance.heat_at(least, low.rise), high: balance.heat_at(most, high.rise) }
}
