// Works out the bounds on where each plate settles, for all the plans of a family at once.
//
// They begin as the whole cooling curves. Given the bounds on a plate and its neighbors, interval
// arithmetic bounds its net heat, and its curve turns that into closer bounds on its temperature.
// An upper bound holds after every sweep, and a lower one once the plan has balanced.
//
// A plate is *strongly coupled* if its cables' H changes about as much as its cooling does. Bounds
// on its net heat then don't close in by themselves, so they go by where it balances, as the
// solvers do.
import ./attenuator
import ./balance
import ./bounds { Extreme, PlateBounds, Range }
import ./bundle
import ./family { Family }
import ./fridge { Decibels, Fridge, Lines }
import ./margins { Coupling, Margin, Side }
import ./plans { Plans }
import ./tables { Piece, Stage, Tables }
import ./wiring_set { Cables, WiringSet }
import ./wirings { Level }

const nothing = Range { low: 0.0, high: 0.0 }

// One group's choices for a span. `least` has a quadratic for each cell that's below every cable's.
// `most` has one that's above the two lightest cables' for each cell, then one for the three
// lightest, and so on.
data Envelope { kinds: List<Size> = [], least: List<Piece> = [], most: List<Piece> = [] }

fn Envelope.new(
  pieces: [Piece],
  cell_count: Size,
  kinds: [Size],
  lightest_first: [Size],
) -> Envelope {
  if lightest_first.size < 2 { return Envelope { kinds } }
  lightest = pieces.chunk(kinds[lightest_first[0]], cell_count)
  var least = copy lightest, most = List<Piece>()
  most.reserve_exact((kinds.size - 1) * cell_count)
  for cable in lightest_first[1..] {
    for at, piece in pieces.chunk(kinds[cable], cell_count) {
      least[at] = combined(least[at], piece, (a, b) => min(a, b))
      most.push(
        combined(most.get(most.size - cell_count) else lightest[at], piece, (a, b) => max(a, b))
      )
    }
  }

  Envelope { kinds, least, most }
}

// Returns a quadratic that's below or above the H of each of `cables`, within a cell.
inline fn Envelope.piece(
  self,
  pieces: [Piece],
  cables: Cables,
  cell_count: Size,
  cell: Size,
  extreme: Extreme,
) -> Piece {
  match cables {
    :only(index) => pieces[@kinds[index] * cell_count + cell]
    :lightest(_) if extreme is :least => @least[cell]
    :lightest(count) => @most[(count - 2) * cell_count + cell]
  }
}

inline fn combined(a: Piece, b: Piece, pick: fn(F64, F64) -> F64) -> Piece {
  Piece {
    base: pick(a.base, b.base),
    linear: pick(a.linear, b.linear),
    square: pick(a.square, b.square),
  }
}

// One group's choices at a plate, and in the spans on either side of it.
data StageChoices {
  above: Envelope,
  below: Envelope,
  // The plate's largest attenuator, and the most that those below it can add up to.
  most_here: Decibels,
  most_below: Int,
}

// What bounds need to know of one group, which has `lines` lines in each copy of a bundle.
pub type GroupBounder { lines: F64, signal: F64, room: Envelope, stages: List<StageChoices> }

fn GroupBounder.new(tables: Tables, lines: [Lines], group: Size, levels: [Level]) -> GroupBounder {
  kinds = tables.groups[group].kinds
  GroupBounder {
    lines: F64(bundle.per_copy(lines, group)),
    signal: bundle.signal(tables, lines, group),
    room: Envelope(tables.room, 1, kinds[0], levels[0].cables),
    stages: List.filled_by(tables.stages.size, at => {
      stage = tables.stages[at]
      StageChoices {
        above: Envelope(stage.above, stage.cells.size, kinds[at], levels[at].cables),
        below: if levels.get(at + 1) is some(next) {
          Envelope(stage.below, stage.cells.size, kinds[at + 1], next.cables)
        } else {
          Envelope {}
        },
        most_here: levels[at].attenuators.max() else 0,
        most_below: levels[at + 1..].sum(level => Int(level.attenuators.max() else 0)),
      }
    }),
  }
}

// Of `left` decibels, these return the most that can go at plate `at`, and below it.
pub inline fn GroupBounder.most_here(self, at: Size, left: Decibels) -> Decibels {
  min(left, @stages[at].most_here)
}

pub inline fn GroupBounder.most_below(self, at: Size, left: Decibels) -> Decibels {
  min(left, @stages[at].most_below)
}

// Passes on each plate, with the bounds on the signal heat that the group leaves there.
pub inline fn GroupBounder.each_signal_heat(self, set: WiringSet, visit: fn(Size, Range)) {
  var signal = @signal
  for at, decibels in set.attenuators {
    passed = if at + 1 == @stages.size { 0.0 } else { attenuator.share_passed(decibels) }
    visit(at, Range { low: signal * (1.0 - passed), high: signal * (1.0 - passed) })
    signal *= passed
  }

  var most_entering = signal
  for at in set.attenuators.size..@stages.size {
    visit(at, Range { low: 0.0, high: most_entering })
    most_entering = signal * attenuator.share_passed(set.left - @most_below(at, set.left))
  }
}

// Returns roughly how much more H the set's heaviest cables in a span have than its lightest, if
// their upper end is at the beginning of `cell`.
pub inline fn GroupBounder.heaviest_less_lightest(
  self,
  set: WiringSet,
  span: Size,
  cell: Size,
) -> F64 {
  :lightest(count) = set.cables[span] else return 0.0
  Envelope { least, most, .. } = if span == 0 { @room } else { @stages[span - 1].below }
  @lines * (most[(count - 2) * least.size + cell].base - least[cell].base)
}

// What bounds need to know of a fridge, beside the solvers' tables.
pub type Bounder {
  margins: List<Margin>,
  copies: F64,
  pub readonly groups: List<GroupBounder>,
  // For each plate, whether any of its cables can couple it strongly, anywhere on its curve.
  may_couple_strongly: List<Bool> = [],
}

// A coupling is strong if the plate's H changes by more than this share of its cooling. That
// changes how long a search takes, and no answer.
const strong_ratio = 0.25

pub fn Bounder.new(fridge: Fridge, tables: Tables, plans: Plans) -> Bounder {
  lines = fridge.lines()
  var bounder = Bounder {
    margins: margins.find(tables, lines),
    copies: F64(bundle.copies(lines)),
    groups: List.filled_by(
      lines.size,
      at => GroupBounder(tables, lines, at, plans.groups[at].levels),
    ),
  }

  all = Family(plans)
  bounder.may_couple_strongly = List.filled_by(tables.stages.size, at => {
    stage = tables.stages[at]
    (up, down) = bounder.ratios(stage, all, at, 0, stage.cells.size - 1)
    up + down > strong_ratio
  })

  bounder
}

pub inline fn Bounder.is_strongly_coupled(self, plate: PlateBounds, at: Size) -> Bool {
  @may_couple_strongly[at]
    and @copies * plate.own_heat().width() > strong_ratio * plate.heat.width()
}

// Returns H at the warm end of the cables that come down to plate `at`.
inline fn Bounder.from_above(
  self,
  tables: Tables,
  family: Family,
  plates: [PlateBounds],
  at: Size,
) -> Range {
  if at > 0 { return plates[at - 1].heat_below }
  room = Place { cell: 0, rise: 0.0 }
  var heat = nothing
  for index, group in @groups {
    cables = family.sets[index].cables[0]
    heat.add(group.lines, cable_heat(tables.room, group.room, cables, 1, room, room))
  }

  heat
}

// Returns the part of plate `at`'s demand that its lines bring, for one bundle.
pub inline fn Bounder.entering(
  self,
  tables: Tables,
  family: Family,
  plates: [PlateBounds],
  at: Size,
) -> Range {
  var sum = plates[at].signal_heat
  sum.add(1.0, @from_above(tables, family, plates, at))
  if plates.get(at + 1) is some(below) { sum.add(1.0, below.heat_above) }
  sum
}

// Returns the bounds that say only that each plate is somewhere on its curve.
pub fn Bounder.whole_curves(self, tables: Tables, family: Family) -> List<PlateBounds> {
  var plates = List.filled(tables.stages.size, PlateBounds {})
  for at, edit plate in plates { @place(tables.stages[at], family, at, edit plate) }
  plates
}

// Goes down the stack once from plate `first`, and narrows bounds that hold for `family` or a
// family that includes it. Unless it `has_new_attenuators`, they keep their signal heat.
pub simd fn Bounder.narrow(
  self,
  tables: Tables,
  family: Family,
  first: Size,
  edit plates: [PlateBounds],
  has_new_attenuators: Bool = true,
) {
  require plates.size == tables.stages.size

  if has_new_attenuators {
    for edit plate in plates[first..] { plate.signal_heat = nothing }
    for index, group in @groups {
      group.each_signal_heat(family.sets[index], (at, heat) => {
        if at >= first { plates[at].signal_heat.add(1.0, heat) }
      })
    }
  }

  for at in first..plates.size {
    (stage, entering) = (tables.stages[at], @entering(tables, family, plates, at))
    edit plate = plates[at]
    heat = if @is_strongly_coupled(plate, at) {
      @net_heat_at_balance(stage, family, at, entering)
    } else {
      own = plate.own_heat()
      @net_heat(stage, at, entering.low - own.high, entering.high - own.low)
    }

    // `heat.high` may count on the plate being no colder than its lower bound. In an early sweep it
    // may be, so the new upper bound can't go below that.
    plate.heat = Range {
      low: max(plate.heat.low, heat.low),
      high: min(plate.heat.high, max(plate.heat.low, heat.high)),
    }

    @place(stage, family, at, edit plate)
  }
}

// These two follow the solvers, with bounds that hold at just that point in the sweeps. Each plate
// starts at the cold end of its curve, with the signal heat that it has in `balanced`.
pub fn Bounder.cold_start(
  self,
  tables: Tables,
  family: Family,
  balanced: [PlateBounds],
) -> List<PlateBounds> {
  var plates = copy balanced
  for at, edit plate in plates {
    plate.heat = Range { low: -F64.infinity(), high: -F64.infinity() }
    @place(tables.stages[at], family, at, edit plate)
  }

  plates
}

pub fn Bounder.take_turn(
  self,
  tables: Tables,
  family: Family,
  at: Size,
  edit plates: [PlateBounds],
) {
  (stage, entering) = (tables.stages[at], @entering(tables, family, plates, at))
  plates[at].heat = @net_heat_at_balance(stage, family, at, entering)
  @place(stage, family, at, edit plates[at])
}

// No sweep leaves a plate colder than the first can, or warmer than its upper bound. So the rest of
// its curve has no bearing on how soon the plans end, however flat it is.
pub fn Bounder.couplings(
  self,
  tables: Tables,
  family: Family,
  plates: [PlateBounds],
) -> List<Coupling> {
  var first_sweep = @cold_start(tables, family, plates)
  List.filled_by(plates.size, at => {
    (stage, plate) = (tables.stages[at], plates[at])
    @take_turn(tables, family, at, edit first_sweep)
    (up, down) = @ratios(stage, family, at, first_sweep[at].first_cell, plate.last_cell)
    most = stage.warm_end().cooling
    Coupling {
      up: Side { heat: @copies * plate.heat_above.high, ratio: up },
      down: Side { heat: @copies * plate.heat_below.high, ratio: down },
      least_cooling: min(plate.heat.low, most),
      most_cooling: plate.heat.high.clamp(stage.cells[0].cooling, most),
    }
  })
}

// Bounds a plate's net heat, given the least and the most that one bundle leaves there.
inline fn Bounder.net_heat(self, stage: Stage, at: Size, least: F64, most: F64) -> Range {
  margin = @margins[at].heat
  Range { low: stage.load + @copies * least - margin, high: stage.load + @copies * most + margin }
}

// No plan is colder than where the least heat balances with the heaviest cables, or warmer than
// where the most does with the lightest.
fn Bounder.net_heat_at_balance(
  self,
  stage: Stage,
  family: Family,
  at: Size,
  entering: Range,
) -> Range {
  least = entering.low - @own_heat_at_balance(stage, family, at, entering.low, :most)
  most = entering.high - @own_heat_at_balance(stage, family, at, entering.high, :least)
  @net_heat(stage, at, least, most)
}

// Returns the H of the cables on both sides, where the plate's uptake meets its demand.
inline fn Bounder.own_heat_at_balance(
  self,
  stage: Stage,
  family: Family,
  at: Size,
  entering: F64,
  extreme: Extreme,
) -> F64 {
  demand = stage.load + @copies * entering
  found = stage.find_cell(demand, cell => {
    (above, below) = @bundles(stage, family, at, cell, extreme)
    balance.uptake(stage.cells[cell].cooling, @copies, above.base, below.base) <= demand
  })

  (cell, (above, below)) = (stage.cells[found], @bundles(stage, family, at, found, extreme))
  shortfall = demand - balance.uptake(cell.cooling, @copies, above.base, below.base)
  linear = balance.uptake(cell.slope, @copies, above.linear, below.linear)
  rise = balance.rise(shortfall, linear, @copies * (above.square + below.square), cell.width)
  balance.heat_at(above, rise) + balance.heat_at(below, rise)
}

// Returns the least or the most H of the bundles above and below a plate, in one of its cells.
inline fn Bounder.bundles(
  self,
  stage: Stage,
  family: Family,
  at: Size,
  cell: Size,
  extreme: Extreme,
) -> (Piece, Piece) {
  count = stage.cells.size
  var above = Piece { base: 0.0, linear: 0.0, square: 0.0 }, below = above
  for index, group in @groups {
    (here, cables) = (group.stages[at], family.sets[index].cables[..])
    upper = here.above.piece(stage.above, cables[at], count, cell, extreme)
    above = combined(above, upper, (sum, one) => sum + group.lines * one)
    if cables.get(at + 1) is some(next) {
      lower = here.below.piece(stage.below, next, count, cell, extreme)
      below = combined(below, lower, (sum, one) => sum + group.lines * one)
    }
  }

  (above, below)
}

// Returns the most that the cables above a plate conduct, over the slope of its cooling, in the
// cells from `first` to `last`. Then returns the same for the cables below it.
fn Bounder.ratios(
  self,
  stage: Stage,
  family: Family,
  at: Size,
  first: Size,
  last: Size,
) -> (F64, F64) {
  // The end of the curve has no width, and counts as the cell before it.
  end = stage.cells.size - 2
  var up = 0.0, down = 0.0
  for index in min(first, end)..=min(last, end) {
    (cell, (above, below)) = (stage.cells[index], @bundles(stage, family, at, index, :most))
    up = max(up, steepest(above, cell.width) / cell.slope)
    down = max(down, steepest(below, cell.width) / cell.slope)
  }

  (@copies * up, @copies * down)
}

fn steepest(piece: Piece, width: F64) -> F64 { piece.linear + 2.0 * max(piece.square, 0.0) * width }

// A point on a cooling curve, as a rise above the beginning of a cell.
data Place { cell: Size, rise: F64 }

// Returns where the plate has `watts` of cooling, or else the nearer end of its curve.
inline fn locate(stage: Stage, watts: F64) -> Place {
  if watts >= stage.warm_end().cooling { return Place { cell: stage.cells.size - 1, rise: 0.0 } }
  if watts <= stage.cells[0].cooling { return Place { cell: 0, rise: 0.0 } }
  at = stage.find_cell(watts, cell => stage.cells[cell].cooling <= watts)
  cell = stage.cells[at]
  Place { cell: at, rise: min((watts - cell.cooling) / cell.slope, cell.width) }
}

// Works out the bounds on a plate's temperature and its cables' H, from those on its heat.
inline fn Bounder.place(self, stage: Stage, family: Family, at: Size, edit plate: PlateBounds) {
  margin = @margins[at].cooling
  (low, high) = (locate(stage, plate.heat.low - margin), locate(stage, plate.heat.high + margin))
  (plate.first_cell, plate.last_cell) = (low.cell, high.cell)
  plate.kelvin = Range {
    low: stage.cells[low.cell].kelvin + low.rise,
    high: stage.cells[high.cell].kelvin + high.rise,
  }

  count = stage.cells.size
  var above = nothing, below = nothing
  for index, group in @groups {
    (here, cables) = (group.stages[at], family.sets[index].cables[..])
    above.add(group.lines, cable_heat(stage.above, here.above, cables[at], count, low, high))
    if cables.get(at + 1) is some(next) {
      below.add(group.lines, cable_heat(stage.below, here.below, next, count, low, high))
    }
  }

  (plate.heat_above, plate.heat_below) = (above, below)
}

inline fn cable_heat(
  pieces: [Piece],
  envelope: Envelope,
  cables: Cables,
  cell_count: Size,
  low: Place,
  high: Place,
) -> Range {
  least = envelope.piece(pieces, cables, cell_count, low.cell, :least)
  most = envelope.piece(pieces, cables, cell_count, high.cell, :most)
  Range { low: balance.heat_at(least, low.rise), high: balance.heat_at(most, high.rise) }
}
