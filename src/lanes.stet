// The SIMD solver. Each lane takes one plan through the plain solver's sweeps.
//
// A lane keeps the coefficients of the cell that each plate is in, so most sweeps read no table.
// Once a lane has ended, its demands are held, and further sweeps leave it exactly as it was.
import masks
import ./attenuator
import ./balance { Ending, Outcome }
import ./fridge { Decibels, Lines }
import ./tables { Cell, Piece, Stage, Tables }

pub const width = 16

pub type Lane = Int where 0 <= it < width

pub type Row = [F64; width]
type IntRow = [Int; width]

const zeros: Row = [0.0; width]

type PieceRow { base: Row = zeros, linear: Row = zeros, square: Row = zeros }

inline fn PieceRow.get(self, k: Size) -> Piece {
  Piece { base: @base[k], linear: @linear[k], square: @square[k] }
}

inline fn PieceRow.set(edit self, k: Lane, piece: Piece) {
  (@base[k], @linear[k], @square[k]) = (piece.base, piece.linear, piece.square)
}

// The cell that a plate is in, which serves for any demand from `low` up to `high`.
type CellRow {
  low: Row = zeros,
  high: Row = zeros,
  kelvin: Row = zeros,
  cooling: Row = zeros,
  slope: Row = zeros,
  above: PieceRow = PieceRow {},
  below: PieceRow = PieceRow {},
}

// These mean what they do in the plain solver's PlateState.
type PlateRow {
  first_above: IntRow = [0; width],
  first_below: IntRow = [0; width],
  passed: Row = zeros,
  signal_heat: Row = zeros,
  heat_above: Row = zeros,
  heat_below: Row = zeros,
  kelvin: Row = zeros,
  cooling: Row = zeros,
  demand: Row = zeros,
  from_below: Row = zeros,
  // H_above at the cold end of the curve, and the uptake at the warm end.
  coldest_heat: Row = zeros,
  most: Row = zeros,
  cell: CellRow = CellRow {},
}

// A lane's status is one of these, or else the index of the plate that went above its curve.
const running = -1
const balanced = -2
const empty = -3

// The first `count` lanes have a plan.
pub type Batch {
  pub readonly count: Size = 0,
  plates: List<PlateRow>,
  lines: Row = zeros,
  room_heat: Row = zeros,
  status: IntRow = [running; width],
  // These, and the temperatures, mean something only in a lane that has settled.
  pub readonly photons: Row = zeros,
  pub readonly strain: Row = zeros,
}

pub fn Batch.new(tables: Tables) -> Batch {
  Batch { plates: List.filled(tables.stages.size, PlateRow {}) }
}

pub fn Batch.is_full(self) -> Bool { @count == width }
pub fn Batch.clear(edit self) { @count = 0 }

// Puts a plan in the next lane. `cable` gives its choice for the span down to each plate.
pub inline fn Batch.push(
  edit self,
  tables: Tables,
  cable: fn(Size) -> Size,
  attenuators: [Decibels],
  lines: Lines,
) {
  require not @is_full()

  @load_cables(@count, tables, cable, lines)
  @push_attenuators(attenuators)
}

// Puts a plan in the next lane, with the cables and lines that the lane last had.
pub inline fn Batch.push_attenuators(edit self, attenuators: [Decibels]) {
  k: Lane = @count
  for at, decibels in attenuators { @plates[at].passed[k] = attenuator.share_passed(decibels) }
  @count += 1
}

// A plate whose cables and lines haven't changed keeps its cell, which the next plan often needs
// too.
inline fn Batch.load_cables(
  edit self,
  k: Lane,
  tables: Tables,
  cable: fn(Size) -> Size,
  lines: Lines,
) {
  has_same_lines = @lines[k] == F64(lines)
  @lines[k] = F64(lines)
  @room_heat[k] = tables.room_heats[cable(0)]
  for at, stage in tables.stages {
    edit plate = @plates[at]
    above = cable(at) * stage.cells.size
    below = if at + 1 < tables.stages.size { cable(at + 1) * stage.cells.size } else { 0 }
    if has_same_lines and above == plate.first_above[k] and below == plate.first_below[k] {
      continue
    }

    (plate.first_above[k], plate.first_below[k]) = (above, below)
    plate.coldest_heat[k] = stage.above[above].base
    plate.most[k] = plate.uptake(k, stage, F64(lines), stage.cells.size - 1)

    // No demand is below this, so the first sweep looks for the cell.
    plate.cell.high[k] = -F64.infinity()
  }
}

pub inline fn Batch.kelvin(self, at: Size) -> read Row { @plates[at].kelvin }

// Gives the very outcome that the plain solver does.
pub fn Batch.unload(self, k: Lane, edit outcome: Outcome) {
  require k < @count

  outcome.ending = @ending(k)
  is_settled = outcome.ending is :settled
  for at, plate in @plates {
    outcome.kelvin[at] = if is_settled { plate.kelvin[k] } else { 0.0 }
  }

  outcome.photons = if is_settled { @photons[k] } else { 0.0 }
  outcome.strain = if is_settled { @strain[k] } else { 0.0 }
}

fn Batch.ending(self, k: Size) -> Ending {
  if @status[k] == running { return :unsettled }
  if @status[k] != balanced { return :above_curve(@status[k]) }
  too_cold = @plates.find_where(plate => plate.demand[k] < plate.cell.low[k]) else return :settled
  :below_curve(too_cold)
}

pub simd fn Batch.settle(edit self, tables: Tables, max_sweeps: Size) {
  @cold_start(tables)
  for _ in 0..max_sweeps {
    @sweep(tables.stages)
    if not @retire_balanced(tables.stages) { break }
  }

  @measure(tables)
}

inline fn Batch.cold_start(edit self, tables: Tables) {
  var signal: Row = [tables.signal; width]
  for k in 0..width {
    @status[k] = if k < @count { running } else { empty }
  }

  for at, edit plate in @plates {
    passed = if at + 1 == tables.stages.size { zeros } else { plate.passed }
    for k in 0..width {
      plate.signal_heat[k] = signal[k] * (1.0 - passed[k])
      signal[k] *= passed[k]
    }

    plate.heat_above = plate.coldest_heat
  }
}

inline fn Batch.sweep(edit self, stages: [Stage]) {
  lines = @lines
  var status = @status, from_above = @room_heat
  for at, stage in stages {
    from_below = if at + 1 < stages.size { @plates[at + 1].heat_above } else { zeros }
    edit plate = @plates[at]
    var demand = plate.demand, strays: u32 = 0
    for k in 0..width {
      next =
        balance.demand(stage.load, lines[k], plate.signal_heat[k], from_above[k], from_below[k])
      demand[k] = if status[k] == running { next } else { demand[k] }
      status[k] = if (status[k] == running) & (next > plate.most[k]) { at } else { status[k] }
    }

    for k in 0..width {
      is_inside = (plate.cell.low[k] <= demand[k]) & (demand[k] < plate.cell.high[k])
      strays |= if (status[k] == running) & (not is_inside) { u32(1) << k } else { 0 }
    }

    plate.demand = demand
    plate.from_below = from_below
    if strays != 0 { plate.find_cells(strays, stage, @lines) }
    plate.meet(lines)
    from_above = plate.heat_below
  }

  @status = status
}

inline fn PlateRow.uptake(self, k: Lane, stage: Stage, lines: F64, cell: Size) -> F64 {
  (above, below) = (stage.above[@first_above[k] + cell], stage.below[@first_below[k] + cell])
  balance.uptake(stage.cells[cell].cooling, lines, above.base, below.base)
}

// Moves each lane that has a bit in `strays` to the last cell that begins at or below its demand.
inline fn PlateRow.find_cells(edit self, strays: u32, stage: Stage, lines: Row) {
  var left: u64 = strays
  while left != 0 {
    k: Lane = masks.first_set_bit(left)
    left = masks.clear_first_set_bit(left)
    demand = @demand[k]
    likely_cooling = demand - lines[k] * (@heat_above[k] + @heat_below[k])
    at = stage.find_cell(likely_cooling, cell => @uptake(k, stage, lines[k], cell) <= demand)
    (low, high) = (@uptake(k, stage, lines[k], at), @uptake(k, stage, lines[k], at + 1))
    (above, below) = (stage.above[@first_above[k] + at], stage.below[@first_below[k] + at])
    Cell { kelvin, cooling, slope } = stage.cells[at]
    (@cell.low[k], @cell.high[k]) = (low, high)
    (@cell.kelvin[k], @cell.cooling[k], @cell.slope[k]) = (kelvin, cooling, slope)
    @cell.above.set(k, above)
    @cell.below.set(k, below)
  }
}

inline fn PlateRow.meet(edit self, lines: Row) {
  for k in 0..width {
    (above, below) = (@cell.above.get(k), @cell.below.get(k))
    linear = balance.uptake(@cell.slope[k], lines[k], above.linear, below.linear)
    rise = balance.rise(@demand[k] - @cell.low[k], linear, lines[k] * (above.square + below.square))
    @kelvin[k] = @cell.kelvin[k] + rise
    @cooling[k] = @cell.cooling[k] + rise * @cell.slope[k]
    @heat_above[k] = balance.heat_at(above, rise)
    @heat_below[k] = balance.heat_at(below, rise)
  }
}

// Ends the lanes whose plates all balance, and returns whether any is still running.
inline fn Batch.retire_balanced(edit self, stages: [Stage]) -> Bool {
  var upset: IntRow = [0; width]
  for at, stage in stages {
    from_below = if at + 1 < stages.size { @plates[at + 1].heat_above } else { zeros }
    plate = @plates[at]
    for k in 0..width {
      moved = from_below[k] - plate.from_below[k]
      holds =
        balance.holds(moved, @lines[k], plate.demand[k], plate.cooling[k], stage.small_cooling)
      upset[k] = if holds { upset[k] } else { 1 }
    }
  }

  var any_running = 0
  for k in 0..width {
    @status[k] = if (@status[k] == running) & (upset[k] == 0) { balanced } else { @status[k] }
    any_running |= Int(@status[k] == running)
  }

  any_running != 0
}

inline fn Batch.measure(edit self, tables: Tables) {
  var photons: Row = [tables.room_photons; width], strain = zeros
  for at, stage in tables.stages {
    plate = @plates[at]
    for k in 0..width {
      own = attenuator.thermal_photons(tables.photon_kelvin, plate.kelvin[k])
      photons[k] = attenuator.photons_after(photons[k], own, plate.passed[k])
    }

    for k in 0..width {
      strain[k] = max(strain[k], plate.cooling[k] / stage.cooling_at_limit)
    }
  }

  @photons = photons
  @strain = strain
}
