// The SIMD solver. Each lane takes one plan through the plain solver's sweeps.
//
// A lane keeps the coefficients of the cell that each plate is in, so most sweeps read no table.
// Once a lane has ended, its demands are held, and further sweeps leave it exactly as it was.
import ./attenuator
import ./balance { Ending, Job, Outcome }
import ./tables { Piece, Stage, Tables }

pub const width = 16

type Row = [F64; width]
type IntRow = [Int; width]

const zeros: Row = [0.0; width]

type PieceRow { base: Row = zeros, linear: Row = zeros, square: Row = zeros }

inline fn PieceRow.get(self, k: Size) -> Piece {
  Piece { base: @base[k], linear: @linear[k], square: @square[k] }
}

// The cell that a plate is in, which serves for any demand from `low` up to `high`.
type CellRow {
  low: Row = zeros,
  high: Row = zeros,
  kelvin: Row = zeros,
  cooling: Row = zeros,
  slope: Row = zeros,
  above: PieceRow = PieceRow {},
  below: PieceRow = PieceRow {},
}

// These mean what they do in the plain solver's PlateState.
type PlateRow {
  first_above: IntRow = [0; width],
  first_below: IntRow = [0; width],
  passed: Row = zeros,
  signal_heat: Row = zeros,
  heat_above: Row = zeros,
  heat_below: Row = zeros,
  kelvin: Row = zeros,
  cooling: Row = zeros,
  demand: Row = zeros,
  from_below: Row = zeros,
  // The uptake at the warm end of the curve.
  most: Row = zeros,
  cell: CellRow = CellRow {},
}

// A lane's status is one of these, or else the index of the plate that went above its curve.
const running = -1
const balanced = -2

type Batch {
  plates: List<PlateRow>,
  lines: Row = zeros,
  room_heat: Row = zeros,
  status: IntRow = [running; width],
  photons: Row = zeros,
  strain: Row = zeros,
}

// Gives the very outcomes that the plain solver does.
pub fn solve_each(tables: Tables, jobs: [Job], max_sweeps: Size, edit outcomes: [Outcome]) {
  require outcomes.size == jobs.size
  require every outcome in outcomes { outcome.kelvin.size == tables.stages.size }

  var batch = Batch { plates: List.filled(tables.stages.size, PlateRow {}) }
  for first in 0..jobs.size by width {
    count = min(width, jobs.size - first)

    // Spare lanes repeat the last job.
    for k in 0..width { batch.load(k, tables, jobs[first + min(k, count - 1)]) }
    batch.settle(tables, max_sweeps)
    for k in 0..count { batch.unload(k, edit outcomes[first + k]) }
  }
}

fn Batch.load(edit self, k: Size, tables: Tables, job: Job) {
  require k < width

  plan = job.plan
  @lines[k] = F64(job.lines)
  @room_heat[k] = tables.room_heats[plan.cables[0]]
  for at, stage in tables.stages {
    edit plate = @plates[at]
    plate.first_above[k] = plan.cables[at] * stage.cells.size
    plate.first_below[k] = (plan.cables.get(at + 1) else 0) * stage.cells.size
    plate.passed[k] = attenuator.share_passed(plan.attenuators[at])
  }
}

fn Batch.unload(self, k: Size, edit outcome: Outcome) {
  require k < width

  outcome.ending = @ending(k)
  is_settled = outcome.ending is :settled
  for at, plate in @plates {
    outcome.kelvin[at] = if is_settled { plate.kelvin[k] } else { 0.0 }
  }

  outcome.photons = if is_settled { @photons[k] } else { 0.0 }
  outcome.strain = if is_settled { @strain[k] } else { 0.0 }
}

fn Batch.ending(self, k: Size) -> Ending {
  if @status[k] == running { return :unsettled }
  if @status[k] != balanced { return :above_curve(@status[k]) }
  too_cold = @plates.find_where(plate => plate.demand[k] < plate.cell.low[k]) else return :settled
  :below_curve(too_cold)
}

simd fn Batch.settle(edit self, tables: Tables, max_sweeps: Size) {
  @cold_start(tables)
  for _ in 0..max_sweeps {
    @sweep(tables.stages)
    if not @retire_balanced(tables.stages) { break }
  }

  @measure(tables)
}

inline fn Batch.cold_start(edit self, tables: Tables) {
  var signal: Row = [tables.signal; width]
  lines = @lines
  @status = [running; width]
  for at, stage in tables.stages {
    edit plate = @plates[at]
    passed = if at + 1 == tables.stages.size { zeros } else { plate.passed }
    for k in 0..width {
      plate.signal_heat[k] = signal[k] * (1.0 - passed[k])
      signal[k] *= passed[k]
    }

    for k in 0..width { plate.heat_above[k] = stage.above[plate.first_above[k]].base }
    plate.most = plate.uptakes(stage, lines, [stage.cells.size - 1; width])

    // No demand is below this, so the first sweep looks for every cell.
    plate.cell.high = [-F64.infinity(); width]
  }
}

inline fn Batch.sweep(edit self, stages: [Stage]) {
  lines = @lines
  var status = @status, from_above = @room_heat
  for at, stage in stages {
    from_below = if at + 1 < stages.size { @plates[at + 1].heat_above } else { zeros }
    edit plate = @plates[at]
    var demand = plate.demand, strays = 0
    for k in 0..width {
      next =
        balance.demand(stage.load, lines[k], plate.signal_heat[k], from_above[k], from_below[k])
      demand[k] = if status[k] == running { next } else { demand[k] }
      status[k] = if (status[k] == running) & (next > plate.most[k]) { at } else { status[k] }
    }

    for k in 0..width {
      is_inside = (plate.cell.low[k] <= demand[k]) & (demand[k] < plate.cell.high[k])
      strays |= Int((status[k] == running) & (not is_inside))
    }

    plate.demand = demand
    plate.from_below = from_below
    if strays != 0 { plate.find_cells(stage, lines) }
    plate.meet(lines)
    from_above = plate.heat_below
  }

  @status = status
}

inline fn PlateRow.uptakes(self, stage: Stage, lines: Row, cell: IntRow) -> Row {
  var uptakes = zeros
  for k in 0..width {
    above = stage.above[@first_above[k] + cell[k]].base
    below = stage.below[@first_below[k] + cell[k]].base
    uptakes[k] = balance.uptake(stage.cells[cell[k]].cooling, lines[k], above, below)
  }

  uptakes
}

// All the lanes bisect in step, for the last cell that begins at or below their demand.
inline fn PlateRow.find_cells(edit self, stage: Stage, lines: Row) {
  var at: IntRow = [0; width], left = stage.cells.size - 1
  while left > 1 {
    half = left / 2
    var middle = copy at
    for k in 0..width { middle[k] += half }
    uptakes = @uptakes(stage, lines, middle)
    for k in 0..width {
      at[k] = if uptakes[k] <= @demand[k] { middle[k] } else { at[k] }
    }

    left -= half
  }

  var next = copy at
  for k in 0..width { next[k] += 1 }
  @cell.high = @uptakes(stage, lines, next)
  for k in 0..width {
    @cell.kelvin[k] = stage.cells[at[k]].kelvin
    @cell.cooling[k] = stage.cells[at[k]].cooling
    @cell.slope[k] = stage.cells[at[k]].slope
  }

  @cell.above.gather(stage.above, @first_above, at)
  @cell.below.gather(stage.below, @first_below, at)
  for k in 0..width {
    @cell.low[k] =
      balance.uptake(@cell.cooling[k], lines[k], @cell.above.base[k], @cell.below.base[k])
  }
}

inline fn PieceRow.gather(edit self, pieces: [Piece], first: IntRow, cell: IntRow) {
  for k in 0..width {
    @base[k] = pieces[first[k] + cell[k]].base
    @linear[k] = pieces[first[k] + cell[k]].linear
    @square[k] = pieces[first[k] + cell[k]].square
  }
}

inline fn PlateRow.meet(edit self, lines: Row) {
  for k in 0..width {
    (above, below) = (@cell.above.get(k), @cell.below.get(k))
    linear = balance.uptake(@cell.slope[k], lines[k], above.linear, below.linear)
    rise = balance.rise(@demand[k] - @cell.low[k], linear, lines[k] * (above.square + below.square))
    @kelvin[k] = @cell.kelvin[k] + rise
    @cooling[k] = @cell.cooling[k] + rise * @cell.slope[k]
    @heat_above[k] = balance.heat_at(above, rise)
    @heat_below[k] = balance.heat_at(below, rise)
  }
}

// Ends the lanes whose plates all balance, and returns whether any is still running.
inline fn Batch.retire_balanced(edit self, stages: [Stage]) -> Bool {
  var upset: IntRow = [0; width]
  for at, stage in stages {
    from_below = if at + 1 < stages.size { @plates[at + 1].heat_above } else { zeros }
    plate = @plates[at]
    for k in 0..width {
      moved = from_below[k] - plate.from_below[k]
      holds =
        balance.holds(moved, @lines[k], plate.demand[k], plate.cooling[k], stage.small_cooling)
      upset[k] = if holds { upset[k] } else { 1 }
    }
  }

  var any_running = 0
  for k in 0..width {
    @status[k] = if (@status[k] == running) & (upset[k] == 0) { balanced } else { @status[k] }
    any_running |= Int(@status[k] == running)
  }

  any_running != 0
}

inline fn Batch.measure(edit self, tables: Tables) {
  var photons: Row = [tables.room_photons; width], strain = zeros
  for at, stage in tables.stages {
    plate = @plates[at]
    for k in 0..width {
      own = attenuator.thermal_photons(tables.photon_kelvin, plate.kelvin[k])
      photons[k] = attenuator.photons_after(photons[k], own, plate.passed[k])
    }

    for k in 0..width {
      strain[k] = max(strain[k], plate.cooling[k] / stage.cooling_at_limit)
    }
  }

  @photons = photons
  @strain = strain
}
