// The SIMD solver. Each lane takes one plan through the plain solver's sweeps.
//
// A lane keeps the coefficients of the cell that each plate is in, so most sweeps read no table.
// Once a lane has ended, its demands are held, and further sweeps leave it exactly as it was.
part proofs/lanes

import masks
import ./attenuator
import ./balance { Ending, Outcome, Sum }
import ./bundle { Bundle, Strand }
import ./fridge { Decibels, Lines }
import ./plans { Plan }
import ./sweeps { Job, Position, Segment, CabledPlate }
import ./tables { Cell, GroupTable, Piece, Stage, Tables }

pub const width = 16

pub type Lane = Int where 0 <= it < width

pub type Row = [F64; width]
type IntRow = [Int; width]

const zeros: Row = [0.0; width]

type PieceRow { base: Row = zeros, linear: Row = zeros, square: Row = zeros }

inline fn PieceRow.get(self, k: Lane) -> Piece {
  Piece { base: @base[k], linear: @linear[k], square: @square[k] }
}

inline fn PieceRow.set(edit self, k: Lane, piece: Piece) {
  (@base[k], @linear[k], @square[k]) = (piece.base, piece.linear, piece.square)
}

// The cell that a plate is in, which serves for any demand from `low` up to `high`.
type CellRow {
  low: Row = zeros,
  high: Row = zeros,
  kelvin: Row = zeros,
  width: Row = zeros,
  cooling: Row = zeros,
  slope: Row = zeros,
  above: PieceRow = PieceRow {},
  below: PieceRow = PieceRow {},
}

// These mean what they do in the plain solver's PlateState.
type PlateRow {
  upper: [Bundle; width] = [Bundle.blank(); width],
  lower: [Bundle; width] = [Bundle.blank(); width],
  signal_heat: Row = zeros,
  heat_above: Row = zeros,
  heat_below: Row = zeros,
  kelvin: Row = zeros,
  cooling: Row = zeros,
  demand: Row = zeros,
  from_below: Row = zeros,
  // H_above at the cold end of the curve, and the uptake at the warm end.
  coldest_heat: Row = zeros,
  most: Row = zeros,
  cell: CellRow = CellRow {},
}

// One group's attenuator at a plate, with the signal heat that the group leaves there.
type AttenuatorRow { passed: Row = zeros, heat: Row = zeros }

type GroupRow { signal: Row = zeros, attenuators: List<AttenuatorRow> }

// A lane's status is one of these, or else the index of the plate that went above its curve.
const running = -1
const balanced = -2
const empty = -3

// The first `count` lanes have a plan.
pub type Batch {
  pub readonly tables: Frozen<Tables>,
  pub readonly count: Size = 0,
  // The plan that was last put in each lane that has ever had one.
  pub readonly jobs: ProofOnly<List<Job>> = proof_only([]),
  plates: List<PlateRow>,
  groups: List<GroupRow>,
  copies: Row = zeros,
  room_heat: Row = zeros,
  status: IntRow = [running; width],
  // These, and the temperatures, mean something only in a lane that has settled.
  pub readonly photons: List<Row>,
  pub readonly budget: Row = zeros,
}
  claim @count <= @jobs.size <= width and @plates.size == @tables.stages.size
  claim are_jobs(@jobs, @tables, @copies, @room_heat)
  // What a lane keeps from one plan to the next is never stale.
  claim every at, plate in @plates { plate.is_wired(@jobs, at) }
  claim @groups.size == @tables.groups.size and @photons.size == @groups.size
  claim every group, row in @groups { row.is_loaded(@jobs, group) }

pub fn Batch.new(take tables: Frozen<Tables>) -> Batch {
  claim identical(result.tables, tables) and result.count == 0 and result.jobs.size == 0

  plates = List.filled(tables.stages.size, PlateRow {})
  attenuators = List.filled(plates.size, AttenuatorRow {})
  groups = List.filled(tables.groups.size, GroupRow { attenuators })
  Batch { tables, plates, photons: List.filled(groups.size, zeros), groups }
}

pub fn Batch.is_full(self) -> Bool { @count == width }
pub fn Batch.clear(edit self) { @count = 0 }

// Whether this is `before` with `job` in its next lane.
pub spec fn Batch.has_added(self, before: Batch, job: Job) -> Bool {
  identical(@tables, before.tables)
    and @count == before.count + 1
    and identical(@jobs, with_job(before.jobs, before.count, job))
}

pub spec fn with_job(jobs: [Job], k: Size, job: Job) -> [Job] {
  if k < jobs.size { jobs.with_item_at(k, job) } else { jobs + [job] }
}

// Puts a plan in the next lane, with these many lines in its groups.
pub inline fn Batch.push(edit self, plan: Plan, lines: [Lines]) {
  claim @has_added(old self, Job.of(old @tables, plan, lines))

  // With a literal, a lone group gets code of its own.
  if bundle.is_lone(@tables, lines) {
    @load(plan, lines, is_lone: true)
  } else {
    @load(plan, lines, is_lone: false)
  }
}

inline fn Batch.load(edit self, plan: Plan, lines: [Lines], is_lone: Bool) {
  proved require not is_lone or bundle.is_lone(@tables, lines)
  require not @is_full(), plan.wirings.size == @groups.size
  spec job = Job.of(old @tables, plan, lines)
  claim @has_added(old self, job)

  (k, copies) = (Lane(@count), F64(bundle.copies(lines)))
  has_same_copies = @copies[k] == copies
  var first = bundle.first_strand(@tables, plan, lines, 0)
  spec jobs = with_job(@jobs, k, job)
  for at, stage in @tables.stages {
    invariant @plates.size == job.size()
    invariant if is_lone and at > 0 { @plates[0].upper[k].is_single() }
    invariant every done in 0..at { @plates[done].is_wired(jobs, done) }
    invariant every rest in at..@plates.size { identical(@plates[rest], (old @plates)[rest]) }

    edit plate = @plates[at]
    has_same_upper = plate.upper[k].refill(first, @tables, plan, lines, at, is_lone)
    first = bundle.first_strand(@tables, plan, lines, at + 1)
    has_same_lower = plate.lower[k].refill(first, @tables, plan, lines, at + 1, is_lone)

    // A plate whose cables and lines haven't changed keeps its cell, which the next plan often
    // needs too.
    if not (has_same_copies and has_same_upper and has_same_lower) {
      plate.wire(k, stage, copies, is_lone)
    }

    proof cables_are_set((old @plates)[at], plate, @jobs, k, job, at)
  }

  (@copies[k], @room_heat[k]) = (copies, @plates[0].upper[k].room_heat(@tables, is_lone))
  for group, edit row in @groups {
    invariant every done in 0..group { @groups[done].is_loaded(jobs, done) }

    row.load(k, bundle.signal(@tables, lines, group), plan.wirings[group].attenuators)
  }

  @jobs = proof_only(jobs)
  @count += 1
}

// Puts in the next lane the plan and the lines that it last had, but with one group's attenuators
// changed.
pub inline fn Batch.push_attenuators(edit self, group: Size, attenuators: [Decibels]) {
  require @count < width, @copies[@count] > 0.0
  claim old @count < (old @jobs).size
    and @has_added(old self, (old @jobs)[old @count].with_split(group, attenuators))

  k: Lane = @count
  spec job = @jobs[k].with_split(group, attenuators)
  spec jobs = with_job(@jobs, k, job)
  edit row = @groups[group]
  row.load(k, row.signal[k], attenuators)
  prove every other, each in @groups { each.is_loaded(jobs, other) }

  @jobs = proof_only(jobs)
  @count += 1
}

inline fn GroupRow.load(edit self, k: Lane, entering: F64, split: [Decibels]) {
  require split.size == @attenuators.size
  claim @has_split(k, entering, split) and @keeps_splits_but(old self, k)

  @signal[k] = entering
  var signal = entering
  for at, edit row in @attenuators {
    invariant identical(signal, sweeps.signal_into(entering, split, at))

    row.passed[k] = attenuator.share_passed(split[at])
    passed = if at + 1 == split.size { 0.0 } else { row.passed[k] }
    row.heat[k] = signal * (1.0 - passed)
    signal *= passed
  }
}

inline fn PlateRow.wire(edit self, k: Lane, stage: Stage, copies: F64, is_single: Bool) {
  proved require not is_single or bundle.are_single(@upper[k], @lower[k])
  claim @is_cabled_as(k, (old self).cabled(k, stage, copies)) and @keeps_cables_but(old self, k)

  @coldest_heat[k] = bundle.in_cell(stage, @upper[k], @lower[k], 0, is_single).0.base
  @most[k] = @uptake(k, stage, copies, stage.cells.size - 1, is_single)

  // No demand is below this, so the first sweep looks for the cell.
  @cell.high[k] = -F64.infinity()
}

pub inline fn Batch.kelvin(self, at: Size) -> read Row {
  claim every k in 0..width { identical(result[k], @kelvin_at(at, k)) }

  @plates[at].kelvin
}

pub spec fn Batch.kelvin_at(self, at: Int, k: Lane) -> F64 {
  if 0 <= at < @plates.size { @plates[at].kelvin[k] } else { 0.0 }
}

// What lane `k` has found.
pub spec fn Batch.outcome(self, k: Lane) -> Outcome {
  ending = @lane_ending(k)
  is_settled = ending is :settled
  Outcome {
    ending,
    kelvin: range_list(0, @plates.size).map(at => if is_settled { @kelvin_at(at, k) } else { 0.0 }),
    photons: @photons.map(row => if is_settled { row[k] } else { 0.0 }),
    budget: if is_settled { @budget[k] } else { 0.0 },
  }
}

pub fn Batch.unload(self, k: Lane, edit outcome: Outcome) {
  require k < @count, outcome.kelvin.size == @plates.size, outcome.photons.size == @photons.size
  claim identical(outcome, @outcome(k))

  outcome.ending = @ending(k)
  is_settled = outcome.ending is :settled
  for at, plate in @plates {
    outcome.kelvin[at] = if is_settled { plate.kelvin[k] } else { 0.0 }
  }

  for group, row in @photons {
    outcome.photons[group] = if is_settled { row[k] } else { 0.0 }
  }

  outcome.budget = if is_settled { @budget[k] } else { 0.0 }
}

fn Batch.ending(self, k: Lane) -> Ending {
  claim result == @lane_ending(k)

  if @status[k] == running { return :unsettled }
  if @status[k] != balanced { return :above_curve(@status[k]) }
  too_cold = @plates.find_where(plate => plate.demand[k] < plate.cell.low[k]) else return :settled
  :below_curve(too_cold)
}

// Each lane gets the very outcome that the plain solver does, whatever the other lanes hold, and
// whatever it held before.
pub simd fn Batch.settle(edit self, max_sweeps: Size) {
  claim every k in 0..@count { identical(@outcome(k), @jobs[k].outcome(max_sweeps)) }
  claim @count == old @count and identical(@jobs, old @jobs) and identical(@tables, old @tables)

  @cold_start()
  spec var done = 0
  for sweep in 0..max_sweeps {
    @sweep(proof_only(sweep))
    spec done += 1
    if not @retire_balanced(proof_only(sweep)) { break }
  }

  prove every k in 0..@count { @jobs[k].last_sweep(max_sweeps) == @jobs[k].last_sweep(done) } by {
    if done < max_sweeps { sweeps.stays_ended(@jobs[k], done, max_sweeps) }
  }

  @budget = @measure_budget(proof_only(done))
  for group in 0..@groups.size {
    invariant every earlier in 0..group {
      every k in 0..@count {
        is_noise(@jobs[k], earlier, done, @plates.size, @photons[earlier][k])
      }
    }

    @photons[group] = @measure_noise(group, proof_only(done))
  }

  prove every k in 0..@count { identical(@outcome(k), @jobs[k].outcome(max_sweeps)) } by {
    lane_is_solved(self, k, done, max_sweeps)
  }
}

inline fn Batch.cold_start(edit self) {
  claim @is_before(0)

  for k in 0..width {
    @status[k] = if k < @count { running } else { empty }
  }

  for at, edit plate in @plates {
    spec before = plate
    plate.signal_heat = signal_heat(@groups, at, @jobs)
    plate.heat_above = plate.coldest_heat
    proof plate_has_started(before, plate, @jobs, @count, at)
  }
}

// Adds up what the groups leave at plate `at`.
inline fn signal_heat(groups: [GroupRow], at: Size, jobs: ProofOnly<List<Job>>) -> Row {
  proved require jobs.size <= width and every group, row in groups { row.is_loaded(jobs, group) }
  claim every k, job in jobs {
    identical(result[k], job.signal_sum(at, groups.size).value())
  }

  var total = zeros, lost = zeros
  for group, row in groups {
    invariant every k, job in jobs {
      identical(Sum { total: total[k], lost: lost[k] }, job.signal_sum(at, group))
    }

    heat = row.attenuators[at].heat
    for k in 0..width {
      sum = Sum { total: total[k], lost: lost[k] }.plus(heat[k])
      (total[k], lost[k]) = (sum.total, sum.lost)
    }
  }

  for k in 0..width { total[k] = Sum { total: total[k], lost: lost[k] }.value() }
  total
}

inline fn Batch.sweep(edit self, sweep: ProofOnly<Size>) {
  proved require @is_before(sweep)
  claim are_statuses(@status, @jobs, @count, sweep, @plates.size)
  claim every at, plate in @plates { plate.is_after(@jobs, @count, sweep, at) }

  (stages, copies) = (@tables.stages[..], @copies)
  var status = @status, from_above = @room_heat
  for at, stage in stages {
    // The plates above have had their turn in this sweep, and the rest are as the last one left
    // them.
    invariant every above in 0..at { @plates[above].is_after(@jobs, @count, sweep, above) }
    invariant every rest in at..stages.size { @plates[rest].is_before(@jobs, @count, sweep, rest) }
    invariant are_statuses(status, @jobs, @count, sweep, at)
    invariant every k in 0..@count {
      if status[k] == running { identical(from_above[k], @jobs[k].from_above(sweep, at)) }
    }

    from_below = if at + 1 < stages.size { @plates[at + 1].heat_above } else { zeros }

    edit plate = @plates[at]
    spec turn = Turn { at, stage, copies, from_above, from_below, plate, status }
    plate.take_turn(at, stage, copies, from_above, from_below, edit status)
    proof turn_is_right(turn, plate, status, @jobs, @count, sweep)
    from_above = plate.heat_below
  }

  @status = status
}

// Balances plate `at` against its neighbors, in each lane that's running.
inline fn PlateRow.take_turn(
  edit self,
  at: Size,
  stage: Stage,
  copies: Row,
  from_above: Row,
  from_below: Row,
  edit status: IntRow,
) {
  spec turn = Turn {
    at,
    stage,
    copies,
    from_above,
    from_below,
    plate: old self,
    status: old status,
  }

  claim turn.gives(self, status)

  var demand = @demand, strays: u32 = 0
  for k in 0..width {
    invariant every j in 0..k {
      identical(demand[j], turn.demand(j)) and status[j] == turn.next_status(j)
    }

    invariant every j in k..width {
      identical(demand[j], @demand[j]) and status[j] == turn.status[j]
    }

    next = balance.demand(stage.load, copies[k], @signal_heat[k], from_above[k], from_below[k])
    demand[k] = if status[k] == running { next } else { demand[k] }
    status[k] = if (status[k] == running) & (next > @most[k]) { at } else { status[k] }
  }

  for k in 0..width {
    invariant every j in 0..32 { has_bit32(strays, j) == (j < k and turn.is_stray(j)) }

    is_inside = (@cell.low[k] <= demand[k]) & (demand[k] < @cell.high[k])
    strays |= if (status[k] == running) & (not is_inside) { u32(1) << k } else { 0 }
  }

  @demand = demand
  @from_below = from_below
  if strays != 0 { @find_cells(strays, stage, copies) }
  @meet(copies)
}

inline fn PlateRow.uptake(
  self,
  k: Lane,
  stage: Stage,
  copies: F64,
  cell: Size,
  is_single: Bool,
) -> F64 {
  claim if not is_single or bundle.are_single(@upper[k], @lower[k]) {
    identical(result, @cabled(k, stage, copies).uptake(cell))
  }

  (above, below) = bundle.in_cell(stage, @upper[k], @lower[k], cell, is_single)
  balance.uptake(stage.cells[cell].cooling, copies, above.base, below.base)
}

// Moves each lane that has a bit in `strays` to the last cell that begins at or below its demand.
inline fn PlateRow.find_cells(edit self, strays: u32, stage: Stage, copies: Row) {
  claim every k in 0..width {
    if has_bit(strays, k) {
      is_found(@cell.segment(k), @cabled(k, stage, copies[k]), @demand[k])
    } else {
      identical(@cell.segment(k), (old @cell).segment(k))
    }
  }

  var left: u64 = strays
  while left != 0 {
    invariant every j in 0..width {
      if has_bit(strays, j) and not has_bit(left, j) {
        is_found(@cell.segment(j), @cabled(j, stage, copies[j]), @demand[j])
      } else {
        identical(@cell.segment(j), (old @cell).segment(j))
      }
    }

    invariant every j in 0..64 { has_bit(strays, j) or not has_bit(left, j) }

    k: Lane = masks.first_set_bit(left)
    left = masks.clear_first_set_bit(left)
    if bundle.are_single(@upper[k], @lower[k]) {
      @find_cell(k, stage, copies[k], is_single: true)
    } else {
      @find_cell(k, stage, copies[k], is_single: false)
    }
  }
}

inline fn PlateRow.find_cell(edit self, k: Lane, stage: Stage, copies: F64, is_single: Bool) {
  proved require not is_single or bundle.are_single(@upper[k], @lower[k])
  claim is_found(@cell.segment(k), @cabled(k, stage, copies), @demand[k])
  claim every j in 0..width {
    j == k or identical(@cell.segment(j), (old @cell).segment(j))
  }

  demand = @demand[k]
  likely_cooling = demand - copies * (@heat_above[k] + @heat_below[k])
  at = stage.find_cell(likely_cooling, cell => @uptake(k, stage, copies, cell, is_single) <= demand)
  (low, high) =
    (@uptake(k, stage, copies, at, is_single), @uptake(k, stage, copies, at + 1, is_single))
  (above, below) = bundle.in_cell(stage, @upper[k], @lower[k], at, is_single)
  cell = stage.cells[at]
  (@cell.low[k], @cell.high[k]) = (low, high)
  (@cell.kelvin[k], @cell.width[k]) = (cell.kelvin, cell.width)
  (@cell.cooling[k], @cell.slope[k]) = (cell.cooling, cell.slope)
  @cell.above.set(k, above)
  @cell.below.set(k, below)
  proof cell_is_found(@cabled(k, stage, copies), demand, at)
}

inline fn PlateRow.meet(edit self, copies: Row) {
  claim every k in 0..width {
    identical(@position(k), @cell.segment(k).position(copies[k], @demand[k]))
  }

  for k in 0..width {
    (above, below) = (@cell.above.get(k), @cell.below.get(k))
    linear = balance.uptake(@cell.slope[k], copies[k], above.linear, below.linear)
    square = copies[k] * (above.square + below.square)
    rise = balance.rise(@demand[k] - @cell.low[k], linear, square, @cell.width[k])
    @kelvin[k] = @cell.kelvin[k] + rise
    @cooling[k] = @cell.cooling[k] + rise * @cell.slope[k]
    @heat_above[k] = balance.heat_at(above, rise)
    @heat_below[k] = balance.heat_at(below, rise)
  }
}

// Ends the lanes whose plates all balance, and returns whether any is still running.
inline fn Batch.retire_balanced(edit self, sweep: ProofOnly<Size>) -> Bool {
  proved require are_statuses(@status, @jobs, @count, sweep, @plates.size)
  proved require every at, plate in @plates { plate.is_after(@jobs, @count, sweep, at) }
  claim @is_before(sweep + 1)
  claim result or every k in 0..@count { @jobs[k].last_sweep(sweep + 1) is not none }

  stages = @tables.stages[..]
  var upset: IntRow = [0; width]
  for at, stage in stages {
    invariant every k in 0..@count {
      if @status[k] == running { (upset[k] == 0) == holds_above(@jobs[k], sweep, at) }
    }

    from_below = if at + 1 < stages.size { @plates[at + 1].heat_above } else { zeros }
    plate = @plates[at]
    for k in 0..width {
      moved = from_below[k] - plate.from_below[k]
      holds = balance.holds(moved, @copies[k], plate.demand[k], plate.cooling[k], stage)
      upset[k] = if holds { upset[k] } else { 1 }
    }

    prove every k in 0..@count {
      if @status[k] == running {
        plate.holds(k, from_below, @copies, stage) == @jobs[k].holds(sweep, at)
      }
    } by {
      lane_holds(self, k, sweep, at, from_below)
    }
  }

  var any_running = 0
  for k in 0..width {
    invariant 0 <= any_running <= 1
      and every j in 0..k { any_running == 1 or @status[j] != running }

    @status[k] = if (@status[k] == running) & (upset[k] == 0) { balanced } else { @status[k] }
    any_running |= Int(@status[k] == running)
  }

  prove every at, plate in @plates { plate.is_before(@jobs, @count, sweep + 1, at) }

  any_running != 0
}

inline fn Batch.measure_budget(self, done: ProofOnly<Size>) -> Row {
  proved require @is_before(done)
  claim every k in 0..@count { is_budget(@jobs[k], done, @plates.size, result[k]) }

  var budget = zeros
  for at, stage in @tables.stages {
    invariant every k in 0..@count { is_budget(@jobs[k], done, at, budget[k]) }

    plate = @plates[at]
    for k in 0..width {
      budget[k] = max(budget[k], plate.cooling[k] / stage.cooling_at_limit)
    }

    proof unfold plate.is_before(@jobs, @count, done, at)
  }

  budget
}

inline fn Batch.measure_noise(self, group: Size, done: ProofOnly<Size>) -> Row {
  proved require @is_before(done)
  claim every k in 0..@count { is_noise(@jobs[k], group, done, @plates.size, result[k]) }

  GroupTable { room_photons, photon_kelvin, .. } = @tables.groups[group]
  var photons: Row = [room_photons; width]
  for at, plate in @plates {
    invariant every k in 0..@count { is_noise(@jobs[k], group, done, at, photons[k]) }

    passed = @groups[group].attenuators[at].passed
    for k in 0..width {
      own = attenuator.thermal_photons(photon_kelvin, plate.kelvin[k])
      photons[k] = attenuator.photons_after(photons[k], own, passed[k])
    }

    proof unfold plate.is_before(@jobs, @count, done, at)
    proof unfold @groups[group].is_loaded(@jobs, group)
  }

  photons
}
