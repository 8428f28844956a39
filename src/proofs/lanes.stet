// Why each lane follows its job's sweeps.
part of lanes

spec fn CellRow.segment(self, k: Lane) -> Segment {
  Segment {
    low: @low[k],
    high: @high[k],
    cell: Cell { kelvin: @kelvin[k], width: @width[k], cooling: @cooling[k], slope: @slope[k] },
    above: @above.get(k),
    below: @below.get(k),
  }
}

spec fn PlateRow.cabled(self, k: Lane, stage: Stage, copies: F64) -> CabledPlate {
  CabledPlate { stage, upper: @upper[k].strands(), lower: @lower[k].strands(), copies }
}

spec fn PlateRow.position(self, k: Lane) -> Position {
  Position {
    kelvin: @kelvin[k],
    cooling: @cooling[k],
    heat_above: @heat_above[k],
    heat_below: @heat_below[k],
  }
}

// A lane searches for its cell from a guess, and keeps it for as long as it will do. The plain
// solver goes up from the first. They agree because the uptake never falls.

spec fn is_rising(cabled: CabledPlate) -> Bool {
  opaque

  every at in 1..cabled.stage.cells.size { cabled.uptake(at - 1) <= cabled.uptake(at) }
}

proof fn sums_rise(a: F64, next_a: F64, b: F64, next_b: F64) {
  require 0.0 <= a <= next_a, 0.0 <= b <= next_b
  claim 0.0 <= a + b <= next_a + next_b

  prove a + b <= next_a + b
}

proof fn products_rise(count: F64, a: F64, next_a: F64) {
  require 1.0 <= count <= 1e19, 0.0 <= a <= next_a
  claim 0.0 <= count * a <= count * next_a
}

proof fn strand_rises(strand: Strand, pieces: [Piece], cell_count: Size, at: Int) {
  require pieces.size <= 1 << 48, tables.heat_never_falls(pieces, cell_count), 1 <= at < cell_count

  spec low = strand.piece(pieces, cell_count, at - 1)
  claim 0.0 <= low.base <= strand.piece(pieces, cell_count, at).base

  place = strand.kind * cell_count + at
  (one, next_one) = (pieces.get(place - 1)?.base else 0.0, pieces.get(place)?.base else 0.0)
  products_rise(F64(strand.count), one, next_one)
}

proof fn bundle_rises(strands: [Strand], pieces: [Piece], cell_count: Size, at: Int, count: Int) {
  require pieces.size <= 1 << 48, tables.heat_never_falls(pieces, cell_count), 1 <= at < cell_count

  spec low = bundle.total(strands, pieces, cell_count, at - 1, count)
  claim 0.0 <= low.base <= bundle.total(strands, pieces, cell_count, at, count).base

  decreases count

  if 0 < count <= strands.size {
    last = strands[count - 1]
    strand_rises(last, pieces, cell_count, at)
    bundle_rises(strands, pieces, cell_count, at, count - 1)
    others = bundle.total(strands, pieces, cell_count, at - 1, count - 1).base
    next_others = bundle.total(strands, pieces, cell_count, at, count - 1).base
    own = last.piece(pieces, cell_count, at - 1).base
    sums_rise(others, next_others, own, last.piece(pieces, cell_count, at).base)
  }
}

proof fn uptake_rises(job: Job, plate: Int) {
  require 0 <= plate < job.size()
  claim is_rising(job.cabled(plate))

  cabled = job.cabled(plate)
  count = cabled.stage.cells.size
  prove every at in 1..count { cabled.uptake(at - 1) <= cabled.uptake(at) } by {
    bundle_rises(cabled.upper, cabled.stage.above, count, at, cabled.upper.size)
    bundle_rises(cabled.lower, cabled.stage.below, count, at, cabled.lower.size)
    (above, next_above) = (cabled.above(at - 1).base, cabled.above(at).base)
    (below, next_below) = (cabled.below(at - 1).base, cabled.below(at).base)
    (heat, next_heat) = (above + below, next_above + next_below)
    sums_rise(above, next_above, below, next_below)
    products_rise(cabled.copies, heat, next_heat)
    (cooling, next_cooling) = (cabled.cell(at - 1).cooling, cabled.cell(at).cooling)
    sums_rise(cooling, next_cooling, cabled.copies * heat, cabled.copies * next_heat)
  }

  unfold is_rising(cabled)
}

// Whether `demand` is in cell `at`, or beyond the end of the curve that it's at.
spec fn is_in_cell(cabled: CabledPlate, demand: F64, at: Int) -> Bool {
  0 <= at < cabled.stage.cells.size - 1
    and (at == 0 or cabled.uptake(at) <= demand)
    and (at + 2 == cabled.stage.cells.size or not (cabled.uptake(at + 1) <= demand))
}

proof fn search_ends_at(cabled: CabledPlate, demand: F64, from: Int, at: Int) {
  require is_rising(cabled), is_in_cell(cabled, demand, at), 0 <= from <= at
  claim cabled.cell_for(demand, from) == at and (from == 0 or cabled.uptake(from) <= demand)
  decreases at - from

  if from < at { search_ends_at(cabled, demand, from + 1, at) }
}

// A segment that's kept is the right one for every demand that it would be kept for.
spec fn serves(segment: Segment, cabled: CabledPlate) -> Bool {
  opaque

  every demand: F64 {
    if segment.low <= demand < segment.high { identical(segment, cabled.segment_for(demand)) }
  }
}

spec fn is_found(segment: Segment, cabled: CabledPlate, demand: F64) -> Bool {
  not is_rising(cabled)
    or (serves(segment, cabled) and identical(segment, cabled.segment_for(demand)))
}

proof fn cell_is_found(cabled: CabledPlate, demand: F64, at: Int) {
  require is_in_cell(cabled, demand, at)
  claim is_found(cabled.segment(at), cabled, demand)

  if is_rising(cabled) {
    prove every other: F64 {
      if is_in_cell(cabled, other, at) { identical(cabled.segment(at), cabled.segment_for(other)) }
    } by {
      search_ends_at(cabled, other, 0, at)
    }

    unfold serves(cabled.segment(at), cabled)
  }
}

// What putting a plan in a lane sets up.

spec fn are_jobs(jobs: [Job], tables: Tables, copies: Row, room_heat: Row) -> Bool {
  every k in 0..width {
    if k < jobs.size {
      identical(jobs[k].tables, tables)
        and jobs[k].attenuators.size == tables.groups.size
        and identical(copies[k], jobs[k].copies())
        and identical(room_heat[k], jobs[k].room_heat())
    } else {
      copies[k] == 0.0
    }
  }
}

spec fn PlateRow.is_cabled_as(self, k: Lane, cabled: CabledPlate) -> Bool {
  @upper[k].strands() == cabled.upper
    and @lower[k].strands() == cabled.lower
    and identical(@coldest_heat[k], cabled.above(0).base)
    and identical(@most[k], cabled.most())
    and serves(@cell.segment(k), cabled)
}

spec fn PlateRow.lane_is_wired(self, k: Lane, job: Job, at: Int) -> Bool {
  0 <= at < job.size() and @is_cabled_as(k, job.cabled(at))
}

spec fn PlateRow.is_wired(self, jobs: [Job], at: Int) -> Bool {
  opaque

  every k in 0..width { k >= jobs.size or @lane_is_wired(k, jobs[k], at) }
}

spec fn PlateRow.has_same_plans(self, before: PlateRow) -> Bool {
  identical(@upper, before.upper)
    and identical(@lower, before.lower)
    and identical(@coldest_heat, before.coldest_heat)
    and identical(@most, before.most)
}

spec fn PlateRow.keeps_cables_but(self, before: PlateRow, changed: Lane) -> Bool {
  every k in 0..width {
    if k != changed {
      @upper[k] == before.upper[k]
        and @lower[k] == before.lower[k]
        and identical(@coldest_heat[k], before.coldest_heat[k])
        and identical(@most[k], before.most[k])
        and identical(@cell.segment(k), before.cell.segment(k))
    }
  }
}

proof fn cables_are_set(
  before: PlateRow,
  plate: PlateRow,
  jobs: [Job],
  k: Lane,
  job: Job,
  at: Int,
) {
  require k <= jobs.size, before.is_wired(jobs, at)
  require plate.keeps_cables_but(before, k)
  require plate.lane_is_wired(k, job, at)
  claim plate.is_wired(with_job(jobs, k, job), at)
}

spec fn GroupRow.has_split(self, k: Lane, signal: F64, split: [Decibels]) -> Bool {
  identical(@signal[k], signal) and every at, row in @attenuators {
    identical(row.passed[k], sweeps.passed(split, at))
      and identical(row.heat[k], sweeps.signal_spent(signal, split, at))
  }
}

spec fn GroupRow.is_loaded(self, jobs: [Job], group: Int) -> Bool {
  opaque

  every k in 0..width {
    k >= jobs.size or @has_split(k, jobs[k].signal(group), jobs[k].split(group))
  }
}

spec fn GroupRow.keeps_splits_but(self, before: GroupRow, changed: Lane) -> Bool {
  @attenuators.size == before.attenuators.size and every k in 0..width {
    k == changed
      or (identical(@signal[k], before.signal[k]) and every at, row in @attenuators {
        identical(row.passed[k], before.attenuators[at].passed[k])
          and identical(row.heat[k], before.attenuators[at].heat[k])
      })
  }
}

// Where the lanes are, as the sweeps go on.

// A job's status once the top `count` plates have had their turn in a sweep.
spec fn status_of(job: Job, sweep: Int, count: Int) -> Int {
  if not (sweep >= 0 and 0 <= count <= job.size()) { return empty }
  if job.last_sweep(sweep) is some(last) {
    if job.overheated(last, job.size()) is some(at) { at } else { balanced }
  } else {
    if job.overheated(sweep, count) is some(at) { at } else { running }
  }
}

spec fn are_statuses(status: IntRow, jobs: [Job], count: Int, sweep: Int, at: Int) -> Bool {
  every k in 0..width {
    status[k] == if k < min(count, jobs.size) { status_of(jobs[k], sweep, at) } else { empty }
  }
}

// Whether lane `k` of plate `at` is where a sweep left it.
spec fn PlateRow.is_at(self, k: Lane, job: Job, sweep: Int, at: Int) -> Bool {
  sweep >= 0
    and 0 <= at < job.size()
    and identical(@demand[k], job.demand(sweep, at))
    and identical(@cell.segment(k), job.cabled(at).segment_for(job.demand(sweep, at)))
    and identical(@position(k), job.position(sweep, at))
}

// A lane that balanced in an earlier sweep has stayed there.
spec fn PlateRow.is_held(self, k: Lane, job: Job, sweep: Int, at: Int) -> Bool {
  status_of(job, sweep, 0) != balanced or @is_at(k, job, job.last_sweep(sweep) else 0, at)
}

spec fn PlateRow.lane_is_before(self, k: Lane, job: Job, sweep: Int, at: Int) -> Bool {
  sweep >= 0
    and 0 <= at < job.size()
    and identical(@signal_heat[k], job.signal_heat(at))
    and @is_held(k, job, sweep, at)
    and (job.last_sweep(sweep) is not none or identical(@heat_above[k], job.heat_above(sweep, at)))
}

spec fn PlateRow.lane_is_after(self, k: Lane, job: Job, sweep: Int, at: Int) -> Bool {
  sweep >= 0
    and 0 <= at < job.size()
    and identical(@signal_heat[k], job.signal_heat(at))
    and @is_held(k, job, sweep, at)
    and (status_of(job, sweep, at + 1) != running
      or (@is_at(k, job, sweep, at) and identical(@from_below[k], job.heat_above(sweep, at + 1))))
}

// Whether a plate's turn in a sweep is still to come, or is over.
spec fn PlateRow.is_before(self, jobs: [Job], count: Int, sweep: Int, at: Int) -> Bool {
  opaque

  every k in 0..width {
    k >= min(count, jobs.size) or @lane_is_before(k, jobs[k], sweep, at)
  }
}

spec fn PlateRow.is_after(self, jobs: [Job], count: Int, sweep: Int, at: Int) -> Bool {
  opaque

  every k in 0..width {
    k >= min(count, jobs.size) or @lane_is_after(k, jobs[k], sweep, at)
  }
}

spec fn Batch.is_before(self, sweep: Int) -> Bool {
  are_statuses(@status, @jobs, @count, sweep, 0)
    and every at, plate in @plates { plate.is_before(@jobs, @count, sweep, at) }
}

proof fn plate_has_started(before: PlateRow, plate: PlateRow, jobs: [Job], count: Int, at: Int) {
  require count <= jobs.size <= width, before.is_wired(jobs, at)
  require plate.has_same_plans(before), identical(plate.cell, before.cell)
  require identical(plate.heat_above, plate.coldest_heat)
  require every k in 0..count { identical(plate.signal_heat[k], jobs[k].signal_heat(at)) }
  claim plate.is_wired(jobs, at)
  claim plate.is_before(jobs, count, 0, at)
}

// What a plate's turn begins with. Its methods say what the code then does to each lane.
spec data Turn {
  at: Size,
  stage: Stage,
  copies: Row,
  from_above: Row,
  from_below: Row,
  plate: PlateRow,
  status: IntRow,
}

spec fn Turn.demand(self, k: Lane) -> F64 {
  if @status[k] != running { return @plate.demand[k] }
  balance.demand(@stage.load, @copies[k], @plate.signal_heat[k], @from_above[k], @from_below[k])
}

spec fn Turn.next_status(self, k: Lane) -> Int {
  if @status[k] == running and @demand(k) > @plate.most[k] { @at } else { @status[k] }
}

spec fn Turn.is_stray(self, k: Lane) -> Bool {
  @next_status(k) == running and not (@plate.cell.low[k] <= @demand(k) < @plate.cell.high[k])
}

spec fn Turn.gives_cell(self, k: Lane, segment: Segment) -> Bool {
  if @is_stray(k) {
    is_found(segment, @plate.cabled(k, @stage, @copies[k]), @demand(k))
  } else {
    identical(segment, @plate.cell.segment(k))
  }
}

spec fn Turn.gives_lane(self, k: Lane, plate: PlateRow, status: IntRow) -> Bool {
  status[k] == @next_status(k)
    and identical(plate.demand[k], @demand(k))
    and @gives_cell(k, plate.cell.segment(k))
    and identical(plate.position(k), plate.cell.segment(k).position(@copies[k], plate.demand[k]))
}

spec fn Turn.gives(self, plate: PlateRow, status: IntRow) -> Bool {
  plate.has_same_plans(@plate)
    and identical(plate.signal_heat, @plate.signal_heat)
    and identical(plate.from_below, @from_below)
    and every k in 0..width { @gives_lane(k, plate, status) }
}

spec fn Turn.is_for(self, k: Lane, job: Job, sweep: Int) -> Bool {
  sweep >= 0
    and @at < job.size()
    and identical(@stage, job.tables.stages[@at])
    and identical(@copies[k], job.copies())
    and (@status[k] != running
      or (identical(@from_above[k], job.from_above(sweep, @at))
        and identical(@from_below[k], job.heat_above(sweep, @at + 1))))
}

proof fn lane_stays_wired(
  turn: Turn,
  plate: PlateRow,
  status: IntRow,
  k: Lane,
  job: Job,
  sweep: Int,
) {
  require turn.gives(plate, status), turn.is_for(k, job, sweep)
  require turn.plate.lane_is_wired(k, job, turn.at)

  spec cabled = job.cabled(turn.at)
  claim plate.lane_is_wired(k, job, turn.at)
  claim status[k] != running or identical(plate.cell.segment(k), cabled.segment_for(turn.demand(k)))

  uptake_rises(job, turn.at)
  prove turn.gives_lane(k, plate, status)
}

proof fn turn_is_right(
  turn: Turn,
  plate: PlateRow,
  status: IntRow,
  jobs: [Job],
  count: Int,
  sweep: Int,
) {
  spec at = turn.at

  require 0 <= count <= jobs.size <= width, turn.gives(plate, status)
  require every k in 0..jobs.size { turn.is_for(k, jobs[k], sweep) }
  require turn.plate.is_wired(jobs, at)
  require turn.plate.is_before(jobs, count, sweep, at),
    are_statuses(turn.status, jobs, count, sweep, at)

  claim plate.is_wired(jobs, at)
  claim plate.is_after(jobs, count, sweep, at) and are_statuses(status, jobs, count, sweep, at + 1)
  claim every k in 0..count {
    if status[k] == running {
      identical(plate.heat_below[k], jobs[k].from_above(sweep, at + 1))
    }
  }

  prove every k in 0..jobs.size { plate.lane_is_wired(k, jobs[k], at) } by {
    lane_stays_wired(turn, plate, status, k, jobs[k], sweep)
  }

  prove every k in 0..count {
    plate.lane_is_after(k, jobs[k], sweep, at)
      and status[k] == status_of(jobs[k], sweep, at + 1)
      and (status[k] != running
        or identical(plate.heat_below[k], jobs[k].from_above(sweep, at + 1)))
  }
}

// The end of a sweep.

spec fn PlateRow.holds(self, k: Lane, from_below: Row, copies: Row, stage: Stage) -> Bool {
  moved = from_below[k] - @from_below[k]
  balance.holds(moved, copies[k], @demand[k], @cooling[k], stage)
}

spec fn holds_above(job: Job, sweep: Int, count: Int) -> Bool {
  sweep >= 0 and every at in 0..min(count, job.size()) { job.holds(sweep, at) }
}

// A lane that's running at the end of a sweep was running all through it.
proof fn was_running(job: Job, sweep: Int, count: Int) {
  require 0 <= count <= job.size(), status_of(job, sweep, job.size()) == running
  claim status_of(job, sweep, count) == running

  if job.overheated(sweep, count) is not none {
    sweeps.stays_overheated(job, sweep, count, job.size())
  }
}

proof fn lane_holds(batch: Batch, k: Lane, sweep: Int, at: Size, from_below: Row) {
  spec (plates, jobs) = (batch.plates, batch.jobs)

  require k < batch.count, sweep >= 0, at < plates.size
  require status_of(jobs[k], sweep, plates.size) == running
  require every other, plate in plates { plate.is_after(jobs, batch.count, sweep, other) }
  require identical(
    from_below,
    if at + 1 < plates.size { plates[at + 1].heat_above } else { zeros },
  )

  claim plates[at].holds(k, from_below, batch.copies, batch.tables.stages[at])
    == jobs[k].holds(sweep, at)

  was_running(jobs[k], sweep, at + 1)
  prove plates[at].lane_is_after(k, jobs[k], sweep, at)

  prove identical(from_below[k], jobs[k].heat_above(sweep + 1, at + 1))
}

// The outcome.

spec fn is_budget(job: Job, done: Int, count: Int, budget: F64) -> Bool {
  last = job.last_sweep(done) else return true
  0 <= count <= job.size()
    and (status_of(job, done, 0) != balanced or identical(budget, job.budget(last, count)))
}

spec fn is_noise(job: Job, group: Int, done: Int, count: Int, photons: F64) -> Bool {
  last = job.last_sweep(done) else return true
  0 <= count <= job.size()
    and (status_of(job, done, 0) != balanced or identical(photons, job.photons(group, last, count)))
}

spec fn Batch.lane_ending(self, k: Lane) -> Ending {
  if Size.of(@status[k]) is some(at) { return :above_curve(at) }
  if @status[k] != balanced { return :unsettled }
  too_cold = @plates.find_where(plate => plate.demand[k] < plate.cell.low[k]) else return :settled
  :below_curve(Size(too_cold))
}

proof fn lane_is_solved(batch: Batch, k: Lane, done: Int, max_sweeps: Size) {
  require k < batch.count, done >= 0, batch.is_before(done)

  spec job = batch.jobs[k]

  require job.last_sweep(max_sweeps) == job.last_sweep(done)
  require is_budget(job, done, batch.plates.size, batch.budget[k])
  require every group, row in batch.photons {
    is_noise(job, group, done, batch.plates.size, row[k])
  }

  claim identical(batch.outcome(k), job.outcome(max_sweeps))

  prove batch.status[k] == status_of(job, done, 0)
  prove every at, plate in batch.plates { plate.is_held(k, job, done, at) }

  prove batch.lane_ending(k) == job.ending(max_sweeps)
  unfold job.outcome(max_sweeps)
}
