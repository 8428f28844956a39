// What it means to solve a plan, sweep by sweep. Only claims read this, and both solvers are proved
// to give `Job.outcome` to the last bit.
import ./attenuator
import ./balance { Ending, Outcome, Sum }
import ./bundle { Strand }
import ./fridge { Decibels, Lines }
import ./plans { Plan }
import ./tables { Cell, Piece, Stage, Tables }

// A plate with the bundles above and below it.
pub spec data CabledPlate { stage: Stage, upper: List<Strand>, lower: List<Strand>, copies: F64 }

// A cell with its cables' pieces. The uptake runs from `low` to `high` across it.
pub spec data Segment { low: F64, high: F64, cell: Cell, above: Piece, below: Piece }

// A plate's temperature, with its cooling and its two cables' H there.
pub spec data Position { kelvin: F64, cooling: F64, heat_above: F64, heat_below: F64 }

const no_cell = Cell { kelvin: 0.0, width: 0.0, cooling: 0.0, slope: 0.0 }

pub spec fn CabledPlate.cell(self, at: Int) -> Cell { @stage.cells.get(at) else no_cell }

pub spec fn CabledPlate.above(self, at: Int) -> Piece {
  bundle.total(@upper, @stage.above, @stage.cells.size, at, @upper.size)
}

pub spec fn CabledPlate.below(self, at: Int) -> Piece {
  bundle.total(@lower, @stage.below, @stage.cells.size, at, @lower.size)
}

pub spec fn CabledPlate.uptake(self, at: Int) -> F64 {
  balance.uptake(@cell(at).cooling, @copies, @above(at).base, @below(at).base)
}

pub spec fn CabledPlate.most(self) -> F64 { @uptake(@stage.cells.size - 1) }

// Goes up the curve from cell `at`, until the next cell begins above `demand`.
pub spec fn CabledPlate.cell_for(self, demand: F64, at: Int) -> Int {
  decreases @stage.cells.size - at

  is_passed = at + 2 < @stage.cells.size and @uptake(at + 1) <= demand
  if is_passed { @cell_for(demand, at + 1) } else { at }
}

pub spec fn CabledPlate.segment(self, at: Int) -> Segment {
  Segment {
    low: @uptake(at),
    high: @uptake(at + 1),
    cell: @cell(at),
    above: @above(at),
    below: @below(at),
  }
}

pub spec fn CabledPlate.segment_for(self, demand: F64) -> Segment {
  opaque

  @segment(@cell_for(demand, 0))
}

// Where the uptake meets `demand`.
pub spec fn Segment.position(self, copies: F64, demand: F64) -> Position {
  opaque

  linear = balance.uptake(@cell.slope, copies, @above.linear, @below.linear)
  rise = balance.rise(demand - @low, linear, copies * (@above.square + @below.square), @cell.width)
  Position {
    kelvin: @cell.kelvin + rise,
    cooling: @cell.cooling + rise * @cell.slope,
    heat_above: balance.heat_at(@above, rise),
    heat_below: balance.heat_at(@below, rise),
  }
}

pub spec fn CabledPlate.position(self, demand: F64) -> Position {
  @segment_for(demand).position(@copies, demand)
}

// One plan in a fridge, with some number of lines. The lists have an item for each group. Sweeps
// and plates are counted from 0.
pub spec data Job {
  tables: Tables,
  cables: List<List<Size>>,
  attenuators: List<List<Decibels>>,
  lines: List<Lines>,
}

pub spec fn Job.of(tables: Tables, plan: Plan, lines: [Lines]) -> Job {
  Job { tables, cables: plan.cables(), attenuators: plan.attenuators(), lines }
}

pub spec fn Job.with_split(self, group: Int, split: [Decibels]) -> Job {
  if not (0 <= group < @attenuators.size) { return self }
  Job { ..self, attenuators: @attenuators.with_item_at(group, split) }
}

pub spec fn Job.size(self) -> Int { @tables.stages.size }

pub spec fn Job.copies(self) -> F64 {
  F64(if @lines.size == 1 { @lines[0] } else { 1 })
}

pub spec fn Job.strands(self, span: Int) -> [Strand] {
  bundle.in_span(@tables, @cables, @lines, span)
}

pub spec fn Job.cabled(self, at: Int) -> CabledPlate {
  require 0 <= at < @size()

  (upper, lower) = (@strands(at), @strands(at + 1))
  CabledPlate { stage: @tables.stages[at], upper, lower, copies: @copies() }
}

pub spec fn Job.room_heat(self) -> F64 {
  bundle.total(@strands(0), @tables.room, 1, 0, @strands(0).size).base
}

pub spec fn Job.split(self, group: Int) -> [Decibels] {
  if 0 <= group < @attenuators.size { @attenuators[group] } else { [] }
}

pub spec fn Job.signal(self, group: Int) -> F64 {
  F64(bundle.count_of(@lines, group)) * (@tables.groups.get(group)?.signal else 0.0)
}

pub spec fn passed(split: [Decibels], at: Int) -> F64 {
  attenuator.share_passed(split.get(at) else 0)
}

// The last plate also takes the signal that's delivered.
pub spec fn passed_down(split: [Decibels], at: Int) -> F64 {
  if at + 1 == split.size { 0.0 } else { passed(split, at) }
}

pub spec fn signal_into(signal: F64, split: [Decibels], at: Int) -> F64 {
  if at <= 0 {
    signal
  } else {
    signal_into(signal, split, at - 1) * passed_down(split, at - 1)
  }
}

pub spec fn signal_spent(signal: F64, split: [Decibels], at: Int) -> F64 {
  signal_into(signal, split, at) * (1.0 - passed_down(split, at))
}

// The signal that the first `count` groups leave at a plate.
pub spec fn Job.signal_sum(self, at: Int, count: Int) -> Sum {
  decreases count

  if count <= 0 { return Sum {} }
  group = count - 1
  @signal_sum(at, group).plus(signal_spent(@signal(group), @split(group), at))
}

pub spec fn Job.signal_heat(self, at: Int) -> F64 { @signal_sum(at, @tables.groups.size).value() }

// What a sweep balances a plate against. The plate above has had its turn, and the one below
// hasn't.
pub spec fn Job.demand(self, sweep: Int, at: Int) -> F64 {
  require sweep >= 0, 0 <= at < @size()
  decreases (sweep, 2 * at + 1)

  (from_above, from_below) = (@from_above(sweep, at), @heat_above(sweep, at + 1))
  balance.demand(@tables.stages[at].load, @copies(), @signal_heat(at), from_above, from_below)
}

pub spec fn Job.from_above(self, sweep: Int, at: Int) -> F64 {
  require sweep >= 0, 0 <= at <= @size()
  decreases (sweep, 2 * at)

  if at == 0 { @room_heat() } else { @cabled(at - 1).position(@demand(sweep, at - 1)).heat_below }
}

// A plate's H_above as a sweep begins. It starts at the cold end of its curve.
pub spec fn Job.heat_above(self, sweep: Int, at: Int) -> F64 {
  require sweep >= 0, 0 <= at <= @size()
  decreases (sweep, 0)

  if at == @size() { return 0.0 }
  if sweep == 0 { return @cabled(at).above(0).base }
  @cabled(at).position(@demand(sweep - 1, at)).heat_above
}

pub spec fn Job.position(self, sweep: Int, at: Int) -> Position {
  require sweep >= 0, 0 <= at < @size()

  @cabled(at).position(@demand(sweep, at))
}

// The first of the top `count` plates that a sweep takes past the end of its curve.
pub spec fn Job.overheated(self, sweep: Int, count: Int) -> Size? {
  require sweep >= 0, 0 <= count <= @size()

  if count == 0 { return none }
  at = count - 1
  if @overheated(sweep, at) is some(earlier) { return earlier }
  if @demand(sweep, at) > @cabled(at).most() { Size(at) } else { none }
}

// Whether a plate is still in balance at the end of a sweep.
pub spec fn Job.holds(self, sweep: Int, at: Int) -> Bool {
  opaque

  require sweep >= 0, 0 <= at < @size()

  balance.holds(
    @heat_above(sweep + 1, at + 1) - @heat_above(sweep, at + 1),
    @copies(),
    @demand(sweep, at),
    @position(sweep, at).cooling,
    @tables.stages[at],
  )
}

pub spec fn Job.all_hold(self, sweep: Int) -> Bool {
  require sweep >= 0

  every at in 0..@size() { @holds(sweep, at) }
}

// The first of `count` sweeps that overheats a plate or balances them all.
pub spec fn Job.last_sweep(self, count: Int) -> Int? {
  claim if result is some(sweep) { 0 <= sweep < count }

  if count <= 0 { return none }
  sweep = count - 1
  if @last_sweep(sweep) is some(earlier) { return earlier }
  if @overheated(sweep, @size()) is not none or @all_hold(sweep) { sweep } else { none }
}

pub spec fn Job.is_below_curve(self, sweep: Int, at: Int) -> Bool {
  require sweep >= 0, 0 <= at < @size()

  @demand(sweep, at) < @cabled(at).segment_for(@demand(sweep, at)).low
}

// The first of the top `count` plates that a sweep leaves below its curve.
pub spec fn Job.too_cold(self, sweep: Int, count: Int) -> Size? {
  require sweep >= 0, 0 <= count <= @size()
  claim match result {
    some(first) => first < count and @is_below_curve(sweep, first)
    none => true
  }

  claim every at in 0..(result else count) { not @is_below_curve(sweep, at) }

  if count == 0 { return none }
  at = count - 1
  if @too_cold(sweep, at) is some(earlier) { return earlier }
  if @is_below_curve(sweep, at) { Size(at) } else { none }
}

pub spec fn Job.ending(self, max_sweeps: Int) -> Ending {
  last = @last_sweep(max_sweeps) else return :unsettled
  if @overheated(last, @size()) is some(at) { return :above_curve(at) }
  if @too_cold(last, @size()) is some(at) { :below_curve(at) } else { :settled }
}

// A group's noise that leaves the top `count` plates, and the largest budget of any of them.
pub spec fn Job.photons(self, group: Int, sweep: Int, count: Int) -> F64 {
  require sweep >= 0, 0 <= count <= @size()

  if count == 0 { return @tables.groups.get(group)?.room_photons else 0.0 }
  at = count - 1
  photon_kelvin = @tables.groups.get(group)?.photon_kelvin else 0.0
  own = attenuator.thermal_photons(photon_kelvin, @position(sweep, at).kelvin)
  attenuator.photons_after(@photons(group, sweep, at), own, passed(@split(group), at))
}

pub spec fn Job.budget(self, sweep: Int, count: Int) -> F64 {
  require sweep >= 0, 0 <= count <= @size()

  if count == 0 { return 0.0 }
  at = count - 1
  max(@budget(sweep, at), @position(sweep, at).cooling / @tables.stages[at].cooling_at_limit)
}

pub spec fn Job.kelvin(self, sweep: Int, at: Int) -> F64 {
  if sweep >= 0 and 0 <= at < @size() { @position(sweep, at).kelvin } else { 0.0 }
}

pub spec fn Job.outcome(self, max_sweeps: Int) -> Outcome {
  opaque

  claim result.kelvin.size == @size() and result.photons.size == @tables.groups.size

  (ending, last) = (@ending(max_sweeps), @last_sweep(max_sweeps) else 0)
  is_settled = ending is :settled
  Outcome {
    ending,
    kelvin: range_list(0, @size()).map(at => if is_settled { @kelvin(last, at) } else { 0.0 }),
    photons: range_list(0, @tables.groups.size).map(group => {
      if is_settled { @photons(group, last, @size()) } else { 0.0 }
    }),
    budget: if is_settled { @budget(last, @size()) } else { 0.0 },
  }
}

// A sweep puts each plate where its uptake meets a demand. In a plan that has settled, that demand
// is one that the plate's curve can meet, and it's still right: it has the final heat from the
// plate above, and differs from the final heat from the one below by a billionth of the cooling at
// most.
pub proof fn settled_plans_balance(job: Job, max_sweeps: Int, at: Int) {
  require job.outcome(max_sweeps).ending is :settled, 0 <= at < job.size()

  spec last = job.last_sweep(max_sweeps) else 0
  spec (stage, copies) = (job.tables.stages[at], job.copies())
  spec (here, demand) = (job.position(last, at), job.demand(last, at))
  spec above = if at == 0 { job.room_heat() } else { job.position(last, at - 1).heat_below }
  spec below = if at + 1 == job.size() { 0.0 } else { job.position(last, at + 1).heat_above }
  spec below_before = job.heat_above(last, at + 1)
  spec upset = copies * (below - below_before).abs()
  claim identical(job.outcome(max_sweeps).kelvin[at], here.kelvin)
  claim identical(demand, stage.load + copies * (job.signal_heat(at) + above + below_before))
  claim not (demand < job.cabled(at).segment_for(demand).low or demand > job.cabled(at).most())

  // A demand is a sum of heats, and no file can make one of those negative.
  claim demand < 0.0 or balance.is_within_a_billionth(upset, here.cooling, stage.small_cooling)

  unfold job.outcome(max_sweeps)
  last_sweep_ends(job, max_sweeps)
  if job.overheated(last, at + 1) is not none { stays_overheated(job, last, at + 1, job.size()) }
  prove job.holds(last, at)
  unfold job.holds(last, at)
}

proof fn last_sweep_ends(job: Job, count: Int) {
  claim if job.last_sweep(count) is some(sweep) {
    job.overheated(sweep, job.size()) is not none or job.all_hold(sweep)
  }

  decreases count

  if count > 0 { last_sweep_ends(job, count - 1) }
}

// Once a plan has ended, more sweeps change nothing.
pub proof fn stays_ended(job: Job, count: Int, more: Int) {
  require job.last_sweep(count) is not none, count <= more
  claim job.last_sweep(more) == job.last_sweep(count)
  decreases more - count

  if count < more { stays_ended(job, count, more - 1) }
}

pub proof fn stays_overheated(job: Job, sweep: Int, count: Int, more: Int) {
  require sweep >= 0, 0 <= count <= more <= job.size(), job.overheated(sweep, count) is not none
  claim job.overheated(sweep, more) == job.overheated(sweep, count)
  decreases more - count

  if count < more { stays_overheated(job, sweep, count, more - 1) }
}
