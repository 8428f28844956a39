// The plain solver, which takes one plan at a time.
//
// Every plate starts at the cold end of its curve. A sweep goes down the stack, and balances each
// plate against its neighbors' latest temperatures (Gauss-Seidel). A warmer neighbor never cools a
// plate, so temperatures only rise, and one that passes the end of its curve will never come back.
import ./attenuator
import ./balance { Ending, Outcome }
import ./fridge { Lines }
import ./layouts { Layout }
import ./sweeps { Job, Position, Wiring }
import ./tables { Stage, Tables }

type PlateState {
  // Where the plan's cables begin in the stage's lists of pieces.
  first_above: Size,
  first_below: Size,
  signal_heat: F64,
  // H of the two cables, at this plate's temperature.
  heat_above: F64,
  heat_below: F64,
  kelvin: F64 = 0.0,
  cooling: F64 = 0.0,
  // What the plate was last balanced against, and the part of it that came from the plate below.
  demand: F64 = 0.0,
  from_below: F64 = 0.0,
  is_below_curve: Bool = false,
}

pub fn solve(tables: Tables, plan: Layout, lines: Lines, max_sweeps: Size) -> Outcome {
  spec job = Job.of(tables, plan, lines)
  claim identical(result, job.outcome(max_sweeps))

  var states = cold_start(tables, plan, proof_only(job))
  room_heat = tables.room[tables.groups[0].kinds[0][plan.cables[0]]].base
  ending = settle(tables.stages, room_heat, F64(lines), max_sweeps, edit states, proof_only(job))
  proof unfold job.outcome(max_sweeps)
  var outcome = Outcome { ..Outcome.blank(tables), ending }
  if ending is not :settled { return outcome }

  spec last = job.last_sweep(max_sweeps) else 0
  outcome.photons[0] = tables.groups[0].room_photons
  for at, state in states {
    invariant identical(outcome.photons[0], job.photons(last, at))
    invariant identical(outcome.strain, job.strain(last, at))

    own = attenuator.thermal_photons(tables.groups[0].photon_kelvin, state.kelvin)
    passed = attenuator.share_passed(plan.attenuators[at])
    outcome.kelvin[at] = state.kelvin
    outcome.photons[0] = attenuator.photons_after(outcome.photons[0], own, passed)
    outcome.strain = max(outcome.strain, state.cooling / tables.stages[at].cooling_at_limit)
  }

  outcome
}

// These two say that a state is plate `at` of the job, and that it's where a sweep left it.
spec fn PlateState.is_for(self, job: Job, at: Int) -> Bool {
  0 <= at < job.size()
    and identical(@wiring(job.tables.stages[at], F64(job.lines)), job.wiring(at))
    and identical(@signal_heat, job.signal_heat(at))
}

spec fn PlateState.is_after(self, job: Job, sweep: Int, at: Int) -> Bool {
  sweep >= 0
    and 0 <= at < job.size()
    and identical(@demand, job.demand(sweep, at))
    and identical(@from_below, job.heat_above(sweep, at + 1))
    and identical(@position(), job.position(sweep, at))
    and @is_below_curve == job.is_below_curve(sweep, at)
}

spec fn PlateState.wiring(self, stage: Stage, lines: F64) -> Wiring {
  Wiring { stage, first_above: @first_above, first_below: @first_below, lines }
}

spec fn PlateState.position(self) -> Position {
  Position { kelvin: @kelvin, cooling: @cooling, heat_above: @heat_above, heat_below: @heat_below }
}

// Whether the plates are ready for a sweep.
spec fn are_before(states: [PlateState], job: Job, sweep: Int) -> Bool {
  sweep >= 0 and states.size == job.size() and every at, state in states {
    state.is_for(job, at) and identical(state.heat_above, job.heat_above(sweep, at))
  }
}

fn cold_start(tables: Tables, plan: Layout, job: ProofOnly<Job>) -> List<PlateState> {
  proved require identical(job.tables, tables)
  proved require job.cables == plan.cables and job.attenuators == plan.attenuators
  claim are_before(result, job, 0)

  var states = List<PlateState>(), signal = tables.groups[0].signal
  for at, stage in tables.stages {
    invariant states.size == at and identical(signal, job.signal_into(at))

    is_last = at + 1 == tables.stages.size
    first_above = tables.groups[0].kinds[at][plan.cables[at]] * stage.cells.size
    first_below = if is_last {
      0
    } else {
      tables.groups[0].kinds[at + 1][plan.cables[at + 1]] * stage.cells.size
    }

    // The last plate also takes the signal that's delivered.
    passed = if is_last { 0.0 } else { attenuator.share_passed(plan.attenuators[at]) }
    states.push(PlateState {
      first_above,
      first_below,
      signal_heat: signal * (1.0 - passed),
      heat_above: stage.above[first_above].base,
      heat_below: stage.below[first_below].base,
    })

    signal *= passed
  }

  states
}

fn settle(
  stages: [Stage],
  room_heat: F64,
  lines: F64,
  max_sweeps: Size,
  edit states: [PlateState],
  job: ProofOnly<Job>,
) -> Ending {
  proved require identical(stages, job.tables.stages) and are_before(states, job, 0)
  proved require identical(room_heat, job.room_heat()) and identical(lines, F64(job.lines))
  claim result == job.ending(max_sweeps)
  claim if result is :settled {
    every at, state in states { state.is_after(job, job.last_sweep(max_sweeps) else 0, at) }
  }

  for sweep in 0..max_sweeps {
    invariant job.last_sweep(sweep) is none and are_before(states, job, sweep)

    for at, stage in stages {
      invariant job.overheated(sweep, at) is none
      invariant every other, state in states { state.is_for(job, other) }
      invariant every above in 0..at { states[above].is_after(job, sweep, above) }

      from_above = if at == 0 { room_heat } else { states[at - 1].heat_below }
      from_below = states.get(at + 1)?.heat_above else 0.0
      demand = balance.demand(stage.load, lines, states[at].signal_heat, from_above, from_below)
      prove identical(from_above, job.from_above(sweep, at))
      prove identical(from_below, job.heat_above(sweep, at + 1))
      if not states[at].meet(stage, lines, demand) {
        proof sweeps.stays_overheated(job, sweep, at + 1, job.size())
        proof sweeps.stays_ended(job, sweep + 1, max_sweeps)
        return :above_curve(at)
      }

      states[at].from_below = from_below
    }

    if is_balanced(stages, lines, states, proof_only(job), proof_only(sweep)) {
      proof sweeps.stays_ended(job, sweep + 1, max_sweeps)
      too_cold = states.find_where(state => state.is_below_curve) else return :settled
      return :below_curve(too_cold)
    }
  }

  :unsettled
}

fn is_balanced(
  stages: [Stage],
  lines: F64,
  states: [PlateState],
  job: ProofOnly<Job>,
  sweep: ProofOnly<Size>,
) -> Bool {
  proved require identical(stages, job.tables.stages) and identical(lines, F64(job.lines))
  proved require are_before(states, job, sweep + 1)
  proved require every at, state in states { state.is_after(job, sweep, at) }
  claim result == job.all_hold(sweep)

  for at, state in states {
    invariant every above in 0..at { job.holds(sweep, above) }

    moved = (states.get(at + 1)?.heat_above else 0.0) - state.from_below
    prove identical(moved, job.heat_above(sweep + 1, at + 1) - job.heat_above(sweep, at + 1))
    if not balance.holds(moved, lines, state.demand, state.cooling, stages[at].small_cooling) {
      return false
    }
  }

  true
}

// Moves the plate to where its uptake meets `demand`, or returns false if that's above its curve.
// If it's below the curve, the plate waits at the cold end, since its neighbors may yet warm it.
fn PlateState.meet(edit self, stage: Stage, lines: F64, demand: F64) -> Bool {
  spec wiring = (old self).wiring(stage, lines)
  claim result == not (demand > wiring.most())
  claim if result {
    identical(@demand, demand)
      and identical(@position(), wiring.position(demand))
      and @is_below_curve == (demand < wiring.segment_for(demand).low)
  }

  last = stage.cells.size - 1
  if demand > @uptake(stage, lines, last) { return false }

  var at = 0
  while at + 1 < last and @uptake(stage, lines, at + 1) <= demand {
    invariant wiring.cell_for(demand, at) == wiring.cell_for(demand, 0)

    at += 1
  }

  prove identical(wiring.segment_for(demand), wiring.segment(at))

  proof unfold wiring.segment(at).position(lines, demand)
  cell = stage.cells[at]
  (above, below) = (stage.above[@first_above + at], stage.below[@first_below + at])
  shortfall = demand - @uptake(stage, lines, at)
  linear = balance.uptake(cell.slope, lines, above.linear, below.linear)
  rise = balance.rise(shortfall, linear, lines * (above.square + below.square), cell.width)
  @kelvin = cell.kelvin + rise
  @cooling = cell.cooling + rise * cell.slope
  @heat_above = balance.heat_at(above, rise)
  @heat_below = balance.heat_at(below, rise)
  @demand = demand
  @is_below_curve = shortfall < 0.0
  true
}

fn PlateState.uptake(self, stage: Stage, lines: F64, cell: Size) -> F64 {
  claim identical(result, @wiring(stage, lines).uptake(cell))

  (above, below) = (stage.above[@first_above + cell], stage.below[@first_below + cell])
  balance.uptake(stage.cells[cell].cooling, lines, above.base, below.base)
}
