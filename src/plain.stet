// The plain solver, which takes one plan at a time.
//
// Every plate starts at the cold end of its curve. A sweep goes down the stack, and balances each
// plate against its neighbors' latest temperatures (Gauss-Seidel). A warmer neighbor never cools a
// plate, so temperatures only rise, and one that passes the end of its curve will never come back.
import ./attenuator
import ./balance { Ending, Outcome, Sum }
import ./bundle { Bundle }
import ./fridge { Lines }
import ./plans { Plan }
import ./sweeps { Job, Position, CabledPlate }
import ./tables { Stage, Tables }

type PlateState {
  // The plan's cables above and below the plate.
  upper: Bundle,
  lower: Bundle,
  signal_heat: Sum = Sum {},
  // H of the two bundles, at this plate's temperature.
  heat_above: F64,
  heat_below: F64,
  kelvin: F64 = 0.0,
  cooling: F64 = 0.0,
  // What the plate was last balanced against, and the part of it that came from the plate below.
  demand: F64 = 0.0,
  from_below: F64 = 0.0,
  is_below_curve: Bool = false,
}

pub fn solve(tables: Tables, plan: Plan, lines: [Lines], max_sweeps: Size) -> Outcome {
  spec job = Job.of(tables, plan, lines)
  claim identical(result, job.outcome(max_sweeps))

  var states = cold_start(tables, plan, lines, proof_only(job))
  (room_heat, copies) = (states[0].upper.room_heat(tables), F64(bundle.copies(lines)))
  ending = settle(tables.stages, room_heat, copies, max_sweeps, edit states, proof_only(job))
  proof unfold job.outcome(max_sweeps)
  var outcome = Outcome { ..Outcome.blank(tables), ending }
  if ending is not :settled { return outcome }

  spec last = job.last_sweep(max_sweeps) else 0
  for at, state in states {
    invariant identical(outcome.budget, job.budget(last, at))

    outcome.kelvin[at] = state.kelvin
    outcome.budget = max(outcome.budget, state.cooling / tables.stages[at].cooling_at_limit)
  }

  for group, table in tables.groups {
    invariant every done in 0..group {
      identical(outcome.photons[done], job.photons(done, last, states.size))
    }

    var photons = table.room_photons
    for at, state in states {
      invariant identical(photons, job.photons(group, last, at))

      own = attenuator.thermal_photons(table.photon_kelvin, state.kelvin)
      passed = attenuator.share_passed(plan.wirings[group].attenuators[at])
      photons = attenuator.photons_after(photons, own, passed)
    }

    outcome.photons[group] = photons
  }

  outcome
}

// These two say that a state is plate `at` of the job, and that it's where a sweep left it.
spec fn PlateState.is_for(self, job: Job, at: Int) -> Bool {
  0 <= at < job.size()
    and identical(@cabled(job.tables.stages[at], job.copies()), job.cabled(at))
    and identical(@signal_heat.value(), job.signal_heat(at))
}

spec fn PlateState.is_after(self, job: Job, sweep: Int, at: Int) -> Bool {
  sweep >= 0
    and 0 <= at < job.size()
    and identical(@demand, job.demand(sweep, at))
    and identical(@from_below, job.heat_above(sweep, at + 1))
    and identical(@position(), job.position(sweep, at))
    and @is_below_curve == job.is_below_curve(sweep, at)
}

spec fn PlateState.cabled(self, stage: Stage, copies: F64) -> CabledPlate {
  CabledPlate { stage, upper: @upper.strands(), lower: @lower.strands(), copies }
}

spec fn PlateState.position(self) -> Position {
  Position { kelvin: @kelvin, cooling: @cooling, heat_above: @heat_above, heat_below: @heat_below }
}

// Whether the plates are ready for a sweep.
spec fn are_before(states: [PlateState], job: Job, sweep: Int) -> Bool {
  sweep >= 0 and states.size == job.size() and every at, state in states {
    state.is_for(job, at) and identical(state.heat_above, job.heat_above(sweep, at))
  }
}

inline fn cold_start(
  tables: Tables,
  plan: Plan,
  lines: [Lines],
  job: ProofOnly<Job>,
) -> List<PlateState> {
  proved require identical(job, Job.of(tables, plan, lines))
  claim are_before(result, job, 0)

  var states = List.filled_by(tables.stages.size, at => {
    (upper, lower) = (Bundle(tables, plan, lines, at), Bundle(tables, plan, lines, at + 1))
    is_single = bundle.are_single(upper, lower)
    (above, below) = bundle.in_cell(tables.stages[at], upper, lower, 0, is_single)
    PlateState { upper, lower, heat_above: above.base, heat_below: below.base }
  })

  spec wired = states
  for group in 0..tables.groups.size {
    invariant every at, state in states {
      identical(state, PlateState { ..wired[at], signal_heat: job.signal_sum(at, group) })
    }

    split = plan.wirings[group].attenuators
    var signal = bundle.signal(tables, lines, group)
    for at, edit state in states {
      invariant identical(signal, sweeps.signal_into(job.signal(group), split, at))

      // The last plate also takes the signal that's delivered.
      passed = if at + 1 == split.size { 0.0 } else { attenuator.share_passed(split[at]) }
      state.signal_heat = state.signal_heat.plus(signal * (1.0 - passed))
      signal *= passed
    }
  }

  states
}

inline fn settle(
  stages: [Stage],
  room_heat: F64,
  copies: F64,
  max_sweeps: Size,
  edit states: [PlateState],
  job: ProofOnly<Job>,
) -> Ending {
  proved require identical(stages, job.tables.stages) and are_before(states, job, 0)
  proved require identical(room_heat, job.room_heat()) and identical(copies, job.copies())
  claim result == job.ending(max_sweeps)
  claim if result is :settled {
    every at, state in states { state.is_after(job, job.last_sweep(max_sweeps) else 0, at) }
  }

  for sweep in 0..max_sweeps {
    invariant job.last_sweep(sweep) is none and are_before(states, job, sweep)

    for at, stage in stages {
      invariant job.overheated(sweep, at) is none

      from_above = if at == 0 { room_heat } else { states[at - 1].heat_below }
      from_below = states.get(at + 1)?.heat_above else 0.0
      signal_heat = states[at].signal_heat.value()
      demand = balance.demand(stage.load, copies, signal_heat, from_above, from_below)
      prove identical(from_above, job.from_above(sweep, at))
      prove identical(from_below, job.heat_above(sweep, at + 1))
      is_met = if bundle.are_single(states[at].upper, states[at].lower) {
        states[at].meet(stage, copies, demand, is_single: true)
      } else {
        states[at].meet(stage, copies, demand, is_single: false)
      }

      if not is_met {
        proof sweeps.stays_overheated(job, sweep, at + 1, job.size())
        proof sweeps.stays_ended(job, sweep + 1, max_sweeps)
        return :above_curve(at)
      }

      states[at].from_below = from_below
    }

    if is_balanced(stages, copies, states, proof_only(job), proof_only(sweep)) {
      proof sweeps.stays_ended(job, sweep + 1, max_sweeps)
      too_cold = states.find_where(state => state.is_below_curve) else return :settled
      return :below_curve(too_cold)
    }
  }

  :unsettled
}

fn is_balanced(
  stages: [Stage],
  copies: F64,
  states: [PlateState],
  job: ProofOnly<Job>,
  sweep: ProofOnly<Size>,
) -> Bool {
  proved require identical(stages, job.tables.stages) and identical(copies, job.copies())
  proved require are_before(states, job, sweep + 1)
  proved require every at, state in states { state.is_after(job, sweep, at) }
  claim result == job.all_hold(sweep)

  for at, state in states {
    invariant every above in 0..at { job.holds(sweep, above) }

    moved = (states.get(at + 1)?.heat_above else 0.0) - state.from_below
    prove identical(moved, job.heat_above(sweep + 1, at + 1) - job.heat_above(sweep, at + 1))
    if not balance.holds(moved, copies, state.demand, state.cooling, stages[at]) { return false }
  }

  true
}

// Moves the plate to where its uptake meets `demand`, or returns false if that's above its curve.
// If it's below the curve, the plate waits at the cold end, since its neighbors may yet warm it.
inline fn PlateState.meet(
  edit self,
  stage: Stage,
  copies: F64,
  demand: F64,
  is_single: Bool,
) -> Bool {
  proved require not is_single or bundle.are_single(@upper, @lower)
  spec cabled = (old self).cabled(stage, copies)
  claim result == not (demand > cabled.most())
  claim if result {
    identical(@demand, demand)
      and identical(@position(), cabled.position(demand))
      and @is_below_curve == (demand < cabled.segment_for(demand).low)
  }

  last = stage.cells.size - 1
  if demand > @uptake(stage, copies, last, is_single) { return false }

  var at = 0
  while at + 1 < last and @uptake(stage, copies, at + 1, is_single) <= demand {
    invariant cabled.cell_for(demand, at) == cabled.cell_for(demand, 0)

    at += 1
  }

  prove identical(cabled.segment_for(demand), cabled.segment(at))

  cell = stage.cells[at]
  (above, below) = bundle.in_cell(stage, @upper, @lower, at, is_single)
  shortfall = demand - @uptake(stage, copies, at, is_single)
  linear = balance.uptake(cell.slope, copies, above.linear, below.linear)
  rise = balance.rise(shortfall, linear, copies * (above.square + below.square), cell.width)
  @kelvin = cell.kelvin + rise
  @cooling = cell.cooling + rise * cell.slope
  @heat_above = balance.heat_at(above, rise)
  @heat_below = balance.heat_at(below, rise)
  @demand = demand
  @is_below_curve = shortfall < 0.0
  true
}

inline fn PlateState.uptake(self, stage: Stage, copies: F64, cell: Size, is_single: Bool) -> F64 {
  proved require not is_single or bundle.are_single(@upper, @lower)
  claim identical(result, @cabled(stage, copies).uptake(cell))

  (above, below) = bundle.in_cell(stage, @upper, @lower, cell, is_single)
  balance.uptake(stage.cells[cell].cooling, copies, above.base, below.base)
}
