// The plain solver, which takes one plan at a time.
//
// Every plate starts at the cold end of its curve. A sweep goes down the stack, and balances each
// plate against its neighbors' latest temperatures (Gauss-Seidel). A warmer neighbor never cools a
// plate, so temperatures only rise, and one that passes the end of its curve will never come back.
import ./attenuator
import ./balance { Ending, Outcome }
import ./fridge { Lines }
import ./plans { Plan }
import ./tables { Stage, Tables }

type PlateState {
  // Where the plan's cables begin in the stage's lists of pieces.
  first_above: Size,
  first_below: Size,
  signal_heat: F64,
  // H of the two cables, at this plate's temperature.
  heat_above: F64,
  heat_below: F64,
  kelvin: F64 = 0.0,
  cooling: F64 = 0.0,
  // What the plate was last balanced against, and the part of it that came from the plate below.
  demand: F64 = 0.0,
  from_below: F64 = 0.0,
  is_below_curve: Bool = false,
}

pub fn solve(tables: Tables, plan: Plan, lines: Lines, max_sweeps: Size) -> Outcome {
  var states = cold_start(tables, plan)
  room_heat = tables.room_heats[plan.cables[0]]
  ending = settle(tables.stages, room_heat, F64(lines), max_sweeps, edit states)
  var outcome = Outcome { ..Outcome.blank(states.size), ending }
  if ending is not :settled { return outcome }

  outcome.photons = tables.room_photons
  for at, state in states {
    own = attenuator.thermal_photons(tables.photon_kelvin, state.kelvin)
    passed = attenuator.share_passed(plan.attenuators[at])
    outcome.kelvin[at] = state.kelvin
    outcome.photons = attenuator.photons_after(outcome.photons, own, passed)
    outcome.strain = max(outcome.strain, state.cooling / tables.stages[at].cooling_at_limit)
  }

  outcome
}

fn cold_start(tables: Tables, plan: Plan) -> List<PlateState> {
  var states = List<PlateState>(), signal = tables.signal
  for at, stage in tables.stages {
    is_last = at + 1 == tables.stages.size
    first_above = plan.cables[at] * stage.cells.size
    first_below = if is_last { 0 } else { plan.cables[at + 1] * stage.cells.size }

    // The last plate also takes the signal that's delivered.
    passed = if is_last { 0.0 } else { attenuator.share_passed(plan.attenuators[at]) }
    states.push(PlateState {
      first_above,
      first_below,
      signal_heat: signal * (1.0 - passed),
      heat_above: stage.above[first_above].base,
      heat_below: stage.below[first_below].base,
    })

    signal *= passed
  }

  states
}

fn settle(
  stages: [Stage],
  room_heat: F64,
  lines: F64,
  max_sweeps: Size,
  edit states: [PlateState],
) -> Ending {
  for _ in 0..max_sweeps {
    for at, stage in stages {
      from_above = if at == 0 { room_heat } else { states[at - 1].heat_below }
      from_below = states.get(at + 1)?.heat_above else 0.0
      demand = balance.demand(stage.load, lines, states[at].signal_heat, from_above, from_below)
      if not states[at].meet(stage, lines, demand) { return :above_curve(at) }
      states[at].from_below = from_below
    }

    if is_balanced(stages, lines, states) {
      too_cold = states.find_where(state => state.is_below_curve) else return :settled
      return :below_curve(too_cold)
    }
  }

  :unsettled
}

fn is_balanced(stages: [Stage], lines: F64, states: [PlateState]) -> Bool {
  for at, state in states {
    moved = (states.get(at + 1)?.heat_above else 0.0) - state.from_below
    if not balance.holds(moved, lines, state.demand, state.cooling, stages[at].small_cooling) {
      return false
    }
  }

  true
}

// Moves the plate to where its uptake meets `demand`, or returns false if that's above its curve.
// If it's below the curve, the plate waits at the cold end, since its neighbors may yet warm it.
fn PlateState.meet(edit self, stage: Stage, lines: F64, demand: F64) -> Bool {
  last = stage.cells.size - 1
  if demand > @uptake(stage, lines, last) { return false }

  var at = 0
  while at + 1 < last and @uptake(stage, lines, at + 1) <= demand { at += 1 }
  cell = stage.cells[at]
  (above, below) = (stage.above[@first_above + at], stage.below[@first_below + at])
  shortfall = demand - @uptake(stage, lines, at)
  linear = balance.uptake(cell.slope, lines, above.linear, below.linear)
  rise = balance.rise(shortfall, linear, lines * (above.square + below.square))
  @kelvin = cell.kelvin + rise
  @cooling = cell.cooling + rise * cell.slope
  @heat_above = balance.heat_at(above, rise)
  @heat_below = balance.heat_at(below, rise)
  @demand = demand
  @is_below_curve = shortfall < 0.0
  true
}

fn PlateState.uptake(self, stage: Stage, lines: F64, cell: Size) -> F64 {
  (above, below) = (stage.above[@first_above + cell], stage.below[@first_below + cell])
  balance.uptake(stage.cells[cell].cooling, lines, above.base, below.base)
}
