// Where a plate's heat comes from at given temperatures. This reads the curves as they were
// supplied, and shares none of the solvers' tables.
import ./attenuator
import ./fridge { Fridge }
import ./plans { Plan }

pub table Source | label: Str {
  fixed_load     | "fixed load"
  cables_above   | "cables from above"
  cables_below   | "cables from below"
  attenuators    | "attenuators"
  spent_signal   | "delivered signal"
}

// The watts are negative if the source takes heat away, as the cables below usually do.
pub data Flow { source: Source, watts: F64 }

// Returns the flows into plate `at`, for all the lines together, with the largest first.
pub fn flows(fridge: Fridge, plan: Plan, kelvin: [F64], at: Size) -> List<Flow> {
  lines = F64(fridge.lines)
  var arriving = lines * fridge.signal
  for decibels in plan.attenuators[..at] { arriving *= attenuator.share_passed(decibels) }
  passed = attenuator.share_passed(plan.attenuators[at])
  last_flow = if at + 1 < fridge.plates.size {
    Flow { source: :cables_below, watts: -lines * conducted(fridge, plan, kelvin, at + 1) }
  } else {
    Flow { source: :spent_signal, watts: arriving * passed }
  }

  all = [
    Flow { source: :fixed_load, watts: fridge.plates[at].load },
    Flow { source: :cables_above, watts: lines * conducted(fridge, plan, kelvin, at) },
    Flow { source: :attenuators, watts: arriving * (1.0 - passed) },
    last_flow,
  ]

  all.sorted_by(flow => -flow.watts)
}

// Returns the heat that one cable carries down to plate `at`.
fn conducted(fridge: Fridge, plan: Plan, kelvin: [F64], at: Size) -> F64 {
  plate = fridge.plates[at]
  cable = plate.cables[plan.cables[at]]
  top = if at == 0 { fridge.room } else { kelvin[at - 1] }
  cable.area / plate.length * cable.conductivity.integral(kelvin[at], top)
}
