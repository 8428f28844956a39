// Where a plate's heat comes from at given temperatures. This reads the curves as they were
// supplied, and shares none of the solvers' tables.
import ./attenuator
import ./fridge { Fridge }
import ./layouts { Layout }

pub table Source | label: Str {
  fixed_load     | "fixed load"
  cables_above   | "cables from above"
  cables_below   | "cables from below"
  attenuators    | "attenuators"
  spent_signal   | "delivered signal"
}

// The watts are negative if the source takes heat away, as the cables below usually do.
pub data Flow { source: Source, watts: F64 }

// Returns the flows into plate `at`, for all the lines together, with the largest first.
pub fn flows(fridge: Fridge, plan: Layout, kelvin: [F64], at: Size) -> List<Flow> {
  lines = F64(fridge.groups[0].lines)
  var arriving = lines * fridge.groups[0].signal
  for decibels in plan.attenuators[..at] { arriving *= attenuator.share_passed(decibels) }
  passed = attenuator.share_passed(plan.attenuators[at])
  last_flow = if at + 1 < fridge.plates.size {
    Flow { source: :cables_below, watts: -lines * conducted(fridge, plan, kelvin, at + 1) }
  } else {
    Flow { source: :spent_signal, watts: arriving * passed }
  }

  all = [
    Flow { source: :fixed_load, watts: fridge.plates[at].load },
    Flow { source: :cables_above, watts: lines * conducted(fridge, plan, kelvin, at) },
    Flow { source: :attenuators, watts: arriving * (1.0 - passed) },
    last_flow,
  ]

  all.sorted_by(flow => -flow.watts)
}

// Returns whether each plate's heat matches its cooling to within `share`, give or take a share
// `nudge` of the temperatures, for their rounding. The defaults are far looser than the solvers
// are, so that only a fault can fail them.
pub fn is_balanced(
  fridge: Fridge,
  plan: Layout,
  kelvin: [F64],
  share: F64 = 1e-6,
  nudge: F64 = 1e-13,
) -> Bool {
  (cooler, warmer) = (nudged(fridge, kelvin, -nudge), nudged(fridge, kelvin, nudge))
  for at, plate in fridge.plates {
    allowed = share * max(plate.cooling.value_at(kelvin[at]), plate.small_cooling())
    most = excess(fridge, plan, warmer, at, cooler[at])
    least = excess(fridge, plan, cooler, at, warmer[at])
    if not (least <= allowed and most >= -allowed) { return false }
  }

  true
}

fn nudged(fridge: Fridge, kelvin: [F64], share: F64) -> List<F64> {
  List.filled_by(kelvin.size, at => {
    cooling = fridge.plates[at].cooling
    (kelvin[at] * (1.0 + share)).clamp(cooling.coldest(), cooling.warmest())
  })
}

// Returns the heat that plate `at` would have beyond its cooling, if it alone were at `own`.
fn excess(fridge: Fridge, plan: Layout, others: [F64], at: Size, own: F64) -> F64 {
  kelvin = List.filled_by(others.size, plate => if plate == at { own } else { others[plate] })
  var watts = -fridge.plates[at].cooling.value_at(own)
  for flow in flows(fridge, plan, kelvin, at) { watts += flow.watts }
  watts
}

// Returns the heat that one cable carries down to plate `at`.
fn conducted(fridge: Fridge, plan: Layout, kelvin: [F64], at: Size) -> F64 {
  plate = fridge.plates[at]
  cable = fridge.groups[0].choices[at].cables[plan.cables[at]]
  top = if at == 0 { fridge.room } else { kelvin[at - 1] }
  cable.area / plate.length * cable.conductivity.integral(kelvin[at], top)
}
