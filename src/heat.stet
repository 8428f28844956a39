// Where a plate's heat comes from at given temperatures. This reads the curves as they were
// supplied, and shares none of the solvers' tables.
import ./attenuator
import ./fridge { Decibels, Fridge }
import ./plans { Plan }

pub table Source | label: Str {
  fixed_load     | "fixed load"
  cables_above   | "cables from above"
  cables_below   | "cables from below"
  attenuators    | "attenuators"
  spent_signal   | "delivered signal"
}

// The watts are negative if the source takes heat away, as the cables below usually do. The fixed
// load has no group.
pub data Flow { group: Size?, source: Source, watts: F64 }

// Returns the flows into plate `at`, with the largest first. Ties go to the fixed load, and then by
// the groups' order.
pub fn flows(fridge: Fridge, plan: Plan, kelvin: [F64], at: Size) -> List<Flow> {
  var all = List<Flow>()
  all.reserve_exact(1 + 3 * fridge.groups.size)
  all.push(Flow { group: none, source: :fixed_load, watts: fridge.plates[at].load })
  for group in 0..fridge.groups.size { all.extend(group_flows(fridge, plan, group, kelvin, at)) }
  all.sort_by(flow => -flow.watts)
  all
}

// These are for all of a group's lines together.
fn group_flows(fridge: Fridge, plan: Plan, group: Size, kelvin: [F64], at: Size) -> [Flow; 3] {
  (lines, attenuators) = (F64(fridge.groups[group].lines), plan.wirings[group].attenuators[..])
  signal = lines * fridge.groups[group].signal
  arriving = signal_after(signal, attenuators[..at])
  passed = attenuator.share_passed(attenuators[at])
  last_flow = if at + 1 < fridge.plates.size {
    carried_on = lines * conducted(fridge, plan, group, kelvin, at + 1)
    Flow { group, source: :cables_below, watts: -carried_on }
  } else {
    Flow { group, source: :spent_signal, watts: signal_after(signal, attenuators) }
  }

  brought = lines * conducted(fridge, plan, group, kelvin, at)
  [
    Flow { group, source: :cables_above, watts: brought },
    Flow { group, source: :attenuators, watts: arriving * (1.0 - passed) },
    last_flow,
  ]
}

// This goes by the total, so that it's rounded alike however the decibels are shared out.
fn signal_after(signal: F64, attenuators: [Decibels]) -> F64 {
  signal * attenuator.share_passed(attenuators.sum(decibels => Int(decibels)))
}

// Returns whether each plate's heat matches its cooling to within `share`, give or take a share
// `nudge` of the temperatures, for their rounding. The defaults are far looser than the solvers
// are, so that only a fault can fail them.
pub fn is_balanced(
  fridge: Fridge,
  plan: Plan,
  kelvin: [F64],
  share: F64 = 1e-6,
  nudge: F64 = 1e-13,
) -> Bool {
  (cooler, warmer) = (nudged(fridge, kelvin, -nudge), nudged(fridge, kelvin, nudge))
  for at, plate in fridge.plates {
    allowed = share * max(plate.cooling.value_at(kelvin[at]), plate.small_cooling())
    most = excess(fridge, plan, warmer, at, cooler[at])
    least = excess(fridge, plan, cooler, at, warmer[at])
    if not (least <= allowed and most >= -allowed) { return false }
  }

  true
}

fn nudged(fridge: Fridge, kelvin: [F64], share: F64) -> List<F64> {
  List.filled_by(kelvin.size, at => {
    cooling = fridge.plates[at].cooling
    (kelvin[at] * (1.0 + share)).clamp(cooling.coldest(), cooling.warmest())
  })
}

// Returns the heat that plate `at` would have beyond its cooling, if it alone were at `own`.
fn excess(fridge: Fridge, plan: Plan, others: [F64], at: Size, own: F64) -> F64 {
  kelvin = List.filled_by(others.size, plate => if plate == at { own } else { others[plate] })
  var watts = -fridge.plates[at].cooling.value_at(own)
  for flow in flows(fridge, plan, kelvin, at) { watts += flow.watts }
  watts
}

// Returns the heat that one of a group's cables carries down to plate `at`.
fn conducted(fridge: Fridge, plan: Plan, group: Size, kelvin: [F64], at: Size) -> F64 {
  plate = fridge.plates[at]
  cable = fridge.groups[group].choices[at].cables[plan.wirings[group].cables[at]]
  top = if at == 0 { fridge.room } else { kelvin[at - 1] }
  cable.area / plate.length * cable.conductivity.integral(kelvin[at], top)
}
