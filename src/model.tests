// A slow model of the physics, which uses none of the program's arithmetic. It starts warm where
// the solvers start cold, and bisects where they use a closed form.
import ./curve { Point }
import ./fridge { Fridge, Group }
import ./plans { Plan }
import ./wirings { Wiring }

pub type Kind = accepted | off_curve | over_limit | too_noisy

// A plan is a close call if it's so near a limit that either verdict is fair.
pub data Answer {
  kind: Kind,
  kelvin: List<F64>,
  photons: List<F64>,
  budget: F64,
  is_close_call: Bool,
}

fn on_line(a: Point, b: Point, kelvin: F64) -> F64 {
  a.value + (b.value - a.value) * (kelvin - a.kelvin) / (b.kelvin - a.kelvin)
}

fn value(points: [Point], kelvin: F64) -> F64 {
  var at = 1
  while points[at].kelvin < kelvin { at += 1 }
  on_line(points[at - 1], points[at], kelvin)
}

fn area(points: [Point], from: F64, to: F64) -> F64 {
  var total = 0.0
  for at in 1..points.size {
    (a, b) = (points[at - 1], points[at])
    (low, high) = (from.clamp(a.kelvin, b.kelvin), to.clamp(a.kelvin, b.kelvin))
    total += (high - low) * on_line(a, b, (low + high) / 2.0)
  }

  total
}

fn ratio(decibels: Int) -> F64 { F64(10).pow(F64(decibels) / 10.0) }

fn conducted(fridge: Fridge, plan: Plan, group: Int, span: Int, top: F64, bottom: F64) -> F64 {
  cable = fridge.groups[group].choices[span].cables[plan.wirings[group].cables[span]]
  area(cable.conductivity.points, bottom, top) * cable.area / fridge.plates[span].length
}

fn signal_into(group: Group, wiring: Wiring, at: Int) -> F64 {
  group.signal / ratio(wiring.attenuators[..at].sum(decibels => Int(decibels)))
}

// Returns how much the heat exceeds the cooling, if plate `at` were at `trial`.
fn excess(fridge: Fridge, plan: Plan, kelvin: [F64], at: Int, trial: F64) -> F64 {
  top = if at == 0 { fridge.room } else { kelvin[at - 1] }
  var heat = fridge.plates[at].load
  for index, group in fridge.groups {
    wiring = plan.wirings[index]
    var watts = conducted(fridge, plan, index, at, top, trial) + signal_into(group, wiring, at)
    if at + 1 < kelvin.size {
      watts -= conducted(fridge, plan, index, at + 1, trial, kelvin[at + 1])
      watts -= signal_into(group, wiring, at + 1)
    }

    heat += F64(group.lines) * watts
  }

  heat - value(fridge.plates[at].cooling.points, trial)
}

// A plate that can't balance on its curve is left at the nearer end.
fn temperatures(fridge: Fridge, plan: Plan) -> List<F64> {
  var kelvin =
    fridge.plates.map(plate => plate.cooling.points[plate.cooling.points.size - 1].kelvin)
  loop {
    var has_moved = false
    for at, plate in fridge.plates {
      var low = plate.cooling.points[0].kelvin, high = kelvin[at]
      for _ in 0..50 {
        middle = (low + high) / 2.0
        if excess(fridge, plan, kelvin, at, middle) > 0.0 { low = middle } else { high = middle }
      }

      if not is_close(high, kelvin[at], 1e-11) { has_moved = true }
      kelvin[at] = high
    }

    if not has_moved { return kelvin }
  }
}

fn bose_einstein(frequency: F64, kelvin: F64) -> F64 {
  1.0 / ((4.799243073366221e-11 * frequency / kelvin).exp() - 1.0)
}

pub fn is_close(a: F64, b: F64, share: F64 = 1e-6) -> Bool { (a - b).abs() <= share * b.abs() }

// Each source of noise is cut by all the attenuators below it.
pub fn group_noise(room: F64, group: Group, wiring: Wiring, kelvin: [F64]) -> F64 {
  var below = Int(group.attenuation)
  var photons = bose_einstein(group.frequency, room) / ratio(below)
  for at, decibels in wiring.attenuators {
    below -= decibels
    emitted = 1.0 - 1.0 / ratio(decibels)
    photons += emitted * bose_einstein(group.frequency, kelvin[at]) / ratio(below)
  }

  photons
}

pub fn noise(fridge: Fridge, plan: Plan, kelvin: [F64]) -> List<F64> {
  List.filled_by(fridge.groups.size, at => {
    group_noise(fridge.room, fridge.groups[at], plan.wirings[at], kelvin)
  })
}

pub fn answer(fridge: Fridge, plan: Plan) -> Answer {
  kelvin = temperatures(fridge, plan)
  photons = noise(fridge, plan, kelvin)
  var is_off_curve = false, is_over_limit = false, is_close_call = false, budget = 0.0
  for at, plate in fridge.plates {
    points = plate.cooling.points
    (first, last) = (points[0], points[points.size - 1])
    at_first = excess(fridge, plan, kelvin, at, first.kelvin)
    at_last = excess(fridge, plan, kelvin, at, last.kelvin)
    if at_first < 0.0 or at_last > 0.0 { is_off_curve = true }
    if min(at_first.abs(), at_last.abs()) < 1e-6 * last.value { is_close_call = true }
    if kelvin[at] > plate.limit { is_over_limit = true }
    if plate.limit < last.kelvin and is_close(kelvin[at], plate.limit) { is_close_call = true }
    budget = max(budget, value(points, kelvin[at]) / value(points, plate.limit))
  }

  var is_too_noisy = false
  for at, group in fridge.groups {
    limit = group.noise_limit else continue
    if photons[at] > limit { is_too_noisy = true }
    if is_close(photons[at], limit) { is_close_call = true }
  }

  kind: Kind = if is_off_curve {
    :off_curve
  } else if is_over_limit {
    :over_limit
  } else if is_too_noisy {
    :too_noisy
  } else {
    :accepted
  }

  Answer { kind, kelvin, photons, budget, is_close_call }
}
