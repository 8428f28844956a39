// Decides whether a plan is acceptable, from what a solver found.
import ./balance { Outcome }
import ./fridge { Fridge }

// A plan with several faults gets the first of these, at the highest plate or on the first group
// that has it.
pub type Verdict =
  | accepted
  | unsettled
  | above_curve(plate: Size)
  | below_curve(plate: Size)
  | over_limit(plate: Size)
  | too_noisy(group: Size)

pub spec fn is_acceptable(fridge: Fridge, outcome: Outcome) -> Bool {
  outcome.ending is :settled
    and outcome.kelvin.size == fridge.plates.size
    and (every at, plate in fridge.plates {
      plate.cooling.covers(outcome.kelvin[at]) and outcome.kelvin[at] <= plate.limit
    })
    and outcome.photons.size == fridge.groups.size
    and every at, group in fridge.groups {
      if group.noise_limit is some(limit) { outcome.photons[at] <= limit }
    }
}

// Each test is written so that NaN fails it.
pub fn judge(fridge: Fridge, outcome: Outcome) -> Verdict {
  require outcome.kelvin.size == fridge.plates.size, outcome.photons.size == fridge.groups.size
  claim (result is :accepted) == is_acceptable(fridge, outcome)

  // No plate of an accepted plan is at a temperature that the supplied points don't enclose.
  claim if result is :accepted {
    every at, plate in fridge.plates {
      (any point in plate.cooling.points { point.kelvin <= outcome.kelvin[at] })
        and (any point in plate.cooling.points { point.kelvin >= outcome.kelvin[at] })
    }
  }

  match outcome.ending {
    :settled => {}
    :unsettled => return :unsettled
    :above_curve(at) => return :above_curve(at)
    :below_curve(at) => return :below_curve(at)
  }

  // The solver isn't trusted on this: rounding can carry a plate just past its curve's end.
  for at, plate in fridge.plates {
    kelvin = outcome.kelvin[at]
    if not plate.cooling.covers(kelvin) {
      return if kelvin < plate.cooling.coldest() { :below_curve(at) } else { :above_curve(at) }
    }
  }

  for at, plate in fridge.plates {
    if not (outcome.kelvin[at] <= plate.limit) { return :over_limit(at) }
  }

  for at, group in fridge.groups {
    limit = group.noise_limit else continue
    if not (outcome.photons[at] <= limit) { return :too_noisy(at) }
  }

  :accepted
}
