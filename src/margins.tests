import ./family { Family }
import ./rig { Rig }
import ./samples

// `least_cooling` replaces what the bounds say of it.
fn least_sure_sweeps(rig: Rig, family: Family, least_cooling: F64? = none) -> Int? {
  plates = rig.bounds(family, passes: 3)
  couplings = rig.bounder.couplings(rig.tables, family, plates).map(plate => {
    Coupling { ..plate, least_cooling: least_cooling else plate.least_cooling }
  })

  if slowest_plate(rig.tables, couplings, max_followed) is not none { return none }
  for sweeps in 0..=max_followed {
    if slowest_plate(rig.tables, couplings, sweeps) is none { return sweeps }
  }

  none
}

test "the example is sure to end in a few sweeps" {
  rig = Rig(samples.example())
  expect least_sure_sweeps(rig, Family(rig.plans)) is some(sweeps) and 3 <= sweeps <= 6
}

test "a plan ends within the sweeps that it's sure to" (seed: u32, draws: [u16; 8]) {
  set_time_limit(120s)
  for fridge in samples.assorted(seed) + samples.assorted_groups(seed) + samples.awkward(seed) {
    rig = Rig(fridge)
    for draw in draws {
      lineage = samples.lineage(rig.plans, draw)
      families = lineage.families
      for family in [families[0], families[families.size / 2], lineage.last()] {
        sweeps = least_sure_sweeps(rig, family) else continue
        expect rig.solve(lineage.plan, sweeps).ending != :unsettled
      }
    }
  }
}

test "cooling that's lost in rounding is never sure to balance" {
  rig = Rig(samples.simple([("1mm2", "1e20m2"), ("120K", "300K"), ("12K", "300K")]))
  expect least_sure_sweeps(rig, Family(rig.plans)) is none
}

test "flat stretches that every plan passes in its first sweep don't count" {
  fridge = samples.simple([
    ("cooling 20K 0W", "cooling 10K 0W\ncooling 20K 1e-20W"),
    ("cooling 2K 0W", "cooling 1K 0W\ncooling 2K 1e-20W"),
  ])
  rig = Rig(fridge)
  expect least_sure_sweeps(rig, Family(rig.plans)) is some(sweeps) and sweeps <= 10
}

test "a tolerance that's finer than the rounding is never sure to be met" {
  rig = Rig(samples.simple([("2K 0W", "2K 1e-20W")]))
  expect least_sure_sweeps(rig, Family(rig.plans), least_cooling: 0.0) is none
  expect least_sure_sweeps(rig, Family(rig.plans), least_cooling: 0.1) is not none
}

// Both plates cover the same range, so a strong cable between them makes a plan settle slowly.
fn check_coupled_plates(cables: Str, choices: Str) {
  fridge = samples.simple([
    ("plate upper", "{cables}\nplate upper"),
    (
      "cables wire\n  attenuators 0 10 20\n  cooling 2K",
      "cables {choices}\nattenuators 10\ncooling 2K",
    ),
    ("cooling 20K 0W", "cooling 2K 0W"),
    ("12K 1W", "120K 10W"),
  ])
  rig = Rig(fridge)
  sweeps = least_sure_sweeps(rig, Family(rig.plans)) else panic("they aren't coupled so strongly")
  for number in 0..rig.plans.count {
    expect rig.solve(rig.plans.get(number), sweeps).ending == :settled
  }
}

test "the sure sweeps suffice for a cable that conducts far more at the warm end of a cell" {
  check_coupled_plates(
    "cable steep\narea 1mm2\nconductivity 2K 1e-6\nconductivity 300K 9000",
    "steep",
  )
}

test "the sure sweeps suffice for a cable that counts as the lighter one, but conducts more" {
  falling = "conductivity 2K 3000\nconductivity 119K 3000\nconductivity 120K 1"
  check_coupled_plates("cable falling\narea 1mm2\n{falling}", "wire falling")
}
