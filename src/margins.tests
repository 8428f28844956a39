import ./fridge { Fridge }
import ./plain
import ./samples

fn least_sure_sweeps(fridge: Fridge, family: Family, least_cooling: F64 = 0.0) -> Int? {
  (margins, plans) = (try find(Tables(fridge), F64(fridge.lines)), Plans(fridge))
  for sweeps in 0..=max_followed {
    if is_sure_to_end(margins, plans, family, sweeps, _ => least_cooling) { return sweeps }
  }

  none
}

fn all_plans(fridge: Fridge) -> Family { Family(Plans(fridge)) }

test "the example is sure to end in a few sweeps" {
  fridge = samples.example()
  expect least_sure_sweeps(fridge, all_plans(fridge)) is some(sweeps) and 3 <= sweeps <= 6
}

test "a plan ends within the sweeps that it's sure to" (seed: u32, draws: [u16; 8]) {
  for fridge in samples.assorted(seed) {
    (plans, tables) = (Plans(fridge), Tables(fridge))
    for draw in draws {
      families = samples.lineage(plans, draw).map(((family, _)) => family)
      one = families[families.size - 1]
      for family in [families[0], families[families.size / 2], one] {
        sweeps = least_sure_sweeps(fridge, family) else continue
        expect plain.solve(tables, plans.get(one.number(plans)), fridge.lines, sweeps).ending
          != :unsettled
      }
    }
  }
}

test "cooling that's lost in rounding has no margins" {
  fridge = samples.simple([("1mm2", "1e20m2"), ("120K", "300K"), ("12K", "300K")])
  expect find(Tables(fridge), 10.0) is none
}

test "a tolerance that's finer than the rounding is never sure to be met" {
  fridge = samples.simple([("2K 0W", "2K 1e-20W")])
  expect least_sure_sweeps(fridge, all_plans(fridge)) is none
  expect least_sure_sweeps(fridge, all_plans(fridge), least_cooling: 0.1) is not none
}
