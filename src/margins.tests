import ./fridge { Fridge }
import ./plain
import ./plans { Plans }
import ./samples

fn least_sure_sweeps(fridge: Fridge, cables: [Size?], least_cooling: F64 = 0.0) -> Int? {
  margins = try find(Tables(fridge), F64(fridge.lines))
  for sweeps in 0..=max_followed {
    if is_sure_to_end(margins, cables, sweeps, _ => least_cooling) { return sweeps }
  }

  none
}

fn any_cables(fridge: Fridge) -> List<Size?> { List.filled(fridge.plates.size, none) }

test "the example is sure to end in a few sweeps" {
  fridge = samples.example()
  expect least_sure_sweeps(fridge, any_cables(fridge)) is some(sweeps) and 3 <= sweeps <= 6
}

test "a plan ends within the sweeps that it's sure to" (seed: u32, draws: [u16; 8]) {
  for fridge in [samples.generated(seed), samples.catalogue(seed)] {
    (plans, tables) = (Plans(fridge), Tables(fridge))
    for_any = least_sure_sweeps(fridge, any_cables(fridge))
    for draw in draws {
      plan = plans.get(draw % plans.count)
      for_these = least_sure_sweeps(fridge, plan.cables.map(cable => some(cable)))
      for sweeps in [for_any, for_these].filter_map(found => found) {
        expect plain.solve(tables, plan, fridge.lines, sweeps).ending != :unsettled
      }
    }
  }
}

test "cooling that's lost in rounding has no margins" {
  fridge = samples.simple([("1mm2", "1e20m2"), ("120K", "300K"), ("12K", "300K")])
  expect find(Tables(fridge), 10.0) is none
}

test "a tolerance that's finer than the rounding is never sure to be met" {
  fridge = samples.simple([("2K 0W", "2K 1e-20W")])
  expect least_sure_sweeps(fridge, any_cables(fridge)) is none
  expect least_sure_sweeps(fridge, any_cables(fridge), least_cooling: 0.1) is not none
}
