import ./fridge { Fridge }
import ./heat
import ./plans { Plans }
import ./samples

fn solved(fridge: Fridge, max_sweeps: Size = 1000) -> Outcome {
  solve(Tables(fridge), Plan { cables: [0, 0], attenuators: [10, 10] }, fridge.lines, max_sweeps)
}

// The upper plate has 0.1 (U - 20) == 0.01 (300 - U) - 0.01 (U - L) + 0.9,
// and the lower one 0.1 (L - 2) == 0.01 (U - L) + 0.1.
test "the simple fridge, by hand" {
  outcome = solved(samples.simple())
  (upper, lower) = (6520.0 / 131.0, 950.0 / 131.0)
  expect outcome.ending == :settled
  expect outcome.kelvin[0].is_near(upper, 1e-7) and outcome.kelvin[1].is_near(lower, 1e-7)
  expect outcome.strain.is_near((lower - 2.0) / 10.0, 1e-8)

  // 1041.33 photons at 300 K, 172.34 at the upper plate and 24.687 at the lower.
  expect outcome.photons.is_near(10.4133 + 0.09 * 172.34 + 0.9 * 24.687, 0.002)
}

test "a plan that would settle off a curve" {
  expect solved(samples.simple([("lines 10", "lines 30")])).ending == :above_curve(1)
  expect solved(samples.simple([("120K 10W", "40K 2W")])).ending == :above_curve(0)
  expect solved(samples.simple([("2K 0W", "8K 0.6W")])).ending == :below_curve(1)
}

test "a plate that starts below its curve can be warmed onto it" {
  // The first sweep puts the upper plate at 49.33 K, and it settles at 49.77 K.
  outcome = solved(samples.simple([("20K 0W", "49.5K 2.95W")]))
  expect outcome.ending == :settled and outcome.kelvin[0].is_near(6520.0 / 131.0, 1e-7)
}

test "a plan that runs out of sweeps hasn't settled" {
  expect solved(samples.simple(), max_sweeps: each(0, 1, 2)).ending == :unsettled
}

test "cooling that's lost in rounding isn't taken for a balance" {
  fridge = samples.simple([("1mm2", "1e20m2"), ("120K", "300K"), ("12K", "300K")])
  expect solved(fridge).ending is not :settled
}

test "heat and cooling balance in the example" {
  fridge = samples.example()
  (plans, tables) = (Plans(fridge), Tables(fridge))
  var settled = 0
  for number in 0..plans.count by 23 {
    plan = plans.get(number)
    outcome = solve(tables, plan, fridge.lines, 1000)
    if outcome.ending is not :settled { continue }
    settled += 1
    for at, plate in fridge.plates {
      var watts = 0.0
      for flow in heat.flows(fridge, plan, outcome.kelvin, at) { watts += flow.watts }
      cooling = plate.cooling.value_at(outcome.kelvin[at])
      expect watts.is_near(cooling, 1e-9 * max(cooling, plate.cooling.points[1].value))
    }
  }

  expect settled > 100
}
