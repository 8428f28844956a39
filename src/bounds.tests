import ./plain
import ./samples

fn Range.has(self, amount: F64) -> Bool { @low <= amount <= @high }

test "a plan settles within the bounds of every family that it's in" (seed: u32, path: u32) {
  for fridge in samples.assorted(seed) {
    (plans, tables) = (Plans(fridge), Tables(fridge))
    extremes = Extremes.of(fridge, tables, Plans(fridge)) else panic("these fridges aren't extreme")
    families = samples.lineage(plans, path)
    outcome = plain.solve(
      tables,
      plans.get(families[families.size - 1].0.number(plans)),
      fridge.lines,
      1000,
    )
    if outcome.ending is not :settled { continue }
    var plates = extremes.whole_curves(tables, families[0].0)
    for (family, _) in families {
      for _ in 0..3 { extremes.narrow(tables, family, 0, edit plates) }
      for at, plate in plates {
        expect plate.kelvin.has(outcome.kelvin[at])
        expect plate.heat.has(fridge.plates[at].cooling.value_at(outcome.kelvin[at]))
      }
    }
  }
}

test "the bounds on one plan close in on it" {
  fridge = samples.simple([("attenuators 0 10 20", "attenuators 10")])
  (family, tables) = (Family(Plans(fridge)), Tables(fridge))
  extremes =
    Extremes.of(fridge, tables, Plans(fridge)) else panic("the simple fridge isn't extreme")
  var plates = extremes.whole_curves(tables, family)
  for _ in 0..20 { extremes.narrow(tables, family, 0, edit plates) }

  // plain.tests works these out by hand.
  expect plates[0].kelvin.has(6520.0 / 131.0) and plates[1].kelvin.has(950.0 / 131.0)
  expect plates.all(plate => plate.kelvin.width() < 1e-6)
}

// A lower bound holds only once the plan has balanced, so one that runs out of sweeps may never
// reach it.
test "an upper bound doesn't count on the plate having reached its lower one" {
  fridge = samples.simple([("attenuators 0 10 20", "attenuators 10")])
  (family, tables) = (Family(Plans(fridge)), Tables(fridge))
  extremes =
    Extremes.of(fridge, tables, Plans(fridge)) else panic("the simple fridge isn't extreme")
  var plates = extremes.whole_curves(tables, family)
  plates[0].heat.low = 9.0
  extremes.place(tables.stages[0], family, 0, edit plates[0])
  extremes.narrow(tables, family, 0, edit plates)
  expect plates[0].kelvin.high >= 6520.0 / 131.0
}
