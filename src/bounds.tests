import ./plain
import ./samples

fn Range.has(self, amount: F64) -> Bool { @low <= amount <= @high }

test "a plan settles within the bounds of every family that it's in" (seed: u32, path: u32) {
  for fridge in samples.assorted(seed) + samples.assorted_groups(seed) + samples.awkward(seed) {
    (plans, tables) = (Plans(fridge), Tables(fridge))
    extremes = Extremes(fridge, tables, Plans(fridge))
    families = samples.lineage(plans, path)
    outcome = plain.solve(
      tables,
      plans.get(samples.member(families[families.size - 1].0).number(plans)),
      fridge.lines(),
      1000,
    )
    if outcome.ending is not :settled { continue }
    var plates = extremes.whole_curves(tables, families[0].0)
    for (family, _) in families {
      for _ in 0..3 { extremes.narrow(tables, family, 0, edit plates) }
      for at, plate in plates {
        expect plate.kelvin.has(outcome.kelvin[at])
        expect plate.heat.has(fridge.plates[at].cooling.value_at(outcome.kelvin[at]))
      }
    }
  }
}

test "the bounds on one plan close in on it" {
  fridge = samples.simple([("attenuators 0 10 20", "attenuators 10")])
  (family, tables) = (Family(Plans(fridge)), Tables(fridge))
  extremes = Extremes(fridge, tables, Plans(fridge))
  var plates = extremes.whole_curves(tables, family)
  for _ in 0..20 { extremes.narrow(tables, family, 0, edit plates) }

  // plain.tests works these out by hand.
  expect plates[0].kelvin.has(6520.0 / 131.0) and plates[1].kelvin.has(950.0 / 131.0)
  expect plates.all(plate => plate.kelvin.width() < 1e-6)
}

test "they close in on plates whose cables outweigh their cooling" {
  fridge = samples.simple([
    ("attenuators 0 10 20", "attenuators 10"),
    ("1mm2", "10mm2"),
    ("120K 10W", "300K 10W"),
    ("12K 1W", "300K 10W"),
  ])
  (plans, tables) = (Plans(fridge), Tables(fridge))
  (family, outcome) = (Family(plans), plain.solve(tables, plans.get(0), fridge.lines(), 1000))
  extremes = Extremes(fridge, tables, plans)
  var plates = extremes.whole_curves(tables, family)
  for _ in 0..40 { extremes.narrow(tables, family, 0, edit plates) }
  for at, plate in plates {
    expect plate.kelvin.has(outcome.kelvin[at]) and plate.kelvin.width() < 1e-5
  }
}

// A lower bound holds only once the plan has balanced, so one that runs out of sweeps may never
// reach it.
test "an upper bound doesn't count on the plate having reached its lower one" {
  fridge = samples.simple([("attenuators 0 10 20", "attenuators 10")])
  (family, tables) = (Family(Plans(fridge)), Tables(fridge))
  extremes = Extremes(fridge, tables, Plans(fridge))
  var plates = extremes.whole_curves(tables, family)
  plates[0].heat.low = 9.0
  extremes.place(tables.stages[0], family, 0, edit plates[0])
  extremes.narrow(tables, family, 0, edit plates)
  expect plates[0].kelvin.high >= 6520.0 / 131.0
}

// Bounds that have closed in as far as they can have only their margins left.
test "the closest bounds on a plan allow for its rounding" {
  var checked = 0
  has_groups = each(false, true)
  for seed in 0..4000 {
    var fridge = samples.extreme(u32(seed))
    if has_groups { fridge = samples.grouped(fridge, u32(seed)) }
    (plans, tables) = (Plans(fridge), Tables(fridge))
    extremes = Extremes(fridge, tables, plans)
    families = samples.lineage(plans, u32(seed))
    family = families[families.size - 1].0
    outcome =
      plain.solve(tables, plans.get(samples.member(family).number(plans)), fridge.lines(), 1000)
    if outcome.ending is not :settled { continue }
    var plates = extremes.whole_curves(tables, family)
    for _ in 0..30 { extremes.narrow(tables, family, 0, edit plates) }
    for at, plate in plates { expect plate.kelvin.has(outcome.kelvin[at]) }
    checked += 1
  }

  expect checked > 500
}

// The upper plate's heat is then its load, which the solver's cooling matches only to a few bits.
test "with cables that carry nothing, the bounds still allow for rounding" {
  var fridge = samples.simple([
    ("attenuators 0 10 20", "attenuators 10"),
    ("1mm2", "1e-30m2"),
    ("100mW", "0W"),
  ])
  for step in 1..200 {
    fridge.plates[0].load = F64(step) / 21.0
    (plans, tables) = (Plans(fridge), Tables(fridge))
    family = Family(plans)
    extremes = Extremes(fridge, tables, plans)
    outcome = plain.solve(tables, plans.get(0), fridge.lines(), 1000)
    var plates = extremes.whole_curves(tables, family)
    extremes.narrow(tables, family, 0, edit plates)
    heat = plates[0].heat
    expect heat.low / 10.0 <= outcome.strain <= heat.high / 10.0
    var first_sweep = extremes.cold_start(tables, family, plates)
    extremes.take_turn(tables, family, 0, edit first_sweep)
    expect first_sweep[0].heat.low / 10.0 <= outcome.strain

    // Even if the heat were known exactly, the temperature wouldn't be.
    plates[0].heat = Range { low: outcome.strain * 10.0, high: outcome.strain * 10.0 }
    extremes.place(tables.stages[0], family, 0, edit plates[0])
    expect plates[0].kelvin.has(outcome.kelvin[0])
  }
}
