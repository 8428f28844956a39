import ./rig { Rig }
import ./samples

fn Range.has(self, amount: F64) -> Bool { @low <= amount <= @high }

test "a plan settles within the bounds of every family that it's in" (seed: u32, path: u32) {
  for fridge in samples.assorted(seed) + samples.assorted_groups(seed) + samples.awkward(seed) {
    rig = Rig(fridge)
    lineage = samples.lineage(rig.plans, path)
    outcome = rig.solve(lineage.plan)
    if outcome.ending is not :settled { continue }
    var plates = rig.bounds(lineage.families[0], passes: 0)
    for family in lineage.families {
      rig.narrow(family, edit plates, passes: 3)
      for at, plate in plates {
        expect plate.kelvin.has(outcome.kelvin[at])
        expect plate.heat.has(fridge.plates[at].cooling.value_at(outcome.kelvin[at]))
      }
    }
  }
}

test "the bounds on one plan close in on it" {
  rig = Rig(samples.one_plan())
  plates = rig.bounds(Family(rig.plans), passes: 20)

  // plain.tests works these out by hand.
  expect plates[0].kelvin.has(6520.0 / 131.0) and plates[1].kelvin.has(950.0 / 131.0)
  expect plates.all(plate => plate.kelvin.width() < 1e-6)
}

test "the bounds close in on plates whose cables outweigh their cooling" {
  fridge = samples.one_plan([("1mm2", "10mm2"), ("120K 10W", "300K 10W"), ("12K 1W", "300K 10W")])
  rig = Rig(fridge)
  outcome = rig.solve(samples.even)
  for at, plate in rig.bounds(Family(rig.plans), passes: 40) {
    expect plate.kelvin.has(outcome.kelvin[at]) and plate.kelvin.width() < 1e-5
  }
}

// A lower bound holds only once the plan has balanced, so one that runs out of sweeps may never
// reach it.
test "an upper bound doesn't count on the plate having reached its lower one" {
  rig = Rig(samples.one_plan())
  family = Family(rig.plans)
  var plates = rig.bounds(family, passes: 0)
  plates[0].heat.low = 9.0
  rig.bounder.place(rig.tables.stages[0], family, 0, edit plates[0])
  rig.narrow(family, edit plates, passes: 1)
  expect plates[0].kelvin.high >= 6520.0 / 131.0
}

// Bounds that have closed in as far as they can have only their margins left.
test "the closest bounds on a plan allow for its rounding" {
  var checked = 0
  has_groups = each(false, true)
  for seed in 0..4000 {
    var fridge = samples.extreme(u32(seed))
    if has_groups { fridge = samples.grouped(fridge, u32(seed)) }
    rig = Rig(fridge)
    lineage = samples.lineage(rig.plans, u32(seed))
    outcome = rig.solve(lineage.plan)
    if outcome.ending is not :settled { continue }
    plates = rig.bounds(lineage.last(), passes: 30)
    for at, plate in plates { expect plate.kelvin.has(outcome.kelvin[at]) }
    checked += 1
  }

  expect checked > 500
}

// The upper plate's heat is then its load, which the solver's cooling matches only to a few bits.
test "with cables that carry nothing, the bounds still allow for rounding" {
  var fridge = samples.one_plan([("1mm2", "1e-30m2"), ("100mW", "0W")])
  for step in 1..200 {
    fridge.plates[0].load = F64(step) / 21.0
    rig = Rig(fridge)
    (family, outcome) = (Family(rig.plans), rig.solve(samples.even))
    var plates = rig.bounds(family, passes: 1)
    heat = plates[0].heat
    expect heat.low / 10.0 <= outcome.budget <= heat.high / 10.0
    var first_sweep = rig.bounder.cold_start(rig.tables, family, plates)
    rig.bounder.take_turn(rig.tables, family, 0, edit first_sweep)
    expect first_sweep[0].heat.low / 10.0 <= outcome.budget

    // Even if the heat were known exactly, the temperature wouldn't be.
    plates[0].heat = Range { low: outcome.budget * 10.0, high: outcome.budget * 10.0 }
    rig.bounder.place(rig.tables.stages[0], family, 0, edit plates[0])
    expect plates[0].kelvin.has(outcome.kelvin[0])
  }
}
