import ./fridge { Fridge }
import ./heat
import ./model { Kind, is_close }
import ./plans { Plans }
import ./rig { Rig }
import ./samples
import ./verdict

fn solved(fridge: Fridge, max_sweeps: Size = 1000) -> Outcome {
  solve(Tables(fridge), samples.even, fridge.lines(), max_sweeps)
}

// The upper plate has 0.1 (U - 20) == 0.01 (300 - U) - 0.01 (U - L) + 0.9,
// and the lower one 0.1 (L - 2) == 0.01 (U - L) + 0.1.
test "the simple fridge, by hand" {
  outcome = solved(samples.simple())
  (upper, lower) = (6520.0 / 131.0, 950.0 / 131.0)
  expect outcome.ending == :settled
  expect outcome.kelvin[0].is_near(upper, 1e-7) and outcome.kelvin[1].is_near(lower, 1e-7)
  expect outcome.budget.is_near((lower - 2.0) / 10.0, 1e-8)

  // 1041.33 photons at 300 K, 172.34 at the upper plate and 24.687 at the lower.
  expect outcome.photons[0].is_near(10.4133 + 0.09 * 172.34 + 0.9 * 24.687, 0.002)
}

test "a plan that would settle off a curve names the plate and the end" {
  expect solved(samples.simple([("lines 10", "lines 30")])).ending == :above_curve(1)
  expect solved(samples.simple([("120K 10W", "40K 2W")])).ending == :above_curve(0)
  expect solved(samples.simple([("2K 0W", "8K 0.6W")])).ending == :below_curve(1)
}

test "a plate that starts below its curve can be warmed onto it" {
  // The first sweep puts the upper plate at 49.33 K, and it settles at 49.77 K.
  outcome = solved(samples.simple([("20K 0W", "49.5K 2.95W")]))
  expect outcome.ending == :settled and outcome.kelvin[0].is_near(6520.0 / 131.0, 1e-7)
}

test "a plan that runs out of sweeps hasn't settled" {
  expect solved(samples.simple(), max_sweeps: each(0, 1, 2)).ending == :unsettled
}

test "cooling that's lost in rounding isn't taken for a balance" {
  fridge = samples.simple([("1mm2", "1e20m2"), ("120K", "300K"), ("12K", "300K")])
  expect solved(fridge).ending is not :settled
}

test "heat and cooling balance in the example" {
  fridge = samples.example()
  (plans, tables) = (Plans(fridge), Tables(fridge))
  var settled = 0
  for number in 0..plans.count by 23 {
    plan = plans.get(number)
    outcome = solve(tables, plan, fridge.lines(), 1000)
    if outcome.ending is not :settled { continue }
    settled += 1
    for at, plate in fridge.plates {
      var watts = 0.0
      for flow in heat.flows(fridge, plan, outcome.kelvin, at) { watts += flow.watts }

      cooling = plate.cooling.value_at(outcome.kelvin[at])
      expect watts.is_near(cooling, 1e-9 * max(cooling, plate.cooling.points[1].value))
    }
  }

  expect settled > 100
}

// Returns how a plan ends with `max_sweeps`, and where that leaves its plates, settled or not.
fn after_sweeps(rig: Rig, plan: Plan, max_sweeps: Size) -> (Ending, List<PlateState>) {
  (tables, lines) = (rig.tables, rig.fridge.lines())
  job: ProofOnly<Job> = proof_only(Job.of(tables, plan, lines))
  var states = cold_start(tables, plan, lines, job)
  (room_heat, copies) = (states[0].upper.room_heat(tables), F64(bundle.copies(lines)))
  ending = settle(tables.stages, room_heat, copies, max_sweeps, edit states, job)
  (ending, states)
}

// The screen counts on this to tell which plate overheats first, and how soon the plans end.
test "each sweep is within the bounds that follow it" (seed: u32, path: u32) {
  extreme = samples.extreme(seed)
  for fridge in samples.awkward(seed) + [samples.grouped(extreme, seed), samples.at_bends(seed)] {
    rig = Rig(fridge)
    lineage = samples.lineage(rig.plans, path)
    family = lineage.families[max(lineage.families.size - 1 - Int(path) % 4, 0)]
    var plates = rig.bounder.cold_start(rig.tables, family, rig.bounds(family, passes: 1))
    var coldest = List<F64>()
    for count in 1..6 {
      for at in 0..plates.size { rig.bounder.take_turn(rig.tables, family, at, edit plates) }
      if count == 1 { coldest = plates.map(plate => plate.kelvin.low) }
      (ending, states) = after_sweeps(rig, lineage.plan, count)
      if ending is :above_curve(at) {
        expect plates[at].kelvin.high >= fridge.plates[at].cooling.warmest()
        break
      }

      for at, state in states {
        expect max(coldest[at], plates[at].kelvin.low) <= state.kelvin <= plates[at].kelvin.high
        expect plates[at].heat.low <= rig.tables.stages[at].warm_end().cooling
      }

      if ending is not :unsettled { break }
    }
  }
}

// The screen counts on this for a plan that never balances.
test "no sweep takes a plate past its family's upper bound" (seed: u32, path: u32) {
  for fridge in samples.assorted(seed) + samples.assorted_groups(seed) + samples.awkward(seed) {
    rig = Rig(fridge)
    lineage = samples.lineage(rig.plans, path)
    var plates = rig.bounds(lineage.families[0], passes: 0)
    for family in lineage.families { rig.narrow(family, edit plates, passes: 3) }
    for count in 1..6 {
      (ending, states) = after_sweeps(rig, lineage.plan, count)
      for at, state in states { expect state.kelvin <= plates[at].kelvin.high }
      if ending is :above_curve(at) {
        expect plates[at].kelvin.high >= fridge.plates[at].cooling.warmest()
      }
    }
  }
}

// Compares every `step`th plan with the model, and returns the verdicts that weren't close calls.
fn compare_with_model(fridge: Fridge, step: Int = 1) -> List<Kind> {
  (plans, tables) = (Plans(fridge), Tables(fridge))
  var kinds = List<Kind>()
  for turn in 0..plans.count.ceil_div(step) {
    plan = plans.get(turn * step)
    outcome = solve(tables, plan, fridge.lines(), 1000)
    expected = model.answer(fridge, plan)
    if outcome.ending is :settled {
      for at, kelvin in outcome.kelvin { expect is_close(kelvin, expected.kelvin[at]) }
      for at, photons in expected.photons { expect is_close(outcome.photons[at], photons) }
      expect outcome.budget.is_near(expected.budget, 1e-6)
    }

    if expected.is_close_call { continue }
    kind: Kind? = match verdict.judge(fridge, outcome) {
      :accepted => :accepted
      :above_curve(_) | :below_curve(_) => :off_curve
      :over_limit(_) => :over_limit
      :too_noisy(_) => :too_noisy
      :unsettled => none
    }

    expect kind == expected.kind
    kinds.push(expected.kind)
  }

  kinds
}

test "the example agrees with the model" {
  kinds = compare_with_model(samples.example(), step: 101)
  expect Kind.all.all(kind => kinds.has(kind))
}

test "a generated fridge agrees with the model" (seed: u32) {
  _ = compare_with_model(samples.generated(seed))
  _ = compare_with_model(samples.overlapping(seed), step: 29)
}

test "a generated fridge with several groups agrees with the model" (seed: u32) {
  for fridge in samples.assorted_groups(seed) {
    _ = compare_with_model(fridge, step: 1 + Plans(fridge).count / 7)
  }
}

test "generated fridges reach every verdict" {
  var kinds = List<Kind>()
  for seed in 0..200 {
    kinds.append(compare_with_model(samples.generated(u32(seed))))
  }

  expect Kind.all.all(kind => kinds.count(found => found == kind) >= 30)
}
