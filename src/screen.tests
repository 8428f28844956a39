import random
import ./bounds { Range }
import ./guess
import ./model
import ./rig { Rig }
import ./samples

fn screen_for(rig: Rig, max_sweeps: Size = 1000) -> Screen {
  Screen(rig.fridge, rig.tables, rig.plans, max_sweeps)
}

// Checks all that's said of the families that lead to one plan, and returns its verdict if the
// screen was ever sure of it.
fn check_lineage(rig: Rig, path: u32, max_sweeps: Size) -> Verdict? {
  screen = screen_for(rig, max_sweeps)
  lineage = samples.lineage(rig.plans, path)
  outcome = rig.solve(lineage.plan, max_sweeps)
  var bounds = screen.bounds(lineage.families[0]), found: Verdict? = none
  for at, family in lineage.families {
    match screen.judge(family, edit bounds) {
      :sure(judged) => {
        expect judged == verdict.judge(rig.fridge, outcome)
        found = judged
      }
      :doubt(doubt) => if guess.for_doubt(screen, family, bounds.plates, doubt) is some(next) {
        expect family.is_open(next)
      }
    }

    if outcome.ending is :settled {
      for group, photons in outcome.photons {
        bounded = screen.noise(family, bounds, group)
        expect bounded.least() <= photons <= bounded.most()
      }

      expect screen.least_budget(bounds) <= outcome.budget
    }

    if lineage.choices.get(at) is some(choice) {
      wider = copy bounds
      screen.prepare(family, wider, choice, edit bounds)
      screen.narrow(lineage.families[at + 1], wider, choice, edit bounds)
    }
  }

  found
}

test "a sure verdict is the plain solver's" (seed: u32, paths: [u32; 8], few_sweeps: u8) {
  for fridge in samples.assorted(seed) + samples.assorted_groups(seed) + samples.awkward(seed) {
    rig = Rig(fridge)
    for path in paths {
      _ = check_lineage(rig, path, 1000)
      _ = check_lineage(rig, path, few_sweeps % 12)
    }
  }
}

test "the screen is often sure, and of every kind of verdict" {
  var sure = List<Verdict>()
  for seed in 0..150 {
    rig = Rig(samples.catalogue(u32(seed)))
    for path in 0..10 {
      if check_lineage(rig, u32(10 * seed + path), 1000) is some(judged) { sure.push(judged) }
    }
  }

  expect sure.size > 1200
  kinds: List<Verdict> = [
    :accepted,
    :too_noisy(0),
    :over_limit(3),
    :above_curve(3),
    :above_curve(4),
    :below_curve(1),
  ]
  for kind in kinds { expect sure.count(judged => judged == kind) >= 10 }
}

test "a plan that's exactly at a limit, or just past it, is left to a solver" {
  var fridge = samples.one_plan()
  outcome = Rig(fridge).solve(samples.even)
  nudge = each(1.0, 1.0 - 1e-15)
  if each(true, false) {
    fridge.groups[0].noise_limit = outcome.photons[0] * nudge
  } else {
    fridge.plates[1].limit = outcome.kelvin[1] * nudge
  }

  rig = Rig(fridge)
  family = Family(rig.plans)
  screen = screen_for(rig)
  var bounds = screen.bounds(family)
  for _ in 0..50 {
    screen.narrow(family, copy bounds, Choice { group: 0, cut: :attenuator }, edit bounds)
  }

  expect screen.judge(family, edit bounds) is :doubt(doubt)
    and guess.for_doubt(screen, family, bounds.plates, doubt) is none
}

// This leaves the solvers out, so the plates can be at any temperatures and in any order.
test "the noise of every split is within its family's bounds" (seed: u32, path: u32) {
  var fridge = samples.overlapping(seed)
  if each(false, true) { fridge = samples.grouped(fridge, seed) }
  rig = Rig(fridge)
  screen = screen_for(rig)
  var rng = random.new(path)
  for family in samples.lineage(rig.plans, path).families {
    var bounds = screen.bounds(family)
    kelvin = fridge.plates.map(_ => 0.01 * F64(1e4).pow(rng.float()))
    for at, edit plate in bounds.plates {
      plate.kelvin = Range { low: kelvin[at], high: kelvin[at] }
    }

    for at, set in family.sets {
      bounded = screen.noise(family, bounds, at)
      (least, most) = (bounded.least(), bounded.most())
      for split in set.first_split..set.first_split + set.split_count {
        wiring = rig.plans.groups[at].get(split)
        photons = model.group_noise(fridge.room, fridge.groups[at], wiring, kelvin)

        // The lower bound may be the solvers' very figure, and the model rounds differently.
        expect least <= photons * (1.0 + 1e-12) and photons <= most
      }
    }
  }
}

// The first sweep puts the upper plate at 49.33 K, and the second takes it past 49.5 K.
test "a plate that has to overheat may run out of sweeps first" {
  rig = Rig(samples.one_plan([("120K 10W", "49.5K 2.95W")]))
  expect rig.solve(samples.even, max_sweeps: 1).ending == :unsettled
  expect check_lineage(rig, 0, 1) is none
  expect check_lineage(rig, 0, 1000) == :above_curve(0)
}

// The upper plate would overheat in the second sweep, but the lower one does in the first.
test "of two plates that have to overheat, the lower may be the first" {
  fridge = samples.one_plan([("120K 10W", "49.5K 2.95W"), ("12K 1W", "7K 0.5W")])
  expect check_lineage(Rig(fridge), 0, 1000) == :above_curve(1)
}

test "the bounds hold for noise that's so faint that it has lost most of its digits" {
  var fridge = samples.example()
  (fridge.groups[0].attenuation, fridge.groups[0].signal) = (90, 0.0)
  fridge.groups[0].choices[4].attenuators = [0, 1, 2, 3]
  for path in 0..100 {
    fridge.groups[0].frequency = 4.35e15 + F64(path) * 1e11
    rig = Rig(fridge)
    expect 0.0 < rig.solve(rig.plans.get(0)).photons[0] < 1e-315
    _ = check_lineage(rig, u32(path), 1000)
  }
}

// The upper plate is below its curve in every plan. The lower one has too little cooling to settle
// on, unless the whole signal reaches it.
test "a family in which only the warmest plans can settle gets no wrong verdict" {
  fridge = samples.simple([("20K 0W", "110K 9W"), ("12K 1W", "300K 10W"), ("2K 0W", "200K 1e-20W")])
  rig = Rig(fridge)
  expect rig.solve(rig.plans.get(0)).ending == :below_curve(0)
  expect rig.solve(rig.plans.get(1)).ending == :unsettled
  for path in 0..10 { _ = check_lineage(rig, u32(path), 1000) }
}
