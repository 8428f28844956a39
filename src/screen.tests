import random
import ./model
import ./plain
import ./samples

// Checks all that's said of the families that lead to one plan, and returns its verdict if the
// screen was ever sure of it.
fn check_lineage(fridge: Fridge, tables: Tables, path: u32, max_sweeps: Size) -> Verdict? {
  plans = Plans(fridge)
  screen = try Screen.of(fridge, tables, plans, max_sweeps)
  families = samples.lineage(plans, path)
  outcome = plain.solve(
    tables,
    plans.get(samples.member(families[families.size - 1].0).number(plans)),
    fridge.lines(),
    max_sweeps,
  )
  var bounds = screen.bounds(families[0].0), found: Verdict? = none
  for at, (family, made) in families {
    match screen.judge(family, edit bounds) {
      :sure(judged) => {
        expect judged == verdict.judge(fridge, outcome)
        found = judged
      }
      :doubt(choice) => if choice is some(next) { expect family.is_open(next) }
    }

    if outcome.ending is :settled {
      for group, photons in outcome.photons {
        expect screen.least_photons(family, bounds, group)
          <= photons
          <= screen.most_photons(family, bounds, group)
      }

      expect screen.least_strain(bounds) <= outcome.strain
    }

    if made is some(choice) {
      wider = copy bounds
      screen.prepare(family, wider, choice, edit bounds)
      screen.narrow(families[at + 1].0, wider, choice, edit bounds)
    }
  }

  found
}

test "a sure verdict is the plain solver's" (seed: u32, paths: [u32; 8], few_sweeps: u8) {
  for fridge in samples.assorted(seed) + samples.assorted_groups(seed) + samples.awkward(seed) {
    tables = Tables(fridge)
    for path in paths {
      _ = check_lineage(fridge, tables, path, 1000)
      _ = check_lineage(fridge, tables, path, few_sweeps % 12)
    }
  }
}

test "the screen is often sure, and of every kind of verdict" {
  var sure = List<Verdict>()
  for seed in 0..150 {
    fridge = samples.catalogue(u32(seed))
    tables = Tables(fridge)
    for path in 0..10 {
      if check_lineage(fridge, tables, u32(10 * seed + path), 1000) is some(judged) {
        sure.push(judged)
      }
    }
  }

  expect sure.size > 1200
  kinds: List<Verdict> = [
    :accepted,
    :too_noisy(0),
    :over_limit(3),
    :above_curve(3),
    :above_curve(4),
    :below_curve(1),
  ]
  for kind in kinds { expect sure.count(judged => judged == kind) >= 10 }
}

test "a plan that's exactly at a limit, or just past it, is left to a solver" {
  var fridge = samples.simple([("attenuators 0 10 20", "attenuators 10")])
  outcome = plain.solve(Tables(fridge), Plans(fridge).get(0), fridge.lines(), 1000)
  nudge = each(1.0, 1.0 - 1e-15)
  if each(true, false) {
    fridge.groups[0].noise_limit = outcome.photons[0] * nudge
  } else {
    fridge.plates[1].limit = outcome.kelvin[1] * nudge
  }

  (tables, plans) = (Tables(fridge), Plans(fridge))
  family = Family(plans)
  screen = Screen.of(fridge, tables, plans, 1000) else panic("there are plans")
  var bounds = screen.bounds(family)
  for _ in 0..50 {
    screen.narrow(family, copy bounds, Choice { group: 0, cut: :attenuator }, edit bounds)
  }

  expect screen.judge(family, edit bounds) == :doubt(none)
}

// This leaves the solvers out, so the plates can be at any temperatures and in any order.
test "the noise of every split is within its family's bounds" (seed: u32, path: u32) {
  var fridge = samples.overlapping(seed)
  if each(false, true) { fridge = samples.grouped(fridge, seed) }
  (plans, tables) = (Plans(fridge), Tables(fridge))
  screen = Screen.of(fridge, tables, plans, 1000) else panic("there are plans")
  var rng = random.new(path)
  for (family, _) in samples.lineage(plans, path) {
    var bounds = screen.bounds(family)
    kelvin = fridge.plates.map(_ => 0.01 * F64(1e4).pow(rng.float()))
    for at, edit plate in bounds.plates {
      plate.kelvin = Range { low: kelvin[at], high: kelvin[at] }
    }

    for at, set in family.sets {
      (least, most) =
        (screen.least_photons(family, bounds, at), screen.most_photons(family, bounds, at))
      for split in set.first_split..set.first_split + set.split_count {
        layout = plans.groups[at].get(split)
        photons = model.group_noise(fridge.room, fridge.groups[at], layout, kelvin)

        // The lower bound may be the solvers' very figure, and the model rounds differently.
        expect least <= photons * (1.0 + 1e-12) and photons <= most
      }
    }
  }
}

// The first sweep puts the upper plate at 49.33 K, and the second takes it past 49.5 K.
test "a plate that has to overheat may run out of sweeps first" {
  fridge = samples.simple([("attenuators 0 10 20", "attenuators 10"), ("120K 10W", "49.5K 2.95W")])
  tables = Tables(fridge)
  expect plain.solve(tables, Plans(fridge).get(0), fridge.lines(), 1).ending == :unsettled
  expect check_lineage(fridge, tables, 0, 1) is none
  expect check_lineage(fridge, tables, 0, 1000) == :above_curve(0)
}

// The upper plate would overheat in the second sweep, but the lower one does in the first.
test "of two plates that have to overheat, the lower may be the first" {
  fridge = samples.simple([
    ("attenuators 0 10 20", "attenuators 10"),
    ("120K 10W", "49.5K 2.95W"),
    ("12K 1W", "7K 0.5W"),
  ])
  expect check_lineage(fridge, Tables(fridge), 0, 1000) == :above_curve(1)
}

test "noise that's so faint that it has lost most of its digits" {
  var fridge = samples.example()
  (fridge.groups[0].attenuation, fridge.groups[0].signal) = (90, 0.0)
  fridge.groups[0].choices[4].attenuators = [0, 1, 2, 3]
  for path in 0..100 {
    fridge.groups[0].frequency = 4.35e15 + F64(path) * 1e11
    (plans, tables) = (Plans(fridge), Tables(fridge))
    expect 0.0 < plain.solve(tables, plans.get(0), fridge.lines(), 1000).photons[0] < 1e-315
    _ = check_lineage(fridge, tables, u32(path), 1000)
  }
}

// The upper plate is below its curve in every plan. The lower one has too little cooling to settle
// on, unless the whole signal reaches it.
test "a family in which only the warmest plans can settle" {
  fridge = samples.simple([("20K 0W", "110K 9W"), ("12K 1W", "300K 10W"), ("2K 0W", "200K 1e-20W")])
  (plans, tables) = (Plans(fridge), Tables(fridge))
  expect plain.solve(tables, plans.get(0), fridge.lines(), 1000).ending == :below_curve(0)
  expect plain.solve(tables, plans.get(1), fridge.lines(), 1000).ending == :unsettled
  for path in 0..10 { _ = check_lineage(fridge, tables, u32(path), 1000) }
}
