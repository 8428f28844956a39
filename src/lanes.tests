import ./fridge { Fridge }
import ./plain
import ./plans { Plans }
import ./samples

data Trial { plan: Plan, lines: List<Lines> }

// Checks that the two solvers agree to the last bit, and returns the endings.
fn compare(fridge: Fridge, trials: [Trial], max_sweeps: Size = 1000) -> List<Ending> {
  tables = Tables(fridge)
  var outcomes = List.filled(trials.size, Outcome.blank(tables))
  var batch = Batch(Frozen.of(tables))
  for first in 0..trials.size by width {
    batch.clear()
    for trial in trials[first..].first_items(width) { batch.push(trial.plan, trial.lines) }

    batch.settle(max_sweeps)
    for k in 0..batch.count { batch.unload(k, edit outcomes[first + k]) }
  }

  for at, trial in trials {
    expect outcomes[at] == plain.solve(tables, trial.plan, trial.lines, max_sweeps)
  }

  outcomes.map(outcome => outcome.ending)
}

test "the lanes match the plain solver on every plan of the example" {
  fridge = samples.example()
  plans = Plans(fridge)
  trials = List.filled_by(plans.count, n => Trial { plan: plans.get(n), lines: fridge.lines() })
  expect compare(fridge, trials).has(:settled)
}

// Neighboring lanes differ in their cables, attenuators and lines, and so end at different times.
fn mixed_trials(fridge: Fridge, count: Size) -> List<Trial> {
  plans = Plans(fridge)
  List.filled_by(count, n => Trial {
    plan: plans.get(n * 7 % plans.count),
    lines: List.filled_by(fridge.groups.size, at => 1 + (n * n + at) % (53 / fridge.groups.size)),
  })
}

test "the lanes match the plain solver on one group" (seed: u32, count: u8, max_sweeps: u8) {
  fridge = samples.generated(seed)
  _ = compare(fridge, mixed_trials(fridge, count), max_sweeps)
}

test "the lanes match the plain solver on several groups" (seed: u32, count: u8, max_sweeps: u8) {
  for fridge in samples.assorted_groups(seed) {
    _ = compare(fridge, mixed_trials(fridge, count), max_sweeps)
  }
}

test "the lanes match the plain solver on every kind of ending" {
  var endings = List<Ending>()
  for seed in 0..100 {
    fridge = samples.generated(u32(seed))
    endings.append(compare(fridge, mixed_trials(fridge, 37), max_sweeps: 3 + seed % 5))
  }

  kinds: List<Ending> = [:settled, :unsettled, :above_curve(0), :above_curve(2), :below_curve(1)]
  for kind in kinds { expect endings.count(ending => ending == kind) >= 10 }
}

test "the lanes match the plain solver on the largest and smallest amounts that a file may have" {
  fridge = samples.simple([
    ("1mm2", each("1e-30m2", "1mm2", "1e30m2")),
    ("10cm", each("1e-30m", "1e30m")),
    ("1K 100", each("1e-30K 1e30", "1e-30K 1e-30")),
    ("300K 100", "1e30K 100"),
    ("120K 10W", each("1e30K 1e-30W", "300K 1e30W")),
    ("2K 0W", "1e-30K 0W"),
    ("12K 1W", each("2e-30K 1e30W", "1e30K 1e30W")),
    ("6GHz", each("1e-30Hz", "1e30Hz")),
  ])

  _ = compare(fridge, mixed_trials(fridge, 5), max_sweeps: 20)
}
