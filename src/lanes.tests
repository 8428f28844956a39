import ./fridge { Fridge }
import ./plain
import ./layouts { Layout, Layouts }
import ./samples

data Trial { plan: Layout, lines: Lines }

// Checks that the two solvers agree to the last bit, and returns the endings.
fn compare(fridge: Fridge, trials: [Trial], max_sweeps: Size = 1000) -> List<Ending> {
  tables = Tables(fridge)
  var outcomes = List.filled(trials.size, Outcome.blank(tables))
  var batch = Batch(Frozen.of(tables))
  for first in 0..trials.size by width {
    batch.clear()
    for trial in trials[first..].first_items(width) {
      batch.push(trial.plan.cables, trial.plan.attenuators, trial.lines)
    }

    batch.settle(max_sweeps)
    for k in 0..batch.count { batch.unload(k, edit outcomes[first + k]) }
  }

  for at, trial in trials {
    expect outcomes[at] == plain.solve(tables, trial.plan, trial.lines, max_sweeps)
  }

  outcomes.map(outcome => outcome.ending)
}

test "every plan of the example" {
  fridge = samples.example()
  plans = Layouts(fridge, 0)
  trials =
    List.filled_by(plans.count, n => Trial { plan: plans.get(n), lines: fridge.groups[0].lines })
  expect compare(fridge, trials).has(:settled)
}

// Neighboring lanes differ in their cables, attenuators and lines, and so end at different times.
fn mixed_trials(fridge: Fridge, count: Size) -> List<Trial> {
  plans = Layouts(fridge, 0)
  List.filled_by(count, n => Trial { plan: plans.get(n * 7 % plans.count), lines: 1 + n * n % 53 })
}

test "any number of trials, with any number of sweeps" (seed: u32, count: u8, max_sweeps: u8) {
  fridge = samples.generated(seed)
  _ = compare(fridge, mixed_trials(fridge, count), max_sweeps)
}

test "every ending comes up" {
  var endings = List<Ending>()
  for seed in 0..100 {
    fridge = samples.generated(u32(seed))
    endings.append(compare(fridge, mixed_trials(fridge, 37), max_sweeps: 3 + seed % 5))
  }

  kinds: List<Ending> = [:settled, :unsettled, :above_curve(0), :above_curve(2), :below_curve(1)]
  for kind in kinds { expect endings.count(ending => ending == kind) >= 10 }
}

test "the largest and smallest amounts that a file may have" {
  fridge = samples.simple([
    ("1mm2", each("1e-30m2", "1mm2", "1e30m2")),
    ("10cm", each("1e-30m", "1e30m")),
    ("1K 100", each("1e-30K 1e30", "1e-30K 1e-30")),
    ("300K 100", "1e30K 100"),
    ("120K 10W", each("1e30K 1e-30W", "300K 1e30W")),
    ("2K 0W", "1e-30K 0W"),
    ("12K 1W", each("2e-30K 1e30W", "1e30K 1e30W")),
    ("6GHz", each("1e-30Hz", "1e30Hz")),
  ])

  _ = compare(fridge, mixed_trials(fridge, 5), max_sweeps: 20)
}
