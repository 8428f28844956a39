import random { Rng }
import ./balance { Outcome }
import ./fridge_file
import ./lanes { Batch }
import ./samples
import ./study { Method, Study }
import ./units

fn described(kelvin: [F64], at: Size) -> Text {
  fridge = samples.simple([("cooling 20K", "load 2W\ncooling 20K")])
  plan = samples.even
  all = flows(fridge, plan, kelvin, at)
  all.map(flow => "{flow.source.label} {units.show(flow.watts, "W")}").join(", ")
}

test "the flows of the simple fridge, by hand" {
  expect described([50.0, 10.0], 0)
    == "cables from above 2.500 W, fixed load 2.000 W, attenuators 900.0 mW, "
      + "cables from below -400.0 mW"
  expect described([50.0, 10.0], 1)
    == "cables from above 400.0 mW, attenuators 90.00 mW, delivered signal 10.00 mW, fixed load 0 W"
}

test "heat flows up from a plate that's warmer than the one above" {
  expect described([20.0, 30.0], 0).ends_with("cables from below 100.0 mW")
  expect described([20.0, 30.0], 1).ends_with("cables from above -100.0 mW")
}

test "each group has its own flows, and ties go to the fixed load and then by group" {
  var fridge = samples.simple([("100mW", "0.5W"), ("cooling 2K", "load 5W\ncooling 2K")])
  fridge.groups.grow_to(3, fridge.groups[0])
  fridge.groups[2].lines = 20
  all = flows(fridge, Plan.blank(fridge), [50.0, 10.0], 1)
  expect all[..5].map(flow => "{flow.group else -1} {units.show(flow.watts, "W")}").join(", ")
    == "2 10.00 W, -1 5.000 W, 0 5.000 W, 1 5.000 W, 2 800.0 mW"
}

// Shares `total` decibels out at random.
fn share_out(edit rng: Rng, total: Int, edit split: [Decibels]) {
  var left = total
  for at, edit decibels in split {
    decibels = if at == 0 { 0 } else { rng.below(left + 1) }
    left -= decibels
  }

  if left > 0 { split[0] = left }
}

test "like groups tie, however their decibels are shared out" (seed: u32, totals: [u8; 3]) {
  var rng = random.new(seed), fridge = samples.catalogue(seed)
  fridge.groups.grow_to(4, fridge.groups[0])
  (kelvin, last) = (fridge.plates.map(plate => plate.limit), fridge.plates.size - 1)
  (source, at) = each((Source.attenuators, rng.below(last + 1)), (Source.spent_signal, last))
  var plan = Plan.blank(fridge)
  for edit wiring in plan.wirings {
    edit split = wiring.attenuators
    if source is :spent_signal {
      share_out(edit rng, totals[0], edit split)
    } else {
      if at > 0 { share_out(edit rng, totals[0], edit split[..at]) }
      split[at] = totals[1]
      if at < last {
        share_out(edit rng, rng.below(Int(totals[2]) + 1), edit split[at + 1..])
      }
    }
  }

  tied = flows(fridge, plan, kelvin, at).filter(flow => flow.source == source)
  expect tied == List.filled_by(4, group => Flow { group, source, watts: tied[0].watts })
}

test "the simple fridge balances where it does by hand, and nowhere near" {
  (fridge, plan) = (samples.simple(), samples.even)
  var kelvin: List<F64> = [6520.0 / 131.0, 950.0 / 131.0]
  expect is_balanced(fridge, plan, kelvin)
  kelvin[each(0, 1)] *= each(0.99999, 1.00001)
  expect not is_balanced(fridge, plan, kelvin)
}

// This is the billionth that's promised.
fn check_balance(fridge: Fridge, plan: Plan, outcome: Outcome) {
  expect is_balanced(fridge, plan, outcome.kelvin, share: 1e-9, nudge: 1e-15)
}

// Returns how many plans were accepted.
fn check_accepted_plans(take fridge: Fridge, method: Method = Method {}) -> Int {
  study = Study(fridge, method)
  var count = 0
  study.try_plans(0, study.plans.count, (_, plan, outcome, verdict) => {
    if verdict is not :accepted { return }
    check_balance(study.fridge, plan, outcome)
    count += 1
  })

  count
}

test "every acceptable plan balances" (seed: u32) {
  for fridge in take samples.assorted(seed) { _ = check_accepted_plans(fridge) }
  _ = check_accepted_plans(samples.extreme(seed))
}

test "every acceptable plan of several groups balances" (seed: u32) {
  for fridge in take samples.assorted_groups(seed) { _ = check_accepted_plans(fridge) }
  _ = check_accepted_plans(samples.grouped(samples.extreme(seed), seed))
}

test "every acceptable plan balances, even with extreme amounts" {
  var count = 0
  for seed in 0..4000 { count += check_accepted_plans(samples.extreme(u32(seed))) }
  expect count > 1000
}

// At 3 K the cables carry nothing, and the cooling is a hair above the load.
const shelf = """
  room 3K
  lines 7
  signal 0W
  frequency 6GHz
  attenuation 0dB
  cable wire
    area 1e-14m2
    conductivity 0.5K 1
    conductivity 1K 1
    conductivity 2.9K 1
    conductivity 4K 1
  plate only
    length 1m
    cables wire
    attenuators 0
    load 0.30000000000000027W
    cooling 1K 0W
    cooling 2K 0.3W
    cooling 3K 0.3000000000000003W
    cooling 4K 100W
  """

test "a plate that settles where a flat stretch of its curve turns steep" {
  expect check_accepted_plans(fridge_file.parse(shelf)) == 1
}

const full_load = """
  room 4.2K
  lines 1
  signal 0W
  frequency 6GHz
  attenuation 0dB
  cable wire
    area 1mm2
    conductivity 0.1K 1
    conductivity 40K 1
  plate only
    length 1m
    cables wire
    attenuators 0
    load 1.5W
    cooling 1.1K 0W
    cooling 4.2K 1.5W
  """

test "a plate that settles exactly at the end of its curve" {
  expect check_accepted_plans(fridge_file.parse(full_load)) == 1
}

// Two neighbors on flat stretches are coupled more strongly than they're cooled, and need many
// sweeps.
test "a plan that settles at the bends of its curves is accepted, and balances" {
  for seed in 0..20_000 {
    expect check_accepted_plans(samples.at_bends(u32(seed)), Method { max_sweeps: 1_000_000 }) == 1
  }
}

const barely_cooled = """
  room 300K
  lines 10
  signal 0W
  frequency 6GHz
  attenuation 0dB
  cable wire
    area 1mm2
    conductivity 1K 100
    conductivity 300K 100
  plate only
    length 10cm
    cables wire
    attenuators 0
    cooling 20K 0W
    cooling 300K 3.5uW
  """

test "a plate that's barely cooled, with 100,000 points on its curve" {
  var fridge = fridge_file.parse(barely_cooled)
  fridge.plates[0].cooling = samples.refined(fridge.plates[0].cooling, 100_000)
  expect check_accepted_plans(fridge) == 1
}

// The room is within the plates' range here, so that even the thickest cables can't overheat them.
test "however many points the curves have, and however thick the cables are" {
  var settled = 0
  for seed in 0..60 {
    var fridge = Fridge { ..samples.overlapping(u32(seed)), room: 30.0 }
    fridge.groups[0].noise_limit = none
    count = [1, 100, 20_000][seed % 3]
    for edit plate in fridge.plates { plate.cooling = samples.refined(plate.cooling, count) }
    for edit choices in fridge.groups[0].choices {
      choices.attenuators.truncate(1)
      choices.cables.truncate(1)
      edit cable = choices.cables[0]
      cable.area *= F64(10).powi(5 + seed % 4)
      cable.conductivity = samples.refined(cable.conductivity, count.ceil_div(10))
    }

    // The plain solver would go through all the cells in every sweep.
    study = Study(fridge)
    plan = study.plans.get(0)
    var batch = Batch(study.tables), outcome = Outcome.blank(study.tables)
    batch.push(plan, study.lines)
    batch.settle(20_000)
    batch.unload(0, edit outcome)
    if outcome.ending is not :settled { continue }
    check_balance(study.fridge, plan, outcome)
    settled += 1
  }

  expect settled > 50
}

test "a plate that's barely cooled, under a thousand groups" {
  var fridge = fridge_file.parse(barely_cooled.replace("1mm2", "0.001mm2"))
  fridge.groups.grow_to(1000, fridge.groups[0])
  expect check_accepted_plans(fridge) == 1

  // Adding up a thousand kinds of cable may lose more than this plate's tolerance.
  for at, edit group in fridge.groups { group.choices[0].cables[0].area *= 1.0 + F64(at) * 1e-9 }
  expect check_accepted_plans(fridge) == 0
  fridge.plates[0].cooling.points[1].value = 1e-3
  expect check_accepted_plans(fridge) == 1
}
