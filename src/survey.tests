import random
import ./fridge { Fridge }
import ./fridge_file
import ./plain
import ./plans { Plans }
import ./samples
import ./study { Method }
import ./tables { Tables }

// Solves the plans one by one, and sorts them all.
fn slow_survey(fridge: Fridge, ranking: Ranking, top: Size, max_sweeps: Size = 1000) -> Survey {
  (plans, tables) = (Plans(fridge), Tables(fridge))
  var counts = Map<Verdict, Int>(), accepted = List<(Int, Outcome)>()
  for number in 0..plans.count {
    outcome = plain.solve(tables, plans.get(number), fridge.lines(), max_sweeps)
    judged = verdict.judge(fridge, outcome)
    counts.increment(judged)
    if judged is :accepted { accepted.push((number, outcome)) }
  }

  accepted.sort_by(((_, outcome)) => match ranking {
    :noise => (outcome.photons[0], outcome.budget)
    :heat => (outcome.budget, outcome.photons[0])
  })

  Survey { counts, best: accepted.first_items(top).map(((number, _)) => number) }
}

test "the survey matches the slow one on the example" {
  fridge = samples.example()
  ranking = each(Ranking.all)
  study = Study(fridge)
  expect study.plans.count > 2 * plans_per_run
  expect survey(study, ranking, 300) == slow_survey(fridge, ranking, 300)
}

test "a generated survey matches the slow one" (
  seed: u32,
  ranking: Ranking,
  top: u8,
  is_plain: Bool,
) {
  fridge = samples.generated(seed)
  study = Study(fridge, Method { is_plain })
  found = survey(study, ranking, top)
  expect found == slow_survey(fridge, ranking, top)
  for number in found.best { expect study.pick(number).plan == study.plans.get(number) }
}

test "a catalogue matches the slow survey" (seed: u32, ranking: Ranking, top: u8, few_sweeps: u8?) {
  fridge = samples.catalogue(seed)
  max_sweeps = few_sweeps.map(sweeps => Int(sweeps % 8)) else 1000
  expect survey(Study(fridge, Method { max_sweeps }), ranking, top % 12)
    == slow_survey(fridge, ranking, top % 12, max_sweeps)
}

// The seeds are fixed, so that even a quick run tries enough of them to catch an unsound bound.
test "the survey matches the slow one on plates that cover the same range of temperature" {
  ranking = each(Ranking.all)
  for seed in 0..150 {
    fridge = samples.overlapping(u32(seed))
    (top, max_sweeps) = (1 + seed % 5, if seed % 4 == 0 { 1 + seed % 3 } else { 1000 })
    expect survey(Study(fridge, Method { max_sweeps }), ranking, top)
      == slow_survey(fridge, ranking, top, max_sweeps)
  }
}

test "the survey matches the slow one on several groups, with every kind of verdict" {
  var seen = Set<Verdict>()
  for seed in 0..100 {
    (top, ranking) = (1 + seed % 5, Ranking.all[seed % 2])
    max_sweeps = if seed % 7 == 0 { 1 + seed % 3 } else { 1000 }
    for fridge in samples.assorted_groups(u32(seed)) {
      found = survey(Study(fridge, Method { max_sweeps }), ranking, top)
      expect found == slow_survey(fridge, ranking, top, max_sweeps)
      seen.extend(found.counts.keys())
    }
  }

  kinds: List<Verdict> = [:accepted, :unsettled, :above_curve(3), :below_curve(1), :over_limit(3)]
  expect kinds.all(kind => seen.has(kind))
  for group in 0..4 { expect seen.has(:too_noisy(group)) }
}

test "the survey matches the slow one on fridges that are hard to bound" {
  for seed in 0..60 {
    (top, ranking) = (1 + seed % 5, Ranking.all[seed % 2])
    max_sweeps = if seed % 3 == 0 { 1 + seed % 20 } else { 1000 }
    for fridge in samples.awkward(u32(seed)) {
      expect survey(Study(fridge, Method { max_sweeps }), ranking, top)
        == slow_survey(fridge, ranking, top, max_sweeps)
    }
  }
}

// The last two groups are alike, so swapping their wirings changes no heat.
test "plans that swap two groups' wirings tie, and keep their order" {
  var fridge = samples.example()
  fridge.groups[0].lines = 7
  for at, edit choices in fridge.groups[0].choices {
    choices.attenuators = if at < 2 { [3, 10] } else { [[7, 20, 20][at - 2]] }
    if at > 2 { choices.cables.truncate(1) }
  }

  fridge.groups.grow_to(3, fridge.groups[0])
  fridge.groups[0].lines = 5
  study = Study(fridge)
  count = study.plans.groups[1].count
  var earlier = Set<Int>()
  for number in survey(study, each(Ranking.all), 2000).best {
    (second, third) = (number / count % count, number % count)
    swapped = number + (third - second) * (count - 1)
    expect study.pick(number).outcome.kelvin == study.pick(swapped).outcome.kelvin
    expect earlier.has(swapped) == (swapped < number)
    earlier.add(number)
  }

  expect earlier.size == 2000
}

test "plans that tie keep their order" {
  fridge = fridge_file.parse(samples.twin_cables_text())
  expect survey(Study(fridge), :noise, 5).best == [1, 4, 7, 10, 2]
}

test "a family whose bound ties with the cutoff is still solved" {
  study = Study(samples.one_plan())
  sifter = Sieve(study)
  screen = sifter.screen
  var family = Family(study.plans)
  bounds = screen.bounds(family)
  tally = Tally { ranking: :heat, top: 1 }
  tie = Score { first: screen.least_budget(bounds), second: 0.0 }
  var search = Search { tally, known_cutoff: tie }

  expect search.add_accepted(sifter, edit family, bounds) is none
  search.solve_waiting(study)
  expect search.tally.best.size == 1

  search.contenders.push(Contender { least: search.cutoff(), family: family.pack(study.plans) })

  search.sort_contenders()
  expect search.contenders.size == 1
}

test "the survey matches the slow one when no plan has any noise" {
  var fridge = samples.example()
  fridge.groups[0].frequency = 1e18
  expect survey(Study(fridge), :noise, 10) == slow_survey(fridge, :noise, 10)
}

// Puts lines before the fridge's own, whose noise is all but the same in every plan. They have no
// attenuation, or have it where it gives off next to nothing.
fn with_tied_noise(take fridge: Fridge, seed: u32) -> Fridge {
  var rng = random.new(seed), first = copy fridge.groups[0]
  (first.name, first.lines, first.signal, first.noise_limit) = ("out", 1 + rng.below(8), 0.0, none)
  (first.frequency, first.attenuation) = ([6e9, 2e10, 2e14, 1e18][rng.below(4)], 0)
  for at, edit choices in first.choices {
    is_silent = at + 1 == fridge.plates.size or first.frequency > 1e14
    choices.attenuators = [if is_silent { [0, 3, 10][rng.below(3)] } else { 0 }]
    choices.cables.truncate(1)
    first.attenuation += choices.attenuators[0]
  }

  fridge.groups.insert(0, first)
  fridge
}

test "plans that tie on noise are ranked as if all were solved" (seed: u32, top: u8) {
  fridge = with_tied_noise(samples.catalogue(seed), seed)
  expect survey(Study(fridge), :noise, top % 12) == slow_survey(fridge, :noise, top % 12)
}

test "few of the plans that tie on noise are solved" (seed: u32, ranking: Ranking, top: u8) {
  study = Study(with_tied_noise(samples.example(), seed))
  tally = sifted_tally(study, Tally { ranking, top: 1 + top % 3 })
  expect tally.solved < (tally.counts.get(:accepted) else 0) / 4
}

test "the survey matches the slow one with enough plans for several portions" {
  var fridge = samples.example()
  fridge.groups[0].choices[0].attenuators.append([1, 2, 4])
  ranking = each(Ranking.all)
  expect Plans(fridge).count > sieve.min_portion
  expect survey(Study(fridge), ranking, 10) == slow_survey(fridge, ranking, 10)
}

test "the survey matches the slow one when the cooling is lost in rounding" {
  fridge = samples.simple([("1mm2", "1e20m2"), ("120K", "300K"), ("12K", "300K")])
  expect survey(Study(fridge), :heat, 3) == slow_survey(fridge, :heat, 3)
}

test "the survey matches the slow one on a long list of cables" {
  var fridge = samples.simple()
  for edit choices in fridge.groups[0].choices {
    choices.cables = List.filled(30, choices.cables[0])
    for at, edit cable in choices.cables { cable.area *= F64(1 + at * 7 % 30) / 10.0 }
  }

  ranking = each(Ranking.all)
  expect survey(Study(fridge), ranking, 10) == slow_survey(fridge, ranking, 10)
}

test "a survey of no plans is empty" {
  expect survey(Study(samples.simple([("20dB", "19dB")])), :noise, 5)
    == Survey { counts: Map(), best: [] }
}

test "the survey matches the slow one on extreme amounts" {
  has_groups = each(false, true)
  for seed in 0..4000 {
    var fridge = samples.extreme(u32(seed))
    if has_groups { fridge = samples.grouped(fridge, u32(seed)) }
    ranking = Ranking.all[seed % 2]
    max_sweeps = if seed % 3 == 0 { 1 + seed % 7 } else { 1000 }
    expect survey(Study(fridge, Method { max_sweeps }), ranking, 1)
      == slow_survey(fridge, ranking, 1, max_sweeps)
  }
}

// The approach is what says that no family is bounded, and no plan solved.
fn check_counted_at_once(fridge: Fridge) {
  study = Study(fridge, Method { max_sweeps: 0 })
  expect study.approach == :no_sweeps
  found = survey(study, :noise, 3)
  expect found.count(:unsettled) == study.plans.count and found.best.is_empty()
}

test "with no sweeps, all the plans are counted at once" (seed: u32) {
  for fridge in samples.assorted(seed) + [samples.extreme(seed), samples.at_bends(seed)] {
    check_counted_at_once(fridge)
    check_counted_at_once(samples.grouped(fridge, seed))
  }
}

test "with no sweeps, even more cables than a search can divide are counted at once" {
  var fridge = samples.simple()
  edit cables = fridge.groups[0].choices[0].cables
  cables.grow_to(40_000, cables[0])
  check_counted_at_once(fridge)
}
