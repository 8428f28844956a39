import ./samples

fn all_plans(fridge: Fridge) -> List<Plan> {
  plans = Plans(fridge)
  List.filled_by(plans.count, number => plans.get(number))
}

test "the simple fridge has three plans" {
  expect all_plans(samples.simple()).map(plan => "{plan.attenuators}").join(" ")
    == "[0, 20] [10, 10] [20, 0]"
}

test "a total that no parts add up to has no plans" {
  expect Plans(samples.simple([("20dB", each("19dB", "41dB"))])).count == 0
}

test "a total of nothing has one plan" {
  expect all_plans(samples.simple([("20dB", "0dB")]))
    == [Plan { cables: [0, 0], attenuators: [0, 0] }]
}

type Small = Int where 0 <= it <= 4
data Parts { more_cables: Bool, attenuators: [Small; 3] }
type Stack = List<Parts> where 1 <= it.size <= 4

test "each plan that can be built comes up exactly once" (stack: Stack, total: Small, more: Small) {
  simple = samples.simple()
  plates = stack.map(parts => Plate {
    ..simple.plates[0],
    cables: List.filled(if parts.more_cables { 3 } else { 1 }, simple.plates[0].cables[0]),
    attenuators: Set.of(parts.attenuators.map(small => Decibels(small))).keys(),
  })

  // Build every combination, and only then look at the totals.
  var built: List<Plan> = [Plan.blank(0)]
  for plate in plates {
    var longer = List<Plan>()
    for plan in built {
      for cable in 0..plate.cables.size {
        for decibels in plate.attenuators {
          longer.push(Plan {
            cables: plan.cables + [cable],
            attenuators: plan.attenuators + [decibels],
          })
        }
      }
    }

    built = longer
  }

  built.retain(plan => plan.attenuators.sum(decibels => Int(decibels)) == total + more)
  found = all_plans(Fridge { ..simple, plates, attenuation: total + more })
  expect found.map(plan => "{plan}").sorted() == built.map(plan => "{plan}").sorted()
}

test "more plans than can be numbered" {
  example = samples.example()
  plates = List.filled(64, example.plates[0])
  expect Plans(Fridge { ..example, plates, attenuation: 0 }) fails TooManyPlans {}
}

test "more splits than can be numbered, unless the total rules them out" {
  simple = samples.simple()
  plates = List.filled(70, Plate { ..simple.plates[0], attenuators: [0, 1] })
  expect Plans(Fridge { ..simple, plates, attenuation: 35 }) fails TooManyPlans {}
  plans = Plans(Fridge { ..simple, plates, attenuation: 69 })
  expect plans.count == 70
  for number in 0..70 { expect plans.get(number).attenuators.find(0) == number }
}

// Lists the splits a plate at a time, and drops a head as soon as it can't reach the total.
fn splits(plates: [Plate], total: Decibels) -> List<List<Decibels>> {
  require plates.size > 0
  claim every split in result { is_split(split, plates, total) }
  claim every split: List<Decibels> {
    if is_split(split, plates, total) { result.has(split) }
  }

  var heads: List<List<Decibels>> = [[]]
  for at, plate in plates {
    // No head that leads to a split has been dropped.
    invariant every split: List<Decibels> {
      if is_split(split, plates, total) { heads.has(split[..at]) }
    }

    heads = extended(heads, plate.attenuators, total - most_from(plates[at + 1..]), total)
  }

  heads
}

fn most_from(plates: [Plate]) -> Int { plates.sum(plate => Int(plate.attenuators.max() else 0)) }

// Adds each choice to each head, and keeps those whose sum is from `low` to `high`.
fn extended(
  heads: [List<Decibels>],
  choices: [Decibels],
  low: Int,
  high: Int,
) -> List<List<Decibels>> {
  claim every item in result {
    item.size > 0
      and heads.has(item[..item.size - 1])
      and choices.has(item[item.size - 1])
      and low <= item.sum() <= high
  }

  claim every head in heads {
    every choice in choices {
      if low <= head.sum() + choice <= high { result.has(head + [choice]) }
    }
  }

  var longer = List<List<Decibels>>()
  for head in heads {
    so_far = head.sum(decibels => Int(decibels))
    for choice in choices {
      if low <= so_far + choice <= high { longer.push(head + [choice]) }
    }
  }

  longer
}

test "the numbers follow the list of splits" (seed: u32) {
  for fridge in [samples.example(), samples.generated(seed)] {
    plans = Plans(fridge)
    expect List.filled_by(plans.split_count, number => plans.get(number).attenuators)
      == splits(fridge.plates, fridge.attenuation)
  }
}
