import ./samples

fn all_wirings(fridge: Fridge) -> List<Wiring> {
  wirings = Wirings(fridge, 0)
  List.filled_by(wirings.count, number => wirings.get(number))
}

test "the simple fridge has three wirings" {
  expect all_wirings(samples.simple()).map(wiring => "{wiring.attenuators}").join(" ")
    == "[0, 20] [10, 10] [20, 0]"
}

test "a total that no parts add up to has no wirings" {
  expect Wirings(samples.simple([("20dB", each("19dB", "41dB"))]), 0).count == 0
}

test "a total of nothing has one wiring" {
  expect all_wirings(samples.simple([("20dB", "0dB")]))
    == [Wiring { cables: [0, 0], attenuators: [0, 0] }]
}

// Returns a fridge with a plate for each of `choices`.
fn stacked(choices: [Choices], attenuation: Decibels) -> Fridge {
  simple = samples.simple()
  Fridge {
    ..simple,
    plates: List.filled(choices.size, simple.plates[0]),
    groups: [Group { ..simple.groups[0], choices, attenuation }],
  }
}

type Small = Int where 0 <= it <= 4
data Parts { more_cables: Bool, attenuators: [Small; 3] }
type Stack = List<Parts> where 1 <= it.size <= 4

test "each wiring that can be built comes up exactly once" (
  stack: Stack,
  total: Small,
  more: Small,
) {
  wire = samples.simple().groups[0].choices[0].cables[0]
  plates = stack.map(parts => Choices {
    cables: List.filled(if parts.more_cables { 3 } else { 1 }, wire),
    attenuators: Set.of(parts.attenuators.map(small => Decibels(small))).keys(),
  })

  // Build every combination, and only then look at the totals.
  var built: List<Wiring> = [Wiring.blank(0)]
  for plate in plates {
    var longer = List<Wiring>()
    for wiring in built {
      for cable in 0..plate.cables.size {
        for decibels in plate.attenuators {
          longer.push(Wiring {
            cables: wiring.cables + [cable],
            attenuators: wiring.attenuators + [decibels],
          })
        }
      }
    }

    built = longer
  }

  built.retain(wiring => wiring.attenuators.sum(decibels => Int(decibels)) == total + more)
  found = all_wirings(stacked(plates, total + more))
  expect found.map(wiring => "{wiring}").sorted() == built.map(wiring => "{wiring}").sorted()
}

test "more wirings than can be numbered are refused" {
  example = samples.example()
  plates = List.filled(64, example.groups[0].choices[0])
  expect Wirings(stacked(plates, 0), 0) fails TooManyPlans {}
}

test "more splits than can be numbered are refused, unless the total rules them out" {
  simple = samples.simple()
  plates = List.filled(70, Choices { ..simple.groups[0].choices[0], attenuators: [0, 1] })
  expect Wirings(stacked(plates, 35), 0) fails TooManyPlans {}
  wirings = Wirings(stacked(plates, 69), 0)
  expect wirings.count == 70
  for number in 0..70 { expect wirings.get(number).attenuators.find(0) == number }
}

// Lists the splits a plate at a time, and drops a head as soon as it can't reach the total.
fn splits(plates: [Choices], total: Decibels) -> List<List<Decibels>> {
  require plates.size > 0
  claim every split in result { is_split(split, plates, total) }
  claim every split: List<Decibels> {
    if is_split(split, plates, total) { result.has(split) }
  }

  var heads: List<List<Decibels>> = [[]]
  for at, plate in plates {
    // No head that leads to a split has been dropped.
    invariant every split: List<Decibels> {
      if is_split(split, plates, total) { heads.has(split[..at]) }
    }

    heads = extended(heads, plate.attenuators, total - most_from(plates[at + 1..]), total)
  }

  heads
}

fn most_from(plates: [Choices]) -> Int { plates.sum(plate => Int(plate.attenuators.max() else 0)) }

// Adds each choice to each head, and keeps those whose sum is from `low` to `high`.
fn extended(
  heads: [List<Decibels>],
  choices: [Decibels],
  low: Int,
  high: Int,
) -> List<List<Decibels>> {
  claim every item in result {
    item.size > 0
      and heads.has(item[..item.size - 1])
      and choices.has(item[item.size - 1])
      and low <= item.sum() <= high
  }

  claim every head in heads {
    every choice in choices {
      if low <= head.sum() + choice <= high { result.has(head + [choice]) }
    }
  }

  var longer = List<List<Decibels>>()
  for head in heads {
    so_far = head.sum(decibels => Int(decibels))
    for choice in choices {
      if low <= so_far + choice <= high { longer.push(head + [choice]) }
    }
  }

  longer
}

test "the numbers follow the list of splits" (seed: u32) {
  for fridge in [samples.example(), samples.generated(seed)] {
    wirings = Wirings(fridge, 0)
    expect List.filled_by(wirings.split_count, number => wirings.get(number).attenuators)
      == splits(fridge.groups[0].choices, fridge.groups[0].attenuation)
  }
}
