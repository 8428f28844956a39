import ./samples

fn all_plans(fridge: Fridge) -> List<Plan> {
  plans = Plans(fridge)
  List.filled_by(plans.count, number => plans.get(number))
}

test "the simple fridge has three plans" {
  expect all_plans(samples.simple()).map(plan => "{plan.attenuators}").join(" ")
    == "[0, 20] [10, 10] [20, 0]"
}

test "a total that no parts add up to has no plans" {
  expect Plans(samples.simple([("20dB", each("19dB", "41dB"))])).count == 0
}

test "a total of nothing has one plan" {
  expect all_plans(samples.simple([("20dB", "0dB")]))
    == [Plan { cables: [0, 0], attenuators: [0, 0] }]
}

type Small = Int where 0 <= it <= 4
data Parts { more_cables: Bool, attenuators: [Small; 3] }
type Stack = List<Parts> where 1 <= it.size <= 4

test "each plan that can be built comes up exactly once" (stack: Stack, total: Small, more: Small) {
  simple = samples.simple()
  plates = stack.map(parts => Plate {
    ..simple.plates[0],
    cables: List.filled(if parts.more_cables { 3 } else { 1 }, simple.plates[0].cables[0]),
    attenuators: Set.of(parts.attenuators.map(small => Decibels(small))).keys(),
  })

  // Build every combination, and only then look at the totals.
  var built: List<Plan> = [Plan.blank(0)]
  for plate in plates {
    var longer = List<Plan>()
    for plan in built {
      for cable in 0..plate.cables.size {
        for decibels in plate.attenuators {
          longer.push(Plan {
            cables: plan.cables + [cable],
            attenuators: plan.attenuators + [decibels],
          })
        }
      }
    }

    built = longer
  }

  built.retain(plan => plan.attenuators.sum(decibels => Int(decibels)) == total + more)
  found = all_plans(Fridge { ..simple, plates, attenuation: total + more })
  expect found.map(plan => "{plan}").sorted() == built.map(plan => "{plan}").sorted()
}

test "more plans than can be numbered" {
  example = samples.example()
  plates = List.filled(64, example.plates[0])
  expect Plans(Fridge { ..example, plates, attenuation: 0 }) fails TooManyPlans {}
}
