import ./samples

test "each combination comes up once, with the last group changing fastest" (seed: u32) {
  fridge = samples.grouped(samples.generated(seed), seed)
  var built: List<Plan> = [Plan { wirings: [] }]
  for group in 0..fridge.groups.size {
    own = Wirings(fridge, group)
    built = built.flat_map(plan => {
      List.filled_by(own.count, number => Plan { wirings: plan.wirings + [own.get(number)] })
    })
  }

  plans = Plans(fridge)
  expect List.filled_by(plans.count, number => plans.get(number)) == built
}

// Each group has two wirings.
fn with_groups(count: Size) -> Fridge {
  simple = samples.simple([("20dB", "10dB")])
  Fridge { ..simple, groups: List.filled(count, simple.groups[0]) }
}

test "2^62 plans are numbered, and 2^63 are too many" {
  plans = Plans(with_groups(62))
  expect plans.count == 1 << 62
  expect plans.get(plans.count - 1).wirings.all(wiring => wiring.attenuators == [10, 0])
  expect Plans(with_groups(63)) fails TooManyPlans {}
}

test "a group with no wirings leaves no plans, however many the others have" {
  var fridge = with_groups(70)
  fridge.groups[each(0, 35, 69)].attenuation = 19
  expect Plans(fridge).count == 0
}
