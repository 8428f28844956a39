import ./fridge { Fridge }
import ./samples

// Checks that no acceptable plan is left out, and returns how many others are let through.
fn check_shortlist(take fridge: Fridge) -> Int {
  study = Study(fridge)
  shortlist = Shortlist(study)
  entries =
    Map.of_pairs(List.filled_by(shortlist.size(), entry => (copy shortlist.split(entry), entry)))
  var needless = 0
  study.try_plans(0, study.plans.count, (_, plan, _, verdict) => {
    cables = cables_of_plan(study.plans.groups[0], plan.layouts[0].cables)
    is_listed = entries.get(plan.layouts[0].attenuators) is some(entry)
      and shortlist.may_accept(entry, cables)
    if verdict is :accepted { expect is_listed } else if is_listed { needless += 1 }
  })

  needless
}

test "few of the example's 14,037 refused plans are listed" {
  expect check_shortlist(samples.example()) < 500
}

test "no acceptable plan is left out" (seed: u32) {
  for fridge in samples.assorted(seed) { _ = check_shortlist(fridge) }
}

test "more cables than a set has bits" {
  var fridge = samples.simple()
  for edit choices in fridge.groups[0].choices {
    choices.cables = List.filled(40, choices.cables[0])
    for at, edit cable in choices.cables { cable.area *= F64(at + 1) / 10.0 }
  }

  _ = check_shortlist(fridge)
}
