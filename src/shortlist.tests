import ./fridge { Fridge }
import ./samples

// Checks that no acceptable plan is left out, and returns how many others are let through.
fn check_shortlist(take fridge: Fridge) -> Int {
  study = Study(fridge)
  lists = find(study)
  entries = lists.map(list => {
    Map.of_pairs(List.filled_by(list.size(), entry => (copy list.split(entry), entry)))
  })

  var needless = 0
  study.try_plans(0, study.plans.count, (_, plan, _, verdict) => {
    var is_listed = true
    for at, wiring in plan.wirings {
      cables = cables_of_wiring(study.plans.groups[at], wiring.cables)
      is_listed = is_listed
        and entries[at].get(wiring.attenuators) is some(entry)
        and lists[at].may_accept(entry, cables)
    }

    if verdict is :accepted { expect is_listed } else if is_listed { needless += 1 }
  })

  needless
}

test "few of the example's 14,037 refused plans are listed" {
  expect check_shortlist(samples.example()) < 500
}

test "no acceptable plan is left out" (seed: u32) {
  for fridge in samples.assorted(seed) + samples.assorted_groups(seed) {
    _ = check_shortlist(fridge)
  }
}

test "no acceptable plan is left out with more cables than a set has bits" {
  var fridge = samples.simple()
  for edit choices in fridge.groups[0].choices {
    choices.cables = List.filled(40, choices.cables[0])
    for at, edit cable in choices.cables { cable.area *= F64(at + 1) / 10.0 }
  }

  _ = check_shortlist(fridge)
}
