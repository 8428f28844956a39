// Why dividing a family loses no plan, and repeats none.
part of family

pub spec fn Family.exact_size(self) -> Int { @split_count * @cabling_count }

// The numbers that it keeps are true of its choices.
pub spec fn Family.is_sound(self, plans: Plans) -> Bool {
  @has_run(plans)
    and @is_finished(plans)
    and are_cables(@cables, plans.levels)
    and @cabling_count == product(@cables)
}

spec fn Family.has_run(self, plans: Plans) -> Bool {
  plans.has_head(@attenuators)
    and @attenuators.sum() + @left == plans.total
    and @first_split == plans.first_split(@attenuators)
    and @split_count == plans.splits_with(@attenuators)
    and @split_count > 0
}

spec fn Family.is_finished(self, plans: Plans) -> Bool {
  @split_count > 1 or @attenuators.size == plans.levels.size
}

spec fn Cables.count(self) -> Int {
  match self {
    :only(_) => 1
    :lightest(count) => count
  }
}

spec fn Cables.are_of(self, level: Level) -> Bool {
  match self {
    :only(index) => index < level.cables.size
    :lightest(count) => 2 <= count <= level.cables.size
  }
}

spec fn Cables.has(self, level: Level, cable: Size) -> Bool {
  match self {
    :only(index) => cable == index
    :lightest(count) => level.cables.find(cable) is some(rank) and rank < count
  }
}

spec fn are_cables(cables: [Cables], levels: [Level]) -> Bool {
  cables.size == levels.size and every at in 0..cables.size { cables[at].are_of(levels[at]) }
}

spec fn allows(cables: [Cables], levels: [Level], chosen: [Size]) -> Bool {
  cables.size == levels.size
    and chosen.size == levels.size
    and every at in 0..cables.size { cables[at].has(levels[at], chosen[at]) }
}

spec fn product(cables: [Cables]) -> Int {
  claim result >= 0

  if cables.is_empty() { 1 } else { cables[0].count() * product(cables[1..]) }
}

spec fn product_without(cables: [Cables], at: Int) -> Int {
  claim result >= 0

  if not (0 <= at < cables.size) { return 1 }
  if at == 0 {
    product(cables[1..])
  } else {
    cables[0].count() * product_without(cables[1..], at - 1)
  }
}

spec fn replaced(cables: [Cables], at: Int, new: Cables) -> [Cables] {
  require 0 <= at < cables.size

  cables[..at] + [new] + cables[at + 1..]
}

proof fn count_is_product(cables: [Cables], at: Int, new: Cables) {
  require 0 <= at < cables.size
  claim product(cables) == cables[at].count() * product_without(cables, at)
  claim product(replaced(cables, at, new)) == new.count() * product_without(cables, at)
  decreases at

  if at > 0 {
    count_is_product(cables[1..], at - 1, new)
    prove replaced(cables, at, new)[1..] == replaced(cables[1..], at - 1, new)
  }
}

spec fn are_all(cables: [Cables], levels: [Level]) -> Bool {
  cables.size == levels.size and every at in 0..cables.size {
    levels[at].is_sound() and cables[at] == lightest(levels[at].cables, levels[at].cables.size)
  }
}

proof fn all_cablings(cables: [Cables], levels: [Level]) {
  require are_all(cables, levels)
  claim are_cables(cables, levels) and product(cables) == cabling_count(levels)
  decreases cables.size

  if cables.size > 0 { all_cablings(cables[1..], levels[1..]) }
}

proof fn each_is_ranked(level: Level, cable: Size) {
  require level.is_sound(), cable < level.cables.size
  claim lightest(level.cables, level.cables.size).has(level, cable)
}

proof fn all_are_allowed(cables: [Cables], plans: Plans, plan: Plan) {
  require are_all(cables, plans.levels)
  claim if plans.has(plan) { allows(cables, plans.levels, plan.cables) }

  if plans.has(plan) {
    prove every at in 0..cables.size { cables[at].has(plans.levels[at], plan.cables[at]) } by {
      each_is_ranked(plans.levels[at], plan.cables[at])
    }
  }
}

// Whether the plan has the family's cables, and a split from the family's first up to `end`.
spec fn Family.has_before(self, plans: Plans, plan: Plan, end: Int) -> Bool {
  plans.has(plan)
    and @first_split <= plans.first_split(plan.attenuators) < end
    and allows(@cables, plans.levels, plan.cables)
}

proof fn has_by_number(family: Family, plans: Plans, plan: Plan) {
  require family.has_run(plans)
  claim family.has(plans, plan)
    == family.has_before(plans, plan, family.first_split + family.split_count)

  if plans.has(plan) {
    split_is_in_run(plans, plan.attenuators, family.attenuators.size)
  }

  if family.has_before(plans, plan, family.first_split + family.split_count) {
    run_has_no_others(plans, plan.attenuators, family.attenuators)
  }
}

spec fn Family.adds(self, wider: Family, plans: Plans, decibels: Decibels) -> Bool {
  wider.attenuators.size < plans.levels.size
    and @attenuators == wider.attenuators + [decibels]
    and @left == wider.left - decibels
    and @split_count == plans.levels[wider.attenuators.size].ways_of(decibels, wider.left)
}

proof fn next_run(whole: Family, plans: Plans, index: Int, part: Family) {
  require whole.has_run(plans), whole.attenuators.size < plans.levels.size

  spec level = plans.levels[whole.attenuators.size]

  require 0 <= index < level.attenuators.size, part.adds(whole, plans, level.attenuators[index])
  require part.first_split == whole.first_split + level.ways_before(index, whole.left)
  require part.split_count > 0

  claim part.has_run(plans)
}

// With one split left, the next plate's attenuator is the first that leads anywhere.
proof fn only_run(wider: Family, plans: Plans, decibels: Decibels, part: Family) {
  require wider.has_run(plans), wider.split_count == 1, part.adds(wider, plans, decibels)

  spec (at, level) = (wider.attenuators.size, plans.levels[wider.attenuators.size])

  require part.first_split == wider.first_split
  require if at + 1 == plans.levels.size {
    decibels == wider.left
  } else {
    level.attenuators.has(decibels) and part.split_count > 0
  }

  claim part.has_run(plans) and part.split_count == 1

  run_is_exact(plans, wider.attenuators)
  if at + 1 == plans.levels.size { last_choice(plans, level.attenuators.size, wider.left) }
  next_head(plans, wider.attenuators, decibels)
}

proof fn last_choice(plans: Plans, count: Int, left: Decibels) {
  spec level = plans.levels[plans.levels.size - 1]

  require 0 <= count <= level.attenuators.size, level.ways_before(count, left) > 0

  claim level.attenuators.has(left) and level.ways_of(left, left) > 0

  if level.ways_before(count - 1, left) > 0 { last_choice(plans, count - 1, left) }
}

// The parts have the whole's cables, and share out its splits up to `end`, one run after another.
spec fn are_runs(parts: [Family], whole: Family, plans: Plans, end: Int) -> Bool {
  opaque

  (every part in parts { part.is_sound(plans) })
    and end >= whole.first_split
    and parts.sum(part => part.exact_size()) == (end - whole.first_split) * whole.cabling_count
    and every plan: Plan {
      parts.count(part => part.has(plans, plan)) == Int(whole.has_before(plans, plan, end))
    }
}

proof fn one_more_run(parts: [Family], whole: Family, plans: Plans, next: Family) {
  require are_runs(parts, whole, plans, next.first_split), next.is_sound(plans)
  require next.cables == whole.cables, next.cabling_count == whole.cabling_count

  spec end = next.first_split + next.split_count
  claim are_runs(parts + [next], whole, plans, end)

  prove every plan: Plan {
    (parts + [next]).count(part => part.has(plans, plan)) == Int(whole.has_before(plans, plan, end))
  } by {
    has_by_number(next, plans, plan)
  }
}

proof fn runs_divide(parts: [Family], whole: Family, plans: Plans) {
  require whole.has_run(plans), whole.attenuators.size < plans.levels.size

  spec end = whole.first_split + ways_from(plans.levels[whole.attenuators.size], whole.left)

  require are_runs(parts, whole, plans, end)

  claim whole.divides_into(plans, parts)

  run_is_exact(plans, whole.attenuators)
  prove every plan: Plan { whole.has(plans, plan) == whole.has_before(plans, plan, end) } by {
    has_by_number(whole, plans, plan)
  }
}

spec fn Family.narrows(self, whole: Family, at: Int, cables: Cables) -> Bool {
  0 <= at < whole.cables.size
    and self == Family { ..whole, cables: @cables, cabling_count: @cabling_count }
    and @cables == replaced(whole.cables, at, cables)
    and @cabling_count == cables.count() * product_without(whole.cables, at)
}

proof fn narrowing_is_sound(whole: Family, plans: Plans, at: Size, part: Family) {
  require whole.is_sound(plans), at < part.cables.size, part.narrows(whole, at, part.cables[at])
  require part.cables[at].are_of(plans.levels[at])
  claim part.is_sound(plans)

  count_is_product(whole.cables, at, part.cables[at])
}

proof fn cables_divide(
  whole: Family,
  plans: Plans,
  at: Size,
  count: Size,
  lighter: Family,
  heaviest: Family,
) {
  require whole.is_sound(plans), at < whole.cables.size, whole.cables[at] == :lightest(count)

  spec level = plans.levels[at]

  require lighter.narrows(whole, at, lightest(level.cables, count - 1))
  require heaviest.narrows(whole, at, :only(level.cables[count - 1]))

  claim whole.divides_into(plans, [lighter, heaviest])

  unfold is_order(level.cables)
  count_is_product(whole.cables, at, lighter.cables[at])
  narrowing_is_sound(whole, plans, at, lighter)
  narrowing_is_sound(whole, plans, at, heaviest)
  prove lighter.exact_size() + heaviest.exact_size() == whole.exact_size()
  prove every cable: Size {
    Int(lighter.cables[at].has(level, cable)) + Int(heaviest.cables[at].has(level, cable))
      == Int(whole.cables[at].has(level, cable))
  }

  prove every plan: Plan {
    Int(lighter.has(plans, plan)) + Int(heaviest.has(plans, plan)) == Int(whole.has(plans, plan))
  }
}

pub spec fn Family.only_plan(self) -> Plan {
  Plan {
    cables: @cables.map(cables => if cables is :only(index) { index } else { 0 }),
    attenuators: @attenuators,
  }
}

proof fn product_is_one(cables: [Cables]) {
  require every at in 0..cables.size { cables[at] is :only(_) }
  claim product(cables) == 1
  decreases cables.size

  if cables.size > 0 { product_is_one(cables[1..]) }
}

proof fn has_one_plan(family: Family, plans: Plans) {
  require family.is_sound(plans), family.split_count == 1
  require every at in 0..family.cables.size { family.cables[at] is :only(_) }
  claim family.is_just(plans, family.only_plan())

  product_is_one(family.cables)
  whole_head(plans, family.attenuators)
}

spec fn PackedFamily.is_sound(self, plans: Plans) -> Bool {
  @family.is_sound(plans)
    and @size == @family.exact_size()
    and @first_split == @family.first_split
    and @attenuator_count == @family.attenuators.size
    and @cables == packed(@family.cables, plans.levels, 0)
}

spec fn Cables.digit(self, level: Level) -> Int {
  match self {
    :only(index) => index
    :lightest(count) => level.cables.size + count - 2
  }
}

// The number that the spans from `at` down make, in which the top one is the last digit.
spec fn packed(cables: [Cables], levels: [Level], at: Int) -> Int {
  decreases cables.size - at

  if not (0 <= at < min(cables.size, levels.size)) { return 0 }
  packed(cables, levels, at + 1) * (2 * levels[at].cables.size - 1) + cables[at].digit(levels[at])
}

proof fn first_split_has_head(family: Family, whole: Family, plans: Plans) {
  require family.is_sound(plans), whole.is_sound(plans), whole.split_count == plans.split_count
  require if plans.split_count > 1 { whole.attenuators.is_empty() }
  require family.first_split < plans.count

  spec split = plans.get(family.first_split).attenuators
  claim split.starts_with(family.attenuators) and split.starts_with(whole.attenuators)
  claim whole.attenuators.size <= family.attenuators.size

  run_is_exact(plans, family.attenuators)
  run_is_exact(plans, whole.attenuators)
  split_is_in_range(plans, split)
  run_has_no_others(plans, split, family.attenuators)
  run_has_no_others(plans, split, whole.attenuators)
}
