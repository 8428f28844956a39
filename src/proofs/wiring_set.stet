// Why dividing a set loses no wiring, and repeats none.
part of wiring_set

pub spec fn WiringSet.exact_size(self) -> Int { @split_count * @cabling_count }

// The numbers that it keeps are true of its choices.
pub spec fn WiringSet.is_sound(self, wirings: Wirings) -> Bool {
  @has_run(wirings)
    and @is_finished(wirings)
    and are_cables(@cables, wirings.levels)
    and @cabling_count == product(@cables)
}

spec fn WiringSet.has_run(self, wirings: Wirings) -> Bool {
  wirings.has_head(@attenuators)
    and @attenuators.sum() + @left == wirings.total
    and @first_split == wirings.first_split(@attenuators)
    and @split_count == wirings.splits_with(@attenuators)
    and @split_count > 0
}

spec fn WiringSet.is_finished(self, wirings: Wirings) -> Bool {
  @split_count > 1 or @attenuators.size == wirings.levels.size
}

spec fn Cables.count(self) -> Int {
  match self {
    :only(_) => 1
    :lightest(count) => count
  }
}

spec fn Cables.are_of(self, level: Level) -> Bool {
  match self {
    :only(index) => index < level.cables.size
    :lightest(count) => 2 <= count <= level.cables.size
  }
}

spec fn Cables.has(self, level: Level, cable: Size) -> Bool {
  match self {
    :only(index) => cable == index
    :lightest(count) => level.cables.find(cable) is some(rank) and rank < count
  }
}

spec fn are_cables(cables: [Cables], levels: [Level]) -> Bool {
  cables.size == levels.size and every at in 0..cables.size { cables[at].are_of(levels[at]) }
}

spec fn allows(cables: [Cables], levels: [Level], chosen: [Size]) -> Bool {
  cables.size == levels.size
    and chosen.size == levels.size
    and every at in 0..cables.size { cables[at].has(levels[at], chosen[at]) }
}

spec fn product(cables: [Cables]) -> Int {
  claim result >= 0

  if cables.is_empty() { 1 } else { cables[0].count() * product(cables[1..]) }
}

spec fn product_without(cables: [Cables], at: Int) -> Int {
  claim result >= 0

  if not (0 <= at < cables.size) { return 1 }
  if at == 0 {
    product(cables[1..])
  } else {
    cables[0].count() * product_without(cables[1..], at - 1)
  }
}

spec fn replaced(cables: [Cables], at: Int, new: Cables) -> [Cables] {
  require 0 <= at < cables.size

  cables[..at] + [new] + cables[at + 1..]
}

proof fn count_is_product(cables: [Cables], at: Int, new: Cables) {
  require 0 <= at < cables.size
  claim product(cables) == cables[at].count() * product_without(cables, at)
  claim product(replaced(cables, at, new)) == new.count() * product_without(cables, at)
  decreases at

  if at > 0 {
    count_is_product(cables[1..], at - 1, new)
    prove replaced(cables, at, new)[1..] == replaced(cables[1..], at - 1, new)
  }
}

spec fn are_all(cables: [Cables], levels: [Level]) -> Bool {
  cables.size == levels.size and every at in 0..cables.size {
    levels[at].is_sound() and cables[at] == lightest(levels[at].cables, levels[at].cables.size)
  }
}

proof fn all_cablings(cables: [Cables], levels: [Level]) {
  require are_all(cables, levels)
  claim are_cables(cables, levels) and product(cables) == cabling_count(levels)
  decreases cables.size

  if cables.size > 0 { all_cablings(cables[1..], levels[1..]) }
}

proof fn each_is_ranked(level: Level, cable: Size) {
  require level.is_sound(), cable < level.cables.size
  claim lightest(level.cables, level.cables.size).has(level, cable)
}

proof fn all_are_allowed(cables: [Cables], wirings: Wirings, wiring: Wiring) {
  require are_all(cables, wirings.levels)
  claim if wirings.has(wiring) { allows(cables, wirings.levels, wiring.cables) }

  if wirings.has(wiring) {
    prove every at in 0..cables.size { cables[at].has(wirings.levels[at], wiring.cables[at]) } by {
      each_is_ranked(wirings.levels[at], wiring.cables[at])
    }
  }
}

// Whether the wiring has the set's cables, and a split from the set's first up to `end`.
spec fn WiringSet.has_before(self, wirings: Wirings, wiring: Wiring, end: Int) -> Bool {
  wirings.has(wiring)
    and @first_split <= wirings.first_split(wiring.attenuators) < end
    and allows(@cables, wirings.levels, wiring.cables)
}

proof fn has_by_number(set: WiringSet, wirings: Wirings, wiring: Wiring) {
  require set.has_run(wirings)
  claim set.has(wirings, wiring)
    == set.has_before(wirings, wiring, set.first_split + set.split_count)

  if wirings.has(wiring) {
    split_is_in_run(wirings, wiring.attenuators, set.attenuators.size)
  }

  if set.has_before(wirings, wiring, set.first_split + set.split_count) {
    run_has_no_others(wirings, wiring.attenuators, set.attenuators)
  }
}

spec fn WiringSet.adds(self, wider: WiringSet, wirings: Wirings, decibels: Decibels) -> Bool {
  wider.attenuators.size < wirings.levels.size
    and @attenuators == wider.attenuators + [decibels]
    and @left == wider.left - decibels
    and @split_count == wirings.levels[wider.attenuators.size].ways_of(decibels, wider.left)
}

proof fn next_run(whole: WiringSet, wirings: Wirings, index: Int, part: WiringSet) {
  require whole.has_run(wirings), whole.attenuators.size < wirings.levels.size

  spec level = wirings.levels[whole.attenuators.size]

  require 0 <= index < level.attenuators.size, part.adds(whole, wirings, level.attenuators[index])
  require part.first_split == whole.first_split + level.ways_before(index, whole.left)
  require part.split_count > 0

  claim part.has_run(wirings)
}

// With one split left, the next plate's attenuator is the first that leads anywhere.
proof fn only_run(wider: WiringSet, wirings: Wirings, decibels: Decibels, part: WiringSet) {
  require wider.has_run(wirings), wider.split_count == 1, part.adds(wider, wirings, decibels)

  spec (at, level) = (wider.attenuators.size, wirings.levels[wider.attenuators.size])

  require part.first_split == wider.first_split
  require if at + 1 == wirings.levels.size {
    decibels == wider.left
  } else {
    level.attenuators.has(decibels) and part.split_count > 0
  }

  claim part.has_run(wirings) and part.split_count == 1

  run_is_exact(wirings, wider.attenuators)
  if at + 1 == wirings.levels.size { last_choice(wirings, level.attenuators.size, wider.left) }
  next_head(wirings, wider.attenuators, decibels)
}

proof fn last_choice(wirings: Wirings, count: Int, left: Decibels) {
  spec level = wirings.levels[wirings.levels.size - 1]

  require 0 <= count <= level.attenuators.size, level.ways_before(count, left) > 0

  claim level.attenuators.has(left) and level.ways_of(left, left) > 0

  if level.ways_before(count - 1, left) > 0 { last_choice(wirings, count - 1, left) }
}

// The parts have the whole's cables, and share out its splits up to `end`, one run after another.
spec fn are_runs(parts: [WiringSet], whole: WiringSet, wirings: Wirings, end: Int) -> Bool {
  opaque

  (every part in parts { part.is_sound(wirings) })
    and end >= whole.first_split
    and parts.sum(part => part.exact_size()) == (end - whole.first_split) * whole.cabling_count
    and every wiring: Wiring {
      parts.count(part => part.has(wirings, wiring)) == Int(whole.has_before(wirings, wiring, end))
    }
}

proof fn one_more_run(parts: [WiringSet], whole: WiringSet, wirings: Wirings, next: WiringSet) {
  require are_runs(parts, whole, wirings, next.first_split), next.is_sound(wirings)
  require next.cables == whole.cables, next.cabling_count == whole.cabling_count

  spec end = next.first_split + next.split_count
  claim are_runs(parts + [next], whole, wirings, end)

  prove every wiring: Wiring {
    (parts + [next]).count(part => part.has(wirings, wiring))
      == Int(whole.has_before(wirings, wiring, end))
  } by {
    has_by_number(next, wirings, wiring)
  }
}

proof fn runs_divide(parts: [WiringSet], whole: WiringSet, wirings: Wirings) {
  require whole.has_run(wirings), whole.attenuators.size < wirings.levels.size

  spec end = whole.first_split + ways_from(wirings.levels[whole.attenuators.size], whole.left)

  require are_runs(parts, whole, wirings, end)

  claim whole.divides_into(wirings, parts)

  run_is_exact(wirings, whole.attenuators)
  prove every wiring: Wiring {
    whole.has(wirings, wiring) == whole.has_before(wirings, wiring, end)
  } by {
    has_by_number(whole, wirings, wiring)
  }
}

spec fn WiringSet.narrows(self, whole: WiringSet, at: Int, cables: Cables) -> Bool {
  0 <= at < whole.cables.size
    and self == WiringSet { ..whole, cables: @cables, cabling_count: @cabling_count }
    and @cables == replaced(whole.cables, at, cables)
    and @cabling_count == cables.count() * product_without(whole.cables, at)
}

proof fn narrowing_is_sound(whole: WiringSet, wirings: Wirings, at: Size, part: WiringSet) {
  require whole.is_sound(wirings), at < part.cables.size, part.narrows(whole, at, part.cables[at])
  require part.cables[at].are_of(wirings.levels[at])
  claim part.is_sound(wirings)

  count_is_product(whole.cables, at, part.cables[at])
}

proof fn cables_divide(
  whole: WiringSet,
  wirings: Wirings,
  at: Size,
  count: Size,
  lighter: WiringSet,
  heaviest: WiringSet,
) {
  require whole.is_sound(wirings), at < whole.cables.size, whole.cables[at] == :lightest(count)

  spec level = wirings.levels[at]

  require lighter.narrows(whole, at, lightest(level.cables, count - 1))
  require heaviest.narrows(whole, at, :only(level.cables[count - 1]))

  claim whole.divides_into(wirings, [lighter, heaviest])

  unfold is_order(level.cables)
  count_is_product(whole.cables, at, lighter.cables[at])
  narrowing_is_sound(whole, wirings, at, lighter)
  narrowing_is_sound(whole, wirings, at, heaviest)
  prove lighter.exact_size() + heaviest.exact_size() == whole.exact_size()
  prove every cable: Size {
    Int(lighter.cables[at].has(level, cable)) + Int(heaviest.cables[at].has(level, cable))
      == Int(whole.cables[at].has(level, cable))
  }

  prove every wiring: Wiring {
    Int(lighter.has(wirings, wiring)) + Int(heaviest.has(wirings, wiring))
      == Int(whole.has(wirings, wiring))
  }
}

pub spec fn WiringSet.only_wiring(self) -> Wiring {
  Wiring {
    cables: @cables.map(cables => if cables is :only(index) { index } else { 0 }),
    attenuators: @attenuators,
  }
}

proof fn product_is_one(cables: [Cables]) {
  require every at in 0..cables.size { cables[at] is :only(_) }
  claim product(cables) == 1
  decreases cables.size

  if cables.size > 0 { product_is_one(cables[1..]) }
}

proof fn has_one_wiring(set: WiringSet, wirings: Wirings) {
  require set.is_sound(wirings), set.split_count == 1
  require every at in 0..set.cables.size { set.cables[at] is :only(_) }
  claim set.is_just(wirings, set.only_wiring())

  product_is_one(set.cables)
  whole_head(wirings, set.attenuators)
}

spec fn PackedSet.is_sound(self, wirings: Wirings) -> Bool {
  @set.is_sound(wirings)
    and @size == @set.exact_size()
    and @first_split == @set.first_split
    and @attenuator_count == @set.attenuators.size
    and @cables == packed(@set.cables, wirings.levels, 0)
}

spec fn Cables.digit(self, level: Level) -> Int {
  match self {
    :only(index) => index
    :lightest(count) => level.cables.size + count - 2
  }
}

// The number that the spans from `at` down make, in which the top one is the last digit.
spec fn packed(cables: [Cables], levels: [Level], at: Int) -> Int {
  decreases cables.size - at

  if not (0 <= at < min(cables.size, levels.size)) { return 0 }
  packed(cables, levels, at + 1) * (2 * levels[at].cables.size - 1) + cables[at].digit(levels[at])
}

proof fn first_split_has_head(set: WiringSet, whole: WiringSet, wirings: Wirings) {
  require set.is_sound(wirings), whole.is_sound(wirings), whole.split_count == wirings.split_count
  require if wirings.split_count > 1 { whole.attenuators.is_empty() }
  require set.first_split < wirings.count

  spec split = wirings.get(set.first_split).attenuators
  claim split.starts_with(set.attenuators) and split.starts_with(whole.attenuators)
  claim whole.attenuators.size <= set.attenuators.size

  run_is_exact(wirings, set.attenuators)
  run_is_exact(wirings, whole.attenuators)
  split_is_in_range(wirings, split)
  run_has_no_others(wirings, split, set.attenuators)
  run_has_no_others(wirings, split, whole.attenuators)
}
