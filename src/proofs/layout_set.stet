// Why dividing a set loses no layout, and repeats none.
part of layout_set

pub spec fn LayoutSet.exact_size(self) -> Int { @split_count * @cabling_count }

// The numbers that it keeps are true of its choices.
pub spec fn LayoutSet.is_sound(self, layouts: Layouts) -> Bool {
  @has_run(layouts)
    and @is_finished(layouts)
    and are_cables(@cables, layouts.levels)
    and @cabling_count == product(@cables)
}

spec fn LayoutSet.has_run(self, layouts: Layouts) -> Bool {
  layouts.has_head(@attenuators)
    and @attenuators.sum() + @left == layouts.total
    and @first_split == layouts.first_split(@attenuators)
    and @split_count == layouts.splits_with(@attenuators)
    and @split_count > 0
}

spec fn LayoutSet.is_finished(self, layouts: Layouts) -> Bool {
  @split_count > 1 or @attenuators.size == layouts.levels.size
}

spec fn Cables.count(self) -> Int {
  match self {
    :only(_) => 1
    :lightest(count) => count
  }
}

spec fn Cables.are_of(self, level: Level) -> Bool {
  match self {
    :only(index) => index < level.cables.size
    :lightest(count) => 2 <= count <= level.cables.size
  }
}

spec fn Cables.has(self, level: Level, cable: Size) -> Bool {
  match self {
    :only(index) => cable == index
    :lightest(count) => level.cables.find(cable) is some(rank) and rank < count
  }
}

spec fn are_cables(cables: [Cables], levels: [Level]) -> Bool {
  cables.size == levels.size and every at in 0..cables.size { cables[at].are_of(levels[at]) }
}

spec fn allows(cables: [Cables], levels: [Level], chosen: [Size]) -> Bool {
  cables.size == levels.size
    and chosen.size == levels.size
    and every at in 0..cables.size { cables[at].has(levels[at], chosen[at]) }
}

spec fn product(cables: [Cables]) -> Int {
  claim result >= 0

  if cables.is_empty() { 1 } else { cables[0].count() * product(cables[1..]) }
}

spec fn product_without(cables: [Cables], at: Int) -> Int {
  claim result >= 0

  if not (0 <= at < cables.size) { return 1 }
  if at == 0 {
    product(cables[1..])
  } else {
    cables[0].count() * product_without(cables[1..], at - 1)
  }
}

spec fn replaced(cables: [Cables], at: Int, new: Cables) -> [Cables] {
  require 0 <= at < cables.size

  cables[..at] + [new] + cables[at + 1..]
}

proof fn count_is_product(cables: [Cables], at: Int, new: Cables) {
  require 0 <= at < cables.size
  claim product(cables) == cables[at].count() * product_without(cables, at)
  claim product(replaced(cables, at, new)) == new.count() * product_without(cables, at)
  decreases at

  if at > 0 {
    count_is_product(cables[1..], at - 1, new)
    prove replaced(cables, at, new)[1..] == replaced(cables[1..], at - 1, new)
  }
}

spec fn are_all(cables: [Cables], levels: [Level]) -> Bool {
  cables.size == levels.size and every at in 0..cables.size {
    levels[at].is_sound() and cables[at] == lightest(levels[at].cables, levels[at].cables.size)
  }
}

proof fn all_cablings(cables: [Cables], levels: [Level]) {
  require are_all(cables, levels)
  claim are_cables(cables, levels) and product(cables) == cabling_count(levels)
  decreases cables.size

  if cables.size > 0 { all_cablings(cables[1..], levels[1..]) }
}

proof fn each_is_ranked(level: Level, cable: Size) {
  require level.is_sound(), cable < level.cables.size
  claim lightest(level.cables, level.cables.size).has(level, cable)
}

proof fn all_are_allowed(cables: [Cables], layouts: Layouts, layout: Layout) {
  require are_all(cables, layouts.levels)
  claim if layouts.has(layout) { allows(cables, layouts.levels, layout.cables) }

  if layouts.has(layout) {
    prove every at in 0..cables.size { cables[at].has(layouts.levels[at], layout.cables[at]) } by {
      each_is_ranked(layouts.levels[at], layout.cables[at])
    }
  }
}

// Whether the layout has the set's cables, and a split from the set's first up to `end`.
spec fn LayoutSet.has_before(self, layouts: Layouts, layout: Layout, end: Int) -> Bool {
  layouts.has(layout)
    and @first_split <= layouts.first_split(layout.attenuators) < end
    and allows(@cables, layouts.levels, layout.cables)
}

proof fn has_by_number(set: LayoutSet, layouts: Layouts, layout: Layout) {
  require set.has_run(layouts)
  claim set.has(layouts, layout)
    == set.has_before(layouts, layout, set.first_split + set.split_count)

  if layouts.has(layout) {
    split_is_in_run(layouts, layout.attenuators, set.attenuators.size)
  }

  if set.has_before(layouts, layout, set.first_split + set.split_count) {
    run_has_no_others(layouts, layout.attenuators, set.attenuators)
  }
}

spec fn LayoutSet.adds(self, wider: LayoutSet, layouts: Layouts, decibels: Decibels) -> Bool {
  wider.attenuators.size < layouts.levels.size
    and @attenuators == wider.attenuators + [decibels]
    and @left == wider.left - decibels
    and @split_count == layouts.levels[wider.attenuators.size].ways_of(decibels, wider.left)
}

proof fn next_run(whole: LayoutSet, layouts: Layouts, index: Int, part: LayoutSet) {
  require whole.has_run(layouts), whole.attenuators.size < layouts.levels.size

  spec level = layouts.levels[whole.attenuators.size]

  require 0 <= index < level.attenuators.size, part.adds(whole, layouts, level.attenuators[index])
  require part.first_split == whole.first_split + level.ways_before(index, whole.left)
  require part.split_count > 0

  claim part.has_run(layouts)
}

// With one split left, the next plate's attenuator is the first that leads anywhere.
proof fn only_run(wider: LayoutSet, layouts: Layouts, decibels: Decibels, part: LayoutSet) {
  require wider.has_run(layouts), wider.split_count == 1, part.adds(wider, layouts, decibels)

  spec (at, level) = (wider.attenuators.size, layouts.levels[wider.attenuators.size])

  require part.first_split == wider.first_split
  require if at + 1 == layouts.levels.size {
    decibels == wider.left
  } else {
    level.attenuators.has(decibels) and part.split_count > 0
  }

  claim part.has_run(layouts) and part.split_count == 1

  run_is_exact(layouts, wider.attenuators)
  if at + 1 == layouts.levels.size { last_choice(layouts, level.attenuators.size, wider.left) }
  next_head(layouts, wider.attenuators, decibels)
}

proof fn last_choice(layouts: Layouts, count: Int, left: Decibels) {
  spec level = layouts.levels[layouts.levels.size - 1]

  require 0 <= count <= level.attenuators.size, level.ways_before(count, left) > 0

  claim level.attenuators.has(left) and level.ways_of(left, left) > 0

  if level.ways_before(count - 1, left) > 0 { last_choice(layouts, count - 1, left) }
}

// The parts have the whole's cables, and share out its splits up to `end`, one run after another.
spec fn are_runs(parts: [LayoutSet], whole: LayoutSet, layouts: Layouts, end: Int) -> Bool {
  opaque

  (every part in parts { part.is_sound(layouts) })
    and end >= whole.first_split
    and parts.sum(part => part.exact_size()) == (end - whole.first_split) * whole.cabling_count
    and every layout: Layout {
      parts.count(part => part.has(layouts, layout)) == Int(whole.has_before(layouts, layout, end))
    }
}

proof fn one_more_run(parts: [LayoutSet], whole: LayoutSet, layouts: Layouts, next: LayoutSet) {
  require are_runs(parts, whole, layouts, next.first_split), next.is_sound(layouts)
  require next.cables == whole.cables, next.cabling_count == whole.cabling_count

  spec end = next.first_split + next.split_count
  claim are_runs(parts + [next], whole, layouts, end)

  prove every layout: Layout {
    (parts + [next]).count(part => part.has(layouts, layout))
      == Int(whole.has_before(layouts, layout, end))
  } by {
    has_by_number(next, layouts, layout)
  }
}

proof fn runs_divide(parts: [LayoutSet], whole: LayoutSet, layouts: Layouts) {
  require whole.has_run(layouts), whole.attenuators.size < layouts.levels.size

  spec end = whole.first_split + ways_from(layouts.levels[whole.attenuators.size], whole.left)

  require are_runs(parts, whole, layouts, end)

  claim whole.divides_into(layouts, parts)

  run_is_exact(layouts, whole.attenuators)
  prove every layout: Layout {
    whole.has(layouts, layout) == whole.has_before(layouts, layout, end)
  } by {
    has_by_number(whole, layouts, layout)
  }
}

spec fn LayoutSet.narrows(self, whole: LayoutSet, at: Int, cables: Cables) -> Bool {
  0 <= at < whole.cables.size
    and self == LayoutSet { ..whole, cables: @cables, cabling_count: @cabling_count }
    and @cables == replaced(whole.cables, at, cables)
    and @cabling_count == cables.count() * product_without(whole.cables, at)
}

proof fn narrowing_is_sound(whole: LayoutSet, layouts: Layouts, at: Size, part: LayoutSet) {
  require whole.is_sound(layouts), at < part.cables.size, part.narrows(whole, at, part.cables[at])
  require part.cables[at].are_of(layouts.levels[at])
  claim part.is_sound(layouts)

  count_is_product(whole.cables, at, part.cables[at])
}

proof fn cables_divide(
  whole: LayoutSet,
  layouts: Layouts,
  at: Size,
  count: Size,
  lighter: LayoutSet,
  heaviest: LayoutSet,
) {
  require whole.is_sound(layouts), at < whole.cables.size, whole.cables[at] == :lightest(count)

  spec level = layouts.levels[at]

  require lighter.narrows(whole, at, lightest(level.cables, count - 1))
  require heaviest.narrows(whole, at, :only(level.cables[count - 1]))

  claim whole.divides_into(layouts, [lighter, heaviest])

  unfold is_order(level.cables)
  count_is_product(whole.cables, at, lighter.cables[at])
  narrowing_is_sound(whole, layouts, at, lighter)
  narrowing_is_sound(whole, layouts, at, heaviest)
  prove lighter.exact_size() + heaviest.exact_size() == whole.exact_size()
  prove every cable: Size {
    Int(lighter.cables[at].has(level, cable)) + Int(heaviest.cables[at].has(level, cable))
      == Int(whole.cables[at].has(level, cable))
  }

  prove every layout: Layout {
    Int(lighter.has(layouts, layout)) + Int(heaviest.has(layouts, layout))
      == Int(whole.has(layouts, layout))
  }
}

pub spec fn LayoutSet.only_layout(self) -> Layout {
  Layout {
    cables: @cables.map(cables => if cables is :only(index) { index } else { 0 }),
    attenuators: @attenuators,
  }
}

proof fn product_is_one(cables: [Cables]) {
  require every at in 0..cables.size { cables[at] is :only(_) }
  claim product(cables) == 1
  decreases cables.size

  if cables.size > 0 { product_is_one(cables[1..]) }
}

proof fn has_one_layout(set: LayoutSet, layouts: Layouts) {
  require set.is_sound(layouts), set.split_count == 1
  require every at in 0..set.cables.size { set.cables[at] is :only(_) }
  claim set.is_just(layouts, set.only_layout())

  product_is_one(set.cables)
  whole_head(layouts, set.attenuators)
}

spec fn PackedSet.is_sound(self, layouts: Layouts) -> Bool {
  @set.is_sound(layouts)
    and @size == @set.exact_size()
    and @first_split == @set.first_split
    and @attenuator_count == @set.attenuators.size
    and @cables == packed(@set.cables, layouts.levels, 0)
}

spec fn Cables.digit(self, level: Level) -> Int {
  match self {
    :only(index) => index
    :lightest(count) => level.cables.size + count - 2
  }
}

// The number that the spans from `at` down make, in which the top one is the last digit.
spec fn packed(cables: [Cables], levels: [Level], at: Int) -> Int {
  decreases cables.size - at

  if not (0 <= at < min(cables.size, levels.size)) { return 0 }
  packed(cables, levels, at + 1) * (2 * levels[at].cables.size - 1) + cables[at].digit(levels[at])
}

proof fn first_split_has_head(set: LayoutSet, whole: LayoutSet, layouts: Layouts) {
  require set.is_sound(layouts), whole.is_sound(layouts), whole.split_count == layouts.split_count
  require if layouts.split_count > 1 { whole.attenuators.is_empty() }
  require set.first_split < layouts.count

  spec split = layouts.get(set.first_split).attenuators
  claim split.starts_with(set.attenuators) and split.starts_with(whole.attenuators)
  claim whole.attenuators.size <= set.attenuators.size

  run_is_exact(layouts, set.attenuators)
  run_is_exact(layouts, whole.attenuators)
  split_is_in_range(layouts, split)
  run_has_no_others(layouts, split, set.attenuators)
  run_has_no_others(layouts, split, whole.attenuators)
}
