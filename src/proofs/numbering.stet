// Why each wiring has just one number.
//
// A *head* is the attenuators of the top few plates. The splits that begin with a head have a run
// of numbers, which the next plate's choices share out in order. A whole split's run is one number.
part of wirings

pub spec fn Level.is_sound(self) -> Bool {
  @cables.size > 0 and is_order(@cables) and every j in 0..@attenuators.size {
    every i in 0..j { @attenuators[i] != @attenuators[j] }
  }
}

// An order has each of its own indexes once.
pub spec fn is_order(order: [Size]) -> Bool {
  opaque

  (every index in order { index < order.size })
    and (every index in 0..order.size { order.has(index) })
    and every j in 0..order.size {
      every i in 0..j { order[i] != order[j] }
    }
}

// This is `ways_with`, for any `left`.
pub spec fn Level.ways_of(self, choice: Int, left: Int) -> Int {
  if 0 <= left - choice < @ways.size { @ways[left - choice] } else { 0 }
}

// The ways to make `left` decibels with one of the first `count` choices here.
pub spec fn Level.ways_before(self, count: Int, left: Int) -> Int {
  claim result >= 0

  if not (0 < count <= @attenuators.size) { return 0 }
  @ways_before(count - 1, left) + @ways_of(@attenuators[count - 1], left)
}

pub spec fn Level.ways_ahead_of(self, choice: Decibels, left: Int) -> Int {
  @ways_before(@attenuators.find(choice) else 0, left)
}

proof fn ways_grow(level: Level, index: Int, count: Int, left: Int) {
  require 0 <= index < count <= level.attenuators.size
  claim level.ways_before(index, left) + level.ways_of(level.attenuators[index], left)
    <= level.ways_before(count, left)

  if index + 1 < count { ways_grow(level, index, count - 1, left) }
}

// The ways to make `left` decibels from a plate down. Below the last, nothing can be left to make.
pub spec fn ways_from(top: Level?, left: Int) -> Int {
  level = top else return Int(left == 0)
  level.ways_before(level.attenuators.size, left)
}

pub spec fn are_ways(ways: [u64], below: Level?, total: Int) -> Bool {
  ways.size == total + 1
    and every left in 0..ways.size { ways[left] == min(ways_from(below, left), u64.max_value()) }
}

pub spec fn are_counted(levels: [Level], total: Int) -> Bool {
  every at, level in levels { are_ways(level.ways, levels.get(at + 1), total) }
}

pub spec fn Wirings.has_head(self, head: [Decibels]) -> Bool {
  head.size <= @levels.size and every at in 0..head.size { @levels[at].attenuators.has(head[at]) }
}

pub spec fn Wirings.has_split(self, split: [Decibels]) -> Bool {
  split.size == @levels.size and @has_head(split) and split.sum() == @total
}

// These two give a head's run of numbers.
pub spec fn Wirings.first_split(self, head: [Decibels]) -> Int {
  claim result >= 0

  if not (0 < head.size <= @levels.size) { return 0 }
  at = head.size - 1
  @first_split(head[..at]) + @levels[at].ways_ahead_of(head[at], @total - head[..at].sum())
}

pub spec fn Wirings.splits_with(self, head: [Decibels]) -> Int {
  if not (0 < head.size <= @levels.size) { return @split_count }
  @levels[head.size - 1].ways_of(0, @total - head.sum())
}

pub proof fn next_head(wirings: Wirings, head: [Decibels], choice: Decibels) {
  require wirings.has_head(head), head.size < wirings.levels.size
  require wirings.levels[head.size].attenuators.has(choice)

  spec level = wirings.levels[head.size]
  spec left = wirings.total - head.sum()
  claim wirings.has_head(head + [choice])
  claim wirings.splits_with(head + [choice]) == level.ways_of(choice, left)
  claim wirings.first_split(head + [choice])
    == wirings.first_split(head) + level.ways_ahead_of(choice, left)
  claim level.ways_ahead_of(choice, left) + level.ways_of(choice, left) <= ways_from(level, left)

  ways_grow(level, level.attenuators.find(choice) else 0, level.attenuators.size, left)
}

pub proof fn whole_head(wirings: Wirings, head: [Decibels]) {
  require head.size == wirings.levels.size
  claim wirings.splits_with(head) == Int(head.sum() == wirings.total)
}

// A head's run is among the splits' numbers. So its count isn't one that was too large to keep.
pub proof fn run_is_exact(wirings: Wirings, head: [Decibels]) {
  require wirings.has_head(head), head.sum() <= wirings.total
  claim wirings.first_split(head) + wirings.splits_with(head) <= wirings.split_count
  claim wirings.splits_with(head)
    == ways_from(wirings.levels.get(head.size), wirings.total - head.sum())
  decreases head.size

  if head.size > 0 {
    at = head.size - 1
    run_is_exact(wirings, head[..at])
    next_head(wirings, head[..at], head[at])
  }
}

// A split's number is in the run of each of its heads.
pub proof fn split_is_in_run(wirings: Wirings, split: [Decibels], at: Int) {
  require wirings.has_split(split), 0 <= at <= split.size

  spec first = wirings.first_split(split[..at])
  claim first <= wirings.first_split(split) < first + wirings.splits_with(split[..at])
  claim split[..at].sum() <= wirings.total

  decreases split.size - at

  if at < split.size {
    split_is_in_run(wirings, split, at + 1)
    next_head(wirings, split[..at], split[at])
    run_is_exact(wirings, split[..at])
  }
}

// It's in the run of no other head.
pub proof fn run_has_no_others(wirings: Wirings, split: [Decibels], head: [Decibels]) {
  require wirings.has_split(split), wirings.has_head(head), head.sum() <= wirings.total

  spec first = wirings.first_split(head)

  require first <= wirings.first_split(split) < first + wirings.splits_with(head)

  claim split[..head.size] == head

  decreases head.size

  if head.size > 0 {
    at = head.size - 1
    run_is_exact(wirings, head[..at])
    next_head(wirings, head[..at], head[at])
    run_has_no_others(wirings, split, head[..at])
    split_is_in_run(wirings, split, at + 1)
    next_head(wirings, head[..at], split[at])
    (level, left) = (wirings.levels[at], wirings.total - head[..at].sum())
    (i, j) = (level.attenuators.find(head[at]) else 0, level.attenuators.find(split[at]) else 0)
    if i < j { ways_grow(level, i, j, left) }
    if j < i { ways_grow(level, j, i, left) }
  }
}

// A *cabling* has one cable for each span, and they're the digits of its number.
pub spec fn is_cabling(cables: [Size], levels: [Level]) -> Bool {
  cables.size == levels.size and every at in 0..levels.size { cables[at] < levels[at].cables.size }
}

pub spec fn cabling_count(levels: [Level]) -> Int {
  claim result >= 0

  if levels.is_empty() { 1 } else { levels[0].cables.size * cabling_count(levels[1..]) }
}

// `above` is the number that the digits before these make.
pub spec fn cabling_number(above: Int, cables: [Size], levels: [Level]) -> Int {
  decreases cables.size

  if cables.is_empty() or levels.is_empty() { return above }
  cabling_number(above * levels[0].cables.size + cables[0], cables[1..], levels[1..])
}

proof fn cabling_is_in_range(above: Int, cables: [Size], levels: [Level]) {
  require is_cabling(cables, levels)

  spec count = cabling_count(levels)
  claim above * count <= cabling_number(above, cables, levels) < (above + 1) * count

  decreases cables.size

  if cables.size > 0 {
    (base, rest) = (levels[0].cables.size, cabling_count(levels[1..]))
    cabling_is_in_range(above * base + cables[0], cables[1..], levels[1..])
  }
}

pub proof fn cablings_differ(above: Int, a: [Size], other: Int, b: [Size], levels: [Level]) {
  require is_cabling(a, levels), is_cabling(b, levels)
  require cabling_number(above, a, levels) == cabling_number(other, b, levels)
  claim above == other and a == b
  decreases a.size

  if a.size > 0 {
    base = levels[0].cables.size
    cablings_differ(above * base + a[0], a[1..], other * base + b[0], b[1..], levels[1..])
  }
}

pub proof fn split_is_in_range(wirings: Wirings, split: [Decibels]) {
  require wirings.has_split(split)
  claim wirings.first_split(split) < wirings.split_count

  split_is_in_run(wirings, split, 0)
}

pub proof fn number_is_in_range(wirings: Wirings, wiring: Wiring) {
  require wirings.has(wiring)
  claim 0 <= wirings.number_of(wiring) < wirings.count

  split_is_in_range(wirings, wiring.attenuators)
  cabling_is_in_range(0, wiring.cables, wirings.levels)
}

pub proof fn numbers_differ(wirings: Wirings, a: Wiring, b: Wiring) {
  require wirings.has(a), wirings.has(b), wirings.number_of(a) == wirings.number_of(b)
  claim a == b

  split_is_in_range(wirings, a.attenuators)
  split_is_in_range(wirings, b.attenuators)
  cablings_differ(0, a.cables, 0, b.cables, wirings.levels)
  whole_head(wirings, b.attenuators)
  run_has_no_others(wirings, a.attenuators, b.attenuators)
}
