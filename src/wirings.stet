// Every way to wire a group of lines from its parts, with exactly the attenuation that was asked
// for.
part proofs/numbering

import ./fridge { Cable, Choices, Decibels, Fridge, Group, Plate, has_no_repeats }

// For each plate, the index of its cable among that plate's choices, and its attenuator.
pub data Wiring { cables: List<Size>, attenuators: List<Decibels> }

pub fn Wiring.blank(plate_count: Size) -> Wiring {
  Wiring { cables: List.filled(plate_count, 0), attenuators: List.filled(plate_count, 0) }
}

// For so few items, this loop is quicker than `copy_from`.
pub inline fn Wiring.set_split(edit self, split: [Decibels]) {
  require split.size == @attenuators.size
  claim @attenuators == split

  for at, edit decibels in @attenuators { decibels = split[at] }
}

// A split shares the total among the plates, with one of its own choices for each.
pub spec fn is_split(split: [Decibels], plates: [Choices], total: Int) -> Bool {
  split.size == plates.size and is_chosen(split, plates) and split.sum() == total
}

spec fn is_chosen(head: [Decibels], plates: [Choices]) -> Bool {
  head.size <= plates.size and every at in 0..head.size { plates[at].attenuators.has(head[at]) }
}

// A wiring that the technician could build, with the total that was asked for.
pub spec fn is_buildable(wiring: Wiring, group: Group) -> Bool {
  is_split(wiring.attenuators, group.choices, group.attenuation)
    and wiring.cables.size == group.choices.size
    and every at, choices in group.choices { wiring.cables[at] < choices.cables.size }
}

// No wiring is overlooked or counted twice: each one that can be built has just one number.
pub proof fn each_wiring_has_one_number(wirings: Wirings, group: Group, wiring: Wiring) {
  require wirings.are_for(group), is_buildable(wiring, group)
  claim 0 <= wirings.number_of(wiring) < wirings.count
  claim every number in 0..wirings.count {
    (wirings.get(number) == wiring) == (number == wirings.number_of(wiring))
  }

  number_is_in_range(wirings, wiring)
  prove every number in 0..wirings.count {
    if number == wirings.number_of(wiring) { wirings.get(number) == wiring }
  } by {
    numbers_differ(wirings, wirings.get(number), wiring)
  }
}

// One plate's choices, with the indexes of its cables from the one that conducts least.
//
// `ways[left]` is the number of ways for the plates below it to make `left` decibels. A count
// that's too large for a u64 stays at the largest, and makes for TooManyPlans if any split leads to
// it.
pub data Level { cables: List<Size>, attenuators: List<Decibels>, ways: List<u64> }

// Returns the number of ways to make `left` decibels from this plate down, with `choice` here.
pub inline fn Level.ways_with(self, choice: Decibels, left: Int) -> u64 {
  if choice <= left { @ways[left - choice] } else { 0 }
}

fn Level.all_ways(self, left: Int) -> u64 {
  claim result == min(@ways_before(@attenuators.size, left), u64.max_value())

  var count: u64 = 0
  for choice in @attenuators { count = count.saturating_add(@ways_with(choice, left)) }

  count
}

fn lightest_first(cables: [Cable], plate: Plate) -> List<Size> {
  claim result.size == cables.size and is_order(result)

  List<Size>.filled_by(cables.size, at => at).sorted_by(at => {
    Cable { area, conductivity, .. } = cables[at]
    area * conductivity.value_at(plate.cooling.warmest())
  })
}

fn levels(choices: [Choices], plates: [Plate], total: Decibels) -> List<Level> {
  claim result.size == choices.size
  claim every at, level in result { level.is_for(choices[at]) }
  claim are_counted(result, total)

  var all = List<Level>(), ways = List.filled_by(total + 1, left => u64(Int(left == 0)))
  for at, here in reverse choices {
    invariant every below, level in all { level.is_for(choices[at + below]) }
    invariant are_counted(all, total) and are_ways(ways, all.first(), total)

    level = Level {
      cables: lightest_first(here.cables, plates[at]),
      attenuators: here.attenuators,
      ways,
    }

    ways = List.filled_by(total + 1, left => level.all_ways(left))
    all.insert(0, level)
  }

  all
}

// The wirings are numbered from 0, in the order of their cables and then of their attenuators, from
// the top down. None is stored, since counting the ways to finish a wiring is enough to find any.
pub type Wirings {
  pub readonly count: Int,
  pub readonly split_count: Int,
  pub readonly total: Decibels,
  pub readonly levels: List<Level>,
}
  claim @levels.size > 0 and are_counted(@levels, @total)
  claim every level in @levels { level.is_sound() }
  claim @split_count == ways_from(@levels.first(), @total)
  claim @count == @split_count * cabling_count(@levels)

pub spec fn Wirings.are_for(self, group: Group) -> Bool {
  @total == group.attenuation
    and @levels.size == group.choices.size
    and every at, level in @levels { level.is_for(group.choices[at]) }
}

pub spec fn Level.is_for(self, choices: Choices) -> Bool {
  @attenuators == choices.attenuators and @cables.size == choices.cables.size and is_order(@cables)
}

// This is `is_buildable`, for the group that the wirings are for.
pub spec fn Wirings.has(self, wiring: Wiring) -> Bool {
  @has_split(wiring.attenuators) and is_cabling(wiring.cables, @levels)
}

pub spec fn Wirings.number_of(self, wiring: Wiring) -> Int {
  cabling_number(0, wiring.cables, @levels) * @split_count + @first_split(wiring.attenuators)
}

pub fn Wirings.cablings(self) -> Int {
  if @count == 0 { 0 } else { @count / @split_count }
}

pub data TooManyPlans {}

pub fn Wirings.new(fridge: Fridge, group: Size) -> Wirings {
  claim if succeeds { result.are_for(fridge.groups[group]) }

  total = fridge.groups[group].attenuation
  all = levels(fridge.groups[group].choices, fridge.plates, total)
  split_count = Int.of(all[0].all_ways(total)) else fail TooManyPlans {}
  var count = split_count
  for at, level in all {
    invariant count * cabling_count(all[at..]) == split_count * cabling_count(all)

    count = count.checked_mul(level.cables.size) else fail TooManyPlans {}
  }

  Wirings { count, split_count, total, levels: all }
}

// Of the ways to make `left` decibels from this plate down, takes the one at `rank`. Returns its
// choice here, and its rank among the ways with that choice.
pub inline fn Level.choose(self, left: Int, rank: u64) -> (Decibels, u64) {
  claim @attenuators.has(result.0) and result.1 < @ways_of(result.0, left)
  claim if @is_sound() { @ways_ahead_of(result.0, left) + result.1 == rank }

  var rest = rank
  for at, choice in @attenuators {
    invariant @ways_before(at, left) + rest == rank

    ways = @ways_with(choice, left)
    if rest < ways { return (choice, rest) }
    rest -= ways
  }

  panic("a rank is less than the number of ways")
}

// Overwrites `attenuators` with those of wiring `number`.
pub fn Wirings.fill_attenuators(self, number: Int, edit attenuators: [Decibels]) {
  require 0 <= number < @count
  require attenuators.size == @levels.size
  claim never panics
  claim @has_split(attenuators) and @first_split(attenuators) == number % @split_count

  var rank = u64(number % @split_count), left: Int = @total
  for at, level in @levels {
    invariant @has_head(attenuators[..at]) and attenuators[..at].sum() + left == @total
    invariant @first_split(attenuators[..at]) + rank == number % @split_count
    invariant rank < @splits_with(attenuators[..at])

    spec head = attenuators[..at]
    proof run_is_exact(self, head)
    (attenuators[at], rank) = level.choose(left, rank)
    left -= attenuators[at]
  }

  proof whole_head(self, attenuators)
}

// Overwrites `cables` with those of wiring `number`.
pub fn Wirings.fill_cables(self, number: Int, edit cables: [Size]) {
  require 0 <= number < @count
  require cables.size == @levels.size
  claim is_cabling(cables, @levels) and cabling_number(0, cables, @levels) == number / @split_count

  var rest = number / @split_count
  for at, level in reverse @levels {
    invariant rest >= 0 and is_cabling(cables[at..], @levels[at..])
    invariant cabling_number(rest, cables[at..], @levels[at..]) == number / @split_count

    cables[at] = rest % level.cables.size
    rest /= level.cables.size
  }

  proof cabling_is_in_range(rest, cables, @levels)
}

// Overwrites `wiring`, so that a survey needn't allocate for each one.
pub fn Wirings.fill(self, number: Int, edit wiring: Wiring) {
  claim @has(wiring) and @number_of(wiring) == number

  @fill_attenuators(number, edit wiring.attenuators)
  @fill_cables(number, edit wiring.cables)
}

pub fn Wirings.get(self, number: Int) -> Wiring {
  require 0 <= number < @count
  claim never panics
  claim @has(result) and @number_of(result) == number

  var wiring = Wiring.blank(@levels.size)
  @fill(number, edit wiring)
  wiring
}
