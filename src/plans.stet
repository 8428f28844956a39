// Every way to wire a fridge from its parts, with exactly the attenuation that was asked for.
import ./fridge { Cable, Decibels, Fridge, Plate }

// For each plate, the index of its cable among that plate's choices, and its attenuator.
pub data Plan { cables: List<Size>, attenuators: List<Decibels> }

pub fn Plan.blank(plate_count: Size) -> Plan {
  Plan { cables: List.filled(plate_count, 0), attenuators: List.filled(plate_count, 0) }
}

// A split shares the total among the plates, with one of its own choices for each.
pub spec fn is_split(split: [Decibels], plates: [Plate], total: Int) -> Bool {
  split.size == plates.size and is_chosen(split, plates) and split.sum() == total
}

spec fn is_chosen(head: [Decibels], plates: [Plate]) -> Bool {
  head.size <= plates.size and every at in 0..head.size { plates[at].attenuators.has(head[at]) }
}

// One plate's choices, with the indexes of its cables from the one that conducts least.
//
// `ways[left]` is the number of ways for the plates below it to make `left` decibels. A count
// that's too large for a u64 stays at the largest, and makes for TooManyPlans if any split leads to
// it.
pub data Level { cables: List<Size>, attenuators: List<Decibels>, ways: List<u64> }

// Returns the number of ways to make `left` decibels from this plate down, with `choice` here.
pub inline fn Level.ways_with(self, choice: Decibels, left: Int) -> u64 {
  if choice <= left { @ways[left - choice] } else { 0 }
}

fn Level.all_ways(self, left: Int) -> u64 {
  var count: u64 = 0
  for choice in @attenuators { count = count.saturating_add(@ways_with(choice, left)) }
  count
}

fn lightest_first(plate: Plate) -> List<Size> {
  List<Size>.filled_by(plate.cables.size, at => at).sorted_by(at => {
    Cable { area, conductivity, .. } = plate.cables[at]
    area * conductivity.value_at(plate.cooling.warmest())
  })
}

// Nothing can be left to make up below the last plate.
spec fn is_bottom(ways: [u64]) -> Bool {
  every left in 1..ways.size { ways[left] == 0 }
}

fn levels(plates: [Plate], total: Decibels) -> List<Level> {
  claim result.size == plates.size
  claim every at, level in result { level.attenuators == plates[at].attenuators }
  claim if result.last() is some(bottom) { is_bottom(bottom.ways) }

  var all = List<Level>(), ways = List.filled_by(total + 1, left => u64(Int(left == 0)))
  for at, plate in reverse plates {
    invariant every below, level in all { level.attenuators == plates[at + below].attenuators }
    invariant if all.last() is some(bottom) { is_bottom(bottom.ways) } else { is_bottom(ways) }

    level = Level { cables: lightest_first(plate), attenuators: plate.attenuators, ways }
    ways = List.filled_by(total + 1, left => level.all_ways(left))
    all.insert(0, level)
  }

  all
}

// The plans are numbered from 0, in the order of their cables and then of their attenuators, from
// the top down. None is stored, since counting the ways to finish a plan is enough to find any.
pub type Plans {
  pub readonly count: Int,
  pub readonly split_count: Int,
  pub readonly total: Decibels,
  pub readonly levels: List<Level>,
}
  claim @levels.size > 0 and is_bottom(@levels[@levels.size - 1].ways)

pub spec fn Plans.are_for(self, fridge: Fridge) -> Bool {
  @total == fridge.attenuation
    and @levels.size == fridge.plates.size
    and every at, level in @levels { level.attenuators == fridge.plates[at].attenuators }
}

pub data TooManyPlans {}

pub fn Plans.new(fridge: Fridge) -> Plans {
  claim if succeeds { result.are_for(fridge) }

  total = fridge.attenuation
  all = levels(fridge.plates, total)
  split_count = Int.of(all[0].all_ways(total)) else fail TooManyPlans {}
  var count = split_count
  for level in all {
    count = count.checked_mul(level.cables.size) else fail TooManyPlans {}
  }

  Plans { count, split_count, total, levels: all }
}

// Of the ways to make `left` decibels from this plate down, takes the one at `rank`. Returns its
// choice here, and its rank among the ways with that choice.
pub inline fn Level.choose(self, left: Int, rank: u64) -> (Decibels, u64) {
  claim @attenuators.has(result.0)
  claim 0 <= left - result.0 < @ways.size and @ways[left - result.0] > 0

  var rest = rank
  for choice in @attenuators {
    ways = @ways_with(choice, left)
    if rest < ways { return (choice, rest) }
    rest -= ways
  }

  panic("a rank is less than the number of ways")
}

// Overwrites `attenuators` with those of plan `number`.
pub fn Plans.fill_attenuators(self, number: Int, edit attenuators: [Decibels]) {
  require 0 <= number < @count
  require attenuators.size == @levels.size
  claim attenuators.sum() == @total
  claim every at, level in @levels { level.attenuators.has(attenuators[at]) }

  var rank = u64(number % @split_count), left: Int = @total
  for at, level in @levels {
    invariant attenuators[..at].sum() + left == @total
    invariant at < @levels.size or left == 0

    (attenuators[at], rank) = level.choose(left, rank)
    left -= attenuators[at]
  }
}

// Overwrites `cables` with those of plan `number`.
pub fn Plans.fill_cables(self, number: Int, edit cables: [Size]) {
  require 0 <= number < @count
  require cables.size == @levels.size

  var rest = number / @split_count
  for at, level in reverse @levels {
    cables[at] = rest % level.cables.size
    rest /= level.cables.size
  }
}

// Overwrites `plan`, so that a survey needn't allocate for each one.
pub fn Plans.fill(self, number: Int, edit plan: Plan) {
  claim plan.attenuators.sum() == @total and plan.attenuators.size == @levels.size
  claim every at, level in @levels { level.attenuators.has(plan.attenuators[at]) }

  @fill_attenuators(number, edit plan.attenuators)
  @fill_cables(number, edit plan.cables)
}

pub fn Plans.get(self, number: Int) -> Plan {
  claim result.attenuators.sum() == @total and result.attenuators.size == @levels.size
  claim every at, level in @levels { level.attenuators.has(result.attenuators[at]) }

  var plan = Plan.blank(@levels.size)
  @fill(number, edit plan)
  plan
}
