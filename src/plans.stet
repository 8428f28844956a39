// Every way to wire a fridge from its parts, with exactly the attenuation that was asked for.
import ./fridge { Decibels, Fridge, Plate }

// For each plate, the index of its cable among that plate's choices, and its attenuator.
pub data Plan { cables: List<Size>, attenuators: List<Decibels> }

pub fn Plan.blank(plate_count: Size) -> Plan {
  Plan { cables: List.filled(plate_count, 0), attenuators: List.filled(plate_count, 0) }
}

// A split shares the total among the plates, with one of its own choices for each.
pub spec fn is_split(split: [Decibels], plates: [Plate], total: Int) -> Bool {
  split.size == plates.size and is_chosen(split, plates) and split.sum() == total
}

spec fn is_chosen(head: [Decibels], plates: [Plate]) -> Bool {
  head.size <= plates.size and every at in 0..head.size { plates[at].attenuators.has(head[at]) }
}

// Lists the splits a plate at a time, and drops a head as soon as it can't reach the total.
fn splits(plates: [Plate], total: Decibels) -> List<List<Decibels>> {
  require plates.size > 0
  claim every split in result { is_split(split, plates, total) }
  claim every split: List<Decibels> {
    if is_split(split, plates, total) { result.has(split) }
  }

  var heads: List<List<Decibels>> = [[]]
  for at, plate in plates {
    // No head that leads to a split has been dropped.
    invariant every split: List<Decibels> {
      if is_split(split, plates, total) { heads.has(split[..at]) }
    }

    heads = extended(heads, plate.attenuators, total - most_from(plates[at + 1..]), total)
  }

  heads
}

fn most_from(plates: [Plate]) -> Int { plates.sum(plate => Int(plate.attenuators.max() else 0)) }

// Adds each choice to each head, and keeps those whose sum is from `low` to `high`.
fn extended(
  heads: [List<Decibels>],
  choices: [Decibels],
  low: Int,
  high: Int,
) -> List<List<Decibels>> {
  claim every item in result {
    item.size > 0
      and heads.has(item[..item.size - 1])
      and choices.has(item[item.size - 1])
      and low <= item.sum() <= high
  }

  claim every head in heads {
    every choice in choices {
      if low <= head.sum() + choice <= high { result.has(head + [choice]) }
    }
  }

  var longer = List<List<Decibels>>()
  for head in heads {
    so_far = head.sum(decibels => Int(decibels))
    for choice in choices {
      if low <= so_far + choice <= high { longer.push(head + [choice]) }
    }
  }

  longer
}

// The plans are numbered from 0, and only the splits are stored. Neighbors have the same cables.
pub type Plans {
  pub readonly count: Int,
  pub readonly total: Decibels,
  splits: List<List<Decibels>>,
  cable_counts: List<Size>,
}
  claim every split in @splits { split.sum() == @total }

pub data TooManyPlans {}

pub fn Plans.new(fridge: Fridge) -> Plans {
  claim if succeeds { result.total == fridge.attenuation }

  all_splits = splits(fridge.plates, fridge.attenuation)
  cable_counts: List<Size> = fridge.plates.map(plate => plate.cables.size)
  var count: Int = all_splits.size
  for choices in cable_counts { count = count.checked_mul(choices) else fail TooManyPlans {} }
  Plans { count, total: fridge.attenuation, splits: all_splits, cable_counts }
}

// Overwrites `plan`, so that a survey needn't allocate for each one.
pub fn Plans.fill(self, number: Int, edit plan: Plan) {
  require 0 <= number < @count
  require plan.cables.size == @cable_counts.size
  claim plan.attenuators.sum() == @total

  plan.attenuators.copy_from(@splits[number % @splits.size])
  var rest = number / @splits.size
  for at, choices in reverse @cable_counts {
    plan.cables[at] = rest % choices
    rest /= choices
  }
}

pub fn Plans.get(self, number: Int) -> Plan {
  claim result.attenuators.sum() == @total

  var plan = Plan.blank(@cable_counts.size)
  @fill(number, edit plan)
  plan
}
