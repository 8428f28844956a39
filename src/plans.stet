// Every way to wire a fridge: each combination of one wiring for each group.
part proofs/plans

import ./fridge { Decibels, Fridge }
import ./wirings { Wiring, Wirings, TooManyPlans }

pub data Plan { wirings: List<Wiring> }

pub fn Plan.blank(fridge: Fridge) -> Plan {
  Plan { wirings: List.filled(fridge.groups.size, Wiring.blank(fridge.plates.size)) }
}

pub spec fn Plan.cables(self) -> [List<Size>] { @wirings.map(wiring => wiring.cables) }

pub spec fn Plan.attenuators(self) -> [List<Decibels>] {
  @wirings.map(wiring => wiring.attenuators)
}

// Overwrites a plan for the same fridge, without allocating.
pub fn Plan.copy_from(edit self, other: Plan) {
  require @wirings.size == other.wirings.size
  claim self == other

  for group, edit wiring in @wirings {
    wiring.cables.copy_from(other.wirings[group].cables)
    wiring.attenuators.copy_from(other.wirings[group].attenuators)
  }
}

// A plan that gives each group exactly its own total, from its own choices.
pub spec fn is_buildable(plan: Plan, fridge: Fridge) -> Bool {
  plan.wirings.size == fridge.groups.size
    and every at, group in fridge.groups { wirings.is_buildable(plan.wirings[at], group) }
}

// No combination is overlooked or counted twice: each one that can be built has just one number.
pub proof fn each_plan_has_one_number(plans: Plans, fridge: Fridge, plan: Plan) {
  require plans.are_for(fridge), is_buildable(plan, fridge)
  claim 0 <= plans.number_of(plan) < plans.count
  claim every number in 0..plans.count {
    (plans.get(number) == plan) == (number == plans.number_of(plan))
  }

  number_is_in_range(0, plan.wirings, plans.groups)
  prove every number in 0..plans.count {
    if number == plans.number_of(plan) { plans.get(number) == plan }
  } by {
    numbers_differ(0, plans.get(number).wirings, 0, plan.wirings, plans.groups)
  }
}

// The plans are numbered from 0, in the order of the first group's wirings, then of the second's,
// and so on.
pub type Plans { pub readonly count: Int, pub readonly groups: List<Wirings> }
  claim @groups.size > 0 and @count == combinations(@groups)

pub spec fn Plans.are_for(self, fridge: Fridge) -> Bool {
  @groups.size == fridge.groups.size
    and every at, group in fridge.groups { @groups[at].are_for(group) }
}

// This is `is_buildable`, for the fridge that the plans are for.
pub spec fn Plans.has(self, plan: Plan) -> Bool { are_wirings(plan.wirings, @groups) }

pub spec fn Plans.number_of(self, plan: Plan) -> Int { plan_number(0, plan.wirings, @groups) }

pub fn Plans.new(fridge: Fridge) -> Plans {
  claim if succeeds { result.are_for(fridge) }

  var groups = List<Wirings>()
  for group in 0..fridge.groups.size {
    invariant groups.size == group and every at, own in groups { own.are_for(fridge.groups[at]) }

    groups.push(Wirings(fridge, group))
  }

  // A group with no wirings leaves no plans, however many the others have.
  var count = Int(groups.all(group => group.count > 0))
  for at, group in reverse groups {
    invariant count == if combinations(groups) > 0 { combinations(groups[at..]) } else { 0 }

    count = count.checked_mul(group.count) else fail TooManyPlans {}
  }

  Plans { count, groups }
}

// Overwrites `plan`, so that a survey needn't allocate for each one.
pub fn Plans.fill(self, number: Int, edit plan: Plan) {
  require 0 <= number < @count, plan.wirings.size == @groups.size
  claim @has(plan) and @number_of(plan) == number

  var rest = number
  for at, group in reverse @groups {
    invariant plan_number(rest, plan.wirings[at..], @groups[at..]) == number

    // Dividing is slow, and what's left for the first group is always less than its count.
    (before, own) = if rest < group.count {
      (0, rest)
    } else {
      (rest / group.count, rest % group.count)
    }

    group.fill(own, edit plan.wirings[at])
    rest = before
  }

  proof number_is_in_range(rest, plan.wirings, @groups)
}

pub fn Plans.get(self, number: Int) -> Plan {
  require 0 <= number < @count
  claim never panics
  claim @has(result) and @number_of(result) == number

  var plan = Plan { wirings: @groups.map(group => Wiring.blank(group.levels.size)) }
  @fill(number, edit plan)
  plan
}
