// The plans that agree on some of their choices, and have every possibility for the rest.
part proofs/family

import ./plans { Plan, Plans, combinations, plan_number }
import ./wiring_set { Cut, WiringSet, PackedSet }
import ./wirings { Wirings }

// A family has every combination of one wiring from each group's set.
pub type Family { pub readonly sets: List<WiringSet> }

// A family is divided by cutting one group's set.
pub data Choice { group: Size, cut: Cut }

pub spec fn Family.has(self, plans: Plans, plan: Plan) -> Bool {
  plan.wirings.size == @sets.size == plans.groups.size
    and every group in 0..@sets.size { @sets[group].has(plans.groups[group], plan.wirings[group]) }
}

// No plan is lost or counted twice: each of the family's is in just one part, and no other is in
// any.
pub spec fn Family.divides_into(self, plans: Plans, parts: [Family]) -> Bool {
  (every part in parts { part.is_sound(plans) })
    and parts.sum(part => part.exact_size()) == @exact_size()
    and every plan: Plan {
      parts.count(part => part.has(plans, plan)) == Int(@has(plans, plan))
    }
}

pub spec fn Family.is_just(self, plans: Plans, only: Plan) -> Bool {
  @exact_size() == 1 and every plan: Plan { @has(plans, plan) == (plan == only) }
}

// Returns the family of all the plans.
pub fn Family.new(plans: Plans) -> Family {
  require plans.count > 0
  claim result.is_sound(plans) and result.exact_size() == plans.count
  claim every plan: Plan { result.has(plans, plan) == plans.has(plan) }

  sets = plans.groups.map(group => WiringSet(group))
  proof all_combinations(sets, plans.groups)
  Family { sets }
}

pub fn Family.size(self) -> Int {
  claim result == @exact_size()

  var size = 1
  for set in reverse @sets { size *= set.size() }

  size
}

pub inline fn Family.is_open(self, choice: Choice) -> Bool {
  @sets[choice.group].is_open(choice.cut)
}

// Returns a choice that's still open, unless the family has only one plan.
pub fn Family.open_choice(self) -> Choice? {
  group = @sets.find_where(set => set.is_open(:attenuator)) else return @open_cable()
  Choice { group, cut: :attenuator }
}

fn Family.open_cable(self) -> Choice? {
  for group, set in @sets {
    if set.open_cable() is some(cut) { return Choice { group, cut } }
  }

  none
}

type Parts = ProofOnly<List<Family>>

// Narrows the family to each part that `choice` makes, and then puts it back as it was. Returns the
// parts that it visited, which only the proof sees.
pub inline fn Family.each_part(
  edit self,
  plans: Plans,
  choice: Choice,
  visit: fn(edit Family),
) -> Parts {
  require @is_open(choice)
  spec whole = old self
  claim self == whole
  claim if whole.is_sound(plans) { whole.divides_into(plans, result) }

  group = choice.group
  var set = replace(edit @sets[group], WiringSet.blank())
  subsets = set.each_part(plans.groups[group], choice.cut, (edit subset) => {
    swap(edit subset, edit @sets[group])

    // Keep this step, which shows that the parts that are returned are those that were visited.
    prove self == whole.with_set(group, @sets[group])
    visit(edit self)
    swap(edit subset, edit @sets[group])
  })

  @sets[group] = set
  proof if whole.is_sound(plans) { subsets_divide(whole, plans, group, subsets) }
  proof_only(whole.with_each(group, subsets))
}

// Divides the family until no part has more than `size` plans, and visits each part.
pub fn Family.each_small_part(edit self, plans: Plans, size: Int, visit: fn(Family)) {
  claim self == old self

  if @size() > size and @open_choice() is some(choice) {
    _ = @each_part(plans, choice, (edit part) => part.each_small_part(plans, size, visit))
  } else {
    visit(self)
  }
}

// Visits each plan. Those that differ only in the last group's wiring come together.
pub fn Family.each_plan(edit self, plans: Plans, visit: fn(Member)) {
  claim self == old self

  last = @sets.size - 1
  if @sets[..last].find_where(set => set.size() > 1) is some(group) {
    cut = @sets[group].open_cut() else panic("a set of several wirings can be cut")
    _ = @each_part(plans, Choice { group, cut }, (edit part) => part.each_plan(plans, visit))
  } else {
    var set = replace(edit @sets[last], WiringSet.blank())
    set.each_wiring(plans.groups[last], one => visit(Member { earlier: @sets[..last], last: one }))
    @sets[last] = set
  }
}

// A family of one plan. Its last set is apart, so that it can change without the others.
pub data Member { earlier: [WiringSet], last: read WiringSet }

pub inline fn Member.number(self, plans: Plans) -> Int {
  claim every family: Family {
    if family.sets == @earlier + [@last] and family.is_sound(plans) and family.has_one_split() {
      family.is_just(plans, family.only_plan()) and result == plans.number_of(family.only_plan())
    }
  }

  var number = 0
  for at, set in @earlier {
    invariant is_numbered(@earlier + [@last], plans, at, number)

    number = number * plans.groups[at].count + set.number(plans.groups[at])
  }

  own = plans.groups[@earlier.size]
  number = number * own.count + @last.number(own)
  proof has_one_plan(@earlier + [@last], plans, number)
  number
}

pub inline fn Member.fill(self, edit plan: Plan) {
  for at, set in @earlier { set.fill(edit plan.wirings[at]) }
  @last.fill(edit plan.wirings[@earlier.size])
}

// A family in a few bytes for each group.
pub type PackedFamily { pub readonly size: Int, sets: List<PackedSet> }

pub proof fn packing_loses_nothing(family: Family, plans: Plans) {
  require family.is_sound(plans)
  claim if family.pack(plans) returns small {
    if small.unpack(plans) returns unpacked { unpacked == family }
  }
}

pub fn Family.pack(self, plans: Plans) -> PackedFamily {
  claim result.size == @exact_size()

  sets = List.filled_by(@sets.size, group => @sets[group].pack(plans.groups[group]))
  PackedFamily { size: @size(), sets }
}

pub fn PackedFamily.unpack(self, plans: Plans) -> Family {
  Family { sets: List.filled_by(@sets.size, group => @sets[group].unpack(plans.groups[group])) }
}
