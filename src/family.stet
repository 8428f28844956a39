// The plans that agree on some of their choices, and have every possibility for the rest.
part proofs/family

import ./layout_set { Cut, LayoutSet, PackedSet }
import ./layouts { Layouts }
import ./plans { Plan, Plans, combinations, plan_number }

// A family has every combination of one layout from each group's set.
pub type Family { pub readonly sets: List<LayoutSet> }

// A family is divided by cutting one group's set.
pub data Choice { group: Size, cut: Cut }

pub spec fn Family.has(self, plans: Plans, plan: Plan) -> Bool {
  plan.layouts.size == @sets.size == plans.groups.size
    and every group in 0..@sets.size { @sets[group].has(plans.groups[group], plan.layouts[group]) }
}

// No plan is lost or counted twice: each of the family's is in just one part, and no other is in
// any.
pub spec fn Family.divides_into(self, plans: Plans, parts: [Family]) -> Bool {
  (every part in parts { part.is_sound(plans) })
    and parts.sum(part => part.exact_size()) == @exact_size()
    and every plan: Plan {
      parts.count(part => part.has(plans, plan)) == Int(@has(plans, plan))
    }
}

pub spec fn Family.is_just(self, plans: Plans, only: Plan) -> Bool {
  @exact_size() == 1 and every plan: Plan { @has(plans, plan) == (plan == only) }
}

// Returns the family of all the plans.
pub fn Family.new(plans: Plans) -> Family {
  require plans.count > 0
  claim result.is_sound(plans) and result.exact_size() == plans.count
  claim every plan: Plan { result.has(plans, plan) == plans.has(plan) }

  sets = plans.groups.map(group => LayoutSet(group))
  proof all_combinations(sets, plans.groups)
  Family { sets }
}

pub fn Family.size(self) -> Int {
  claim result == @exact_size()

  var size = 1
  for at, set in reverse @sets {
    invariant size == product(@sets[at..])

    size *= set.size()
  }

  size
}

// These two are for a family of one plan.
pub fn Family.number(self, plans: Plans) -> Int {
  claim if @is_sound(plans) and @has_one_split() {
    @is_just(plans, @only_plan()) and result == plans.number_of(@only_plan())
  }

  spec chosen = @only_plan().layouts
  var number = 0
  for at, group in plans.groups {
    invariant if @is_sound(plans) and @has_one_split() {
      plan_number(number, chosen[at..], plans.groups[at..]) == plan_number(0, chosen, plans.groups)
        and every done in 0..at { @sets[done].is_just(plans.groups[done], chosen[done]) }
    }

    number = number * group.count + @sets[at].number(group)
  }

  proof if @is_sound(plans) and @has_one_split() { has_one_plan(self, plans) }
  number
}

pub fn Family.fill(self, edit plan: Plan) {
  for group, edit layout in plan.layouts {
    set = @sets[group]
    for at, edit cable in layout.cables { cable = set.cable(at) }
    layout.attenuators.copy_from(set.attenuators)
  }
}

pub fn Family.is_open(self, choice: Choice) -> Bool { @sets[choice.group].is_open(choice.cut) }

// Returns a choice that's still open, unless the family has only one plan.
pub fn Family.open_choice(self) -> Choice? { @open_attenuator() else @open_cable() }

fn Family.open_attenuator(self) -> Choice? {
  Choice { group: try @sets.find_where(set => set.is_open(:attenuator)), cut: :attenuator }
}

pub fn Family.open_cable(self) -> Choice? {
  for group, set in @sets {
    if set.open_cable() is some(cut) { return Choice { group, cut } }
  }

  none
}

type Parts = ProofOnly<List<Family>>

// Narrows the family to each part that `choice` makes, and then puts it back as it was. Returns the
// parts that it visited, which only the proof sees.
pub inline fn Family.each_part(
  edit self,
  plans: Plans,
  choice: Choice,
  visit: fn(edit Family),
) -> Parts {
  require @is_open(choice)
  spec whole = old self
  claim self == whole
  claim if whole.is_sound(plans) { whole.divides_into(plans, result) }

  group = choice.group
  var set = replace(edit @sets[group], LayoutSet.blank())
  subsets = set.each_part(plans.groups[group], choice.cut, (edit subset) => {
    swap(edit subset, edit @sets[group])

    // Keep this step, which shows that the parts that are returned are those that were visited.
    prove self == whole.with_set(group, @sets[group])
    visit(edit self)
    swap(edit subset, edit @sets[group])
  })

  @sets[group] = set
  proof if whole.is_sound(plans) { subsets_divide(whole, plans, group, subsets) }
  proof_only(whole.with_each(group, subsets))
}

// Divides the family until no part has more than `size` plans, and visits each part.
pub fn Family.each_small_part(edit self, plans: Plans, size: Int, visit: fn(Family)) {
  claim self == old self

  if @size() > size and @open_choice() is some(choice) {
    _ = @each_part(plans, choice, (edit part) => part.each_small_part(plans, size, visit))
  } else {
    visit(self)
  }
}

// Visits each plan as a family of one. Those with the same cables come together, which suits lanes.
pub fn Family.each_plan(edit self, plans: Plans, visit: fn(Family)) {
  claim self == old self

  if (@open_cable() else @open_attenuator()) is some(choice) {
    _ = @each_part(plans, choice, (edit part) => part.each_plan(plans, visit))
  } else {
    visit(self)
  }
}

// A family in a few bytes for each group.
pub type PackedFamily { pub readonly size: Int, sets: List<PackedSet> }

pub proof fn packing_loses_nothing(family: Family, plans: Plans) {
  require family.is_sound(plans)
  claim if family.pack(plans) returns small {
    if small.unpack(plans) returns unpacked { unpacked == family }
  }
}

pub fn Family.pack(self, plans: Plans) -> PackedFamily {
  claim result.size == @exact_size()

  sets = List.filled_by(@sets.size, group => @sets[group].pack(plans.groups[group]))
  PackedFamily { size: @size(), sets }
}

pub fn PackedFamily.unpack(self, plans: Plans) -> Family {
  Family { sets: List.filled_by(@sets.size, group => @sets[group].unpack(plans.groups[group])) }
}
