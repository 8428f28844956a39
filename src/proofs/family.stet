// Why dividing one group's set divides the family.
part of family

pub spec fn Family.exact_size(self) -> Int { product(@sets) }

pub spec fn Family.is_sound(self, plans: Plans) -> Bool {
  @sets.size == plans.groups.size
    and every group in 0..@sets.size { @sets[group].is_sound(plans.groups[group]) }
}

spec fn Family.has_one_split(self) -> Bool {
  every set in @sets { set.split_count == 1 }
}

pub spec fn Family.only_plan(self) -> Plan { Plan { wirings: @sets.map(set => set.only_wiring()) } }

spec fn Family.with_set(self, group: Int, set: WiringSet) -> Family {
  if 0 <= group < @sets.size { Family { sets: @sets.with_item_at(group, set) } } else { self }
}

spec fn Family.with_each(self, group: Int, subsets: [WiringSet]) -> [Family] {
  subsets.map(subset => @with_set(group, subset))
}

spec fn product(sets: [WiringSet]) -> Int {
  if sets.is_empty() { 1 } else { sets[0].exact_size() * product(sets[1..]) }
}

spec fn product_without(sets: [WiringSet], at: Int) -> Int {
  if not (0 <= at < sets.size) { return 1 }
  if at == 0 {
    product(sets[1..])
  } else {
    sets[0].exact_size() * product_without(sets[1..], at - 1)
  }
}

proof fn size_is_product(sets: [WiringSet], at: Int, new: WiringSet) {
  require 0 <= at < sets.size
  claim product(sets) == sets[at].exact_size() * product_without(sets, at)
  claim product(sets.with_item_at(at, new)) == new.exact_size() * product_without(sets, at)
  decreases at

  if at > 0 { size_is_product(sets[1..], at - 1, new) }
}

proof fn all_combinations(sets: [WiringSet], groups: [Wirings]) {
  require sets.size == groups.size
  require every at in 0..sets.size { sets[at].exact_size() == groups[at].count }
  claim product(sets) == combinations(groups)
  decreases sets.size

  if sets.size > 0 { all_combinations(sets[1..], groups[1..]) }
}

proof fn product_is_one(sets: [WiringSet]) {
  require every at in 0..sets.size { sets[at].exact_size() == 1 }
  claim product(sets) == 1
  decreases sets.size

  if sets.size > 0 { product_is_one(sets[1..]) }
}

// If each set has one wiring, `number` is what the first `count` of them make.
spec fn is_numbered(sets: [WiringSet], plans: Plans, count: Int, number: Int) -> Bool {
  (groups, chosen) = (plans.groups, sets.map(set => set.only_wiring()))
  are_single = sets.size == groups.size
    and every at, set in sets { set.is_sound(groups[at]) and set.split_count == 1 }
  if not are_single { return true }
  0 <= count <= sets.size
    and plan_number(number, chosen[count..], groups[count..]) == plan_number(0, chosen, groups)
    and every at in 0..count { sets[at].is_just(groups[at], chosen[at]) }
}

proof fn has_one_plan(sets: [WiringSet], plans: Plans, number: Int) {
  require is_numbered(sets, plans, sets.size, number)
  claim every family: Family {
    if family.sets == sets and family.is_sound(plans) and family.has_one_split() {
      family.is_just(plans, family.only_plan()) and number == plans.number_of(family.only_plan())
    }
  } by {
    product_is_one(family.sets)
  }
}

// Whether the family has the plan's wiring for each group but one.
spec fn Family.has_others(self, plans: Plans, plan: Plan, group: Int) -> Bool {
  plan.wirings.size == @sets.size == plans.groups.size and every at in 0..@sets.size {
    at == group or @sets[at].has(plans.groups[at], plan.wirings[at])
  }
}

proof fn sizes_add_up(whole: Family, group: Size, subsets: [WiringSet]) {
  require group < whole.sets.size
  claim whole.with_each(group, subsets).sum(part => part.exact_size())
    == subsets.sum(subset => subset.exact_size()) * product_without(whole.sets, group)
  decreases subsets.size

  if subsets.size > 0 {
    sizes_add_up(whole, group, subsets[1..])
    size_is_product(whole.sets, group, subsets[0])
  }
}

proof fn counts_agree(whole: Family, plans: Plans, group: Size, subsets: [WiringSet], plan: Plan) {
  require group < whole.sets.size
  claim whole.with_each(group, subsets).count(part => part.has(plans, plan))
    == if whole.has_others(plans, plan, group) {
      subsets.count(subset => subset.has(plans.groups[group], plan.wirings[group]))
    } else {
      0
    }

  decreases subsets.size

  if subsets.size > 0 { counts_agree(whole, plans, group, subsets[1..], plan) }
}

proof fn subsets_divide(whole: Family, plans: Plans, group: Size, subsets: [WiringSet]) {
  require whole.is_sound(plans), group < whole.sets.size
  require whole.sets[group].divides_into(plans.groups[group], subsets)

  spec parts = whole.with_each(group, subsets)
  claim whole.divides_into(plans, parts)

  sizes_add_up(whole, group, subsets)
  size_is_product(whole.sets, group, whole.sets[group])
  prove every plan: Plan {
    parts.count(part => part.has(plans, plan)) == Int(whole.has(plans, plan))
  } by {
    counts_agree(whole, plans, group, subsets, plan)
  }
}
