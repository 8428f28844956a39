// Why each plan has just one number. Its wirings' numbers are the digits of its own.
part of plans

pub spec fn are_wirings(chosen: [Wiring], groups: [Wirings]) -> Bool {
  chosen.size == groups.size and every at in 0..groups.size { groups[at].has(chosen[at]) }
}

pub spec fn combinations(groups: [Wirings]) -> Int {
  claim result >= 0
  claim (result > 0) == every at in 0..groups.size { groups[at].count > 0 }

  if groups.is_empty() { 1 } else { groups[0].count * combinations(groups[1..]) }
}

// `before` is the number that the digits before these make.
pub spec fn plan_number(before: Int, chosen: [Wiring], groups: [Wirings]) -> Int {
  decreases chosen.size

  if chosen.is_empty() or groups.is_empty() { return before }
  plan_number(before * groups[0].count + groups[0].number_of(chosen[0]), chosen[1..], groups[1..])
}

proof fn number_is_in_range(before: Int, chosen: [Wiring], groups: [Wirings]) {
  require are_wirings(chosen, groups)

  spec count = combinations(groups)
  claim before * count <= plan_number(before, chosen, groups) < (before + 1) * count

  decreases chosen.size

  if chosen.size > 0 {
    wirings.number_is_in_range(groups[0], chosen[0])
    next = before * groups[0].count + groups[0].number_of(chosen[0])
    number_is_in_range(next, chosen[1..], groups[1..])
  }
}

proof fn numbers_differ(before: Int, a: [Wiring], other: Int, b: [Wiring], groups: [Wirings]) {
  require are_wirings(a, groups), are_wirings(b, groups)
  require plan_number(before, a, groups) == plan_number(other, b, groups)
  claim before == other and a == b
  decreases a.size

  if a.size > 0 {
    group = groups[0]
    next_a = before * group.count + group.number_of(a[0])
    next_b = other * group.count + group.number_of(b[0])
    numbers_differ(next_a, a[1..], next_b, b[1..], groups[1..])
    wirings.number_is_in_range(group, a[0])
    wirings.numbers_differ(group, a[0], b[0])
  }
}
