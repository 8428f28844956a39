// The plans that agree on some of their choices, and have every possibility for the rest.
part proofs/family

import ./fridge { Decibels }
import ./plans {
  Level, Plan, Plans, cabling_count, cabling_number, is_order, next_head, run_has_no_others,
  run_is_exact, split_is_in_range, split_is_in_run, ways_from, whole_head,
}

// A span has just one of its cables, or any of the `count` that conduct least, which is two or
// more.
pub type Cables = only(index: Size) | lightest(count: Size)

pub type Family {
  pub readonly cables: List<Cables>,
  // These are chosen from the top down, and the plates below them have `left` decibels to make.
  pub readonly attenuators: List<Decibels>,
  pub readonly left: Decibels,
  // Its splits are numbered one after another, and each goes with each of its cablings.
  pub readonly first_split: Int,
  pub readonly split_count: Int,
  cabling_count: Int,
}

// A way to divide a family: by the next plate's attenuator, or by setting apart the heaviest cable
// that can come down to a plate. One bad cable then doesn't break up the family of the others.
pub type Choice = attenuator | cable(plate: Size)

pub spec fn Family.has(self, plans: Plans, plan: Plan) -> Bool {
  plans.has(plan)
    and plan.attenuators.starts_with(@attenuators)
    and allows(@cables, plans.levels, plan.cables)
}

// No plan is lost or counted twice: each of the family's is in just one part, and no other is in
// any.
pub spec fn Family.divides_into(self, plans: Plans, parts: [Family]) -> Bool {
  (every part in parts { part.is_sound(plans) })
    and parts.sum(part => part.exact_size()) == @exact_size()
    and every plan: Plan {
      parts.count(part => part.has(plans, plan)) == Int(@has(plans, plan))
    }
}

pub spec fn Family.is_just(self, plans: Plans, only: Plan) -> Bool {
  @exact_size() == 1 and every plan: Plan { @has(plans, plan) == (plan == only) }
}

// Returns the family of all the plans.
pub fn Family.new(plans: Plans) -> Family {
  require plans.count > 0
  claim result.is_sound(plans) and result.exact_size() == plans.count
  claim every plan: Plan { result.has(plans, plan) == plans.has(plan) }
  claim result.split_count == plans.split_count
  claim if plans.split_count > 1 { result.attenuators.is_empty() }

  var family = Family {
    cables: plans.levels.map(level => lightest(level.cables, level.cables.size)),
    attenuators: [],
    left: plans.total,
    first_split: 0,
    split_count: plans.split_count,
    cabling_count: plans.count / plans.split_count,
  }

  proof all_cablings(family.cables, plans.levels)
  spec whole = family
  family.finish_only_split(plans)
  prove every plan: Plan { family.has(plans, plan) == plans.has(plan) } by {
    has_by_number(family, plans, plan)
    has_by_number(whole, plans, plan)
    all_are_allowed(family.cables, plans, plan)
  }

  family
}

inline fn lightest(order: [Size], count: Size) -> Cables {
  if count == 1 { :only(order[0]) } else { :lightest(count) }
}

pub fn Family.size(self) -> Int {
  claim result == @exact_size()

  @split_count * @cabling_count
}

// Passes on the index of each cable that can come down to plate `at`.
pub inline fn Family.each_cable(self, plans: Plans, at: Size, visit: fn(Size)) {
  match @cables[at] {
    :only(index) => visit(index)
    :lightest(count) => for index in plans.levels[at].cables[..count] { visit(index) }
  }
}

// These two are for a family of one plan.
pub fn Family.cable(self, at: Size) -> Size {
  :only(index) = @cables[at] else panic("the cable has been chosen")
  index
}

pub fn Family.number(self, plans: Plans) -> Int {
  claim if @is_sound(plans) and @split_count == 1 {
    @is_just(plans, @only_plan()) and result == plans.number_of(@only_plan())
  }

  spec chosen = @only_plan().cables
  var cabling = 0
  for at, level in plans.levels {
    invariant cabling_number(cabling, chosen[at..], plans.levels[at..])
      == cabling_number(0, chosen, plans.levels)

    cabling = cabling * level.cables.size + @cable(at)
  }

  proof if @is_sound(plans) and @split_count == 1 { has_one_plan(self, plans) }
  cabling * plans.split_count + @first_split
}

pub fn Family.is_open(self, choice: Choice) -> Bool {
  match choice {
    :attenuator => @split_count > 1
    :cable(at) => @cables[at] is :lightest(_)
  }
}

// Returns a choice that's still open, unless the family has only one plan.
pub fn Family.open_choice(self) -> Choice? {
  if @is_open(:attenuator) { :attenuator } else { @open_cable() }
}

pub fn Family.open_cable(self) -> Choice? {
  :cable(try @cables.find_where(cables => cables is :lightest(_)))
}

type Parts = ProofOnly<List<Family>>

// Narrows the family to each part that `choice` makes, and then puts it back as it was. Returns the
// parts that it visited, which only the proof sees.
pub inline fn Family.each_part(
  edit self,
  plans: Plans,
  choice: Choice,
  visit: fn(edit Family),
) -> Parts {
  require @is_open(choice)
  spec whole = old self
  claim self == whole
  claim if whole.is_sound(plans) { whole.divides_into(plans, result) }

  var parts: Parts = proof_only([])
  match choice {
    :attenuator => {
      (at, left, first_split, split_count) = (@attenuators.size, @left, @first_split, @split_count)
      for index, decibels in plans.levels[at].attenuators {
        invariant self == Family { ..whole, first_split: @first_split, split_count: @split_count }
        invariant if whole.is_sound(plans) {
          @first_split == first_split + plans.levels[at].ways_before(index, left)
            and are_runs(parts, whole, plans, @first_split)
        }

        if plans.levels[at].ways_with(decibels, left) == 0 { continue }
        @add_attenuator(plans, decibels)
        proof if whole.is_sound(plans) { next_run(whole, plans, index, self) }
        @finish_only_split(plans)
        proof if whole.is_sound(plans) { one_more_run(parts, whole, plans, self) }
        @visit_part(edit parts, visit)
        @attenuators.truncate(at)
        (@left, @first_split) = (left, @first_split + @split_count)
      }

      proof if whole.is_sound(plans) { runs_divide(parts, whole, plans) }
      (@first_split, @split_count) = (first_split, split_count)
    }
    :cable(at) => {
      :lightest(count) = @cables[at] else panic("the choice is open")
      (order, cablings) = (plans.levels[at].cables[..], @cabling_count)
      per_cable = cablings / count
      proof if whole.is_sound(plans) { count_is_product(whole.cables, at, whole.cables[at]) }
      proof unfold is_order(order)
      (@cables[at], @cabling_count) = (lightest(order, count - 1), per_cable * (count - 1))
      spec lighter = self
      proof if whole.is_sound(plans) { narrowing_is_sound(whole, plans, at, self) }
      @visit_part(edit parts, visit)
      (@cables[at], @cabling_count) = (:only(order[count - 1]), per_cable)
      proof if whole.is_sound(plans) { cables_divide(whole, plans, at, count, lighter, self) }
      @visit_part(edit parts, visit)
      (@cables[at], @cabling_count) = (:lightest(count), cablings)
    }
  }

  parts
}

inline fn Family.visit_part(edit self, edit parts: Parts, visit: fn(edit Family)) {
  claim parts == old parts + [old self]
  claim self == old self

  parts = proof_only(parts + [self])
  visit(edit self)
}

inline fn Family.add_attenuator(edit self, plans: Plans, decibels: Decibels) {
  @split_count = Int(plans.levels[@attenuators.size].ways_with(decibels, @left))
  @attenuators.push(decibels)
  @left -= decibels
}

fn Family.finish_only_split(edit self, plans: Plans) {
  spec before = old self
  claim self
    == Family { ..before, attenuators: @attenuators, left: @left, split_count: @split_count }
  claim @attenuators.starts_with(before.attenuators)
  claim if before.split_count > 1 { self == before }
  claim if before.has_run(plans) {
    @has_run(plans) and @is_finished(plans) and @split_count == before.split_count
  }

  if @split_count > 1 { return }
  for at in @attenuators.size..plans.levels.size {
    spec wider = self
    is_last = at + 1 == plans.levels.size
    @add_attenuator(plans, if is_last { @left } else { plans.levels[at].choose(@left, 0).0 })
    proof if before.has_run(plans) { only_run(wider, plans, @attenuators[at], self) }
  }
}

// Divides the family until no part has more than `size` plans, and visits each part.
pub fn Family.each_small_part(edit self, plans: Plans, size: Int, visit: fn(Family)) {
  claim self == old self

  if @size() > size and @open_choice() is some(choice) {
    _ = @each_part(plans, choice, (edit part) => part.each_small_part(plans, size, visit))
  } else {
    visit(self)
  }
}

// Visits each plan as a family of one. Those with the same cables come together, which suits lanes.
pub fn Family.each_plan(edit self, plans: Plans, visit: fn(Family)) {
  claim self == old self

  if (if @cabling_count > 1 { @open_cable() } else { @open_choice() }) is some(choice) {
    _ = @each_part(plans, choice, (edit part) => part.each_plan(plans, visit))
  } else {
    visit(self)
  }
}

// A family in a few bytes. `cables` has a digit for each span, in base 2n - 1 if it has n choices.
// That fits, because there are fewer than 2^63 cablings.
pub type PackedFamily {
  pub readonly size: Int,
  first_split: Int,
  attenuator_count: Size,
  cables: i128,
  family: ProofOnly<Family>,
}

pub proof fn packing_loses_nothing(family: Family, plans: Plans) {
  require family.is_sound(plans)
  claim if family.pack(plans) returns small {
    if small.unpack(plans) returns unpacked { unpacked == family }
  }
}

pub fn Family.pack(self, plans: Plans) -> PackedFamily {
  claim identical(result.family, self) and result.size == @exact_size()
  claim if @is_sound(plans) { result.is_sound(plans) }

  var cables: i128 = 0
  for at, level in reverse plans.levels {
    invariant if @is_sound(plans) { cables == packed(@cables, plans.levels, at) }

    digit = match @cables[at] {
      :only(index) => index
      :lightest(count) => level.cables.size + count - 2
    }

    cables = cables * (2 * level.cables.size - 1) + digit
  }

  PackedFamily {
    size: @size(),
    first_split: @first_split,
    attenuator_count: @attenuators.size,
    cables,
    family: proof_only(self),
  }
}

pub fn PackedFamily.unpack(self, plans: Plans) -> Family {
  claim if @is_sound(plans) { result == @family }

  var family = Family(plans), rest = @cables
  spec whole = family
  for at, level in plans.levels {
    invariant if @is_sound(plans) {
      rest == packed(@family.cables, plans.levels, at)
        and every above in 0..at { family.cables[above] == @family.cables[above] }
    }

    base = 2 * level.cables.size - 1
    digit = Int(rest % base)
    family.cables[at] = if digit < level.cables.size {
      :only(digit)
    } else {
      :lightest(digit - level.cables.size + 2)
    }

    rest /= base
  }

  split = plans.get(@first_split).attenuators
  proof if @is_sound(plans) { first_split_has_head(@family, whole, plans) }
  for at in family.attenuators.size..@attenuator_count {
    invariant if @is_sound(plans) {
      family.cables == @family.cables
        and family.attenuators == split[..at]
        and family.attenuators.sum() + family.left == plans.total
        and family.split_count == plans.splits_with(family.attenuators)
    }

    family.add_attenuator(plans, split[at])
  }

  (family.first_split, family.cabling_count) = (@first_split, @size / family.split_count)
  family
}
