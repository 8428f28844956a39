// The plans that agree on some of their choices, and have every possibility for the rest.
import ./fridge { Decibels }
import ./plans { Plans }

// A span has just one of its cables, or any of the `count` that conduct least, which is two or
// more.
pub type Cables = only(index: Size) | lightest(count: Size)

pub type Family {
  pub readonly cables: List<Cables>,
  // These are chosen from the top down, and the plates below them have `left` decibels to make.
  pub readonly attenuators: List<Decibels>,
  pub readonly left: Decibels,
  // Its splits are numbered one after another, and each goes with each of its cablings.
  pub readonly first_split: Int,
  pub readonly split_count: Int,
  cabling_count: Int,
}

// A way to divide a family: by the next plate's attenuator, or by setting apart the heaviest cable
// that can come down to a plate. One bad cable then doesn't break up the family of the others.
pub type Choice = attenuator | cable(plate: Size)

// Returns the family of all the plans.
pub fn Family.new(plans: Plans) -> Family {
  require plans.count > 0

  var family = Family {
    cables: plans.levels.map(level => lightest(level.cables, level.cables.size)),
    attenuators: [],
    left: plans.total,
    first_split: 0,
    split_count: plans.split_count,
    cabling_count: plans.count / plans.split_count,
  }

  family.finish_only_split(plans)
  family
}

inline fn lightest(order: [Size], count: Size) -> Cables {
  if count == 1 { :only(order[0]) } else { :lightest(count) }
}

pub fn Family.size(self) -> Int { @split_count * @cabling_count }

// Passes on the index of each cable that can come down to plate `at`.
pub inline fn Family.each_cable(self, plans: Plans, at: Size, visit: fn(Size)) {
  match @cables[at] {
    :only(index) => visit(index)
    :lightest(count) => for index in plans.levels[at].cables[..count] { visit(index) }
  }
}

// These two are for a family of one plan.
pub fn Family.cable(self, at: Size) -> Size {
  :only(index) = @cables[at] else panic("the cable has been chosen")
  index
}

pub fn Family.number(self, plans: Plans) -> Int {
  var cabling = 0
  for at, level in plans.levels { cabling = cabling * level.cables.size + @cable(at) }
  cabling * plans.split_count + @first_split
}

pub fn Family.is_open(self, choice: Choice) -> Bool {
  match choice {
    :attenuator => @split_count > 1
    :cable(at) => @cables[at] is :lightest(_)
  }
}

// Returns a choice that's still open, unless the family has only one plan.
pub fn Family.open_choice(self) -> Choice? {
  if @is_open(:attenuator) { :attenuator } else { @open_cable() }
}

pub fn Family.open_cable(self) -> Choice? {
  :cable(try @cables.find_where(cables => cables is :lightest(_)))
}

// Narrows the family to each part that `choice` makes, and then puts it back as it was.
pub inline fn Family.each_part(edit self, plans: Plans, choice: Choice, visit: fn(edit Family)) {
  require @is_open(choice)

  match choice {
    :attenuator => {
      (at, left, first_split, split_count) = (@attenuators.size, @left, @first_split, @split_count)
      for decibels in plans.levels[at].attenuators {
        if plans.levels[at].ways_with(decibels, left) == 0 { continue }
        @add_attenuator(plans, decibels)
        @finish_only_split(plans)
        visit(edit self)
        @attenuators.truncate(at)
        (@left, @first_split) = (left, @first_split + @split_count)
      }

      (@first_split, @split_count) = (first_split, split_count)
    }
    :cable(at) => {
      :lightest(count) = @cables[at] else panic("the choice is open")
      (order, per_cable) = (plans.levels[at].cables[..], @cabling_count / count)
      (@cables[at], @cabling_count) = (lightest(order, count - 1), per_cable * (count - 1))
      visit(edit self)
      (@cables[at], @cabling_count) = (:only(order[count - 1]), per_cable)
      visit(edit self)
      (@cables[at], @cabling_count) = (:lightest(count), per_cable * count)
    }
  }
}

inline fn Family.add_attenuator(edit self, plans: Plans, decibels: Decibels) {
  @split_count = Int(plans.levels[@attenuators.size].ways_with(decibels, @left))
  @attenuators.push(decibels)
  @left -= decibels
}

fn Family.finish_only_split(edit self, plans: Plans) {
  if @split_count > 1 { return }
  for at in @attenuators.size..plans.levels.size {
    is_last = at + 1 == plans.levels.size
    @add_attenuator(plans, if is_last { @left } else { plans.levels[at].choose(@left, 0).0 })
  }
}

// Divides the family until no part has more than `size` plans, and visits each part.
pub fn Family.each_small_part(edit self, plans: Plans, size: Int, visit: fn(Family)) {
  if @size() > size and @open_choice() is some(choice) {
    @each_part(plans, choice, (edit part) => part.each_small_part(plans, size, visit))
  } else {
    visit(self)
  }
}

// Visits each plan as a family of one. Those with the same cables come together, which suits lanes.
pub fn Family.each_plan(edit self, plans: Plans, visit: fn(Family)) {
  if (if @cabling_count > 1 { @open_cable() } else { @open_choice() }) is some(choice) {
    @each_part(plans, choice, (edit part) => part.each_plan(plans, visit))
  } else {
    visit(self)
  }
}

// A family in a few bytes. `cables` has a digit for each span, in base 2n - 1 if it has n choices.
// That fits, because there are fewer than 2^63 cablings.
pub type PackedFamily {
  pub readonly size: Int,
  first_split: Int,
  attenuator_count: Size,
  cables: i128,
}

pub fn Family.pack(self, plans: Plans) -> PackedFamily {
  var cables: i128 = 0
  for at, level in reverse plans.levels {
    digit = match @cables[at] {
      :only(index) => index
      :lightest(count) => level.cables.size + count - 2
    }

    cables = cables * (2 * level.cables.size - 1) + digit
  }

  PackedFamily {
    size: @size(),
    first_split: @first_split,
    attenuator_count: @attenuators.size,
    cables,
  }
}

pub fn PackedFamily.unpack(self, plans: Plans) -> Family {
  var family = Family(plans), rest = @cables
  for at, level in plans.levels {
    base = 2 * level.cables.size - 1
    digit = Int(rest % base)
    family.cables[at] = if digit < level.cables.size {
      :only(digit)
    } else {
      :lightest(digit - level.cables.size + 2)
    }

    rest /= base
  }

  split = plans.get(@first_split).attenuators
  for at in family.attenuators.size..@attenuator_count { family.add_attenuator(plans, split[at]) }
  (family.first_split, family.cabling_count) = (@first_split, @size / family.split_count)
  family
}
