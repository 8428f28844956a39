// The plans that agree on some of their choices, and have every possibility for the rest.
import ./fridge { Decibels }
import ./plans { Plans }

pub type Family {
  // For each span, its cable if that has been chosen.
  pub readonly cables: List<Size?>,
  // These are chosen from the top down, and the plates below them have `left` decibels to make.
  pub readonly attenuators: List<Decibels>,
  pub readonly left: Decibels,
  // The lowest number of any of its plans.
  pub readonly first: Int,
  // Its splits are numbered one after another, and each goes with each of its cablings.
  pub readonly split_count: Int,
  cabling_count: Int,
}

// A way to divide a family: by the next plate's attenuator, or by the cable that comes down to one.
pub type Choice = attenuator | cable(plate: Size)

// Returns the family of all the plans.
pub fn Family.new(plans: Plans) -> Family {
  require plans.count > 0

  var family = Family {
    cables: plans.levels.map(level => if level.cables == 1 { Size(0) } else { none }),
    attenuators: [],
    left: plans.total,
    first: 0,
    split_count: plans.split_count,
    cabling_count: plans.count / plans.split_count,
  }

  family.finish_only_split(plans)
  family
}

pub fn Family.size(self) -> Int { @split_count * @cabling_count }

pub fn Family.cable(self, at: Size) -> Size { @cables[at] else panic("the cable has been chosen") }

pub fn Family.is_open(self, choice: Choice) -> Bool {
  match choice {
    :attenuator => @split_count > 1
    :cable(at) => @cables[at] is none
  }
}

// Returns a choice that's still open, unless the family has only one plan.
pub fn Family.open_choice(self) -> Choice? {
  if @is_open(:attenuator) { return :attenuator }
  :cable(try @cables.find_where(cable => cable is none))
}

// Narrows the family to each option of `choice` in turn, and then puts it back as it was.
pub inline fn Family.each_part(edit self, plans: Plans, choice: Choice, visit: fn(edit Family)) {
  require @is_open(choice)

  (first, left, split_count, cabling_count) = (@first, @left, @split_count, @cabling_count)
  match choice {
    :attenuator => {
      at = @attenuators.size
      level = plans.levels[at]
      for decibels in level.attenuators {
        ways = Int(level.ways_with(decibels, left))
        if ways == 0 { continue }
        @left = left
        @add_attenuator(plans, decibels)
        @finish_only_split(plans)
        visit(edit self)
        @attenuators.truncate(at)
        @first += ways
      }
    }
    :cable(at) => {
      var step = plans.split_count
      for level in plans.levels[at + 1..] { step *= level.cables }
      @cabling_count /= plans.levels[at].cables
      for cable in 0..plans.levels[at].cables {
        (@cables[at], @first) = (cable, first + cable * step)
        visit(edit self)
      }

      @cables[at] = none
    }
  }

  (@first, @left, @split_count, @cabling_count) = (first, left, split_count, cabling_count)
}

inline fn Family.add_attenuator(edit self, plans: Plans, decibels: Decibels) {
  @split_count = Int(plans.levels[@attenuators.size].ways_with(decibels, @left))
  @attenuators.push(decibels)
  @left -= decibels
}

fn Family.finish_only_split(edit self, plans: Plans) {
  if @split_count > 1 { return }
  for level in plans.levels[@attenuators.size..] {
    (decibels, _) = level.choose(@left, 0)
    @add_attenuator(plans, decibels)
  }
}

// Divides the family until no part has more than `size` plans, and visits each part.
pub fn Family.each_small_part(edit self, plans: Plans, size: Int, visit: fn(Family)) {
  if @size() > size and @open_choice() is some(choice) {
    @each_part(plans, choice, (edit part) => part.each_small_part(plans, size, visit))
  } else {
    visit(self)
  }
}

// A family in a few bytes. `open_spans` has a bit for each span with several choices of cable.
// There are fewer than 63 of those, or there would be too many plans.
pub type PackedFamily {
  pub readonly size: Int,
  first: Int,
  attenuator_count: Size,
  open_spans: u64,
}

pub fn Family.pack(self, plans: Plans) -> PackedFamily {
  var open_spans: u64 = 0
  for at, level in reverse plans.levels {
    if level.cables > 1 { open_spans = 2 * open_spans + u64(Int(@is_open(:cable(at)))) }
  }

  PackedFamily { size: @size(), first: @first, attenuator_count: @attenuators.size, open_spans }
}

pub fn PackedFamily.unpack(self, plans: Plans) -> Family {
  plan = plans.get(@first)
  var family = Family { ..Family(plans), first: @first }, open_spans = @open_spans
  for at, level in plans.levels {
    if level.cables == 1 { continue }
    if open_spans % 2 == 0 {
      family.cables[at] = plan.cables[at]
      family.cabling_count /= level.cables
    }

    open_spans /= 2
  }

  for at in family.attenuators.size..@attenuator_count {
    family.add_attenuator(plans, plan.attenuators[at])
  }

  family
}
