// The layouts that agree on some of their choices, and have every possibility for the rest.
part proofs/layout_set

import ./fridge { Decibels }
import ./layouts {
  Level, Layout, Layouts, cabling_count, cabling_number, is_order, next_head, run_has_no_others,
  run_is_exact, split_is_in_range, split_is_in_run, ways_from, whole_head,
}

// A span has just one of its cables, or any of the `count` that conduct least, which is two or
// more.
pub type Cables = only(index: Size) | lightest(count: Size)

pub type LayoutSet {
  pub readonly cables: List<Cables>,
  // These are chosen from the top down, and the plates below them have `left` decibels to make.
  pub readonly attenuators: List<Decibels>,
  pub readonly left: Decibels,
  // Its splits are numbered one after another, and each goes with each of its cablings.
  pub readonly first_split: Int,
  pub readonly split_count: Int,
  cabling_count: Int,
}

// A way to divide a set: by the next plate's attenuator, or by setting apart the heaviest cable
// that can come down to a plate. One bad cable then doesn't break up the set of the others.
pub type Cut = attenuator | cable(plate: Size)

pub spec fn LayoutSet.has(self, layouts: Layouts, layout: Layout) -> Bool {
  layouts.has(layout)
    and layout.attenuators.starts_with(@attenuators)
    and allows(@cables, layouts.levels, layout.cables)
}

// No layout is lost or counted twice: each of the set's is in just one part, and no other is in
// any.
pub spec fn LayoutSet.divides_into(self, layouts: Layouts, parts: [LayoutSet]) -> Bool {
  (every part in parts { part.is_sound(layouts) })
    and parts.sum(part => part.exact_size()) == @exact_size()
    and every layout: Layout {
      parts.count(part => part.has(layouts, layout)) == Int(@has(layouts, layout))
    }
}

pub spec fn LayoutSet.is_just(self, layouts: Layouts, only: Layout) -> Bool {
  @exact_size() == 1 and every layout: Layout { @has(layouts, layout) == (layout == only) }
}

// Returns the set of all the layouts.
pub fn LayoutSet.new(layouts: Layouts) -> LayoutSet {
  require layouts.count > 0
  claim result.is_sound(layouts) and result.exact_size() == layouts.count
  claim every layout: Layout { result.has(layouts, layout) == layouts.has(layout) }
  claim result.split_count == layouts.split_count
  claim if layouts.split_count > 1 { result.attenuators.is_empty() }

  var set = LayoutSet {
    cables: layouts.levels.map(level => lightest(level.cables, level.cables.size)),
    attenuators: [],
    left: layouts.total,
    first_split: 0,
    split_count: layouts.split_count,
    cabling_count: layouts.count / layouts.split_count,
  }

  proof all_cablings(set.cables, layouts.levels)
  spec whole = set
  set.finish_only_split(layouts)
  prove every layout: Layout { set.has(layouts, layout) == layouts.has(layout) } by {
    has_by_number(set, layouts, layout)
    has_by_number(whole, layouts, layout)
    all_are_allowed(set.cables, layouts, layout)
  }

  set
}

// This holds a set's place while it's being divided.
pub inline fn LayoutSet.blank() -> LayoutSet {
  LayoutSet {
    cables: [],
    attenuators: [],
    left: 0,
    first_split: 0,
    split_count: 0,
    cabling_count: 0,
  }
}

inline fn lightest(order: [Size], count: Size) -> Cables {
  if count == 1 { :only(order[0]) } else { :lightest(count) }
}

pub fn LayoutSet.size(self) -> Int {
  claim result == @exact_size()

  @split_count * @cabling_count
}

// Passes on the index of each cable that can come down to plate `at`.
pub inline fn LayoutSet.each_cable(self, layouts: Layouts, at: Size, visit: fn(Size)) {
  match @cables[at] {
    :only(index) => visit(index)
    :lightest(count) => for index in layouts.levels[at].cables[..count] { visit(index) }
  }
}

// These three are for a set of one layout.
pub fn LayoutSet.cable(self, at: Size) -> Size {
  :only(index) = @cables[at] else panic("the cable has been chosen")
  index
}

pub inline fn LayoutSet.fill(self, edit layout: Layout) {
  for at in 0..layout.cables.size {
    (layout.cables[at], layout.attenuators[at]) = (@cable(at), @attenuators[at])
  }
}

pub fn LayoutSet.number(self, layouts: Layouts) -> Int {
  claim if @is_sound(layouts) and @split_count == 1 {
    @is_just(layouts, @only_layout()) and result == layouts.number_of(@only_layout())
  }

  spec chosen = @only_layout().cables
  var cabling = 0
  for at, level in layouts.levels {
    invariant cabling_number(cabling, chosen[at..], layouts.levels[at..])
      == cabling_number(0, chosen, layouts.levels)

    cabling = cabling * level.cables.size + @cable(at)
  }

  proof if @is_sound(layouts) and @split_count == 1 { has_one_layout(self, layouts) }
  cabling * layouts.split_count + @first_split
}

pub fn LayoutSet.is_open(self, cut: Cut) -> Bool {
  match cut {
    :attenuator => @split_count > 1
    :cable(at) => @cables[at] is :lightest(_)
  }
}

// Returns a cut that's still open, unless the set has only one layout.
pub fn LayoutSet.open_cut(self) -> Cut? {
  if @is_open(:attenuator) { :attenuator } else { @open_cable() }
}

pub fn LayoutSet.open_cable(self) -> Cut? {
  :cable(try @cables.find_where(cables => cables is :lightest(_)))
}

type Parts = ProofOnly<List<LayoutSet>>

// Narrows the set to each part that `cut` makes, and then puts it back as it was. Returns the
// parts that it visited, which only the proof sees.
pub inline fn LayoutSet.each_part(
  edit self,
  layouts: Layouts,
  cut: Cut,
  visit: fn(edit LayoutSet),
) -> Parts {
  require @is_open(cut)
  spec whole = old self
  claim self == whole
  claim if whole.is_sound(layouts) { whole.divides_into(layouts, result) }

  var parts: Parts = proof_only([])
  match cut {
    :attenuator => {
      (at, left, first_split, split_count) = (@attenuators.size, @left, @first_split, @split_count)
      for index, decibels in layouts.levels[at].attenuators {
        invariant self
          == LayoutSet { ..whole, first_split: @first_split, split_count: @split_count }
        invariant if whole.is_sound(layouts) {
          @first_split == first_split + layouts.levels[at].ways_before(index, left)
            and are_runs(parts, whole, layouts, @first_split)
        }

        if layouts.levels[at].ways_with(decibels, left) == 0 { continue }
        @add_attenuator(layouts, decibels)
        proof if whole.is_sound(layouts) { next_run(whole, layouts, index, self) }
        @finish_only_split(layouts)
        proof if whole.is_sound(layouts) { one_more_run(parts, whole, layouts, self) }
        @visit_part(edit parts, visit)
        @attenuators.truncate(at)
        (@left, @first_split) = (left, @first_split + @split_count)
      }

      proof if whole.is_sound(layouts) { runs_divide(parts, whole, layouts) }
      (@first_split, @split_count) = (first_split, split_count)
    }
    :cable(at) => {
      :lightest(count) = @cables[at] else panic("the cut is open")
      (order, cablings) = (layouts.levels[at].cables[..], @cabling_count)
      per_cable = cablings / count
      proof if whole.is_sound(layouts) { count_is_product(whole.cables, at, whole.cables[at]) }
      proof unfold is_order(order)
      (@cables[at], @cabling_count) = (lightest(order, count - 1), per_cable * (count - 1))
      spec lighter = self
      proof if whole.is_sound(layouts) { narrowing_is_sound(whole, layouts, at, self) }
      @visit_part(edit parts, visit)
      (@cables[at], @cabling_count) = (:only(order[count - 1]), per_cable)
      proof if whole.is_sound(layouts) { cables_divide(whole, layouts, at, count, lighter, self) }
      @visit_part(edit parts, visit)
      (@cables[at], @cabling_count) = (:lightest(count), cablings)
    }
  }

  parts
}

inline fn LayoutSet.visit_part(edit self, edit parts: Parts, visit: fn(edit LayoutSet)) {
  claim parts == old parts + [old self]
  claim self == old self

  parts = proof_only(parts + [self])
  visit(edit self)
}

inline fn LayoutSet.add_attenuator(edit self, layouts: Layouts, decibels: Decibels) {
  @split_count = Int(layouts.levels[@attenuators.size].ways_with(decibels, @left))
  @attenuators.push(decibels)
  @left -= decibels
}

fn LayoutSet.finish_only_split(edit self, layouts: Layouts) {
  spec before = old self
  claim self
    == LayoutSet { ..before, attenuators: @attenuators, left: @left, split_count: @split_count }
  claim @attenuators.starts_with(before.attenuators)
  claim if before.split_count > 1 { self == before }
  claim if before.has_run(layouts) {
    @has_run(layouts) and @is_finished(layouts) and @split_count == before.split_count
  }

  if @split_count > 1 { return }
  for at in @attenuators.size..layouts.levels.size {
    spec wider = self
    is_last = at + 1 == layouts.levels.size
    @add_attenuator(layouts, if is_last { @left } else { layouts.levels[at].choose(@left, 0).0 })
    proof if before.has_run(layouts) { only_run(wider, layouts, @attenuators[at], self) }
  }
}

// Visits each layout as a set of one. Those with the same cables come together, which suits lanes.
pub fn LayoutSet.each_layout(edit self, layouts: Layouts, visit: fn(LayoutSet)) {
  claim self == old self

  if (if @cabling_count > 1 { @open_cable() } else { @open_cut() }) is some(cut) {
    _ = @each_part(layouts, cut, (edit part) => part.each_layout(layouts, visit))
  } else {
    visit(self)
  }
}

// A set in a few bytes. `cables` has a digit for each span, in base 2n - 1 if it has n choices.
// That fits, because there are fewer than 2^63 cablings.
pub type PackedSet {
  pub readonly size: Int,
  first_split: Int,
  attenuator_count: Size,
  cables: i128,
  set: ProofOnly<LayoutSet>,
}

pub proof fn packing_loses_nothing(set: LayoutSet, layouts: Layouts) {
  require set.is_sound(layouts)
  claim if set.pack(layouts) returns small {
    if small.unpack(layouts) returns unpacked { unpacked == set }
  }
}

pub fn LayoutSet.pack(self, layouts: Layouts) -> PackedSet {
  claim identical(result.set, self) and result.size == @exact_size()
  claim if @is_sound(layouts) { result.is_sound(layouts) }

  var cables: i128 = 0
  for at, level in reverse layouts.levels {
    invariant if @is_sound(layouts) { cables == packed(@cables, layouts.levels, at) }

    digit = match @cables[at] {
      :only(index) => index
      :lightest(count) => level.cables.size + count - 2
    }

    cables = cables * (2 * level.cables.size - 1) + digit
  }

  PackedSet {
    size: @size(),
    first_split: @first_split,
    attenuator_count: @attenuators.size,
    cables,
    set: proof_only(self),
  }
}

pub fn PackedSet.unpack(self, layouts: Layouts) -> LayoutSet {
  claim if @is_sound(layouts) { result == @set }

  var set = LayoutSet(layouts), rest = @cables
  spec whole = set
  for at, level in layouts.levels {
    invariant if @is_sound(layouts) {
      rest == packed(@set.cables, layouts.levels, at)
        and every above in 0..at { set.cables[above] == @set.cables[above] }
    }

    base = 2 * level.cables.size - 1
    digit = Int(rest % base)
    set.cables[at] = if digit < level.cables.size {
      :only(digit)
    } else {
      :lightest(digit - level.cables.size + 2)
    }

    rest /= base
  }

  split = layouts.get(@first_split).attenuators
  proof if @is_sound(layouts) { first_split_has_head(@set, whole, layouts) }
  for at in set.attenuators.size..@attenuator_count {
    invariant if @is_sound(layouts) {
      set.cables == @set.cables
        and set.attenuators == split[..at]
        and set.attenuators.sum() + set.left == layouts.total
        and set.split_count == layouts.splits_with(set.attenuators)
    }

    set.add_attenuator(layouts, split[at])
  }

  (set.first_split, set.cabling_count) = (@first_split, @size / set.split_count)
  set
}
