// The wirings that agree on some of their choices, and have every possibility for the rest.
part proofs/wiring_set

import ./fridge { Decibels }
import ./wirings {
  Level, Wiring, Wirings, cabling_count, cabling_number, is_order, next_head, run_has_no_others,
  run_is_exact, split_is_in_range, split_is_in_run, ways_from, whole_head,
}

// A span has just one of its cables, or any of the `count` that conduct least, which is two or
// more.
pub type Cables = only(index: Size) | lightest(count: Size)

pub type WiringSet {
  pub readonly cables: List<Cables>,
  // These are chosen from the top down, and the plates below them have `left` decibels to make.
  pub readonly attenuators: List<Decibels>,
  pub readonly left: Decibels,
  // Its splits are numbered one after another, and each goes with each of its cablings.
  pub readonly first_split: Int,
  pub readonly split_count: Int,
  cabling_count: Int,
}

// A way to divide a set: by the next plate's attenuator, or by setting apart the heaviest cable
// that can come down to a plate. One bad cable then doesn't break up the set of the others.
pub type Cut = attenuator | cable(plate: Size)

pub spec fn WiringSet.has(self, wirings: Wirings, wiring: Wiring) -> Bool {
  wirings.has(wiring)
    and wiring.attenuators.starts_with(@attenuators)
    and allows(@cables, wirings.levels, wiring.cables)
}

// No wiring is lost or counted twice: each of the set's is in just one part, and no other is in
// any.
pub spec fn WiringSet.divides_into(self, wirings: Wirings, parts: [WiringSet]) -> Bool {
  (every part in parts { part.is_sound(wirings) })
    and parts.sum(part => part.exact_size()) == @exact_size()
    and every wiring: Wiring {
      parts.count(part => part.has(wirings, wiring)) == Int(@has(wirings, wiring))
    }
}

pub spec fn WiringSet.is_just(self, wirings: Wirings, only: Wiring) -> Bool {
  @exact_size() == 1 and every wiring: Wiring { @has(wirings, wiring) == (wiring == only) }
}

// Returns the set of all the wirings.
pub fn WiringSet.new(wirings: Wirings) -> WiringSet {
  require wirings.count > 0
  claim result.is_sound(wirings) and result.exact_size() == wirings.count
  claim every wiring: Wiring { result.has(wirings, wiring) == wirings.has(wiring) }
  claim result.split_count == wirings.split_count
  claim if wirings.split_count > 1 { result.attenuators.is_empty() }

  var set = WiringSet {
    cables: wirings.levels.map(level => lightest(level.cables, level.cables.size)),
    attenuators: [],
    left: wirings.total,
    first_split: 0,
    split_count: wirings.split_count,
    cabling_count: wirings.count / wirings.split_count,
  }

  proof all_cablings(set.cables, wirings.levels)
  spec whole = set
  set.finish_only_split(wirings)
  prove every wiring: Wiring { set.has(wirings, wiring) == wirings.has(wiring) } by {
    has_by_number(set, wirings, wiring)
    has_by_number(whole, wirings, wiring)
    all_are_allowed(set.cables, wirings, wiring)
  }

  set
}

// This holds a set's place while it's being divided.
pub inline fn WiringSet.blank() -> WiringSet {
  WiringSet {
    cables: [],
    attenuators: [],
    left: 0,
    first_split: 0,
    split_count: 0,
    cabling_count: 0,
  }
}

inline fn lightest(order: [Size], count: Size) -> Cables {
  if count == 1 { :only(order[0]) } else { :lightest(count) }
}

pub fn WiringSet.size(self) -> Int {
  claim result == @exact_size()

  @split_count * @cabling_count
}

// Passes on the index of each cable that can come down to plate `at`.
pub inline fn WiringSet.each_cable(self, wirings: Wirings, at: Size, visit: fn(Size)) {
  match @cables[at] {
    :only(index) => visit(index)
    :lightest(count) => for index in wirings.levels[at].cables[..count] { visit(index) }
  }
}

// These three are for a set of one wiring.
pub fn WiringSet.cable(self, at: Size) -> Size {
  :only(index) = @cables[at] else panic("the cable has been chosen")
  index
}

pub inline fn WiringSet.fill(self, edit wiring: Wiring) {
  for at in 0..wiring.cables.size {
    (wiring.cables[at], wiring.attenuators[at]) = (@cable(at), @attenuators[at])
  }
}

pub fn WiringSet.number(self, wirings: Wirings) -> Int {
  claim if @is_sound(wirings) and @split_count == 1 {
    @is_just(wirings, @only_wiring()) and result == wirings.number_of(@only_wiring())
  }

  spec chosen = @only_wiring().cables
  var cabling = 0
  for at, level in wirings.levels {
    invariant cabling_number(cabling, chosen[at..], wirings.levels[at..])
      == cabling_number(0, chosen, wirings.levels)

    cabling = cabling * level.cables.size + @cable(at)
  }

  proof if @is_sound(wirings) and @split_count == 1 { has_one_wiring(self, wirings) }
  cabling * wirings.split_count + @first_split
}

pub fn WiringSet.is_open(self, cut: Cut) -> Bool {
  match cut {
    :attenuator => @split_count > 1
    :cable(at) => @cables[at] is :lightest(_)
  }
}

// Returns a cut that's still open, unless the set has only one wiring.
pub fn WiringSet.open_cut(self) -> Cut? {
  if @is_open(:attenuator) { :attenuator } else { @open_cable() }
}

pub fn WiringSet.open_cable(self) -> Cut? {
  :cable(try @cables.find_where(cables => cables is :lightest(_)))
}

type Parts = ProofOnly<List<WiringSet>>

// Narrows the set to each part that `cut` makes, and then puts it back as it was. Returns the
// parts that it visited, which only the proof sees.
pub inline fn WiringSet.each_part(
  edit self,
  wirings: Wirings,
  cut: Cut,
  visit: fn(edit WiringSet),
) -> Parts {
  require @is_open(cut)
  spec whole = old self
  claim self == whole
  claim if whole.is_sound(wirings) { whole.divides_into(wirings, result) }

  var parts: Parts = proof_only([])
  match cut {
    :attenuator => {
      (at, left, first_split, split_count) = (@attenuators.size, @left, @first_split, @split_count)
      for index, decibels in wirings.levels[at].attenuators {
        invariant self
          == WiringSet { ..whole, first_split: @first_split, split_count: @split_count }
        invariant if whole.is_sound(wirings) {
          @first_split == first_split + wirings.levels[at].ways_before(index, left)
            and are_runs(parts, whole, wirings, @first_split)
        }

        if wirings.levels[at].ways_with(decibels, left) == 0 { continue }
        @add_attenuator(wirings, decibels)
        proof if whole.is_sound(wirings) { next_run(whole, wirings, index, self) }
        @finish_only_split(wirings)
        proof if whole.is_sound(wirings) { one_more_run(parts, whole, wirings, self) }
        @visit_part(edit parts, visit)
        @attenuators.truncate(at)
        (@left, @first_split) = (left, @first_split + @split_count)
      }

      proof if whole.is_sound(wirings) { runs_divide(parts, whole, wirings) }
      (@first_split, @split_count) = (first_split, split_count)
    }
    :cable(at) => {
      :lightest(count) = @cables[at] else panic("the cut is open")
      (order, cablings) = (wirings.levels[at].cables[..], @cabling_count)
      per_cable = cablings / count
      proof if whole.is_sound(wirings) { count_is_product(whole.cables, at, whole.cables[at]) }
      proof unfold is_order(order)
      (@cables[at], @cabling_count) = (lightest(order, count - 1), per_cable * (count - 1))
      spec lighter = self
      proof if whole.is_sound(wirings) { narrowing_is_sound(whole, wirings, at, self) }
      @visit_part(edit parts, visit)
      (@cables[at], @cabling_count) = (:only(order[count - 1]), per_cable)
      proof if whole.is_sound(wirings) { cables_divide(whole, wirings, at, count, lighter, self) }
      @visit_part(edit parts, visit)
      (@cables[at], @cabling_count) = (:lightest(count), cablings)
    }
  }

  parts
}

inline fn WiringSet.visit_part(edit self, edit parts: Parts, visit: fn(edit WiringSet)) {
  claim parts == old parts + [old self]
  claim self == old self

  parts = proof_only(parts + [self])
  visit(edit self)
}

inline fn WiringSet.add_attenuator(edit self, wirings: Wirings, decibels: Decibels) {
  @split_count = Int(wirings.levels[@attenuators.size].ways_with(decibels, @left))
  @attenuators.push(decibels)
  @left -= decibels
}

fn WiringSet.finish_only_split(edit self, wirings: Wirings) {
  spec before = old self
  claim self
    == WiringSet { ..before, attenuators: @attenuators, left: @left, split_count: @split_count }
  claim @attenuators.starts_with(before.attenuators)
  claim if before.split_count > 1 { self == before }
  claim if before.has_run(wirings) {
    @has_run(wirings) and @is_finished(wirings) and @split_count == before.split_count
  }

  if @split_count > 1 { return }
  for at in @attenuators.size..wirings.levels.size {
    spec wider = self
    is_last = at + 1 == wirings.levels.size
    @add_attenuator(wirings, if is_last { @left } else { wirings.levels[at].choose(@left, 0).0 })
    proof if before.has_run(wirings) { only_run(wider, wirings, @attenuators[at], self) }
  }
}

// Visits each wiring as a set of one. Those with the same cables come together, which suits lanes.
pub fn WiringSet.each_wiring(edit self, wirings: Wirings, visit: fn(WiringSet)) {
  claim self == old self

  if (if @cabling_count > 1 { @open_cable() } else { @open_cut() }) is some(cut) {
    _ = @each_part(wirings, cut, (edit part) => part.each_wiring(wirings, visit))
  } else {
    visit(self)
  }
}

// A set in a few bytes. `cables` has a digit for each span, in base 2n - 1 if it has n choices.
// That fits, because there are fewer than 2^63 cablings.
pub type PackedSet {
  pub readonly size: Int,
  first_split: Int,
  attenuator_count: Size,
  cables: i128,
  set: ProofOnly<WiringSet>,
}

pub proof fn packing_loses_nothing(set: WiringSet, wirings: Wirings) {
  require set.is_sound(wirings)
  claim if set.pack(wirings) returns small {
    if small.unpack(wirings) returns unpacked { unpacked == set }
  }
}

pub fn WiringSet.pack(self, wirings: Wirings) -> PackedSet {
  claim identical(result.set, self) and result.size == @exact_size()
  claim if @is_sound(wirings) { result.is_sound(wirings) }

  var cables: i128 = 0
  for at, level in reverse wirings.levels {
    invariant if @is_sound(wirings) { cables == packed(@cables, wirings.levels, at) }

    digit = match @cables[at] {
      :only(index) => index
      :lightest(count) => level.cables.size + count - 2
    }

    cables = cables * (2 * level.cables.size - 1) + digit
  }

  PackedSet {
    size: @size(),
    first_split: @first_split,
    attenuator_count: @attenuators.size,
    cables,
    set: proof_only(self),
  }
}

pub fn PackedSet.unpack(self, wirings: Wirings) -> WiringSet {
  claim if @is_sound(wirings) { result == @set }

  var set = WiringSet(wirings), rest = @cables
  spec whole = set
  for at, level in wirings.levels {
    invariant if @is_sound(wirings) {
      rest == packed(@set.cables, wirings.levels, at)
        and every above in 0..at { set.cables[above] == @set.cables[above] }
    }

    base = 2 * level.cables.size - 1
    digit = Int(rest % base)
    set.cables[at] = if digit < level.cables.size {
      :only(digit)
    } else {
      :lightest(digit - level.cables.size + 2)
    }

    rest /= base
  }

  split = wirings.get(@first_split).attenuators
  proof if @is_sound(wirings) { first_split_has_head(@set, whole, wirings) }
  for at in set.attenuators.size..@attenuator_count {
    invariant if @is_sound(wirings) {
      set.cables == @set.cables
        and set.attenuators == split[..at]
        and set.attenuators.sum() + set.left == wirings.total
        and set.split_count == wirings.splits_with(set.attenuators)
    }

    set.add_attenuator(wirings, split[at])
  }

  (set.first_split, set.cabling_count) = (@first_split, @size / set.split_count)
  set
}
