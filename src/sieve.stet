// Divides the plans into families, until the screen is sure of each or it's worth solving.
import parallel
import ./bounds { Bounds }
import ./family { Choice, Family, PackedFamily }
import ./guess
import ./screen { Finding, Screen }
import ./study { Study }
import ./verdict { Verdict }

// Every plan reaches a collector once, in a family that it adds in one of three ways.
pub trait Collector {
  // This may instead return a choice, to have the family divided by it and be offered the parts.
  add_accepted(edit self, sieve: Sieve, edit family: Family, bounds: Bounds) -> Choice?

  add_refused(edit self, family: Family, verdict: Verdict)
  add_doubtful(edit self, study: Study, edit family: Family)
  merge(edit self, study: Study, take other: Self)
}

// Solving this many plans takes about as long as dividing them and bounding the parts.
pub const few_plans = 4

// The cores take portions of the plans, unless there are too few to be worth starting a thread for.
const collector_count = 8
const portion_count = 16
pub const min_portion = 20_000

pub type Sieve { pub readonly study: read Study, pub readonly screen: Screen }

pub fn Sieve.new(study: Study) -> Sieve {
  require study.plans.count > 0

  Sieve { study, screen: Screen(study.fridge, study.tables, study.plans, study.max_sweeps) }
}

// Sifts all the plans on all cores, each of which begins with a copy of `empty`.
pub fn Sieve.sift_all<C: Collector + Copy + Owned>(self, take empty: C) -> C {
  plans = @study.plans
  @sift_each([Family(plans).pack(plans)], empty)
}

// The same, for only these families.
pub fn Sieve.sift_each<C: Collector + Copy + Owned>(self, families: [PackedFamily], empty: C) -> C {
  plans = @study.plans
  portion_size = max(plans.count / portion_count, min_portion)
  var portions = List<PackedFamily>()
  for packed in families {
    if packed.size <= portion_size {
      portions.push(packed)
      continue
    }

    var family = packed.unpack(plans)
    family.each_small_part(plans, portion_size, part => portions.push(part.pack(plans)))
  }

  // Neighboring portions take about as long as each other, so they go to different collectors.
  parallel.fold(
    min(portions.size, collector_count),
    collector_count,
    empty,
    (edit collector, first) => {
      for at in first..portions.size by collector_count { @sift(portions[at], edit collector) }
    },
    (edit whole, take part) => whole.merge(@study, part),
  )
}

pub fn Sieve.sift<C: Collector>(self, packed: PackedFamily, edit collector: C) {
  var family = packed.unpack(@study.plans)
  var stack: List<Bounds> = [@screen.bounds(family)]
  @sift_family(edit family, edit stack, 0, false, edit collector)
}

// The family's bounds are `stack[depth]`, and those after them are scratch space.
fn Sieve.sift_family<C: Collector>(
  self,
  edit family: Family,
  edit stack: List<Bounds>,
  depth: Size,
  is_accepted: Bool,
  edit collector: C,
) {
  claim family == old family

  finding = if is_accepted {
    Finding.sure(:accepted)
  } else {
    @screen.judge(family, edit stack[depth])
  }

  choice = match finding {
    :sure(:accepted) => collector.add_accepted(self, edit family, stack[depth]) else return
    :sure(verdict) => return collector.add_refused(family, verdict)
    :doubt(doubt)
      if family.size() > few_plans
        and guess.for_doubt(@screen, family, stack[depth].plates, doubt) is some(next) => next
    :doubt(_) => return collector.add_doubtful(@study, edit family)
  }

  if would_crumble(family, choice) { return collector.add_doubtful(@study, edit family) }
  if stack.size == depth + 1 { stack.push(stack[depth]) }
  @screen.prepare(family, stack[depth], choice, edit stack[depth + 1])
  _ = family.each_part(@study.plans, choice, (edit part) => {
    @screen.narrow(part, stack[depth], choice, edit stack[depth + 1])
    @sift_family(edit part, edit stack, depth + 1, finding is :sure(:accepted), edit collector)
  })
}

// With a long list of cables and few plans for each, setting one apart at a time costs too much.
fn would_crumble(family: Family, choice: Choice) -> Bool {
  choice.cut is :cable(at)
    and family.sets[choice.group].cables[at] is :lightest(count)
    and count > few_plans
    and family.size() / count < few_plans
}
