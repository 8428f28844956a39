// The plans that the screen can't refuse, arranged so that they can be solved in order.
import ./layout_set { Cut, LayoutSet }
import ./fridge { Decibels }
import ./layouts { Layouts, is_split }
import ./screen { Bounds, Screen }
import ./sieve { Collector, Sieve }
import ./study { Study }
import ./verdict { Verdict }

// Has a bit for each choice of cable in each span. If there are more than 64, they share bits,
// which only lets through some plans that a solver then refuses.
pub type CableSet = u64

fn cable_set(plans: Layouts, bits: fn(Size) -> CableSet) -> CableSet {
  var set: CableSet = 0, first = 0
  for at, level in plans.levels {
    set |= bits(at).rotate_left(first)
    first = (first + level.cables.size) % 64
  }

  set
}

fn bit(cable: Size) -> CableSet { u64(1).rotate_left(cable) }

pub fn cables_of_plan(plans: Layouts, cables: [Size]) -> CableSet {
  require cables.size == plans.levels.size
  claim never panics

  cable_set(plans, at => bit(cables[at]))
}

fn cables_of_family(plans: Layouts, family: LayoutSet) -> CableSet {
  cable_set(plans, at => {
    var bits: CableSet = 0
    family.each_cable(plans, at, cable => { bits |= bit(cable) })
    bits
  })
}

pub data Entry { split: List<Decibels>, cables: CableSet }

// Has an entry for each split that may be acceptable, in order.
pub type Shortlist { pub readonly entries: List<Entry> }

pub fn Shortlist.new(study: Study) -> Shortlist {
  claim every entry in result.entries {
    is_split(entry.split, study.fridge.groups[0].choices, study.fridge.groups[0].attenuation)
  }

  survivors =
    Sieve(study).sift_all(Survivors {}).by_split.entry_list().sorted_by(entry => entry.key)
  var entries = List<Entry>()
  for survivor in survivors {
    entries.push(Entry {
      split: study.plans.groups[0].get(survivor.key).attenuators,
      cables: survivor.value,
    })
  }

  Shortlist { entries }
}

pub fn Shortlist.size(self) -> Size { @entries.size }

pub inline fn Shortlist.split(self, entry: Size) -> [Decibels] { @entries[entry].split }

// Returns false only if the plan with this entry's split and these cables is refused.
pub inline fn Shortlist.may_accept(self, entry: Size, cables: CableSet) -> Bool {
  (@entries[entry].cables & cables) == cables
}

type Survivors { by_split: Map<Int, CableSet> = Map() }

fn Survivors.add(edit self, plans: Layouts, family: LayoutSet) {
  cables = cables_of_family(plans, family)
  first = family.first_split
  for split in first..first + family.split_count { @by_split.get_or_insert(split, 0) |= cables }
}

Survivors is Collector {
  fn add_accepted(
    edit self,
    sifter: Sieve,
    _screen: Screen,
    edit family: LayoutSet,
    _bounds: Bounds,
  ) -> Cut? {
    @add(sifter.study.plans.groups[0], family)
    none
  }

  fn add_refused(edit self, _family: LayoutSet, _verdict: Verdict) {}

  fn add_doubtful(edit self, study: Study, edit family: LayoutSet) {
    @add(study.plans.groups[0], family)
  }

  fn merge(edit self, _study: Study, take other: Survivors) {
    for split, cables in other.by_split { @by_split.get_or_insert(split, 0) |= cables }
  }
}
