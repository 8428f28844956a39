// Each group's wirings in the plans that the screen can't refuse, arranged so that they can be
// solved in order.
import ./bounds { Bounds }
import ./family { Choice, Family }
import ./fridge { Decibels }
import ./plans { Plans }
import ./sieve { Collector, Sieve }
import ./study { Study }
import ./verdict { Verdict }
import ./wiring_set { WiringSet }
import ./wirings { Wirings, is_split }

// Has a bit for each choice of cable in each span. If there are more than 64, they share bits,
// which only lets through some plans that a solver then refuses.
pub type CableSet = u64

fn cable_set(wirings: Wirings, bits: fn(Size) -> CableSet) -> CableSet {
  var set: CableSet = 0, first = 0
  for at, level in wirings.levels {
    set |= bits(at).rotate_left(first)
    first = (first + level.cables.size) % 64
  }

  set
}

fn bit(cable: Size) -> CableSet { u64(1).rotate_left(cable) }

pub fn cables_of_wiring(wirings: Wirings, cables: [Size]) -> CableSet {
  require cables.size == wirings.levels.size
  claim never panics

  cable_set(wirings, at => bit(cables[at]))
}

fn cables_of_set(wirings: Wirings, set: WiringSet) -> CableSet {
  cable_set(wirings, at => {
    var bits: CableSet = 0
    set.each_cable(wirings, at, cable => { bits |= bit(cable) })
    bits
  })
}

pub data Entry { split: List<Decibels>, cables: CableSet }

// Has an entry for each split that may be acceptable, in order.
pub type Shortlist { pub readonly entries: List<Entry> }

// Returns a shortlist for each group.
pub fn find(study: Study) -> List<Shortlist> {
  claim result.size == study.fridge.groups.size
  claim every at, group in study.fridge.groups {
    every entry in result[at].entries { is_split(entry.split, group.choices, group.attenuation) }
  }

  groups = study.plans.groups
  survivors = Sieve(study).sift_all(Survivors { groups: List.filled(groups.size, Map()) })
  List.filled_by(groups.size, at => Shortlist(groups[at], survivors.groups[at]))
}

fn Shortlist.new(wirings: Wirings, by_split: Map<Int, CableSet>) -> Shortlist {
  claim every entry in result.entries { wirings.has_split(entry.split) }

  var entries = List<Entry>()
  for survivor in by_split.entry_list().sorted_by(entry => entry.key) {
    entries.push(Entry { split: wirings.get(survivor.key).attenuators, cables: survivor.value })
  }

  Shortlist { entries }
}

pub fn Shortlist.size(self) -> Size { @entries.size }

pub inline fn Shortlist.split(self, entry: Size) -> [Decibels] { @entries[entry].split }

// Returns false only if every plan with this entry's split and these cables is refused.
pub inline fn Shortlist.may_accept(self, entry: Size, cables: CableSet) -> Bool {
  (@entries[entry].cables & cables) == cables
}

// For each group, the cables that may go with each split's number.
type Survivors { groups: List<Map<Int, CableSet>> }

fn Survivors.add(edit self, plans: Plans, family: Family) {
  for group, set in family.sets {
    (cables, first) = (cables_of_set(plans.groups[group], set), set.first_split)
    edit by_split = @groups[group]
    for split in first..first + set.split_count { by_split.get_or_insert(split, 0) |= cables }
  }
}

Survivors is Collector {
  fn add_accepted(edit self, sifter: Sieve, edit family: Family, _bounds: Bounds) -> Choice? {
    @add(sifter.study.plans, family)
    none
  }

  fn add_refused(edit self, _family: Family, _verdict: Verdict) {}

  fn add_doubtful(edit self, study: Study, edit family: Family) { @add(study.plans, family) }

  fn merge(edit self, _study: Study, take other: Survivors) {
    for group, by_split in other.groups {
      for split, cables in by_split { @groups[group].get_or_insert(split, 0) |= cables }
    }
  }
}
