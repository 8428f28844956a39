import ./fridge { Fridge }
import ./samples
import ./study { Method }

// Notes each plan that it's given. It sends some acceptable families back, as a search does.
type Recorder { study: Frozen<Study>, numbers: List<Int> = [] }

fn Recorder.add(edit self, family: Family) {
  var whole = copy family, numbers = List<Int>()
  whole.each_plan(@study.plans, plan => numbers.push(plan.number(@study.plans)))
  expect numbers.size == family.size()
  @numbers.append(numbers)
}

Recorder is Collector {
  fn add_accepted(edit self, _sieve: Sieve, edit family: Family, _bounds: Bounds) -> Choice? {
    if family.size() % 3 == 0 { return family.open_choice() }
    @add(family)
    none
  }

  fn add_refused(edit self, family: Family, _verdict: Verdict) { @add(family) }

  fn add_doubtful(edit self, _study: Study, edit family: Family) { @add(family) }

  fn merge(edit self, _study: Study, take other: Recorder) { @numbers.append(other.numbers) }
}

fn check_each_comes_once(fridge: Fridge, max_sweeps: Size = 1000) {
  study = Frozen.of(Study(fridge, Method { max_sweeps }))
  numbers = Sieve(study).sift_all(Recorder { study }).numbers
  expect numbers.sorted() == List.filled_by(study.plans.count, number => number)
}

test "each plan reaches a collector once" (seed: u32, few_sweeps: u8?) {
  for fridge in samples.assorted(seed) + samples.assorted_groups(seed) {
    check_each_comes_once(fridge, few_sweeps.map(sweeps => Int(sweeps % 8)) else 1000)
  }
}

test "each plan reaches a collector once when each core takes several portions" {
  var fridge = samples.example()
  fridge.groups[0].choices[0].attenuators.append([1, 2, 4, 5, 7, 8, 9])
  fridge.groups[0].choices[1].attenuators.append([2, 4])
  for edit choices in fridge.groups[0].choices { choices.cables.push(choices.cables[0]) }
  expect Study(fridge).plans.count > collector_count * min_portion
  check_each_comes_once(fridge)
}

// Counts the families that it's given, and the plans that would have to be solved.
type Meter { families: Int = 0, doubtful: Int = 0 }

Meter is Collector {
  fn add_accepted(edit self, _sieve: Sieve, edit _family: Family, _bounds: Bounds) -> Choice? {
    @families += 1
    none
  }

  fn add_refused(edit self, _family: Family, _verdict: Verdict) { @families += 1 }

  fn add_doubtful(edit self, _study: Study, edit family: Family) {
    @families += 1
    @doubtful += family.size()
  }

  fn merge(edit self, _study: Study, take other: Meter) {
    @families += other.families
    @doubtful += other.doubtful
  }
}

// Bounding a family takes about as long as solving a plan.
fn check_little_work(take fridge: Fridge) {
  study = Study(fridge)
  meter = Sieve(study).sift_all(Meter {})
  expect meter.families + meter.doubtful < study.plans.count / 100
}

test "a heavy cable in any span leaves little to solve" {
  for seed in 0..60 {
    check_little_work(samples.with_heavy_cable(samples.with_flux(), u32(seed)))
  }
}

test "nearly flat stretches of the cooling curves leave little to solve" {
  for seed in 0..60 {
    check_little_work(samples.with_flat_stretches(samples.with_flux(), u32(seed)))
  }
}
