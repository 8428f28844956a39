// Counts the verdicts on all the plans, and keeps the best plans.
import parallel
import ./balance { Outcome }
import ./family { Family }
import ./lanes { Batch }
import ./screen { Bounds, Finding, Screen }
import ./sieve { Collector }
import ./study { Study }
import ./verdict { Verdict }

pub type Ranking = noise | heat

// Lower is better. The plan's number settles a tie, so the order doesn't depend on the cores.
type Score { first: F64, second: F64, number: Int }

fn score(ranking: Ranking, outcome: Outcome, number: Int) -> Score {
  match ranking {
    :noise => Score { first: outcome.photons, second: outcome.strain, number }
    :heat => Score { first: outcome.strain, second: outcome.photons, number }
  }
}

fn is_worse(a: Score, b: Score) -> Bool {
  if a.first != b.first { return a.first > b.first }
  if a.second != b.second { return a.second > b.second }
  a.number > b.number
}

// The heap has the `top` best plans so far, with the worst of them first.
type Tally {
  ranking: Ranking,
  top: Size,
  counts: Map<Verdict, Int> = Map(),
  best: Heap<Score> = Heap(),
}

fn Tally.add(edit self, number: Int, outcome: Outcome, judged: Verdict) {
  @counts.increment(judged)
  if judged is :accepted { @offer(score(@ranking, outcome, number)) }
}

fn Tally.offer(edit self, candidate: Score) {
  if @best.size < @top {
    @best.push(candidate, is_worse)
  } else if @best.peek() is some(worst) and is_worse(worst, candidate) {
    _ = @best.replace_first(candidate, is_worse)
  }
}

// Returns false if no plan whose first measure is `least` or more can be among the best.
fn Tally.has_room_for(self, least: F64) -> Bool {
  @best.size < @top or (@best.peek() is some(worst) and least <= worst.first)
}

fn Tally.merge(edit self, other: Tally) {
  for judged, count in other.counts { @counts.get_or_insert(judged, 0) += count }
  for candidate in other.best.unordered() { @offer(candidate) }
}

// Counts whole families where it can, and solves the plans that are in doubt or may be among the
// best. Those wait in the batch until it's full, and `numbers` says which is in each lane.
type Search { tally: Tally, batch: Batch, numbers: [Int; lanes.width] = [0; lanes.width] }

fn Search.solve_waiting(edit self, study: Study) {
  if @batch.count == 0 { return }
  var outcome = Outcome.blank(study.fridge.plates.size)
  @batch.settle(study.tables, study.method.max_sweeps)
  for k in 0..@batch.count {
    @batch.unload(k, edit outcome)
    @tally.add(@numbers[k], outcome, verdict.judge(study.fridge, outcome))
  }

  @batch.clear()
}

Search is Collector {
  fn review(self, screen: Screen, family: Family, bounds: Bounds) -> Finding {
    match @tally.ranking {
      :noise if @tally.has_room_for(screen.least_photons(family, bounds)) =>
        :doubt(screen.choice_for_noise(family, bounds))
      :heat if @tally.has_room_for(screen.least_strain(bounds)) =>
        :doubt(screen.choice_for_strain(family, bounds))
      :noise | :heat => :sure(:accepted)
    }
  }

  fn add_sure(edit self, _study: Study, family: Family, judged: Verdict) {
    @tally.counts.get_or_insert(judged, 0) += family.size()
  }

  fn add_doubtful(edit self, study: Study, edit family: Family) {
    family.each_small_part(study.plans, 1, plan => {
      @numbers[@batch.count] = plan.first
      @batch.push(study.tables, at => plan.cable(at), plan.attenuators, study.fridge.lines)
      if @batch.is_full() { @solve_waiting(study) }
    })
  }

  fn merge(edit self, study: Study, take other: Search) {
    other.solve_waiting(study)
    @tally.merge(other.tally)
  }
}

fn sifted_tally(study: Study, empty: Tally) -> Tally {
  var search = sieve.sift(study, Search { tally: empty, batch: Batch(study.tables) })
  search.solve_waiting(study)
  search.tally
}

const plans_per_run = 4096
const parts = 64

fn plain_tally(study: Study, empty: Tally) -> Tally {
  total = study.plans.count
  parallel.fold(
    total.ceil_div(plans_per_run),
    parts,
    empty,
    (edit part, run) => {
      first = run * plans_per_run
      end = first + min(plans_per_run, total - first)
      study.try_plans(first, end, (number, _, outcome, judged) => part.add(number, outcome, judged))
    },
    (edit whole, take part) => whole.merge(part),
  )
}

// `best` has the numbers of the best acceptable plans, with the very best first.
pub data Survey { counts: Map<Verdict, Int>, best: List<Int> }

pub fn Survey.count(self, verdict: Verdict) -> Int { @counts.get(verdict) else 0 }

pub fn survey(study: Study, ranking: Ranking, top: Size) -> Survey {
  empty = Tally { ranking, top }
  var tally = if study.method.is_plain {
    plain_tally(study, empty)
  } else {
    sifted_tally(study, empty)
  }

  var best = List<Int>()
  while tally.best.pop(is_worse) is some(worst) { best.push(worst.number) }
  best.reverse()
  Survey { counts: tally.counts, best }
}
