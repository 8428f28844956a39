// Counts the verdicts on all the plans, and keeps the best plans.
import parallel
import ./balance { Outcome }
import ./bounds { Bounds }
import ./family { Choice, Family, Member, PackedFamily }
import ./fridge { Lines }
import ./guess
import ./lanes { Batch }
import ./plans { Plan, Plans }
import ./ranking { Rank, Ranking, Score, best_score, is_beaten, is_worse, worst_score }
import ./screen { Screen }
import ./sieve { Collector, Sieve }
import ./study { Study }
import ./verdict { Verdict }

// The noise that ranks a plan is the first group's.
const ranked_group = 0

// The heap has the `top` best plans so far, with the worst of them first.
type Tally {
  ranking: Ranking,
  top: Size,
  counts: Map<Verdict, Int> = Map(),
  best: Heap<Rank> = Heap(),
  // How many of the plans went through a solver. Tests measure a search's work by it.
  solved: Int = 0,
}

fn Tally.add_count(edit self, judged: Verdict, count: Int) {
  @counts.get_or_insert(judged, 0) += count
}

fn Tally.add(edit self, number: Int, outcome: Outcome, judged: Verdict) {
  @counts.increment(judged)
  @solved += 1
  if judged is :accepted {
    @offer(Rank { score: @ranking.score(outcome.photons[ranked_group], outcome.budget), number })
  }
}

fn Tally.offer(edit self, candidate: Rank) {
  if @best.size < @top {
    @best.push(candidate, is_worse)
  } else if @best.peek() is some(worst) and is_worse(worst, candidate) {
    _ = @best.replace_first(candidate, is_worse)
  }
}

// A plan that scores worse than this can't be among the best.
fn Tally.cutoff(self) -> Score {
  if @best.size < @top { worst_score } else { @best.peek()?.score else best_score }
}

fn Tally.merge(edit self, other: Tally) {
  for judged, count in other.counts { @add_count(judged, count) }
  @solved += other.solved
  for candidate in other.best.unordered() { @offer(candidate) }
}

// An acceptable family, in which no plan has any part of its score below that of `least`.
data Contender { least: Score, family: PackedFamily }

const max_contenders = 128

// Counts whole families where it can, and solves the plans that are in doubt or may be among the
// best. A family that may have some of the best is set aside as a contender, since most of them
// needn't be divided once the most promising ones have been.
type Search {
  tally: Tally,
  contenders: List<Contender> = [],
  may_set_aside: Bool = true,
  // Other searches have found enough plans that are no worse than this.
  known_cutoff: Score = worst_score,
  queue: Queue? = none,
}

// Plans wait in the batch until it's full, and `numbers` says which is in each lane. The core that
// uses a queue makes it, so that its small lists share no cache line with another core's.
type Queue {
  batch: Batch,
  numbers: [Int; lanes.width] = [0; lanes.width],
  // For each lane, the first plan that differs from its own only in the last group's attenuators.
  runs: [Int?; lanes.width] = [none; lanes.width],
  lines: List<Lines>,
  // These are scratch space.
  plan: Plan,
  outcome: Outcome,
}

fn Queue.new(study: Study) -> Queue {
  Queue {
    batch: Batch(study.tables),
    lines: study.lines,
    plan: Plan.blank(study.fridge),
    outcome: Outcome.blank(study.tables),
  }
}

inline fn Queue.add(edit self, plans: Plans, member: Member) {
  (k, last) = (@batch.count, member.earlier.size)
  @numbers[k] = member.number(plans)
  run = @numbers[k] - member.last.first_split
  if replace(edit @runs[k], run) == run {
    @batch.push_attenuators(last, member.last.attenuators)
  } else {
    member.fill(edit @plan)
    @batch.push(@plan, @lines)
  }
}

fn Search.solve_waiting(edit self, study: Study) {
  edit queue = @queue else return
  if queue.batch.count == 0 { return }
  queue.batch.settle(study.max_sweeps)
  for k in 0..queue.batch.count {
    queue.batch.unload(k, edit queue.outcome)
    @tally.add(queue.numbers[k], queue.outcome, verdict.judge(study.fridge, queue.outcome))
  }

  queue.batch.clear()
}

fn Search.cutoff(self) -> Score {
  own = @tally.cutoff()
  if is_beaten(own, @known_cutoff) { @known_cutoff } else { own }
}

// Counts the contenders that have been beaten, and puts the most promising of the rest last.
fn Search.sort_contenders(edit self) {
  cutoff = @cutoff()
  for contender in @contenders {
    if is_beaten(contender.least, cutoff) { @tally.add_count(:accepted, contender.family.size) }
  }

  @contenders.retain(contender => not is_beaten(contender.least, cutoff))
  @contenders.sort_by(contender => (-contender.least.first, -contender.least.second))
}

// Divides the most promising contenders to the end, until no more than `count` are left unbeaten.
fn Search.thin_out(edit self, sifter: Sieve, count: Int) {
  @sort_contenders()
  @may_set_aside = false
  while @contenders.size > count and @contenders.pop() is some(best) {
    sifter.sift(best.family, edit self)
    @solve_waiting(sifter.study)
    @sort_contenders()
  }

  @may_set_aside = true
}

// No plan in the family has any part of its score below this one's. The bound on the budget is
// never exact, so it can't show a tie. A noise that only settles ties is therefore not worth
// bounding.
fn least_score(ranking: Ranking, screen: Screen, family: Family, bounds: Bounds) -> Score {
  var photons = 0.0
  if ranking.is_noise_first { photons = screen.noise(family, bounds, ranked_group).least() }
  ranking.score(photons, screen.least_budget(bounds))
}

// What's done with a family whose plans are all acceptable.
type Treatment = count | solve | set_aside | divide

fn Search.treatment(self, family: Family, least: Score) -> Treatment {
  if is_beaten(least, @cutoff()) { return :count }
  if family.size() <= sieve.few_plans { return :solve }
  if @may_set_aside { :set_aside } else { :divide }
}

// Guesses the choice that will do most to rank the family's plans. Where the noise ties with the
// cutoff's, it's the budget that decides.
fn Search.choice(self, screen: Screen, family: Family, bounds: Bounds, least: Score) -> Choice? {
  if @tally.ranking.is_noise_first and least.first < @cutoff().first {
    if guess.for_noise(screen, family, bounds.plates, ranked_group) is some(found) { return found }
  }

  guess.for_budget(screen, family, bounds.plates)
}

fn Search.set_aside(edit self, sifter: Sieve, family: Family, least: Score) {
  @contenders.push(Contender { least, family: family.pack(sifter.study.plans) })
  if @contenders.size >= max_contenders { @thin_out(sifter, max_contenders / 2) }
}

Search is Collector {
  fn add_accepted(edit self, sifter: Sieve, edit family: Family, bounds: Bounds) -> Choice? {
    least = least_score(@tally.ranking, sifter.screen, family, bounds)
    match @treatment(family, least) {
      :count => @tally.add_count(:accepted, family.size())
      :set_aside => @set_aside(sifter, family, least)
      :divide if @choice(sifter.screen, family, bounds, least) is some(choice) => return choice
      :divide | :solve => @add_doubtful(sifter.study, edit family)
    }

    none
  }

  fn add_refused(edit self, family: Family, judged: Verdict) {
    @tally.add_count(judged, family.size())
  }

  fn add_doubtful(edit self, study: Study, edit family: Family) {
    family.each_plan(study.plans, member => {
      if @queue is none { @queue = Queue(study) }
      edit queue = @queue else panic("it was just made")
      queue.add(study.plans, member)
      if queue.batch.is_full() { @solve_waiting(study) }
    })
  }

  fn merge(edit self, study: Study, take other: Search) {
    other.solve_waiting(study)
    @tally.merge(other.tally)
    @contenders.append(other.contenders)
  }
}

// One core divides this many of the last contenders, for a cutoff that all of them can start from.
const first_contenders = 4

fn sifted_tally(study: Study, empty: Tally) -> Tally {
  sifter = Sieve(study)
  var search = sifter.sift_all(Search { tally: empty })
  search.solve_waiting(study)
  search.sort_contenders()
  search.thin_out(sifter, search.contenders.size - first_contenders)
  closing = Search { tally: empty, may_set_aside: false, known_cutoff: search.cutoff() }
  search.merge(
    study,
    sifter.sift_each(search.contenders.map(contender => contender.family), closing),
  )
  search.tally
}

const plans_per_run = 4096
const parts = 64

fn plain_tally(study: Study, empty: Tally) -> Tally {
  total = study.plans.count
  parallel.fold(
    total.ceil_div(plans_per_run),
    parts,
    empty,
    (edit part, run) => {
      first = run * plans_per_run
      end = first + min(plans_per_run, total - first)
      study.try_plans(first, end, (number, _, outcome, judged) => part.add(number, outcome, judged))
    },
    (edit whole, take part) => whole.merge(part),
  )
}

// `best` has the numbers of the best acceptable plans, with the very best first.
pub data Survey { counts: Map<Verdict, Int>, best: List<Int> }

pub fn Survey.count(self, verdict: Verdict) -> Int { @counts.get(verdict) else 0 }

pub fn survey(study: Study, ranking: Ranking, top: Size) -> Survey {
  claim result.counts.values().sum() == study.plans.count

  empty = Tally { ranking, top }
  var tally = match study.approach {
    :plain => plain_tally(study, empty)
    :sifted => sifted_tally(study, empty)
    :no_plans => empty
    :no_sweeps => Tally { ..empty, counts: Map.of_pairs([(Verdict.unsettled, study.plans.count)]) }
  }

  if tally.counts.values().sum() != study.plans.count {
    panic("the verdicts don't add up to the number of plans")
  }

  var best = List<Int>()
  while tally.best.pop(is_worse) is some(worst) { best.push(worst.number) }
  best.reverse()
  Survey { counts: tally.counts, best }
}
