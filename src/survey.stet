// Tries every plan on all cores, counts the verdicts, and keeps the best plans.
import parallel
import ./balance { Outcome }
import ./study { Study }
import ./verdict { Verdict }

pub type Ranking = noise | heat

// Lower is better. The plan's number settles a tie, so the order doesn't depend on the cores.
type Score { first: F64, second: F64, number: Int }

fn score(ranking: Ranking, outcome: Outcome, number: Int) -> Score {
  match ranking {
    :noise => Score { first: outcome.photons, second: outcome.strain, number }
    :heat => Score { first: outcome.strain, second: outcome.photons, number }
  }
}

fn is_worse(a: Score, b: Score) -> Bool {
  if a.first != b.first { return a.first > b.first }
  if a.second != b.second { return a.second > b.second }
  a.number > b.number
}

// The heap has the best plans so far, with the worst of them on top.
type Tally { counts: Map<Verdict, Int> = Map(), best: Heap<Score> = Heap() }

fn Tally.offer(edit self, candidate: Score, top: Size) {
  if @best.size < top {
    @best.push(candidate, is_worse)
  } else if @best.peek() is some(worst) and is_worse(worst, candidate) {
    _ = @best.replace_first(candidate, is_worse)
  }
}

fn Tally.merge(edit self, other: Tally, top: Size) {
  for verdict, count in other.counts { @counts.get_or_insert(verdict, 0) += count }
  for candidate in other.best.unordered() { @offer(candidate, top) }
}

// `best` has the numbers of the best acceptable plans, with the very best first.
pub data Survey { counts: Map<Verdict, Int>, best: List<Int> }

pub fn Survey.count(self, verdict: Verdict) -> Int { @counts.get(verdict) else 0 }

const plans_per_run = 4096
const parts = 64

pub fn survey(study: Study, ranking: Ranking, top: Size) -> Survey {
  total = study.plans.count
  var tally = parallel.fold(
    total.ceil_div(plans_per_run),
    parts,
    Tally {},
    (edit part, run) => {
      first = run * plans_per_run
      end = first + min(plans_per_run, total - first)
      study.try_plans(first, end, (number, _, outcome, verdict) => {
        part.counts.increment(verdict)
        if verdict is :accepted { part.offer(score(ranking, outcome, number), top) }
      })
    },
    (edit whole, take part) => whole.merge(part, top),
  )

  var best = List<Int>()
  while tally.best.pop(is_worse) is some(worst) { best.push(worst.number) }
  best.reverse()
  Survey { counts: tally.counts, best }
}
