// The order of the acceptable plans.

pub table Ranking | is_noise_first: Bool {
  noise           | true
  heat            | false
}

// A noise and a budget, in the order that a ranking weighs them. Lower is better.
pub data Score { first: F64, second: F64 }

pub const best_score = Score { first: -F64.infinity(), second: 0.0 }
pub const worst_score = Score { first: F64.infinity(), second: 0.0 }

pub fn Ranking.score(self, photons: F64, budget: F64) -> Score {
  (first, second) = if @is_noise_first { (photons, budget) } else { (budget, photons) }
  Score { first, second }
}

// One plan's place in the order. Its number settles a tie, so the order doesn't depend on the
// cores.
pub data Rank { score: Score, number: Int }

pub fn is_worse(a: Rank, b: Rank) -> Bool {
  if a.score.first != b.score.first { return a.score.first > b.score.first }
  if a.score.second != b.score.second { return a.score.second > b.score.second }
  a.number > b.number
}

// Returns whether no plan whose measures are both `least` or more can be among the best. One that
// ties with the cutoff on both can still win on its number.
pub fn is_beaten(least: Score, cutoff: Score) -> Bool {
  claim every last: Rank, other: Rank {
    if result
        and last.score.first <= cutoff.first
        and (last.score.first < cutoff.first or last.score.second <= cutoff.second)
        and least.first <= other.score.first
        and least.second <= other.score.second {
      is_worse(other, last)
    }
  }

  least.first > cutoff.first or (least.first == cutoff.first and least.second > cutoff.second)
}
