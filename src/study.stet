// A fridge with all that's needed to try its plans.
import ./balance { Job, Outcome }
import ./fridge { Fridge }
import ./lanes
import ./plain
import ./plans { Plan, Plans }
import ./tables { Tables }
import ./verdict { Verdict }

pub const default_sweeps = 1000

pub data Method { is_plain: Bool = false, max_sweeps: Size = default_sweeps }

pub type Study {
  pub readonly fridge: Fridge,
  pub readonly plans: Plans,
  pub readonly tables: Tables,
  pub readonly method: Method,
}
  claim @plans.total == @fridge.attenuation

pub fn Study.new(take fridge: Fridge, method: Method = Method {}) -> Study {
  claim if succeeds { identical(result.fridge, old fridge) }

  plans = Plans(fridge)
  tables = Tables(fridge)
  Study { fridge, plans, tables, method }
}

// A few batches of lanes, whose jobs and outcomes stay in the processor's cache.
const jobs_at_once = 4 * lanes.width

// Tries jobs 0 to `count`, which `fill` sets up, and passes them to `visit` in order until that
// returns false.
pub fn Study.try_jobs<E>(
  self,
  count: Size,
  fill: fn(Int, edit Job),
  visit: fn(Int, Job, Outcome, Verdict) -> Bool fails E,
) {
  plate_count = @fridge.plates.size
  var jobs = List.filled(jobs_at_once, Job { plan: Plan.blank(plate_count), lines: @fridge.lines })
  var outcomes = List.filled(jobs_at_once, Outcome.blank(plate_count))
  for first in 0..count by jobs_at_once {
    size = min(jobs_at_once, count - first)
    for at in 0..size { fill(first + at, edit jobs[at]) }
    if @method.is_plain {
      plain.solve_each(@tables, jobs[..size], @method.max_sweeps, edit outcomes[..size])
    } else {
      lanes.solve_each(@tables, jobs[..size], @method.max_sweeps, edit outcomes[..size])
    }

    for at in 0..size {
      judged = verdict.judge(@fridge, outcomes[at])
      if not visit(first + at, jobs[at], outcomes[at], judged) { return }
    }
  }
}

// Tries the plans numbered from `first` up to `end`, in order.
pub fn Study.try_plans<E>(
  self,
  first: Int,
  end: Int,
  visit: fn(Int, Plan, Outcome, Verdict) fails E,
) {
  @try_jobs(
    end - first,
    (at, edit job) => @plans.fill(first + at, edit job.plan),
    (at, job, outcome, judged) => {
      visit(first + at, job.plan, outcome, judged)
      true
    },
  )
}

pub data Pick { plan: Plan, outcome: Outcome }

// Works an accepted plan out again, with the plain solver, so that it can be shown.
pub fn Study.pick(self, number: Int) -> Pick {
  claim result.plan.attenuators.sum() == @fridge.attenuation
  claim verdict.is_acceptable(@fridge, result.outcome)

  plan = @plans.get(number)
  outcome = plain.solve(@tables, plan, @fridge.lines, @method.max_sweeps)
  if verdict.judge(@fridge, outcome) is not :accepted {
    panic("the plain solver refuses a plan that was accepted")
  }

  Pick { plan, outcome }
}
