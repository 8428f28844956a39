// A fridge with all that's needed to try its plans.
import ./balance { Outcome }
import ./fridge { Fridge, Lines }
import ./heat
import ./plain
import ./plans { Plan, Plans, is_buildable }
import ./sweeps { Job }
import ./tables { Tables }
import ./verdict { Verdict }

pub const default_sweeps = 1000

// What the technician asks of the solvers.
pub data Method { is_plain: Bool = false, max_sweeps: Size = default_sweeps }

// How a run finds its plans' verdicts.
pub type Approach =
  | plain      // The plain solver takes every plan.
  | sifted     // The sieve counts whole families, and the lanes take the rest.
  | no_plans   // Some group's total can't be made.
  | no_sweeps  // Without a sweep, no plan can settle or leave a curve.

// The sieve can nest a few calls for each choice of cable. With more than this many, that might
// not fit on a stack.
const max_cables = 30_000

fn approach_for(fridge: Fridge, plans: Plans, method: Method) -> Approach {
  if method.is_plain { return :plain }
  if plans.count == 0 { return :no_plans }
  if method.max_sweeps == 0 { return :no_sweeps }
  cable_count = fridge.groups.sum(group => group.choices.sum(choices => choices.cables.size))
  if cable_count > max_cables { :plain } else { :sifted }
}

pub type Study {
  pub readonly fridge: Fridge,
  pub readonly lines: List<Lines>,
  pub readonly plans: Plans,
  pub readonly tables: Frozen<Tables>,
  pub readonly max_sweeps: Size,
  pub readonly approach: Approach,
}
  claim @plans.are_for(@fridge) and @tables.stages.size == @fridge.plates.size
  claim @tables.groups.size == @fridge.groups.size and @lines == @fridge.lines()

pub fn Study.new(take fridge: Fridge, method: Method = Method {}) -> Study {
  claim if succeeds { identical(result.fridge, old fridge) }
  claim if succeeds { result.max_sweeps == method.max_sweeps }
  claim if succeeds and method.is_plain { result.approach is :plain }

  plans = Plans(fridge)
  tables = Frozen.of(Tables(fridge))
  approach = approach_for(fridge, plans, method)
  Study { lines: fridge.lines(), fridge, plans, tables, max_sweeps: method.max_sweeps, approach }
}

// What either solver finds for a plan with these many lines in its groups.
pub spec fn Study.outcome(self, plan: Plan, lines: [Lines]) -> Outcome {
  Job.of(@tables, plan, lines).outcome(@max_sweeps)
}

// The groups' lines, if one group alone had `count`.
pub spec fn Study.lines_with(self, group: Size, count: Lines) -> [Lines] {
  if group < @lines.size { @lines.with_item_at(group, count) } else { @lines }
}

pub spec fn Study.accepts(self, plan: Plan, group: Size, lines: Int) -> Bool {
  Lines.of(lines) is some(count)
    and verdict.is_acceptable(@fridge, @outcome(plan, @lines_with(group, count)))
}

pub fn Study.solve_plainly(self, plan: Plan, lines: [Lines]) -> Outcome {
  claim identical(result, @outcome(plan, lines))

  plain.solve(@tables, plan, lines, @max_sweeps)
}

// Tries the plans numbered from `first` up to `end`, in order, with the plain solver.
pub fn Study.try_plans<E>(
  self,
  first: Int,
  end: Int,
  visit: fn(Int, Plan, Outcome, Verdict) fails E,
) {
  // The study's list of lines is so small that it may share a cache line that another core writes.
  lines = @fridge.lines()
  var plan = Plan.blank(@fridge)
  for number in first..end {
    @plans.fill(number, edit plan)
    outcome = @solve_plainly(plan, lines)
    visit(number, plan, outcome, verdict.judge(@fridge, outcome))
  }
}

pub data Pick { plan: Plan, outcome: Outcome }

// Works an accepted plan out again, with the plain solver, so that it can be shown. Its balance is
// checked against the supplied curves, and not the solvers' tables.
pub fn Study.pick(self, number: Int) -> Pick {
  claim is_buildable(result.plan, @fridge)
  claim verdict.is_acceptable(@fridge, result.outcome)
  claim identical(result.outcome, @outcome(result.plan, @lines))
  claim heat.is_balanced(@fridge, result.plan, result.outcome.kelvin)

  plan = @plans.get(number)
  outcome = @solve_plainly(plan, @lines)
  if verdict.judge(@fridge, outcome) is not :accepted {
    panic("the plain solver refuses a plan that was accepted")
  }

  if not heat.is_balanced(@fridge, plan, outcome.kelvin) {
    panic("heat and cooling don't balance in a plan that was accepted")
  }

  Pick { plan, outcome }
}
