// A fridge with all that's needed to try its plans.
import ./balance { Outcome }
import ./fridge { Fridge, Lines }
import ./heat
import ./plain
import ./plans { Plan, Plans, is_buildable }
import ./sweeps { Job }
import ./tables { Tables }
import ./verdict { Verdict }

pub const default_sweeps = 1000

pub data Method { is_plain: Bool = false, max_sweeps: Size = default_sweeps }

pub type Study {
  pub readonly fridge: Fridge,
  pub readonly lines: List<Lines>,
  pub readonly plans: Plans,
  pub readonly tables: Frozen<Tables>,
  pub readonly method: Method,
}
  claim @plans.are_for(@fridge) and @tables.stages.size == @fridge.plates.size
  claim @tables.groups.size == @fridge.groups.size and @lines == @fridge.lines()

// The search can nest a few calls for each choice of cable. With more than this many, that might
// not fit on a stack, so every plan is solved plainly. With no sweeps, there is no search.
const max_cables = 30_000

pub fn Study.new(take fridge: Fridge, method: Method = Method {}) -> Study {
  claim if succeeds { identical(result.fridge, old fridge) }
  claim if succeeds and method.is_plain { result.method == method }

  plans = Plans(fridge)
  tables = Frozen.of(Tables(fridge))
  cable_count = fridge.groups.sum(group => group.choices.sum(choices => choices.cables.size))
  is_plain = method.is_plain or (cable_count > max_cables and method.max_sweeps > 0)
  Study { lines: fridge.lines(), fridge, plans, tables, method: Method { ..method, is_plain } }
}

// What either solver finds for a plan with these many lines in its groups.
pub spec fn Study.outcome(self, plan: Plan, lines: [Lines]) -> Outcome {
  Job.of(@tables, plan, lines).outcome(@method.max_sweeps)
}

// The groups' lines, if one group alone had `count`.
pub spec fn Study.lines_with(self, group: Size, count: Lines) -> [Lines] {
  if group < @lines.size { @lines.with_item_at(group, count) } else { @lines }
}

pub spec fn Study.accepts(self, plan: Plan, group: Size, lines: Int) -> Bool {
  Lines.of(lines) is some(count)
    and verdict.is_acceptable(@fridge, @outcome(plan, @lines_with(group, count)))
}

pub fn Study.solve_plainly(self, plan: Plan, lines: [Lines]) -> Outcome {
  claim identical(result, @outcome(plan, lines))

  plain.solve(@tables, plan, lines, @method.max_sweeps)
}

// Tries the plans numbered from `first` up to `end`, in order, with the plain solver.
pub fn Study.try_plans<E>(
  self,
  first: Int,
  end: Int,
  visit: fn(Int, Plan, Outcome, Verdict) fails E,
) {
  // The study's list of lines is so small that it may share a cache line that another core writes.
  lines = @fridge.lines()
  var plan = Plan.blank(@fridge)
  for number in first..end {
    @plans.fill(number, edit plan)
    outcome = @solve_plainly(plan, lines)
    visit(number, plan, outcome, verdict.judge(@fridge, outcome))
  }
}

pub data Pick { plan: Plan, outcome: Outcome }

// Works an accepted plan out again, with the plain solver, so that it can be shown. Its balance is
// checked against the supplied curves, and not the solvers' tables.
pub fn Study.pick(self, number: Int) -> Pick {
  claim is_buildable(result.plan, @fridge)
  claim verdict.is_acceptable(@fridge, result.outcome)
  claim identical(result.outcome, @outcome(result.plan, @lines))
  claim heat.is_balanced(@fridge, result.plan, result.outcome.kelvin)

  plan = @plans.get(number)
  outcome = @solve_plainly(plan, @lines)
  if verdict.judge(@fridge, outcome) is not :accepted {
    panic("the plain solver refuses a plan that was accepted")
  }

  if not heat.is_balanced(@fridge, plan, outcome.kelvin) {
    panic("heat and cooling don't balance in a plan that was accepted")
  }

  Pick { plan, outcome }
}
