// A fridge with all that's needed to try its plans.
import ./plans { Plan }
import ./balance { Outcome }
import ./fridge { Fridge, Lines }
import ./heat
import ./plain
import ./layouts { Layout, Layouts, is_buildable }
import ./sweeps { Job }
import ./tables { Tables }
import ./verdict { Verdict }

pub const default_sweeps = 1000

pub data Method { is_plain: Bool = false, max_sweeps: Size = default_sweeps }

pub type Study {
  pub readonly fridge: Fridge,
  pub readonly plans: Layouts,
  pub readonly tables: Frozen<Tables>,
  pub readonly method: Method,
}
  claim @plans.are_for(@fridge.groups[0]) and @tables.stages.size == @fridge.plates.size

// The search can nest a few calls for each choice of cable. With more than this many, that might
// not fit on a stack, so every plan is solved plainly.
const max_cables = 30_000

pub fn Study.new(take fridge: Fridge, method: Method = Method {}) -> Study {
  claim if succeeds { identical(result.fridge, old fridge) }
  claim if succeeds and method.is_plain { result.method == method }

  plans = Layouts(fridge, 0)
  tables = Frozen.of(Tables(fridge))
  is_plain =
    method.is_plain or fridge.groups[0].choices.sum(plate => plate.cables.size) > max_cables
  Study { fridge, plans, tables, method: Method { ..method, is_plain } }
}

// What either solver finds for a plan with this many lines.
pub spec fn Study.outcome(self, plan: Layout, lines: Lines) -> Outcome {
  Job.of(@tables, plan, lines).outcome(@method.max_sweeps)
}

pub spec fn Study.accepts(self, plan: Layout, lines: Int) -> Bool {
  Lines.of(lines) is some(count) and verdict.is_acceptable(@fridge, @outcome(plan, count))
}

pub fn Study.solve_plainly(self, plan: Layout, lines: Lines) -> Outcome {
  claim identical(result, @outcome(plan, lines))

  plain.solve(@tables, plan, lines, @method.max_sweeps)
}

// Tries the plans numbered from `first` up to `end`, in order, with the plain solver.
pub fn Study.try_plans<E>(
  self,
  first: Int,
  end: Int,
  visit: fn(Int, Layout, Outcome, Verdict) fails E,
) {
  var plan = Layout.blank(@fridge.plates.size)
  for number in first..end {
    @plans.fill(number, edit plan)
    outcome = @solve_plainly(plan, @fridge.groups[0].lines)
    visit(number, plan, outcome, verdict.judge(@fridge, outcome))
  }
}

pub data Pick { plan: Layout, outcome: Outcome }

// Works an accepted plan out again, with the plain solver, so that it can be shown. Its balance is
// checked against the supplied curves, and not the solvers' tables.
pub fn Study.pick(self, number: Int) -> Pick {
  claim is_buildable(result.plan, @fridge.groups[0])
  claim verdict.is_acceptable(@fridge, result.outcome)
  claim identical(result.outcome, @outcome(result.plan, @fridge.groups[0].lines))
  claim heat.is_balanced(@fridge, Plan { layouts: [result.plan] }, result.outcome.kelvin)

  plan = @plans.get(number)
  outcome = @solve_plainly(plan, @fridge.groups[0].lines)
  if verdict.judge(@fridge, outcome) is not :accepted {
    panic("the plain solver refuses a plan that was accepted")
  }

  if not heat.is_balanced(@fridge, Plan { layouts: [plan] }, outcome.kelvin) {
    panic("heat and cooling don't balance in a plan that was accepted")
  }

  Pick { plan, outcome }
}
