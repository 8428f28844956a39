// How many more lines would fit.
import ./balance { Outcome }
import ./fridge { max_lines }
import ./lanes { Batch }
import ./plans { Plan }
import ./study { Study }
import ./verdict { Verdict }

// With thin enough cables, lines could be added all but forever.
const max_search = 100_000

// `obstacle` is the verdict on one line more. It's none if the search ended without finding one.
pub data Spare { lines: Int, obstacle: Verdict? }

// Tries each count in turn, with one in each lane. Bisection could step over a count that's
// refused, since more lines can cool a plate as well as warm it.
pub fn find(study: Study, plan: Plan, search: Size = max_search) -> Spare {
  present = study.fridge.lines
  most = min(search, max_lines - present)
  var batch = Batch(study.tables), outcome = Outcome.blank(plan.cables.size)
  for extra in 0..most {
    if study.method.is_plain {
      outcome = study.solve_plainly(plan, present + extra + 1)
    } else {
      if extra % lanes.width == 0 {
        batch.clear()
        for next in extra..min(extra + lanes.width, most) {
          batch.push(plan.cables, plan.attenuators, present + next + 1)
        }

        batch.settle(study.method.max_sweeps)
      }

      batch.unload(extra % lanes.width, edit outcome)
    }

    judged = verdict.judge(study.fridge, outcome)
    if judged is not :accepted { return Spare { lines: extra, obstacle: judged } }
  }

  Spare { lines: most, obstacle: none }
}
