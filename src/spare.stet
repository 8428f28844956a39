// How many more lines would fit.
import ./fridge { max_lines }
import ./plans { Plan }
import ./study { Study }
import ./verdict { Verdict }

// With thin enough cables, lines could be added all but forever.
const max_search = 100_000

// `obstacle` is the verdict on one line more. It's none if the search ended without finding one.
pub data Spare { lines: Int, obstacle: Verdict? }

// Tries each count in turn, with one in each lane. Bisection could step over a count that's
// refused, since more lines can cool a plate as well as warm it.
pub fn find(study: Study, plan: Plan, search: Size = max_search) -> Spare {
  present = study.fridge.lines
  var spare = Spare { lines: 0, obstacle: none }
  study.try_jobs(
    min(search, max_lines - present),
    (at, edit job) => {
      job.plan.cables.copy_from(plan.cables)
      job.plan.attenuators.copy_from(plan.attenuators)
      job.lines = present + at + 1
    },
    (_, _, _, verdict) => {
      if verdict is :accepted { spare.lines += 1 } else { spare.obstacle = verdict }
      verdict is :accepted
    },
  )

  spare
}
