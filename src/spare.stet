// How many more of one group's lines would fit, with the other groups unchanged.
import ./balance { Outcome }
import ./fridge { Lines, max_lines }
import ./lanes { Batch }
import ./plans { Plan }
import ./study { Study }
import ./sweeps { Job }
import ./verdict { Verdict }

// With thin enough cables, lines could be added all but forever.
const max_search = 100_000

// With these many lines in the group, the plan is refused.
pub data Obstacle { lines: Lines, reason: Verdict }

spec fn Obstacle.is_real(self, study: Study, plan: Plan, group: Size) -> Bool {
  not study.accepts(plan, group, @lines)
    and @reason == verdict.judge(study.fridge, study.outcome(plan, study.lines_with(group, @lines)))
}

// `obstacle` is what stops the next loom. It's none if the search ended without finding one.
pub data Spare { lines: Int, obstacle: Obstacle? }

// Finds the room in whole looms. A group with no loom takes its lines one at a time.
pub fn find(study: Study, plan: Plan, group: Size, search: Size = max_search) -> Spare {
  require group < study.fridge.groups.size
  spec start = study.fridge.groups[group].lines
  spec step = study.fridge.groups[group].loom else 1
  spec total = start + result.lines
  spec limit = min(start + search, max_lines)

  // The room is in whole looms, and any number of lines up to the promised count fits.
  claim start <= total <= limit and result.lines % step == 0
  claim every lines in start + 1..=total { study.accepts(plan, group, lines) }

  // The next loom has a count that's refused, unless it would end beyond the limit.
  claim (result.obstacle is none) == (total + step > limit)
  claim if result.obstacle is some(obstacle) {
    total < obstacle.lines <= total + step and obstacle.is_real(study, plan, group)
  }

  // The count that's given is the whole loom's if that's refused, or else the first that is.
  claim if result.obstacle is some(obstacle) and obstacle.lines < total + step {
    study.accepts(plan, group, total + step)
      and every lines in start + 1..obstacle.lines { study.accepts(plan, group, lines) }
  }

  present = study.fridge.groups[group].lines
  loom = study.fridge.groups[group].loom else 1
  most = min(search, max_lines - present)
  singly = find_singly(study, plan, group, most - most % loom)
  first = singly.obstacle else return singly
  fitting = singly.lines - singly.lines % loom
  next = present + fitting + loom
  if next == first.lines { return Spare { lines: fitting, obstacle: first } }

  // The whole loom may be acceptable, though a part of it isn't. Then that part is what stops it.
  Spare { lines: fitting, obstacle: obstacle_at(study, plan, group, next) else first }
}

// Returns none if the plan is acceptable with these many lines in the group.
fn obstacle_at(study: Study, plan: Plan, group: Size, lines: Lines) -> Obstacle? {
  claim match result {
    some(obstacle) => obstacle.lines == lines and obstacle.is_real(study, plan, group)
    none => study.accepts(plan, group, lines)
  }

  var trial = copy study.lines
  trial[group] = lines
  reason = verdict.judge(study.fridge, study.solve_plainly(plan, trial))
  if reason is :accepted { none } else { Obstacle { lines, reason } }
}

// Tries each count in turn, with one in each lane. Bisection could step over a count that's
// refused, since more lines can cool a plate as well as warm it.
fn find_singly(study: Study, plan: Plan, group: Size, search: Size) -> Spare {
  require group < study.fridge.groups.size
  spec total = study.fridge.groups[group].lines + result.lines

  // Any number of lines up to the promised count fits.
  claim every lines in study.fridge.groups[group].lines + 1..=total {
    study.accepts(plan, group, lines)
  }

  // One more doesn't, unless the search has gone as far as it may.
  claim match result.obstacle {
    some(obstacle) => 0 <= result.lines < search
      and obstacle.lines == total + 1
      and obstacle.is_real(study, plan, group)
    none => total == min(study.fridge.groups[group].lines + search, max_lines)
  }

  present = study.fridge.groups[group].lines
  most = min(search, max_lines - present)
  var batch = Batch(study.tables), outcome = Outcome.blank(study.tables), trial = copy study.lines
  for extra in 0..most {
    // No count is skipped, since one that's refused may lie between two that fit.
    invariant every lines in present + 1..=present + extra { study.accepts(plan, group, lines) }
    invariant study.approach is :plain
      or extra % lanes.width == 0
      or has_counts(
        batch,
        study,
        plan,
        group,
        present + extra - extra % lanes.width,
        present + most,
      )

    if study.approach is :plain {
      trial[group] = present + extra + 1
      outcome = study.solve_plainly(plan, trial)
    } else {
      if extra % lanes.width == 0 {
        settle_counts(edit batch, study, plan, group, present + extra, present + most)
      }

      batch.unload(extra % lanes.width, edit outcome)
    }

    reason = verdict.judge(study.fridge, outcome)
    if reason is not :accepted {
      return Spare { lines: extra, obstacle: Obstacle { lines: present + extra + 1, reason } }
    }
  }

  Spare { lines: most, obstacle: none }
}

// Solves the plan with each number of lines after `fewer`, up to `most` or until the lanes run out.
fn settle_counts(
  edit batch: Batch,
  study: Study,
  plan: Plan,
  group: Size,
  fewer: Lines,
  most: Lines,
) {
  require fewer < most
  proved require identical(batch.tables, study.tables)
  claim identical(batch.tables, study.tables) and has_counts(batch, study, plan, group, fewer, most)

  var trial = copy study.lines
  batch.clear()
  for k in 0..min(lanes.width, most - fewer) {
    invariant batch.count == k and identical(batch.tables, study.tables)

    trial[group] = fewer + k + 1
    batch.push(plan, trial)
  }

  batch.settle(study.max_sweeps)
}

spec fn has_counts(
  batch: Batch,
  study: Study,
  plan: Plan,
  group: Size,
  fewer: Int,
  most: Int,
) -> Bool {
  0 < fewer < most <= max_lines
    and batch.count == min(lanes.width, most - fewer)
    and every k in 0..batch.count {
      identical(batch.outcome(k), study.outcome(plan, study.lines_with(group, fewer + k + 1)))
    }
}
