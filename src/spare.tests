import ./fridge { Fridge, Loom }
import ./fridge_file
import ./model
import ./plain
import ./samples { even }
import ./study { Method }
import ./survey
import ./tables { Tables }
import ./verdict

fn stopped(more: Int, refused: Lines, reason: Verdict) -> Spare {
  Spare { lines: more, obstacle: Obstacle { lines: refused, reason } }
}

// With N lines, the lower plate is at its 12 K end if N (U - 2) == 1000 and
// 100 (U - 20) == N (402 - 2 U). That's at N == 16.1.
test "the simple fridge, by hand" {
  expect find(Study(samples.simple()), even, 0) == stopped(6, 17, :above_curve(1))
  expect find(Study(samples.simple([("lines 10", "lines 16")])), even, 0).lines == 0
}

test "the search can end before the room does" {
  expect find(Study(samples.simple()), even, 0, search: 6) == Spare { lines: 6, obstacle: none }
  thin = samples.simple([("lines 10", "lines 999999900"), ("1mm2", "1e-9mm2"), ("100mW", "0W")])
  expect find(Study(thin), even, 0) == Spare { lines: 100, obstacle: none }
  expect find(Study(samples.with_lines(thin, 0, 10)), even, 0)
    == Spare { lines: 100_000, obstacle: none }
}

test "a refused count ends the room, even if larger ones are accepted" {
  fridge = fridge_file.parse(samples.dipping_text)
  study = Study(fridge)
  plan = study.pick(0).plan
  expect find(study, plan, 0) == stopped(0, 2, :below_curve(1))
  expect verdict_with(fridge, plan, 0, 20) == :accepted
}

fn verdict_with(fridge: Fridge, plan: Plan, group: Size, lines: Int) -> Verdict {
  fuller = samples.with_lines(fridge, group, lines)
  verdict.judge(fuller, plain.solve(Tables(fuller), plan, fuller.lines(), 1000))
}

fn check_spare(fridge: Fridge, is_plain: Bool) {
  study = Study(fridge, Method { is_plain })
  for number in survey.survey(study, :heat, 2).best {
    for group in 0..fridge.groups.size { check_group(study, study.pick(number).plan, group) }
  }
}

fn check_group(study: Study, plan: Plan, group: Size) {
  (fridge, present) = (study.fridge, study.fridge.groups[group].lines)
  spare = find(study, plan, group, search: 150)
  most = present + spare.lines
  for lines in present..=most { expect verdict_with(fridge, plan, group, lines) == :accepted }
  fullest = model.answer(samples.with_lines(fridge, group, most), plan)
  expect fullest.is_close_call or fullest.kind == :accepted
  if spare.obstacle is some(obstacle) {
    expect obstacle.lines == most + 1 and obstacle.reason != :accepted
    expect verdict_with(fridge, plan, group, most + 1) == obstacle.reason
  } else {
    expect spare.lines == 150
  }
}

test "every line that's promised fits, and the next doesn't" (seed: u32, is_plain: Bool) {
  check_spare(samples.generated(seed), is_plain)
  check_spare(samples.grouped(samples.generated(seed), seed), is_plain)
}

test "the same in the example" { check_spare(samples.example(), false) }

fn in_looms(fridge: Fridge, plan: Plan, loom: Loom, search: Size = max_search) -> Spare {
  find(Study(samples.with_loom(fridge, 0, loom)), plan, 0, search)
}

test "the simple fridge's six more lines, in looms" {
  (loom, more, refused) = each((1, 6, 17), (3, 6, 19), (4, 4, 18), (6, 6, 22), (7, 0, 17))
  expect in_looms(samples.simple(), even, loom) == stopped(more, refused, :above_curve(1))
}

test "a loom that ends beyond the search isn't considered, even if it would be refused" {
  expect in_looms(samples.simple(), even, 4, search: 7) == Spare { lines: 4, obstacle: none }
  expect in_looms(samples.simple(), even, 4, search: 8) == stopped(4, 18, :above_curve(1))
  expect in_looms(samples.simple(), even, 9, search: 8) == Spare { lines: 0, obstacle: none }
}

test "a loom may end at a billion lines, but not beyond" {
  thin = samples.simple([("lines 10", "lines 999999900"), ("1mm2", "1e-9mm2"), ("100mW", "0W")])
  (loom, more) = each((12, 96), (100, 100), (101, 0))
  expect in_looms(thin, even, loom) == Spare { lines: more, obstacle: none }
}

test "a refused count stops a loom, even if the whole of it is accepted" {
  fridge = fridge_file.parse(samples.dipping_text)
  plan = Plan.blank(fridge)
  expect verdict_with(fridge, plan, 0, 20) == :accepted
  expect in_looms(fridge, plan, 19) == stopped(0, 2, :below_curve(1))
  expect in_looms(fridge, plan, 2) == stopped(0, 3, :below_curve(1))
}

// Adds one loom after another, and solves the plan afresh with each of its lines.
fn slowly(fridge: Fridge, plan: Plan, group: Size, loom: Loom, search: Size) -> Spare {
  present = fridge.groups[group].lines
  var more = 0
  while more + loom <= search {
    whole = verdict_with(fridge, plan, group, present + more + loom)
    if whole != :accepted { return stopped(more, present + more + loom, whole) }
    for lines in present + more + 1..present + more + loom {
      partial = verdict_with(fridge, plan, group, lines)
      if partial != :accepted { return stopped(more, lines, partial) }
    }

    more += loom
  }

  Spare { lines: more, obstacle: none }
}

test "the room is what adding one loom after another finds" (seed: u32, size: u8, is_plain: Bool) {
  unloomed = samples.grouped(samples.generated(seed), seed)
  loom = 1 + Int(size) % 20
  for group in 0..unloomed.groups.size {
    study = Study(samples.with_loom(unloomed, group, loom), Method { is_plain })
    for number in survey.survey(study, :heat, 1).best {
      plan = study.pick(number).plan
      spare = find(study, plan, group, search: 60)
      expect spare == slowly(unloomed, plan, group, loom, 60)
      most = unloomed.groups[group].lines + spare.lines
      fullest = model.answer(samples.with_lines(unloomed, group, most), plan)
      expect fullest.is_close_call or fullest.kind == :accepted
    }
  }
}
