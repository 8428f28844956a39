import ./plans { Plan }
import ./fridge { Fridge }
import ./fridge_file
import ./model
import ./plain
import ./samples
import ./study { Method }
import ./survey
import ./tables { Tables }
import ./verdict

const even = Layout { cables: [0, 0], attenuators: [10, 10] }

// With N lines, the lower plate is at its 12 K end if N (U - 2) == 1000 and
// 100 (U - 20) == N (402 - 2 U). That's at N == 16.1.
test "the simple fridge, by hand" {
  expect find(Study(samples.simple()), even) == Spare { lines: 6, obstacle: :above_curve(1) }
  expect find(Study(samples.simple([("lines 10", "lines 16")])), even).lines == 0
}

test "the search can end before the room does" {
  expect find(Study(samples.simple()), even, search: 6) == Spare { lines: 6, obstacle: none }
  thin = samples.simple([("lines 10", "lines 999999900"), ("1mm2", "1e-9mm2"), ("100mW", "0W")])
  expect find(Study(thin), even) == Spare { lines: 100, obstacle: none }
  expect find(Study(samples.with_lines(thin, 0, 10)), even)
    == Spare { lines: 100_000, obstacle: none }
}

// The middle plate is drained by the cold plate below it, until the top plate warms enough to
// bring it back onto its curve.
const dipping = """
  room 300K
  lines 1
  signal 0W
  frequency 6GHz
  attenuation 0dB
  cable wire
    area 1mm2
    conductivity 1K 100
    conductivity 300K 100
  plate top
    length 10cm
    cables wire
    attenuators 0
    cooling 20K 0W
    cooling 220K 20W
  plate middle
    length 10cm
    cables wire
    attenuators 0
    load 1W
    cooling 19.8K 0.98W
    cooling 210K 20W
  plate bottom
    length 10cm
    cables wire
    attenuators 0
    cooling 2K 0W
    cooling 12K 100W
  """

test "a refused count ends the room, even if larger ones are accepted" {
  fridge = fridge_file.parse(dipping)
  study = Study(fridge)
  plan = study.pick(0).plan
  expect find(study, plan) == Spare { lines: 0, obstacle: :below_curve(1) }
  expect verdict_with(fridge, plan, 20) == :accepted
}

fn verdict_with(fridge: Fridge, plan: Layout, lines: Int) -> Verdict {
  verdict.judge(fridge, plain.solve(Tables(fridge), plan, lines, 1000))
}

fn check_spare(fridge: Fridge, is_plain: Bool) {
  study = Study(fridge, Method { is_plain })
  for number in survey.survey(study, :heat, 2).best {
    plan = study.pick(number).plan
    spare = find(study, plan, search: 150)
    most = fridge.groups[0].lines + spare.lines
    for lines in fridge.groups[0].lines..=most {
      expect verdict_with(fridge, plan, lines) == :accepted
    }

    fullest = model.answer(samples.with_lines(fridge, 0, most), Plan { layouts: [plan] })
    expect fullest.is_close_call or fullest.kind == :accepted
    if spare.obstacle is some(obstacle) {
      expect obstacle != :accepted and verdict_with(fridge, plan, most + 1) == obstacle
    } else {
      expect spare.lines == 150
    }
  }
}

test "every line that's promised fits, and the next doesn't" (seed: u32, is_plain: Bool) {
  check_spare(samples.generated(seed), is_plain)
}

test "the same in the example" { check_spare(samples.example(), false) }
