// The tests of the whole command are in command/, by topic. These are about how main writes its
// output, and most need its private parts.
import system { FakeStdout }
import server/scenarios { CommandResult, run_command, start_command, write_file }
import ./fridge { Loom }
import ./model
import ./plans { Plan }
import ./samples
import ./units

// Runs the real main on a simulated machine, which has the simple fridge in the file `simple`.
pub fn with_tool(scene: fn()) {
  scenarios.run(main, autostart: false, files: [("simple", samples.simple_text)], scene)
}

// Checks all that's printed for the fridge file `text`, both with --plain and without.
pub fn check_output(text: Str, options: Str, stdout: Str, exit_code: u8 = 0) {
  with_tool(() => {
    write_file("fridge.txt", text)
    expect run_command("fridge.txt {options}{each("", " --plain")}")
      == CommandResult { exit_code, stdout }
  })
}

test "a reader that goes away ends the tool with 141" with scenarios {
  with_tool(() => {
    process = start_command("simple")
    process.close_output()
    expect process.wait_for_exit(1m) == 141
  })
}

// Reads a plan back from its paragraph, and checks what's said of it against the model.
fn read_plan(fridge: Fridge, rank: Int, paragraph: Str) -> Plan {
  lines = paragraph.lines()
  rows = lines[2..lines.size - 1].map(line => line.words().list())
  var plan = Plan.blank(fridge)
  for at, plate in fridge.plates {
    plan.wirings[0].cables[at] = fridge.groups[0].choices[at].cables.find_where(
      cable => cable.name == rows[at][1]
    ) else panic("{paragraph}")
    plan.wirings[0].attenuators[at] = rows[at][2].to_int() else panic("{paragraph}")
    expect fridge.groups[0].choices[at].attenuators.has(plan.wirings[0].attenuators[at])
  }

  expect plan.wirings[0].attenuators.sum(decibels => Int(decibels)) == fridge.groups[0].attenuation
  answer = model.answer(fridge, plan)
  expect answer.kind == :accepted
  expect lines[0].starts_with("Plan {rank}: {units.scientific(answer.photons[0])} photons")
  for at, row in rows {
    expect "{row[3]} {row[4]}" == units.show(answer.kelvin[at], "K")
  }

  more = lines[lines.size - 1].trim().cut(' ').0.to_int() else panic("{paragraph}")
  most = fridge.groups[0].lines + more
  expect model.answer(samples.with_lines(fridge, 0, most), plan).kind == :accepted
  expect model.answer(samples.with_lines(fridge, 0, most + 1), plan).kind != :accepted
  plan
}

test "a long report has different plans, each with its own results" with scenarios {
  with_tool(() => {
    (fridge, count) = (samples.example(), plans_at_once + 6)
    text = run_command("--top {count}", input: samples.example_text()).stdout
    var seen = List<Plan>()
    for at, paragraph in text.split_text("\n\n").list()[1..] {
      seen.push_unique(read_plan(fridge, at + 1, paragraph))
    }

    expect seen.size == count
  })
}

// Returns whether any plan is acceptable, and what's printed.
fn output_of(fridge: Fridge, options: Options) -> (Bool, Text) {
  study = Study(fridge, Method { is_plain: options.plain })
  with Stdout = FakeStdout.new() {
    is_any_acceptable = write_output(study, options, bytes => Stdout.write(bytes))
    (is_any_acceptable, Stdout.out.utf8_lossy())
  }
}

test "a loom changes only its own group's closing line" (seed: u32, loom: Loom, rank: Ranking) {
  fridge = samples.grouped(samples.generated(seed), seed)
  group = Int(seed) % fridge.groups.size
  loomed = samples.with_loom(fridge, group, loom)
  for csv in [false, true] {
    options = Options { file: none, rank, csv, plain: false }
    (before, after) = (output_of(fridge, options), output_of(loomed, options))
    expect after == output_of(loomed, Options { ..options, plain: true })
    (old_lines, new_lines) = (before.1.lines(), after.1.lines())
    expect after.0 == before.0 and new_lines.size == old_lines.size
    for at, line in new_lines {
      if line.starts_with("  {fridge.groups[group].name}: ") {
        expect line.cut_text("photons. ").0 == old_lines[at].cut_text("photons. ").0
        expect line.contains(" of {loom.with_commas()}.")
      } else {
        expect line == old_lines[at]
      }
    }
  }
}
