// These tests run the real main on a simulated machine.
import server/scenarios { CommandResult, run_command, start_command, write_file }
import ./plans { Plan }
import ./model
import ./samples
import ./units

fn with_tool(scene: fn()) {
  scenarios.run(main, autostart: false, files: [("simple", samples.simple_text)], scene)
}

// plain.tests works this plan out by hand.
const simple_report = """
  Tried 3 plans for 10 lines with 20 dB of attenuation:
    2  acceptable
    1  warmer than the cooling curve at lower

  Plan 1: 4.814e1 photons of noise, 53% of the tightest heat budget
    plate  cable  dB  settles at  net heat  budget  main heat sources
    upper  wire   10     49.77 K   2.977 W     30%  cables from above 74%, attenuators 26%
    lower  wire   10     7.252 K  525.2 mW     53%  cables from above 81%, attenuators 17%
    6 more lines would fit. With 17 lines, it's warmer than the cooling curve at lower.

  """

test "a report, from a file or from standard input" with scenarios {
  with_tool(() => {
    expect run_command("simple -n 1") == CommandResult { stdout: simple_report }
    expect run_command("--top 1 --plain", input: samples.simple_text)
      == CommandResult { stdout: simple_report }
  })
}

const example_report = """
  Tried 19,080 plans for 48 lines with 60 dB of attenuation:
    5,043  acceptable
    9,357  over the noise limit
      360  over the temperature limit at cold
    3,168  warmer than the cooling curve at cold
    1,152  over the temperature limit at mixing

  Plan 1: 1.326e-3 photons of noise, 83% of the tightest heat budget
    plate   cable      dB  settles at  net heat  budget  main heat sources
    50K     stainless   0     33.84 K   9.218 W     31%  fixed load 87%, cables from above 13%
    4K      stainless  10     2.906 K  325.0 mW     22%  fixed load 92%, cables from above 6%
    still   NbTi        7    871.2 mK  12.66 mW     32%  fixed load 95%
    cold    NbTi       13    128.7 mK  166.0 uW     83%  attenuators 87%, fixed load 12%
    mixing  stainless  30    14.56 mK  8.913 uW     47%  attenuators 85%, fixed load 11%
    11 more lines would fit. With 60 lines, it's over the temperature limit at cold.

  """

test "the report in the README" with scenarios {
  with_tool(() => {
    expect run_command("--top 1", input: samples.example_text()).stdout == example_report
  })
}

// Reads a plan back from its paragraph, and checks what's said of it against the model.
fn read_plan(fridge: Fridge, rank: Int, paragraph: Str) -> Plan {
  lines = paragraph.lines()
  rows = lines[2..lines.size - 1].map(line => line.words().list())
  var plan = Plan.blank(fridge)
  for at, plate in fridge.plates {
    plan.layouts[0].cables[at] = fridge.groups[0].choices[at].cables.find_where(
      cable => cable.name == rows[at][1]
    ) else panic("{paragraph}")
    plan.layouts[0].attenuators[at] = rows[at][2].to_int() else panic("{paragraph}")
    expect fridge.groups[0].choices[at].attenuators.has(plan.layouts[0].attenuators[at])
  }

  expect plan.layouts[0].attenuators.sum(decibels => Int(decibels)) == fridge.groups[0].attenuation
  answer = model.answer(fridge, plan)
  expect answer.kind == :accepted
  expect lines[0].starts_with("Plan {rank}: {units.scientific(answer.photons[0])} photons")
  for at, row in rows {
    expect "{row[3]} {row[4]}" == units.show(answer.kelvin[at], "K")
  }

  more = lines[lines.size - 1].trim().cut(' ').0.to_int() else panic("{paragraph}")
  most = fridge.groups[0].lines + more
  expect model.answer(samples.with_lines(fridge, 0, most), plan).kind == :accepted
  expect model.answer(samples.with_lines(fridge, 0, most + 1), plan).kind != :accepted
  plan
}

test "a long report has different plans, each with its own results" with scenarios {
  with_tool(() => {
    (fridge, count) = (samples.example(), plans_at_once + 6)
    text = run_command("--top {count}", input: samples.example_text()).stdout
    var seen = List<Plan>()
    for at, paragraph in text.split_text("\n\n").list()[1..] {
      seen.push_unique(read_plan(fridge, at + 1, paragraph))
    }

    expect seen.size == count
  })
}

test "the two rankings" with scenarios {
  with_tool(() => {
    by_noise = run_command("simple").stdout
    expect by_noise.contains("Plan 1: 4.814e1") and by_noise.contains("Plan 2: 1.834e2")
    by_heat = run_command("simple --rank heat").stdout
    expect by_heat.contains("Plan 1: 1.834e2") and by_heat.contains("Plan 2: 4.814e1")
  })
}

test "every kind of refusal is counted" with scenarios {
  with_tool(() => {
    edits = [("20dB", "20dB\nnoise 100"), ("12K 1W", "22K 2W\nlimit 7.25K")]
    expect run_command("", input: samples.simple_text_with(edits)) == CommandResult {
      exit_code: 1,
      stdout: """
        Tried 3 plans for 10 lines with 20 dB of attenuation:
          0  acceptable
          1  over the noise limit
          2  over the temperature limit at lower

        """,
    }

    cold = run_command("", input: samples.simple_text_with([("2K 0W", "8K 0.6W")]))
    expect cold.exit_code == 1
    expect cold.stdout.contains("  2  colder than the cooling curve at lower\n")
    hurried = run_command("simple --sweeps 1")
    expect hurried.exit_code == 1 and hurried.stdout.ends_with("  2  not settled\n")
  })
}

test "a fridge that's full, and one that won't fill" with scenarios {
  with_tool(() => {
    full = samples.simple_text_with([("lines 10", "lines 16")])
    expect run_command("", input: full).stdout.contains("\n  0 more lines would fit. With 17 lines")
    thin = samples.simple_text_with([
      ("lines 10", "lines 999999999"),
      ("1mm2", "1e-9mm2"),
      ("100mW", "0W"),
    ])
    expect run_command("", input: thin).stdout.ends_with("\n  At least 1 more line would fit.\n")
  })
}

test "a total that the attenuators can't make" with scenarios {
  with_tool(() => {
    expect run_command("", input: samples.simple_text_with([("20dB", "25dB")]))
      == CommandResult { exit_code: 1, stdout: "No choice of attenuators adds up to 25 dB.\n" }
  })
}

const csv_header = "photons,budget,upper cable,upper dB,upper K,lower cable,lower dB,lower K"

test "CSV has every acceptable plan, whatever --top says" with scenarios {
  with_tool(() => {
    listed = run_command("simple --csv --top 1")
    expect listed.exit_code == 0 and listed == run_command("simple --csv --plain")
    [header, even, uneven] = listed.stdout.lines() else panic("expected two plans")
    expect header == csv_header
    expect shortened(even) == "48.14 0.53 wire 10.00 49.77 wire 10.00 7.25"
    expect shortened(uneven) == "183.40 0.45 wire 20.00 50.46 wire 0.00 6.50"
    expect run_command("simple --csv --sweeps 1")
      == CommandResult { exit_code: 1, stdout: "{csv_header}\n" }
  })
}

fn shortened(line: Str) -> Text {
  line.split(',').map(field => field.to_float()?.to_fixed(2) else copy field).join(" ")
}

fn refused(message: Str) -> CommandResult {
  CommandResult { exit_code: 2, stderr: "heatbudget: {message}\n" }
}

test "mistakes exit with 2" with scenarios {
  with_tool(() => {
    expect run_command("x") == refused("\"x\": no such file or folder")
    expect run_command("", input: "") == refused("`room` is missing")
    expect run_command("", input: "\nroom 4")
      == refused("line 2: expected a temperature, such as 4.2K or 20mK, but found `4`")
    write_file("binary", [u8(0xff)])
    expect run_command("binary") == refused("the file isn't UTF-8")
    expect run_command("simple {each("--top -1", "--rank cost", "--sweeps x")}").exit_code == 2
  })
}

test "a reader that goes away ends the tool with 141" with scenarios {
  with_tool(() => {
    process = start_command("simple")
    process.close_output()
    expect process.wait_for_exit(1m) == 141
  })
}
