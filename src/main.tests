// These tests run the real main on a simulated machine.
import system { FakeStdout }
import server/scenarios { CommandResult, run_command, start_command, write_file }
import ./fridge { Loom }
import ./plans { Plan }
import ./model
import ./samples
import ./units

fn with_tool(scene: fn()) {
  scenarios.run(main, autostart: false, files: [("simple", samples.simple_text)], scene)
}

// plain.tests works this plan out by hand.
const simple_report = """
  Tried 3 plans for 10 lines with 20 dB of attenuation:
    2  acceptable
    1  warmer than the cooling curve at lower

  Plan 1: 4.814e1 photons of noise, 53% of the tightest heat budget
    plate  cable  dB  settles at  net heat  budget  main heat sources
    upper  wire   10     49.77 K   2.977 W     30%  cables from above 74%, attenuators 26%
    lower  wire   10     7.252 K  525.2 mW     53%  cables from above 81%, attenuators 17%
    6 more lines would fit. With 17 lines, it's warmer than the cooling curve at lower.

  """

test "a report, from a file or from standard input" with scenarios {
  with_tool(() => {
    expect run_command("simple -n 1") == CommandResult { stdout: simple_report }
    expect run_command("--top 1 --plain", input: samples.simple_text)
      == CommandResult { stdout: simple_report }
  })
}

const example_report = """
  Tried 19,080 plans for 48 lines with 60 dB of attenuation:
    5,043  acceptable
    9,357  over the noise limit
      360  over the temperature limit at cold
    3,168  warmer than the cooling curve at cold
    1,152  over the temperature limit at mixing

  Plan 1: 1.326e-3 photons of noise, 83% of the tightest heat budget
    plate   cable      dB  settles at  net heat  budget  main heat sources
    50K     stainless   0     33.84 K   9.218 W     31%  fixed load 87%, cables from above 13%
    4K      stainless  10     2.906 K  325.0 mW     22%  fixed load 92%, cables from above 6%
    still   NbTi        7    871.2 mK  12.66 mW     32%  fixed load 95%
    cold    NbTi       13    128.7 mK  166.0 uW     83%  attenuators 87%, fixed load 12%
    mixing  stainless  30    14.56 mK  8.913 uW     47%  attenuators 85%, fixed load 11%
    11 more lines would fit. With 60 lines, it's over the temperature limit at cold.

  """

test "the report in the README" with scenarios {
  with_tool(() => {
    expect run_command("--top 1", input: samples.example_text()).stdout == example_report
  })
}

// Reads a plan back from its paragraph, and checks what's said of it against the model.
fn read_plan(fridge: Fridge, rank: Int, paragraph: Str) -> Plan {
  lines = paragraph.lines()
  rows = lines[2..lines.size - 1].map(line => line.words().list())
  var plan = Plan.blank(fridge)
  for at, plate in fridge.plates {
    plan.layouts[0].cables[at] = fridge.groups[0].choices[at].cables.find_where(
      cable => cable.name == rows[at][1]
    ) else panic("{paragraph}")
    plan.layouts[0].attenuators[at] = rows[at][2].to_int() else panic("{paragraph}")
    expect fridge.groups[0].choices[at].attenuators.has(plan.layouts[0].attenuators[at])
  }

  expect plan.layouts[0].attenuators.sum(decibels => Int(decibels)) == fridge.groups[0].attenuation
  answer = model.answer(fridge, plan)
  expect answer.kind == :accepted
  expect lines[0].starts_with("Plan {rank}: {units.scientific(answer.photons[0])} photons")
  for at, row in rows {
    expect "{row[3]} {row[4]}" == units.show(answer.kelvin[at], "K")
  }

  more = lines[lines.size - 1].trim().cut(' ').0.to_int() else panic("{paragraph}")
  most = fridge.groups[0].lines + more
  expect model.answer(samples.with_lines(fridge, 0, most), plan).kind == :accepted
  expect model.answer(samples.with_lines(fridge, 0, most + 1), plan).kind != :accepted
  plan
}

test "a long report has different plans, each with its own results" with scenarios {
  with_tool(() => {
    (fridge, count) = (samples.example(), plans_at_once + 6)
    text = run_command("--top {count}", input: samples.example_text()).stdout
    var seen = List<Plan>()
    for at, paragraph in text.split_text("\n\n").list()[1..] {
      seen.push_unique(read_plan(fridge, at + 1, paragraph))
    }

    expect seen.size == count
  })
}

test "the two rankings" with scenarios {
  with_tool(() => {
    by_noise = run_command("simple").stdout
    expect by_noise.contains("Plan 1: 4.814e1") and by_noise.contains("Plan 2: 1.834e2")
    by_heat = run_command("simple --rank heat").stdout
    expect by_heat.contains("Plan 1: 1.834e2") and by_heat.contains("Plan 2: 4.814e1")
  })
}

test "every kind of refusal is counted" with scenarios {
  with_tool(() => {
    edits = [("20dB", "20dB\nnoise 100"), ("12K 1W", "22K 2W\nlimit 7.25K")]
    expect run_command("", input: samples.simple_text_with(edits)) == CommandResult {
      exit_code: 1,
      stdout: """
        Tried 3 plans for 10 lines with 20 dB of attenuation:
          0  acceptable
          1  over the noise limit
          2  over the temperature limit at lower

        """,
    }

    cold = run_command("", input: samples.simple_text_with([("2K 0W", "8K 0.6W")]))
    expect cold.exit_code == 1
    expect cold.stdout.contains("  2  colder than the cooling curve at lower\n")
    hurried = run_command("simple --sweeps 1")
    expect hurried.exit_code == 1 and hurried.stdout.ends_with("  2  not settled\n")
  })
}

test "a fridge that's full, and one that won't fill" with scenarios {
  with_tool(() => {
    full = samples.simple_text_with([("lines 10", "lines 16")])
    expect run_command("", input: full).stdout.contains("\n  0 more lines would fit. With 17 lines")
    thin = samples.simple_text_with([
      ("lines 10", "lines 999999999"),
      ("1mm2", "1e-9mm2"),
      ("100mW", "0W"),
    ])
    expect run_command("", input: thin).stdout.ends_with("\n  At least 1 more line would fit.\n")
  })
}

test "a total that the attenuators can't make" with scenarios {
  with_tool(() => {
    expect run_command("", input: samples.simple_text_with([("20dB", "25dB")]))
      == CommandResult { exit_code: 1, stdout: "No choice of attenuators adds up to 25 dB.\n" }
  })
}

const csv_header = "photons,budget,upper cable,upper dB,upper K,lower cable,lower dB,lower K"

test "CSV has every acceptable plan, whatever --top says" with scenarios {
  with_tool(() => {
    listed = run_command("simple --csv --top 1")
    expect listed.exit_code == 0 and listed == run_command("simple --csv --plain")
    [header, even, uneven] = listed.stdout.lines() else panic("expected two plans")
    expect header == csv_header
    expect shortened(even) == "48.14 0.53 wire 10.00 49.77 wire 10.00 7.25"
    expect shortened(uneven) == "183.40 0.45 wire 20.00 50.46 wire 0.00 6.50"
    expect run_command("simple --csv --sweeps 1")
      == CommandResult { exit_code: 1, stdout: "{csv_header}\n" }
  })
}

fn shortened(line: Str) -> Text {
  line.split(',').map(field => field.to_float()?.to_fixed(2) else copy field).join(" ")
}

fn refused(message: Str) -> CommandResult {
  CommandResult { exit_code: 2, stderr: "heatbudget: {message}\n" }
}

test "mistakes exit with 2" with scenarios {
  with_tool(() => {
    expect run_command("x") == refused("\"x\": no such file or folder")
    expect run_command("", input: "") == refused("`room` is missing")
    expect run_command("", input: "\nroom 4")
      == refused("line 2: expected a temperature, such as 4.2K or 20mK, but found `4`")
    write_file("binary", [u8(0xff)])
    expect run_command("binary") == refused("the file isn't UTF-8")
    expect run_command("simple {each("--top -1", "--rank cost", "--sweeps x")}").exit_code == 2
  })
}

test "a reader that goes away ends the tool with 141" with scenarios {
  with_tool(() => {
    process = start_command("simple")
    process.close_output()
    expect process.wait_for_exit(1m) == 141
  })
}

const drive = """
  name drive
  room 295K
  lines 24
  signal -12dBm
  frequency 6GHz
  attenuation 60dB
  noise 0.01
  cable steel
    area 1.8mm2
    conductivity 5mK 0.0003
    conductivity 4K 0.27
    conductivity 50K 5.8
    conductivity 300K 15.3
  cable NbTi
    area 1.8mm2
    conductivity 5mK 0.0000004
    conductivity 1K 0.015
    conductivity 4K 0.2
    conductivity 10K 0.7
  plate 4K
    length 500mm
    cables steel
    attenuators 10 20
    load 200mW
    limit 4.2K
    cooling 2.5K 0W
    cooling 4.2K 1.5W
    cooling 6K 3.2W
  plate cold
    length 400mm
    cables steel NbTi
    attenuators 0 10 20
    load 20uW
    limit 140mK
    cooling 60mK 0W
    cooling 100mK 80uW
    cooling 140mK 200uW
    cooling 200mK 450uW
  plate mixing
    length 140mm
    cables steel
    attenuators 0 20 30
    load 1uW
    limit 20mK
    cooling 7mK 0W
    cooling 20mK 19uW
    cooling 50mK 130uW

  """

const flux = """
  group flux
    lines 12
    signal -13dBm
    frequency 500MHz
    attenuation 20dB
    noise 400

  """

const pump = """
  group pump
    lines 4
    signal -3dBm
    frequency 8GHz
    attenuation 50dB
    noise 0.05
    cables cold NbTi
    attenuators 4K 17 20 30
    attenuators cold 0 10 13
    attenuators mixing 10 20

  """

test "a report on two groups" with scenarios {
  with_tool(() => {
    write_file("fridge.txt", drive + flux)
    expect run_command("fridge.txt -n 2{each("", " --plain")}") == CommandResult {
      stdout: """
        Tried 24 plans for 36 lines in 2 groups:
          17  acceptable
           7  over the temperature limit at cold

        Plan 1: 1.261e-3 photons of noise, 99% of the tightest heat budget
          plate   drive  dB  flux   dB  settles at  net heat  budget  main heat sources
          4K      steel  10  steel  20     3.126 K  552.0 mW     37%  drive cables from above 42%, fixed load 36%, flux cables from above 21%
          cold    NbTi   20  NbTi    0    139.5 mK  198.5 uW     99%  drive attenuators 75%, fixed load 10%, drive cables from above 10%
          mixing  steel  30  steel   0    13.04 mK  8.828 uW     46%  flux delivered signal 68%, drive attenuators 17%, fixed load 11%
          drive: 1.261e-3 photons. 0 more lines would fit. With 25 lines, it's over the temperature limit at cold.
          flux: 2.514e2 photons. 1 more line would fit. With 14 lines, it's over the temperature limit at cold.

        Plan 2: 2.090e-3 photons of noise, 46% of the tightest heat budget
          plate   drive  dB  flux   dB  settles at  net heat  budget  main heat sources
          4K      steel  20  steel  20     3.126 K  552.2 mW     37%  drive cables from above 42%, fixed load 36%, flux cables from above 21%
          cold    NbTi   10  NbTi    0    91.22 mK  62.44 uW     31%  fixed load 32%, drive cables from above 31%, drive attenuators 22%, flux cables from above 15%
          mixing  steel  30  steel   0    12.92 mK  8.655 uW     46%  flux delivered signal 69%, drive attenuators 17%, fixed load 12%
          drive: 2.090e-3 photons. 62 more lines would fit. With 87 lines, it's over the temperature limit at cold.
          flux: 2.514e2 photons. 20 more lines would fit. With 33 lines, it's over the temperature limit at mixing.

        """,
    }
  })
}

test "three groups, one with lists of its own" with scenarios {
  with_tool(() => {
    write_file("fridge.txt", drive.replace("cable steel", "{flux}{pump}cable steel"))
    expect run_command("fridge.txt -n 1 --rank heat{each("", " --plain")}") == CommandResult {
      stdout: """
        Tried 96 plans for 40 lines in 3 groups:
          32  acceptable
          32  over the noise limit on pump
          32  over the temperature limit at cold

        Plan 1: 2.693e-3 photons of noise, 49% of the tightest heat budget
          plate   drive  dB  flux   dB  pump   dB  settles at  net heat  budget  main heat sources
          4K      steel  20  steel  20  steel  20     3.172 K  593.0 mW     40%  drive cables from above 39%, fixed load 34%, flux cables from above 20%, pump cables from above 7%
          cold    NbTi   20  NbTi    0  NbTi   10    102.1 mK  86.24 uW     43%  drive cables from above 23%, fixed load 23%, pump attenuators 21%, drive attenuators 17%, flux cables from above 12%
          mixing  steel  20  steel   0  steel  20    13.39 mK  9.346 uW     49%  flux delivered signal 64%, pump attenuators 21%, fixed load 11%
          drive: 2.693e-3 photons. 51 more lines would fit. With 76 lines, it's over the temperature limit at cold.
          flux: 2.533e2 photons. 19 more lines would fit. With 32 lines, it's over the temperature limit at mixing.
          pump: 1.559e-2 photons. 18 more lines would fit. With 23 lines, it's over the temperature limit at mixing.

        """,
    }
  })
}

test "another group's noise stops the count of more lines" with scenarios {
  with_tool(() => {
    write_file(
      "fridge.txt",
      drive.trim_prefix("name drive\n")
          .replace("lines 24", "lines 26")
          .replace("noise 0.01", "noise 0.00215")
        + flux,
    )
    expect run_command("fridge.txt -n 1{each("", " --plain")}") == CommandResult {
      stdout: """
        Tried 24 plans for 38 lines in 2 groups:
          7  acceptable
          9  over the noise limit on main
          8  over the temperature limit at cold

        Plan 1: 2.100e-3 photons of noise, 46% of the tightest heat budget
          plate   main   dB  flux   dB  settles at  net heat  budget  main heat sources
          4K      steel  20  steel  20     3.148 K  571.7 mW     38%  main cables from above 44%, fixed load 35%, flux cables from above 20%
          cold    NbTi   10  NbTi    0    92.86 mK  65.73 uW     33%  main cables from above 32%, fixed load 30%, main attenuators 22%, flux cables from above 15%
          mixing  steel  30  steel   0    13.02 mK  8.793 uW     46%  flux delivered signal 68%, main attenuators 19%, fixed load 11%
          main: 2.100e-3 photons. 9 more lines would fit. With 36 lines, it's over the noise limit on main.
          flux: 2.523e2 photons. 10 more lines would fit. With 23 lines, it's over the noise limit on main.

        """,
    }
  })
}

test "a lone group's name isn't shown" with scenarios {
  with_tool(() => {
    write_file("fridge.txt", drive)
    expect run_command("fridge.txt -n 1{each("", " --plain")}") == CommandResult {
      stdout: """
        Tried 6 plans for 24 lines with 60 dB of attenuation:
          5  acceptable
          1  over the temperature limit at cold

        Plan 1: 1.248e-3 photons of noise, 93% of the tightest heat budget
          plate   cable  dB  settles at  net heat  budget  main heat sources
          4K      steel  10     2.993 K  434.7 mW     29%  cables from above 54%, fixed load 46%
          cold    NbTi   20    135.7 mK  187.0 uW     93%  attenuators 80%, fixed load 11%, cables from above 9%
          mixing  steel  30    8.850 mK  2.704 uW     14%  attenuators 56%, fixed load 37%, cables from above 7%
          1 more line would fit. With 26 lines, it's over the temperature limit at cold.

        """,
    }
  })
}

test "the first group whose total can't be made is named" with scenarios {
  with_tool(() => {
    write_file("fridge.txt", drive + flux.replace("20dB", "25dB") + pump.replace("50dB", "3dB"))
    expect run_command("fridge.txt -n 3{each("", " --plain")}") == CommandResult {
      exit_code: 1,
      stdout: """
        No choice of attenuators adds up to 25 dB on flux.

        """,
    }
  })
}

test "each further group adds columns to the CSV" with scenarios {
  with_tool(() => {
    write_file("fridge.txt", drive + flux.replace("lines 12", "lines 60"))
    expect run_command("fridge.txt --csv{each("", " --plain")}") == CommandResult {
      exit_code: 1,
      stdout: """
        photons,budget,4K cable,4K dB,4K K,cold cable,cold dB,cold K,mixing cable,mixing dB,mixing K,flux photons,flux 4K cable,flux 4K dB,flux cold cable,flux cold dB,flux mixing cable,flux mixing dB

        """,
    }
  })
}

test "a mistake in a group's list exits with 2" with scenarios {
  with_tool(() => {
    expect run_command("", input: "{drive}{flux}  cables 4K steel NbTi\n")
      == refused("line 54: NbTi's conductivity has to cover 2.500 K to 295.0 K")
    expect run_command("", input: "{drive}{flux}  attenuators still 0 10\n")
      == refused("line 54: there's no plate named still")
  })
}

test "with many groups, no heat source may be a main one" with scenarios {
  with_tool(() => {
    var text =
      samples.simple_text_with([("lines 10", "lines 1"), ("100mW", "0W"), ("1mm2", "0.1mm2")])
    for at in 0..24 {
      text.add("\ngroup g{at}\nlines 1\nsignal 0W\nfrequency 1GHz\nattenuation 0dB")
    }

    expect run_command("-n 1", input: text).stdout.count("%  none\n") == 2
  })
}

// The drive lines with a loom, and no name.
fn lone_loom(size: Int) -> Text {
  drive.trim_prefix("name drive\n").replace("lines 24", "lines 24\nloom {size}")
}

test "a mistake in a loom exits with 2" with scenarios {
  with_tool(() => {
    expect run_command("", input: lone_loom(0))
      == refused("line 3: expected a whole number from 1 to 1,000")
    expect run_command("", input: "{drive}{flux}  loom 1001\n")
      == refused("line 54: expected a whole number from 1 to 1,000")
  })
}

test "the room is given in whole looms" with scenarios {
  with_tool(() => {
    write_file("fridge.txt", lone_loom(12))
    expect run_command("fridge.txt -n 3{each("", " --plain")}") == CommandResult {
      stdout: """
        Tried 6 plans for 24 lines with 60 dB of attenuation:
          5  acceptable
          1  over the temperature limit at cold

        Plan 1: 1.248e-3 photons of noise, 93% of the tightest heat budget
          plate   cable  dB  settles at  net heat  budget  main heat sources
          4K      steel  10     2.993 K  434.7 mW     29%  cables from above 54%, fixed load 46%
          cold    NbTi   20    135.7 mK  187.0 uW     93%  attenuators 80%, fixed load 11%, cables from above 9%
          mixing  steel  30    8.850 mK  2.704 uW     14%  attenuators 56%, fixed load 37%, cables from above 7%
          0 more lines would fit, in 0 looms of 12. With 36 lines, it's over the temperature limit at cold.

        Plan 2: 2.036e-3 photons of noise, 29% of the tightest heat budget
          plate   cable  dB  settles at  net heat  budget  main heat sources
          4K      steel  20     2.993 K  434.9 mW     29%  cables from above 54%, fixed load 46%
          cold    NbTi   10    85.40 mK  50.81 uW     25%  fixed load 39%, cables from above 34%, attenuators 27%
          mixing  steel  30    8.771 mK  2.589 uW     14%  attenuators 58%, fixed load 39%
          72 more lines would fit, in 6 looms of 12. With 108 lines, it's over the temperature limit at cold.

        Plan 3: 2.047e-3 photons of noise, 33% of the tightest heat budget
          plate   cable  dB  settles at  net heat  budget  main heat sources
          4K      steel  20     2.993 K  434.9 mW     29%  cables from above 54%, fixed load 46%
          cold    steel  10    93.08 mK  66.15 uW     33%  cables from above 49%, fixed load 30%, attenuators 21%
          mixing  steel  30    8.781 mK  2.603 uW     14%  attenuators 58%, fixed load 38%
          48 more lines would fit, in 4 looms of 12. With 84 lines, it's over the temperature limit at cold.

        """,
    }
  })
}

test "a loom at the top is for the first group alone" with scenarios {
  with_tool(() => {
    write_file("fridge.txt", drive.replace("lines 24", "lines 24\nloom 12") + flux)
    expect run_command("fridge.txt -n 2{each("", " --plain")}") == CommandResult {
      stdout: """
        Tried 24 plans for 36 lines in 2 groups:
          17  acceptable
           7  over the temperature limit at cold

        Plan 1: 1.261e-3 photons of noise, 99% of the tightest heat budget
          plate   drive  dB  flux   dB  settles at  net heat  budget  main heat sources
          4K      steel  10  steel  20     3.126 K  552.0 mW     37%  drive cables from above 42%, fixed load 36%, flux cables from above 21%
          cold    NbTi   20  NbTi    0    139.5 mK  198.5 uW     99%  drive attenuators 75%, fixed load 10%, drive cables from above 10%
          mixing  steel  30  steel   0    13.04 mK  8.828 uW     46%  flux delivered signal 68%, drive attenuators 17%, fixed load 11%
          drive: 1.261e-3 photons. 0 more lines would fit, in 0 looms of 12. With 36 lines, it's over the temperature limit at cold.
          flux: 2.514e2 photons. 1 more line would fit. With 14 lines, it's over the temperature limit at cold.

        Plan 2: 2.090e-3 photons of noise, 46% of the tightest heat budget
          plate   drive  dB  flux   dB  settles at  net heat  budget  main heat sources
          4K      steel  20  steel  20     3.126 K  552.2 mW     37%  drive cables from above 42%, fixed load 36%, flux cables from above 21%
          cold    NbTi   10  NbTi    0    91.22 mK  62.44 uW     31%  fixed load 32%, drive cables from above 31%, drive attenuators 22%, flux cables from above 15%
          mixing  steel  30  steel   0    12.92 mK  8.655 uW     46%  flux delivered signal 69%, drive attenuators 17%, fixed load 12%
          drive: 2.090e-3 photons. 60 more lines would fit, in 5 looms of 12. With 96 lines, it's over the temperature limit at cold.
          flux: 2.514e2 photons. 20 more lines would fit. With 33 lines, it's over the temperature limit at mixing.

        """,
    }
  })
}

test "each group has its own loom, even of 1" with scenarios {
  with_tool(() => {
    write_file("fridge.txt", drive.replace("lines 24", "lines 24\nloom 1") + "{flux}  loom 16\n")
    expect run_command("fridge.txt -n 2{each("", " --plain")}") == CommandResult {
      stdout: """
        Tried 24 plans for 36 lines in 2 groups:
          17  acceptable
           7  over the temperature limit at cold

        Plan 1: 1.261e-3 photons of noise, 99% of the tightest heat budget
          plate   drive  dB  flux   dB  settles at  net heat  budget  main heat sources
          4K      steel  10  steel  20     3.126 K  552.0 mW     37%  drive cables from above 42%, fixed load 36%, flux cables from above 21%
          cold    NbTi   20  NbTi    0    139.5 mK  198.5 uW     99%  drive attenuators 75%, fixed load 10%, drive cables from above 10%
          mixing  steel  30  steel   0    13.04 mK  8.828 uW     46%  flux delivered signal 68%, drive attenuators 17%, fixed load 11%
          drive: 1.261e-3 photons. 0 more lines would fit, in 0 looms of 1. With 25 lines, it's over the temperature limit at cold.
          flux: 2.514e2 photons. 0 more lines would fit, in 0 looms of 16. With 28 lines, it's over the temperature limit at cold.

        Plan 2: 2.090e-3 photons of noise, 46% of the tightest heat budget
          plate   drive  dB  flux   dB  settles at  net heat  budget  main heat sources
          4K      steel  20  steel  20     3.126 K  552.2 mW     37%  drive cables from above 42%, fixed load 36%, flux cables from above 21%
          cold    NbTi   10  NbTi    0    91.22 mK  62.44 uW     31%  fixed load 32%, drive cables from above 31%, drive attenuators 22%, flux cables from above 15%
          mixing  steel  30  steel   0    12.92 mK  8.655 uW     46%  flux delivered signal 69%, drive attenuators 17%, fixed load 12%
          drive: 2.090e-3 photons. 62 more lines would fit, in 62 looms of 1. With 87 lines, it's over the temperature limit at cold.
          flux: 2.514e2 photons. 16 more lines would fit, in 1 loom of 16. With 44 lines, it's over the temperature limit at mixing.

        """,
    }
  })
}

test "the whole loom's verdict stops it, and not its first refused line's" with scenarios {
  with_tool(() => {
    write_file("fridge.txt", lone_loom(96))
    expect run_command("fridge.txt -n 1{each("", " --plain")}") == CommandResult {
      stdout: """
        Tried 6 plans for 24 lines with 60 dB of attenuation:
          5  acceptable
          1  over the temperature limit at cold

        Plan 1: 1.248e-3 photons of noise, 93% of the tightest heat budget
          plate   cable  dB  settles at  net heat  budget  main heat sources
          4K      steel  10     2.993 K  434.7 mW     29%  cables from above 54%, fixed load 46%
          cold    NbTi   20    135.7 mK  187.0 uW     93%  attenuators 80%, fixed load 11%, cables from above 9%
          mixing  steel  30    8.850 mK  2.704 uW     14%  attenuators 56%, fixed load 37%, cables from above 7%
          0 more lines would fit, in 0 looms of 96. With 120 lines, it's warmer than the cooling curve at cold.

        """,
    }
  })
}

const hair = """
  room 295K
  lines 10
  loom 12
  signal -60dBm
  frequency 6GHz
  attenuation 20dB
  cable hair
    area 0.0001mm2
    conductivity 1K 0.07
    conductivity 300K 15.3
  plate 4K
    length 500mm
    cables hair
    attenuators 20
    load 200mW
    cooling 2.5K 0W
    cooling 4.2K 1.5W

  """

test "every loom within 100,000 more lines fits" with scenarios {
  with_tool(() => {
    write_file("fridge.txt", hair)
    expect run_command("fridge.txt -n 1{each("", " --plain")}") == CommandResult {
      stdout: """
        Tried 1 plan for 10 lines with 20 dB of attenuation:
          1  acceptable

        Plan 1: 1.913e1 photons of noise, 13% of the tightest heat budget
          plate  cable  dB  settles at  net heat  budget  main heat sources
          4K     hair   20     2.727 K  200.0 mW     13%  fixed load 100%
          At least 99,996 more lines would fit, in 8,333 looms of 12.

        """,
    }
  })
}

test "every loom within a billion lines fits" with scenarios {
  with_tool(() => {
    write_file(
      "fridge.txt",
      hair
        .replace("lines 10\nloom 12", "lines 999997500\nloom 1000")
        .replace("-60dBm", "-90dBm")
        .replace("0.0001mm2", "1e-8mm2"),
    )
    expect run_command("fridge.txt -n 1{each("", " --plain")}") == CommandResult {
      stdout: """
        Tried 1 plan for 999,997,500 lines with 20 dB of attenuation:
          1  acceptable

        Plan 1: 1.930e1 photons of noise, 16% of the tightest heat budget
          plate  cable  dB  settles at  net heat  budget  main heat sources
          4K     hair   20     2.778 K  245.4 mW     16%  fixed load 81%, cables from above 18%
          At least 2,000 more lines would fit, in 2 looms of 1,000.

        """,
    }
  })
}

// Returns whether any plan is acceptable, and what's printed.
fn output_of(fridge: Fridge, options: Options) -> (Bool, Text) {
  study = Study(fridge, Method { is_plain: options.plain })
  with Stdout = FakeStdout.new() {
    is_any_acceptable = write_output(study, options, bytes => Stdout.write(bytes))
    (is_any_acceptable, Stdout.out.utf8_lossy())
  }
}

test "a loom changes only its own group's closing line" (seed: u32, loom: Loom, rank: Ranking) {
  fridge = samples.grouped(samples.generated(seed), seed)
  group = Int(seed) % fridge.groups.size
  loomed = samples.with_loom(fridge, group, loom)
  for csv in [false, true] {
    options = Options { file: none, rank, csv, plain: false }
    (before, after) = (output_of(fridge, options), output_of(loomed, options))
    expect after == output_of(loomed, Options { ..options, plain: true })
    (old_lines, new_lines) = (before.1.lines(), after.1.lines())
    expect after.0 == before.0 and new_lines.size == old_lines.size
    for at, line in new_lines {
      if line.starts_with("  {fridge.groups[group].name}: ") {
        expect line.cut_text("photons. ").0 == old_lines[at].cut_text("photons. ").0
        expect line.contains(" of {loom.with_commas()}.")
      } else {
        expect line == old_lines[at]
      }
    }
  }
}

test "a name may have a # after its first character" with scenarios {
  with_tool(() => {
    write_file(
      "fridge.txt",
      drive
        .replace("name drive", "#bench 2")
        .replace("lines 24", "lines 24\t#two looms")
        .replace("steel", "SS#304")
        .replace("plate mixing", "plate MXC#1 # the coldest")
        .replace("0 20 30", "0 20 30 #40"),
    )
    expect run_command("fridge.txt -n 2{each("", " --plain")}") == CommandResult {
      stdout: """
        Tried 6 plans for 24 lines with 60 dB of attenuation:
          5  acceptable
          1  over the temperature limit at cold

        Plan 1: 1.248e-3 photons of noise, 93% of the tightest heat budget
          plate  cable   dB  settles at  net heat  budget  main heat sources
          4K     SS#304  10     2.993 K  434.7 mW     29%  cables from above 54%, fixed load 46%
          cold   NbTi    20    135.7 mK  187.0 uW     93%  attenuators 80%, fixed load 11%, cables from above 9%
          MXC#1  SS#304  30    8.850 mK  2.704 uW     14%  attenuators 56%, fixed load 37%, cables from above 7%
          1 more line would fit. With 26 lines, it's over the temperature limit at cold.

        Plan 2: 2.036e-3 photons of noise, 29% of the tightest heat budget
          plate  cable   dB  settles at  net heat  budget  main heat sources
          4K     SS#304  20     2.993 K  434.9 mW     29%  cables from above 54%, fixed load 46%
          cold   NbTi    10    85.40 mK  50.81 uW     25%  fixed load 39%, cables from above 34%, attenuators 27%
          MXC#1  SS#304  30    8.771 mK  2.589 uW     14%  attenuators 58%, fixed load 39%
          72 more lines would fit. With 97 lines, it's over the temperature limit at cold.

        """,
    }

    listed = run_command("fridge.txt --csv{each("", " --plain")}").stdout
    expect listed.contains(",MXC#1 cable,MXC#1 dB,MXC#1 K\n") and listed.contains(",SS#304,30,")
  })
}

test "a # within a number is a mistake" with scenarios {
  with_tool(() => {
    expect run_command("", input: drive.trim_prefix("name drive\n").replace("0 10 20", "0 10#20"))
      == refused("line 31: expected whole decibels from 0 to 1000, but found `10#20`")
  })
}

// The example's plates, with one plan for two like groups. The first has 3 dB at each of the top
// two plates, and the second has 6 dB at the top.
fn twins(signal: Str, at_cold: Int) -> Text {
  settings = "lines 1\nsignal {signal}\nfrequency 6GHz\nattenuation {6 + at_cold}dB"
  example = samples.example_text()
  var text = "room 295K\n{settings}\n", decibels: List<Int> = [3, 3, 0, at_cold, 0]
  for line in example[example.find_bytes("cable stainless") else panic("it has one")..].lines() {
    text.add(match line.words().first() else "" {
      "cables" => "cables stainless\n"
      "attenuators" => "attenuators {decibels.remove(0)}\n"
      else => "{line}\n"
    })
  }

  "{text}group second\n{settings}\nattenuators 50K 6\nattenuators 4K 0\n"
}

test "attenuators that tie come in the groups' order" with scenarios {
  with_tool(() => {
    expect run_command("-n 1{each("", " --plain")}", input: twins("-8dBm", 30)) == CommandResult {
      stdout: """
        Tried 1 plan for 2 lines in 2 groups:
          1  acceptable

        Plan 1: 3.628e-1 photons of noise, 50% of the tightest heat budget
          plate   main       dB  second     dB  settles at  net heat  budget  main heat sources
          50K     stainless   3  stainless   6     33.35 K   8.051 W     27%  fixed load 99%
          4K      stainless   3  stainless   0     2.876 K  300.8 mW     20%  fixed load 100%
          still   stainless   0  stainless   0    857.2 mK  12.00 mW     30%  fixed load 100%
          cold    stainless  30  stainless  30    106.7 mK  100.1 uW     50%  main attenuators 40%, second attenuators 40%, fixed load 20%
          mixing  stainless   0  stainless   0    8.166 mK  1.088 uW      6%  fixed load 92%
          main: 3.628e-1 photons. 2 more lines would fit. With 4 lines, it's over the temperature limit at cold.
          second: 4.156e-1 photons. 2 more lines would fit. With 4 lines, it's over the temperature limit at cold.

        """,
    }
  })
}

test "delivered signals that tie come in the groups' order" with scenarios {
  with_tool(() => {
    expect run_command("-n 1{each("", " --plain")}", input: twins("-20dBm", 0)) == CommandResult {
      stdout: """
        Tried 1 plan for 2 lines in 2 groups:
          1  acceptable

        Plan 1: 2.908e2 photons of noise, 32% of the tightest heat budget
          plate   main       dB  second     dB  settles at  net heat  budget  main heat sources
          50K     stainless   3  stainless   6     33.35 K   8.051 W     27%  fixed load 99%
          4K      stainless   3  stainless   0     2.876 K  300.7 mW     20%  fixed load 100%
          still   stainless   0  stainless   0    857.2 mK  12.00 mW     30%  fixed load 100%
          cold    stainless   0  stainless   0    71.73 mK  20.53 uW     10%  fixed load 97%
          mixing  stainless   0  stainless   0    12.41 mK  6.028 uW     32%  main delivered signal 42%, second delivered signal 42%, fixed load 17%
          main: 2.908e2 photons. 5 more lines would fit. With 7 lines, it's over the temperature limit at mixing.
          second: 3.436e2 photons. 5 more lines would fit. With 7 lines, it's over the temperature limit at mixing.

        """,
    }
  })
}
