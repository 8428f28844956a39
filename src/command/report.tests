// The report on one group: its counts, its plans and their order.
import server/scenarios { CommandResult, run_command }
import /src/main { check_output, with_tool }
import /src/samples
import ./fridges { drive }

// plain.tests works this plan out by hand.
const simple_report = """
  Tried 3 plans for 10 lines with 20 dB of attenuation:
    2  acceptable
    1  warmer than the cooling curve at lower

  Plan 1: 4.814e1 photons of noise, 53% of the tightest heat budget
    plate  cable  dB  settles at  net heat  budget  main heat sources
    upper  wire   10     49.77 K   2.977 W     30%  cables from above 74%, attenuators 26%
    lower  wire   10     7.252 K  525.2 mW     53%  cables from above 81%, attenuators 17%
    6 more lines would fit. With 17 lines, it's warmer than the cooling curve at lower.

  """

test "a report, from a file or from standard input" with scenarios {
  with_tool(() => {
    expect run_command("simple -n 1") == CommandResult { stdout: simple_report }
    expect run_command("--top 1 --plain", input: samples.simple_text)
      == CommandResult { stdout: simple_report }
  })
}

const example_report = """
  Tried 19,080 plans for 48 lines with 60 dB of attenuation:
    5,043  acceptable
    9,357  over the noise limit
      360  over the temperature limit at cold
    3,168  warmer than the cooling curve at cold
    1,152  over the temperature limit at mixing

  Plan 1: 1.326e-3 photons of noise, 83% of the tightest heat budget
    plate   cable      dB  settles at  net heat  budget  main heat sources
    50K     stainless   0     33.84 K   9.218 W     31%  fixed load 87%, cables from above 13%
    4K      stainless  10     2.906 K  325.0 mW     22%  fixed load 92%, cables from above 6%
    still   NbTi        7    871.2 mK  12.66 mW     32%  fixed load 95%
    cold    NbTi       13    128.7 mK  166.0 uW     83%  attenuators 87%, fixed load 12%
    mixing  stainless  30    14.56 mK  8.913 uW     47%  attenuators 85%, fixed load 11%
    11 more lines would fit. With 60 lines, it's over the temperature limit at cold.

  """

test "the report in the README" with scenarios {
  with_tool(() => {
    expect run_command("--top 1", input: samples.example_text()).stdout == example_report
  })
}

test "a lone group's name isn't shown" with scenarios {
  expected = """
    Tried 6 plans for 24 lines with 60 dB of attenuation:
      5  acceptable
      1  over the temperature limit at cold

    Plan 1: 1.248e-3 photons of noise, 93% of the tightest heat budget
      plate   cable  dB  settles at  net heat  budget  main heat sources
      4K      steel  10     2.993 K  434.7 mW     29%  cables from above 54%, fixed load 46%
      cold    NbTi   20    135.7 mK  187.0 uW     93%  attenuators 80%, fixed load 11%, cables from above 9%
      mixing  steel  30    8.850 mK  2.704 uW     14%  attenuators 56%, fixed load 37%, cables from above 7%
      1 more line would fit. With 26 lines, it's over the temperature limit at cold.

    """

  check_output(drive, "-n 1", expected)
}

test "heat that flows up is named among a plate's sources" with scenarios {
  text =
    samples.simple_text_with([("cooling 2K 0W", "load 3W\ncooling 80K 0W"), ("12K 1W", "180K 10W")])
  expected = """
    Tried 3 plans for 10 lines with 20 dB of attenuation:
      3  acceptable

    Plan 1: 2.117e2 photons of noise, 39% of the tightest heat budget
      plate  cable  dB  settles at  net heat  budget  main heat sources
      upper  wire   20     58.70 K   3.870 W     39%  cables from above 62%, attenuators 26%, cables from below 12%
      lower  wire    0     105.4 K   2.543 W     25%  fixed load 100%
      26 more lines would fit. With 37 lines, it's warmer than the cooling curve at upper.

    """

  check_output(text, "-n 1", expected)
}

test "the two rankings put different plans first" with scenarios {
  with_tool(() => {
    by_noise = run_command("simple").stdout
    expect by_noise.contains("Plan 1: 4.814e1") and by_noise.contains("Plan 2: 1.834e2")
    by_heat = run_command("simple --rank heat").stdout
    expect by_heat.contains("Plan 1: 1.834e2") and by_heat.contains("Plan 2: 4.814e1")
  })
}

test "plans that tie are listed in the file's order" with scenarios {
  expected = """
    Tried 12 plans for 10 lines with 20 dB of attenuation:
      8  acceptable
      4  warmer than the cooling curve at lower

    Plan 1: 1.834e2 photons of noise, 45% of the tightest heat budget
      plate  cable  dB  settles at  net heat  budget  main heat sources
      upper  wire   20     50.46 K   3.046 W     30%  cables from above 72%, attenuators 28%
      lower  wire    0     6.496 K  449.6 mW     45%  cables from above 98%
      7 more lines would fit. With 18 lines, it's warmer than the cooling curve at lower.

    Plan 2: 1.834e2 photons of noise, 45% of the tightest heat budget
      plate  cable  dB  settles at  net heat  budget  main heat sources
      upper  wire   20     50.46 K   3.046 W     30%  cables from above 72%, attenuators 28%
      lower  twin    0     6.496 K  449.6 mW     45%  cables from above 98%
      7 more lines would fit. With 18 lines, it's warmer than the cooling curve at lower.

    Plan 3: 1.834e2 photons of noise, 45% of the tightest heat budget
      plate  cable  dB  settles at  net heat  budget  main heat sources
      upper  twin   20     50.46 K   3.046 W     30%  cables from above 72%, attenuators 28%
      lower  wire    0     6.496 K  449.6 mW     45%  cables from above 98%
      7 more lines would fit. With 18 lines, it's warmer than the cooling curve at lower.

    Plan 4: 1.834e2 photons of noise, 45% of the tightest heat budget
      plate  cable  dB  settles at  net heat  budget  main heat sources
      upper  twin   20     50.46 K   3.046 W     30%  cables from above 72%, attenuators 28%
      lower  twin    0     6.496 K  449.6 mW     45%  cables from above 98%
      7 more lines would fit. With 18 lines, it's warmer than the cooling curve at lower.

    Plan 5: 4.814e1 photons of noise, 53% of the tightest heat budget
      plate  cable  dB  settles at  net heat  budget  main heat sources
      upper  wire   10     49.77 K   2.977 W     30%  cables from above 74%, attenuators 26%
      lower  wire   10     7.252 K  525.2 mW     53%  cables from above 81%, attenuators 17%
      6 more lines would fit. With 17 lines, it's warmer than the cooling curve at lower.

    """

  check_output(samples.twin_cables_text(), "-n 5 --rank heat", expected)
}

test "every kind of refusal is counted" with scenarios {
  with_tool(() => {
    edits = [("20dB", "20dB\nnoise 100"), ("12K 1W", "22K 2W\nlimit 7.25K")]
    expect run_command("", input: samples.simple_text_with(edits)) == CommandResult {
      exit_code: 1,
      stdout: """
        Tried 3 plans for 10 lines with 20 dB of attenuation:
          0  acceptable
          1  over the noise limit
          2  over the temperature limit at lower

        """,
    }

    cold = run_command("", input: samples.simple_text_with([("2K 0W", "8K 0.6W")]))
    expect cold.exit_code == 1
    expect cold.stdout.contains("  2  colder than the cooling curve at lower\n")
    hurried = run_command("simple --sweeps 1")
    expect hurried.exit_code == 1 and hurried.stdout.ends_with("  2  not settled\n")
  })
}

test "a total that the attenuators can't make" with scenarios {
  with_tool(() => {
    expect run_command("", input: samples.simple_text_with([("20dB", "25dB")]))
      == CommandResult { exit_code: 1, stdout: "No choice of attenuators adds up to 25 dB.\n" }
  })
}
