// The report's closing lines, which give the room for more lines or looms.
import server/scenarios { run_command }
import /src/main { check_output, with_tool }
import /src/samples
import ./fridges { drive, flux, hair, lone_loom }

test "a fridge that's full, and one that won't fill" with scenarios {
  with_tool(() => {
    full = samples.simple_text_with([("lines 10", "lines 16")])
    expect run_command("", input: full).stdout.contains("\n  0 more lines would fit. With 17 lines")
    thin = samples.simple_text_with([
      ("lines 10", "lines 999999999"),
      ("1mm2", "1e-9mm2"),
      ("100mW", "0W"),
    ])
    expect run_command("", input: thin).stdout.ends_with("\n  At least 1 more line would fit.\n")
  })
}

test "too few sweeps understate the room" with scenarios {
  with_tool(() => {
    (hurried, patient) = (run_command("simple -n 1 --sweeps 5"), run_command("simple -n 1"))
    expect hurried.stdout.ends_with("  5 more lines would fit. With 16 lines, it's not settled.\n")
    expect patient.stdout.contains("  6 more lines would fit.")
  })
}

test "another group's noise stops the count of more lines" with scenarios {
  text = drive.trim_prefix("name drive\n")
      .replace("lines 24", "lines 26")
      .replace("noise 0.01", "noise 0.00215")
    + flux
  expected = """
    Tried 24 plans for 38 lines in 2 groups:
      7  acceptable
      9  over the noise limit on main
      8  over the temperature limit at cold

    Plan 1: 2.100e-3 photons of noise, 46% of the tightest heat budget
      plate   main   dB  flux   dB  settles at  net heat  budget  main heat sources
      4K      steel  20  steel  20     3.148 K  571.7 mW     38%  main cables from above 44%, fixed load 35%, flux cables from above 20%
      cold    NbTi   10  NbTi    0    92.86 mK  65.73 uW     33%  main cables from above 32%, fixed load 30%, main attenuators 22%, flux cables from above 15%
      mixing  steel  30  steel   0    13.02 mK  8.793 uW     46%  flux delivered signal 68%, main attenuators 19%, fixed load 11%
      main: 2.100e-3 photons. 9 more lines would fit. With 36 lines, it's over the noise limit on main.
      flux: 2.523e2 photons. 10 more lines would fit. With 23 lines, it's over the noise limit on main.

    """

  check_output(text, "-n 1", expected)
}

test "the room is given in whole looms" with scenarios {
  expected = """
    Tried 6 plans for 24 lines with 60 dB of attenuation:
      5  acceptable
      1  over the temperature limit at cold

    Plan 1: 1.248e-3 photons of noise, 93% of the tightest heat budget
      plate   cable  dB  settles at  net heat  budget  main heat sources
      4K      steel  10     2.993 K  434.7 mW     29%  cables from above 54%, fixed load 46%
      cold    NbTi   20    135.7 mK  187.0 uW     93%  attenuators 80%, fixed load 11%, cables from above 9%
      mixing  steel  30    8.850 mK  2.704 uW     14%  attenuators 56%, fixed load 37%, cables from above 7%
      0 more lines would fit, in 0 looms of 12. With 36 lines, it's over the temperature limit at cold.

    Plan 2: 2.036e-3 photons of noise, 29% of the tightest heat budget
      plate   cable  dB  settles at  net heat  budget  main heat sources
      4K      steel  20     2.993 K  434.9 mW     29%  cables from above 54%, fixed load 46%
      cold    NbTi   10    85.40 mK  50.81 uW     25%  fixed load 39%, cables from above 34%, attenuators 27%
      mixing  steel  30    8.771 mK  2.589 uW     14%  attenuators 58%, fixed load 39%
      72 more lines would fit, in 6 looms of 12. With 108 lines, it's over the temperature limit at cold.

    Plan 3: 2.047e-3 photons of noise, 33% of the tightest heat budget
      plate   cable  dB  settles at  net heat  budget  main heat sources
      4K      steel  20     2.993 K  434.9 mW     29%  cables from above 54%, fixed load 46%
      cold    steel  10    93.08 mK  66.15 uW     33%  cables from above 49%, fixed load 30%, attenuators 21%
      mixing  steel  30    8.781 mK  2.603 uW     14%  attenuators 58%, fixed load 38%
      48 more lines would fit, in 4 looms of 12. With 84 lines, it's over the temperature limit at cold.

    """

  check_output(lone_loom(12), "-n 3", expected)
}

test "a loom at the top is for the first group alone" with scenarios {
  text = drive.replace("lines 24", "lines 24\nloom 12") + flux
  expected = """
    Tried 24 plans for 36 lines in 2 groups:
      17  acceptable
       7  over the temperature limit at cold

    Plan 1: 1.261e-3 photons of noise, 99% of the tightest heat budget
      plate   drive  dB  flux   dB  settles at  net heat  budget  main heat sources
      4K      steel  10  steel  20     3.126 K  552.0 mW     37%  drive cables from above 42%, fixed load 36%, flux cables from above 21%
      cold    NbTi   20  NbTi    0    139.5 mK  198.5 uW     99%  drive attenuators 75%, fixed load 10%, drive cables from above 10%
      mixing  steel  30  steel   0    13.04 mK  8.828 uW     46%  flux delivered signal 68%, drive attenuators 17%, fixed load 11%
      drive: 1.261e-3 photons. 0 more lines would fit, in 0 looms of 12. With 36 lines, it's over the temperature limit at cold.
      flux: 2.514e2 photons. 1 more line would fit. With 14 lines, it's over the temperature limit at cold.

    Plan 2: 2.090e-3 photons of noise, 46% of the tightest heat budget
      plate   drive  dB  flux   dB  settles at  net heat  budget  main heat sources
      4K      steel  20  steel  20     3.126 K  552.2 mW     37%  drive cables from above 42%, fixed load 36%, flux cables from above 21%
      cold    NbTi   10  NbTi    0    91.22 mK  62.44 uW     31%  fixed load 32%, drive cables from above 31%, drive attenuators 22%, flux cables from above 15%
      mixing  steel  30  steel   0    12.92 mK  8.655 uW     46%  flux delivered signal 69%, drive attenuators 17%, fixed load 12%
      drive: 2.090e-3 photons. 60 more lines would fit, in 5 looms of 12. With 96 lines, it's over the temperature limit at cold.
      flux: 2.514e2 photons. 20 more lines would fit. With 33 lines, it's over the temperature limit at mixing.

    """

  check_output(text, "-n 2", expected)
}

test "each group has its own loom, even of 1" with scenarios {
  text = drive.replace("lines 24", "lines 24\nloom 1") + "{flux}  loom 16\n"
  expected = """
    Tried 24 plans for 36 lines in 2 groups:
      17  acceptable
       7  over the temperature limit at cold

    Plan 1: 1.261e-3 photons of noise, 99% of the tightest heat budget
      plate   drive  dB  flux   dB  settles at  net heat  budget  main heat sources
      4K      steel  10  steel  20     3.126 K  552.0 mW     37%  drive cables from above 42%, fixed load 36%, flux cables from above 21%
      cold    NbTi   20  NbTi    0    139.5 mK  198.5 uW     99%  drive attenuators 75%, fixed load 10%, drive cables from above 10%
      mixing  steel  30  steel   0    13.04 mK  8.828 uW     46%  flux delivered signal 68%, drive attenuators 17%, fixed load 11%
      drive: 1.261e-3 photons. 0 more lines would fit, in 0 looms of 1. With 25 lines, it's over the temperature limit at cold.
      flux: 2.514e2 photons. 0 more lines would fit, in 0 looms of 16. With 28 lines, it's over the temperature limit at cold.

    Plan 2: 2.090e-3 photons of noise, 46% of the tightest heat budget
      plate   drive  dB  flux   dB  settles at  net heat  budget  main heat sources
      4K      steel  20  steel  20     3.126 K  552.2 mW     37%  drive cables from above 42%, fixed load 36%, flux cables from above 21%
      cold    NbTi   10  NbTi    0    91.22 mK  62.44 uW     31%  fixed load 32%, drive cables from above 31%, drive attenuators 22%, flux cables from above 15%
      mixing  steel  30  steel   0    12.92 mK  8.655 uW     46%  flux delivered signal 69%, drive attenuators 17%, fixed load 12%
      drive: 2.090e-3 photons. 62 more lines would fit, in 62 looms of 1. With 87 lines, it's over the temperature limit at cold.
      flux: 2.514e2 photons. 16 more lines would fit, in 1 loom of 16. With 44 lines, it's over the temperature limit at mixing.

    """

  check_output(text, "-n 2", expected)
}

test "the whole loom's verdict stops it, and not its first refused line's" with scenarios {
  expected = """
    Tried 6 plans for 24 lines with 60 dB of attenuation:
      5  acceptable
      1  over the temperature limit at cold

    Plan 1: 1.248e-3 photons of noise, 93% of the tightest heat budget
      plate   cable  dB  settles at  net heat  budget  main heat sources
      4K      steel  10     2.993 K  434.7 mW     29%  cables from above 54%, fixed load 46%
      cold    NbTi   20    135.7 mK  187.0 uW     93%  attenuators 80%, fixed load 11%, cables from above 9%
      mixing  steel  30    8.850 mK  2.704 uW     14%  attenuators 56%, fixed load 37%, cables from above 7%
      0 more lines would fit, in 0 looms of 96. With 120 lines, it's warmer than the cooling curve at cold.

    """

  check_output(lone_loom(96), "-n 1", expected)
}

test "a loom that fits whole isn't counted if a part of it doesn't" with scenarios {
  text =
    samples.dipping_text.replace("1mm2", "0.1mm2").replace("19.8K 0.98W", "19.71324K 0.971324W")
  expected = """
    Tried 1 plan for 1 line with 0 dB of attenuation:
      1  acceptable

    Plan 1: 1.041e3 photons of noise, 5% of the tightest heat budget
      plate   cable  dB  settles at  net heat  budget  main heat sources
      top     wire    0     20.28 K  27.94 mW      0%  cables from above 100%
      middle  wire    0     19.98 K  998.2 mW      5%  fixed load 100%
      bottom  wire    0     2.000 K  1.798 mW      0%  cables from above 100%
      24 more lines would fit, in 1 loom of 24. With 31 lines, it's colder than the cooling curve at middle.

    """

  check_output("loom 24\n{text}", "-n 1", expected)
}

test "every loom within 100,000 more lines fits" with scenarios {
  expected = """
    Tried 1 plan for 10 lines with 20 dB of attenuation:
      1  acceptable

    Plan 1: 1.913e1 photons of noise, 13% of the tightest heat budget
      plate  cable  dB  settles at  net heat  budget  main heat sources
      4K     hair   20     2.727 K  200.0 mW     13%  fixed load 100%
      At least 99,996 more lines would fit, in 8,333 looms of 12.

    """

  check_output(hair, "-n 1", expected)
}

test "every loom within a billion lines fits" with scenarios {
  text = hair
    .replace("lines 10\nloom 12", "lines 999997500\nloom 1000")
    .replace("-60dBm", "-90dBm")
    .replace("0.0001mm2", "1e-8mm2")
  expected = """
    Tried 1 plan for 999,997,500 lines with 20 dB of attenuation:
      1  acceptable

    Plan 1: 1.930e1 photons of noise, 16% of the tightest heat budget
      plate  cable  dB  settles at  net heat  budget  main heat sources
      4K     hair   20     2.778 K  245.4 mW     16%  fixed load 81%, cables from above 18%
      At least 2,000 more lines would fit, in 2 looms of 1,000.

    """

  check_output(text, "-n 1", expected)
}

test "no loom ends within a billion lines" with scenarios {
  text = samples.simple_text_with([
    ("lines 10", "lines 999999995\nloom 12"),
    ("1mm2", "1e-9mm2"),
    ("100mW", "0W"),
  ])
  expected = """
    Tried 3 plans for 999,999,995 lines with 20 dB of attenuation:
      3  acceptable

    Plan 1: 1.751e1 photons of noise, 3% of the tightest heat budget
      plate  cable  dB  settles at  net heat  budget  main heat sources
      upper  wire    0     22.57 K  257.1 mW      3%  cables from above 100%
      lower  wire   20     2.204 K  20.37 mW      2%  cables from above 100%
      At least 0 more lines would fit, in 0 looms of 12.

    """

  check_output(text, "-n 1", expected)
}
