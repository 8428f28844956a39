// The report on several groups, and the order of their heat sources.
import server/scenarios { CommandResult, run_command }
import /src/main { check_output, with_tool }
import /src/samples
import ./fridges { drive, flux, pump, twins }

test "a report on two groups" with scenarios {
  expected = """
    Tried 24 plans for 36 lines in 2 groups:
      17  acceptable
       7  over the temperature limit at cold

    Plan 1: 1.261e-3 photons of noise, 99% of the tightest heat budget
      plate   drive  dB  flux   dB  settles at  net heat  budget  main heat sources
      4K      steel  10  steel  20     3.126 K  552.0 mW     37%  drive cables from above 42%, fixed load 36%, flux cables from above 21%
      cold    NbTi   20  NbTi    0    139.5 mK  198.5 uW     99%  drive attenuators 75%, fixed load 10%, drive cables from above 10%
      mixing  steel  30  steel   0    13.04 mK  8.828 uW     46%  flux delivered signal 68%, drive attenuators 17%, fixed load 11%
      drive: 1.261e-3 photons. 0 more lines would fit. With 25 lines, it's over the temperature limit at cold.
      flux: 2.514e2 photons. 1 more line would fit. With 14 lines, it's over the temperature limit at cold.

    Plan 2: 2.090e-3 photons of noise, 46% of the tightest heat budget
      plate   drive  dB  flux   dB  settles at  net heat  budget  main heat sources
      4K      steel  20  steel  20     3.126 K  552.2 mW     37%  drive cables from above 42%, fixed load 36%, flux cables from above 21%
      cold    NbTi   10  NbTi    0    91.22 mK  62.44 uW     31%  fixed load 32%, drive cables from above 31%, drive attenuators 22%, flux cables from above 15%
      mixing  steel  30  steel   0    12.92 mK  8.655 uW     46%  flux delivered signal 69%, drive attenuators 17%, fixed load 12%
      drive: 2.090e-3 photons. 62 more lines would fit. With 87 lines, it's over the temperature limit at cold.
      flux: 2.514e2 photons. 20 more lines would fit. With 33 lines, it's over the temperature limit at mixing.

    """

  check_output(drive + flux, "-n 2", expected)
}

test "three groups, one with lists of its own" with scenarios {
  text = drive.replace("cable steel", "{flux}{pump}cable steel")
  expected = """
    Tried 96 plans for 40 lines in 3 groups:
      32  acceptable
      32  over the noise limit on pump
      32  over the temperature limit at cold

    Plan 1: 2.693e-3 photons of noise, 49% of the tightest heat budget
      plate   drive  dB  flux   dB  pump   dB  settles at  net heat  budget  main heat sources
      4K      steel  20  steel  20  steel  20     3.172 K  593.0 mW     40%  drive cables from above 39%, fixed load 34%, flux cables from above 20%, pump cables from above 7%
      cold    NbTi   20  NbTi    0  NbTi   10    102.1 mK  86.24 uW     43%  drive cables from above 23%, fixed load 23%, pump attenuators 21%, drive attenuators 17%, flux cables from above 12%
      mixing  steel  20  steel   0  steel  20    13.39 mK  9.346 uW     49%  flux delivered signal 64%, pump attenuators 21%, fixed load 11%
      drive: 2.693e-3 photons. 51 more lines would fit. With 76 lines, it's over the temperature limit at cold.
      flux: 2.533e2 photons. 19 more lines would fit. With 32 lines, it's over the temperature limit at mixing.
      pump: 1.559e-2 photons. 18 more lines would fit. With 23 lines, it's over the temperature limit at mixing.

    """

  check_output(text, "-n 1 --rank heat", expected)
}

test "the first group whose total can't be made is named" with scenarios {
  text = drive + flux.replace("20dB", "25dB") + pump.replace("50dB", "3dB")
  check_output(text, "-n 3", "No choice of attenuators adds up to 25 dB on flux.\n", exit_code: 1)
}

test "with many groups, no heat source may be a main one" with scenarios {
  with_tool(() => {
    var text =
      samples.simple_text_with([("lines 10", "lines 1"), ("100mW", "0W"), ("1mm2", "0.1mm2")])
    for at in 0..24 {
      text.add("\ngroup g{at}\nlines 1\nsignal 0W\nfrequency 1GHz\nattenuation 0dB")
    }

    expect run_command("-n 1", input: text).stdout.count("%  none\n") == 2
  })
}

test "attenuators that tie come in the groups' order" with scenarios {
  with_tool(() => {
    expect run_command("-n 1{each("", " --plain")}", input: twins("-8dBm", 30)) == CommandResult {
      stdout: """
        Tried 1 plan for 2 lines in 2 groups:
          1  acceptable

        Plan 1: 3.628e-1 photons of noise, 50% of the tightest heat budget
          plate   main       dB  second     dB  settles at  net heat  budget  main heat sources
          50K     stainless   3  stainless   6     33.35 K   8.051 W     27%  fixed load 99%
          4K      stainless   3  stainless   0     2.876 K  300.8 mW     20%  fixed load 100%
          still   stainless   0  stainless   0    857.2 mK  12.00 mW     30%  fixed load 100%
          cold    stainless  30  stainless  30    106.7 mK  100.1 uW     50%  main attenuators 40%, second attenuators 40%, fixed load 20%
          mixing  stainless   0  stainless   0    8.166 mK  1.088 uW      6%  fixed load 92%
          main: 3.628e-1 photons. 2 more lines would fit. With 4 lines, it's over the temperature limit at cold.
          second: 4.156e-1 photons. 2 more lines would fit. With 4 lines, it's over the temperature limit at cold.

        """,
    }
  })
}

test "delivered signals that tie come in the groups' order" with scenarios {
  with_tool(() => {
    expect run_command("-n 1{each("", " --plain")}", input: twins("-20dBm", 0)) == CommandResult {
      stdout: """
        Tried 1 plan for 2 lines in 2 groups:
          1  acceptable

        Plan 1: 2.908e2 photons of noise, 32% of the tightest heat budget
          plate   main       dB  second     dB  settles at  net heat  budget  main heat sources
          50K     stainless   3  stainless   6     33.35 K   8.051 W     27%  fixed load 99%
          4K      stainless   3  stainless   0     2.876 K  300.7 mW     20%  fixed load 100%
          still   stainless   0  stainless   0    857.2 mK  12.00 mW     30%  fixed load 100%
          cold    stainless   0  stainless   0    71.73 mK  20.53 uW     10%  fixed load 97%
          mixing  stainless   0  stainless   0    12.41 mK  6.028 uW     32%  main delivered signal 42%, second delivered signal 42%, fixed load 17%
          main: 2.908e2 photons. 5 more lines would fit. With 7 lines, it's over the temperature limit at mixing.
          second: 3.436e2 photons. 5 more lines would fit. With 7 lines, it's over the temperature limit at mixing.

        """,
    }
  })
}
