// What the command reads, and what it refuses.
import server/scenarios { CommandResult, run_command, write_file }
import /src/main { with_tool }
import ./fridges { doubling_groups, drive, flux, lone_loom }

test "standard input from another editor, in other units" with scenarios {
  text = drive
    .replace("6GHz", "6000MHz")
    .replace("1.8mm2", "1.8e-6m2")
    .replace("500mm", "50cm")
    .replace("400mm", "0.4m")
    .replace("load 20uW", "load 20µW")
    .replace("load 1uW", "load 1000nW")
    .replace(" ", "\t")
    .replace("\n", "\r\n")
  expected = """
    Tried 6 plans for 24 lines with 60 dB of attenuation:
      5  acceptable
      1  over the temperature limit at cold

    Plan 1: 1.248e-3 photons of noise, 93% of the tightest heat budget
      plate   cable  dB  settles at  net heat  budget  main heat sources
      4K      steel  10     2.993 K  434.7 mW     29%  cables from above 54%, fixed load 46%
      cold    NbTi   20    135.7 mK  187.0 uW     93%  attenuators 80%, fixed load 11%, cables from above 9%
      mixing  steel  30    8.850 mK  2.704 uW     14%  attenuators 56%, fixed load 37%, cables from above 7%
      1 more line would fit. With 26 lines, it's over the temperature limit at cold.

    Plan 2: 2.036e-3 photons of noise, 29% of the tightest heat budget
      plate   cable  dB  settles at  net heat  budget  main heat sources
      4K      steel  20     2.993 K  434.9 mW     29%  cables from above 54%, fixed load 46%
      cold    NbTi   10    85.40 mK  50.81 uW     25%  fixed load 39%, cables from above 34%, attenuators 27%
      mixing  steel  30    8.771 mK  2.589 uW     14%  attenuators 58%, fixed load 39%
      72 more lines would fit. With 97 lines, it's over the temperature limit at cold.

    Plan 3: 2.047e-3 photons of noise, 33% of the tightest heat budget
      plate   cable  dB  settles at  net heat  budget  main heat sources
      4K      steel  20     2.993 K  434.9 mW     29%  cables from above 54%, fixed load 46%
      cold    steel  10    93.08 mK  66.15 uW     33%  cables from above 49%, fixed load 30%, attenuators 21%
      mixing  steel  30    8.781 mK  2.603 uW     14%  attenuators 58%, fixed load 38%
      49 more lines would fit. With 74 lines, it's over the temperature limit at cold.

    """

  with_tool(() => {
    expect run_command("", input: "\u{feff}{text}") == CommandResult { stdout: expected }
  })
}

test "a name may have a # after its first character" with scenarios {
  with_tool(() => {
    write_file(
      "fridge.txt",
      drive
        .replace("name drive", "#bench 2")
        .replace("lines 24", "lines 24\t#two looms")
        .replace("steel", "SS#304")
        .replace("plate mixing", "plate MXC#1 # the coldest")
        .replace("0 20 30", "0 20 30 #40"),
    )
    expect run_command("fridge.txt -n 2{each("", " --plain")}") == CommandResult {
      stdout: """
        Tried 6 plans for 24 lines with 60 dB of attenuation:
          5  acceptable
          1  over the temperature limit at cold

        Plan 1: 1.248e-3 photons of noise, 93% of the tightest heat budget
          plate  cable   dB  settles at  net heat  budget  main heat sources
          4K     SS#304  10     2.993 K  434.7 mW     29%  cables from above 54%, fixed load 46%
          cold   NbTi    20    135.7 mK  187.0 uW     93%  attenuators 80%, fixed load 11%, cables from above 9%
          MXC#1  SS#304  30    8.850 mK  2.704 uW     14%  attenuators 56%, fixed load 37%, cables from above 7%
          1 more line would fit. With 26 lines, it's over the temperature limit at cold.

        Plan 2: 2.036e-3 photons of noise, 29% of the tightest heat budget
          plate  cable   dB  settles at  net heat  budget  main heat sources
          4K     SS#304  20     2.993 K  434.9 mW     29%  cables from above 54%, fixed load 46%
          cold   NbTi    10    85.40 mK  50.81 uW     25%  fixed load 39%, cables from above 34%, attenuators 27%
          MXC#1  SS#304  30    8.771 mK  2.589 uW     14%  attenuators 58%, fixed load 39%
          72 more lines would fit. With 97 lines, it's over the temperature limit at cold.

        """,
    }

    listed = run_command("fridge.txt --csv{each("", " --plain")}").stdout
    expect listed.contains(",MXC#1 cable,MXC#1 dB,MXC#1 K\n") and listed.contains(",SS#304,30,")
  })
}

fn refused(message: Str) -> CommandResult {
  CommandResult { exit_code: 2, stderr: "heatbudget: {message}\n" }
}

test "mistakes exit with 2" with scenarios {
  with_tool(() => {
    expect run_command("x") == refused("\"x\": no such file or folder")
    expect run_command("", input: "") == refused("`room` is missing")
    expect run_command("", input: "\nroom 4")
      == refused("line 2: expected a temperature, such as 4.2K or 20mK, but found `4`")
    write_file("binary", [u8(0xff)])
    expect run_command("binary") == refused("the file isn't UTF-8")
    expect run_command("simple {each("--top -1", "--rank cost", "--sweeps x")}").exit_code == 2
  })
}

test "a mistake in a group's list exits with 2" with scenarios {
  with_tool(() => {
    expect run_command("", input: "{drive}{flux}  cables 4K steel NbTi\n")
      == refused("line 54: NbTi's conductivity has to cover 2.500 K to 295.0 K")
    expect run_command("", input: "{drive}{flux}  attenuators still 0 10\n")
      == refused("line 54: there's no plate named still")
  })
}

test "a mistake in a loom exits with 2" with scenarios {
  with_tool(() => {
    expect run_command("", input: lone_loom(0))
      == refused("line 3: expected a whole number from 1 to 1,000")
    expect run_command("", input: "{drive}{flux}  loom 1001\n")
      == refused("line 54: expected a whole number from 1 to 1,000")
  })
}

test "a # within a number is a mistake" with scenarios {
  with_tool(() => {
    expect run_command("", input: drive.trim_prefix("name drive\n").replace("0 10 20", "0 10#20"))
      == refused("line 31: expected whole decibels from 0 to 1000, but found `10#20`")
  })
}

test "2^62 plans are counted, and 2^63 are refused" with scenarios {
  expected = """
    Tried 4,611,686,018,427,387,904 plans for 620 lines in 62 groups:
                              0  acceptable
      4,611,686,018,427,387,904  not settled

    """

  with_tool(() => {
    expect run_command("--sweeps 0", input: doubling_groups(62))
      == CommandResult { exit_code: 1, stdout: expected }
    expect run_command("--sweeps 0", input: doubling_groups(63))
      == refused("there are too many plans to count")
  })
}
