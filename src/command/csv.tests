// What --csv prints.
import server/scenarios { CommandResult, run_command }
import /src/main { check_output, with_tool }
import ./fridges { drive, flux }

const csv_header = "photons,budget,upper cable,upper dB,upper K,lower cable,lower dB,lower K"

fn shortened(line: Str) -> Text {
  line.split(',').map(field => field.to_float()?.to_fixed(2) else copy field).join(" ")
}

test "CSV has every acceptable plan, whatever --top says" with scenarios {
  with_tool(() => {
    listed = run_command("simple --csv --top 1")
    expect listed.exit_code == 0 and listed == run_command("simple --csv --plain")
    [header, even, uneven] = listed.stdout.lines() else panic("expected two plans")
    expect header == csv_header
    expect shortened(even) == "48.14 0.53 wire 10.00 49.77 wire 10.00 7.25"
    expect shortened(uneven) == "183.40 0.45 wire 20.00 50.46 wire 0.00 6.50"
    expect run_command("simple --csv --sweeps 1")
      == CommandResult { exit_code: 1, stdout: "{csv_header}\n" }
  })
}

test "each further group adds columns to the CSV" with scenarios {
  text = drive + flux.replace("lines 12", "lines 60")
  expected = """
    photons,budget,4K cable,4K dB,4K K,cold cable,cold dB,cold K,mixing cable,mixing dB,mixing K,flux photons,flux 4K cable,flux 4K dB,flux cold cable,flux cold dB,flux mixing cable,flux mixing dB

    """

  check_output(text, "--csv", expected, exit_code: 1)
}
