import system { FakeStdout }
import ./fridge { Fridge }
import ./samples
import ./study { Method }

with Stdout, Console = FakeStdout.new()

fn listed(take fridge: Fridge, method: Method) -> (Bool, Text) {
  study = Study(fridge, method)
  start = Stdout.out.size
  is_any_acceptable = write(study, bytes => Stdout.write(bytes))
  (is_any_acceptable, Stdout.out[start..].utf8_lossy())
}

fn compare(fridge: Fridge, max_sweeps: Size = 1000) {
  expect listed(fridge, Method { max_sweeps })
    == listed(fridge, Method { max_sweeps, is_plain: true })
}

test "the example, which takes several rounds" {
  study = Study(samples.example())
  source = Source(study)
  expect source.candidate_count > source.sheet_size() * sheets_per_round
  compare(samples.example())
}

test "a generated fridge" (seed: u32, few_sweeps: u8?) {
  max_sweeps = few_sweeps.map(sweeps => Int(sweeps % 8)) else 1000
  for fridge in samples.assorted(seed) { compare(fridge, max_sweeps) }
}

test "names of any length" {
  compare(samples.simple([("wire", "µ".repeat(each(1, 15, 16, 100)))]))
}

test "floats that need an exponent, and zeros" {
  compare(samples.simple([("6GHz", each("1e-30Hz", "1e5GHz", "1e30Hz"))]))
}

test "no plans, or none that's acceptable" {
  compare(samples.simple([("20dB", each("19dB", "20dB\nnoise 0"))]))
}
