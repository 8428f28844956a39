import system { FakeStdout }
import ./fridge { Cable, Fridge, Group }
import ./heat
import ./model
import ./plans { Plan }
import ./samples
import ./study { Method }

with Stdout, Console = FakeStdout.new()

fn listed(take fridge: Fridge, method: Method) -> (Bool, Text) {
  study = Study(fridge, method)
  start = Stdout.out.size
  is_any_acceptable = write(study, bytes => Stdout.write(bytes))
  (is_any_acceptable, Stdout.out[start..].utf8_lossy())
}

fn compare(fridge: Fridge, max_sweeps: Size = 1000) {
  expect listed(fridge, Method { max_sweeps })
    == listed(fridge, Method { max_sweeps, is_plain: true })
}

test "the example's CSV is the plain one" { compare(samples.example()) }

test "a CSV that takes several rounds is the plain one" {
  var fridge = samples.example()
  fridge.groups[0].choices[0].attenuators.append([1, 2, 4, 7])
  study = Study(fridge)
  source = Source(study)
  expect source.candidate_count > source.sheet_size() * sheets_per_round
  compare(fridge)
}

test "a generated fridge's CSV is the plain one" (seed: u32, few_sweeps: u8?) {
  max_sweeps = few_sweeps.map(sweeps => Int(sweeps % 8)) else 1000
  for fridge in samples.assorted(seed) + samples.assorted_groups(seed) {
    compare(fridge, max_sweeps)
  }
}

test "acceptable plans in the first round, and none in the last" {
  var fridge = samples.simple()
  edit upper = fridge.groups[0].choices[0]
  upper.cables.grow_to(20_000, Cable { ..upper.cables[0], area: 1e-3 })
  study = Study(fridge)
  source = Source(study)
  expect source.candidate_count > source.sheet_size() * sheets_per_round
  expect listed(fridge, Method {}).0
}

test "a CSV with names of any length is the plain one" {
  fridge = samples.simple([("wire", "µ".repeat(each(1, 15, 16, 100)))])
  compare(fridge)
  compare(Fridge { ..fridge, groups: List.filled(3, Group { ..fridge.groups[0], lines: 3 }) })
}

test "a CSV with exponents and zeros is the plain one" {
  compare(samples.simple([("6GHz", each("1e-30Hz", "1e5GHz", "1e30Hz"))]))
}

test "a CSV with no plans, or none that's acceptable, is the plain one" {
  compare(samples.simple([("20dB", each("19dB", "20dB\nnoise 0"))]))
}

// Reads each line back, and checks it against the fridge as it was supplied.
fn check_lines(fridge: Fridge) {
  (_, text) = listed(fridge, Method {})
  for line in text.lines()[1..] {
    fields = line.split(',').list()
    var plan = Plan.blank(fridge), kelvin = List<F64>(), noise = List<F64>(), next = 0
    for index, group in fridge.groups {
      edit wiring = plan.wirings[index]
      noise.push(fields[next].to_float() else panic("{line}"))
      next += if index == 0 { 2 } else { 1 }
      for at, choices in group.choices {
        (name, decibels) = (fields[next], fields[next + 1])
        wiring.cables[at] =
          choices.cables.find_where(cable => cable.name == name) else panic("{line}")
        wiring.attenuators[at] =
          choices.attenuators.first_where(db => "{db}" == decibels) else panic("{line}")
        if index == 0 {
          kelvin.push(fields[next + 2].to_float() else panic("{line}"))
        }

        next += if index == 0 { 3 } else { 2 }
      }

      expect wiring.attenuators.sum(decibels => Int(decibels)) == group.attenuation
    }

    expect fields.size == next
    for at, plate in fridge.plates { expect plate.cooling.coldest() <= kelvin[at] <= plate.limit }
    expect heat.is_balanced(fridge, plan, kelvin)
    for at, photons in model.noise(fridge, plan, kelvin) {
      expect model.is_close(noise[at], photons)
      expect noise[at] <= (fridge.groups[at].noise_limit else noise[at])
    }
  }
}

test "each line is a plan that balances at the line's temperatures" (seed: u32) {
  for fridge in samples.assorted(seed) + samples.assorted_groups(seed) { check_lines(fridge) }
}

test "each line of the example's CSV is a plan that balances" { check_lines(samples.example()) }
