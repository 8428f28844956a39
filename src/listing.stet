// Every acceptable plan as CSV, for a spreadsheet or for comparing two runs.
import io
import ./study { Study }

// Writes the plans in the order of their numbers, and returns whether there were any. The floats
// have all their digits, so that equal text means equal results.
pub fn write(study: Study, add: fn([u8]) fails io.Error) -> Bool {
  plates = study.fridge.plates
  var line = "photons,budget", is_any_acceptable = false
  for plate in plates {
    line.add(",{plate.name} cable,{plate.name} dB,{plate.name} K")
  }

  add("{line}\n")
  study.try_plans(0, study.plans.count, (_, plan, outcome, verdict) => {
    if verdict is not :accepted { return }
    is_any_acceptable = true
    line.clear()
    line.add("{outcome.photons},{outcome.strain}")
    for at, plate in plates {
      line.add(",{plate.cables[plan.cables[at]].name},{plan.attenuators[at]},{outcome.kelvin[at]}")
    }

    line.push('\n')
    add(line)
  })

  is_any_acceptable
}
