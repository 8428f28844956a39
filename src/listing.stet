// Every acceptable plan as CSV, for a spreadsheet or for comparing two runs.
import io
import parallel
import ./sheet { Sheet, Source }
import ./study { Study }

// Writes the plans in the order of their numbers, and returns whether there were any. The floats
// have all their digits, so that equal text means equal results.
pub fn write(study: Study, add: fn([u8]) fails io.Error) -> Bool {
  var header = "photons,budget"
  for plate in study.fridge.plates {
    header.add(",{plate.name} cable,{plate.name} dB,{plate.name} K")
  }

  for group in study.fridge.groups[1..] {
    header.add(",{group.name} photons")
    for plate in study.fridge.plates {
      header.add(",{group.name} {plate.name} cable,{group.name} {plate.name} dB")
    }
  }

  add("{header}\n")
  match study.approach {
    :plain => write_plainly(study, add)
    :sifted => write_sheets(Source(study))
    :no_plans | :no_sweeps => false
  }
}

fn write_plainly(study: Study, add: fn([u8]) fails io.Error) -> Bool {
  var line = "", is_any_acceptable = false
  study.try_plans(0, study.plans.count, (_, plan, outcome, verdict) => {
    if verdict is not :accepted { return }
    is_any_acceptable = true
    line.clear()
    line.add("{outcome.photons[0]},{outcome.budget}")
    for group, wiring in plan.wirings {
      if group > 0 { line.add(",{outcome.photons[group]}") }
      for at, choices in study.fridge.groups[group].choices {
        line.add(",{choices.cables[wiring.cables[at]].name},{wiring.attenuators[at]}")
        if group == 0 { line.add(",{outcome.kelvin[at]}") }
      }
    }

    line.push('\n')
    add(line)
  })

  is_any_acceptable
}

// Three cores can share these evenly, and so can four.
const sheets_per_round = 12

// In each round, one core writes out the last round's sheets while the others fill the next.
// `add` can't be called there, but it's `io.with_stdout`'s, which reports any output that was lost.
fn write_sheets(source: Source) -> Bool {
  sheet_size = source.sheet_size()
  var filling = List<Sheet>(), filled = List<Sheet>(), done = 0, is_any_acceptable = false
  while done < source.candidate_count or not filled.is_empty() {
    (first, count) = (done, min(source.candidate_count - done, sheet_size * sheets_per_round))
    while filling.size * sheet_size < count { filling.push(Sheet(source)) }
    filling.truncate(count.ceil_div(sheet_size))
    _ = parallel.both_complete(
      () => for sheet in filled { Stdout.write(sheet.lines()) },
      () => filling.parallel_each((at, edit sheet) => {
        sheet.fill(first + at * sheet_size, first + min((at + 1) * sheet_size, count))
      }),
    )

    if filling.any(sheet => not sheet.lines().is_empty()) { is_any_acceptable = true }
    swap(edit filling, edit filled)
    done += count
    if Stdout.flush() is :failed(_) { break }
  }

  is_any_acceptable
}
