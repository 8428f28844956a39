// What the technician reads.
import unicode
import ./fridge { Fridge }
import ./heat { Flow }
import ./spare { Spare }
import ./study { Pick, Study }
import ./survey { Survey }
import ./units
import ./verdict { Verdict }

// Says how many plans there are, and what became of them.
pub fn summary(study: Study, survey: Survey) -> Text {
  fridge = study.fridge
  if study.plans.count == 0 {
    return "No choice of attenuators adds up to {fridge.groups[0].attenuation} dB.\n"
  }

  var verdicts: List<Verdict> = [:accepted, :too_noisy(0)]
  for at in 0..fridge.plates.size {
    verdicts.append([:over_limit(at), :above_curve(at), :below_curve(at)])
  }

  verdicts.push(:unsettled)
  verdicts.retain(verdict => verdict is :accepted or survey.count(verdict) > 0)
  rows =
    verdicts.map(verdict => row([survey.count(verdict).with_commas(), wording(fridge, verdict)]))
  "Tried {counted(study.plans.count, "plan")} for {counted(fridge.groups[0].lines, "line")} "
    + "with {fridge.groups[0].attenuation} dB of attenuation:\n"
    + indented(unicode.format_table(rows, [:right]))
}

fn wording(fridge: Fridge, verdict: Verdict) -> Text {
  match verdict {
    :accepted => "acceptable"
    :too_noisy(_) => "over the noise limit"
    :over_limit(at) => "over the temperature limit at {fridge.plates[at].name}"
    :above_curve(at) => "warmer than the cooling curve at {fridge.plates[at].name}"
    :below_curve(at) => "colder than the cooling curve at {fridge.plates[at].name}"
    :unsettled => "not settled"
  }
}

// Describes an acceptable plan, plate by plate.
pub fn plan(fridge: Fridge, rank: Int, pick: Pick, spare: Spare) -> Text {
  var rows: List<List<Text>> = [
    row(["plate", "cable", "dB", "settles at", "net heat", "budget", "main heat sources"]),
  ]

  for at, plate in fridge.plates {
    kelvin = pick.outcome.kelvin[at]
    watts = plate.cooling.value_at(kelvin)
    rows.push([
      plate.name,
      fridge.groups[0].choices[at].cables[pick.plan.layouts[0].cables[at]].name,
      "{pick.plan.layouts[0].attenuators[at]}",
      units.show(kelvin, "K"),
      units.show(watts, "W"),
      percent(watts / plate.cooling.value_at(plate.limit)),
      main_sources(heat.flows(fridge, pick.plan, pick.outcome.kelvin, at)),
    ])
  }

  "\nPlan {rank}: {units.scientific(pick.outcome.photons[0])} photons of noise, "
    + "{percent(pick.outcome.strain)} of the tightest heat budget\n"
    + indented(unicode.format_table(rows, [:left, :left, :right, :right, :right, :right]))
    + indented(room_left(fridge, spare))
}

fn room_left(fridge: Fridge, spare: Spare) -> Text {
  more = counted(spare.lines, "more line")
  obstacle = spare.obstacle else return "At least {more} would fit."
  refused = counted(fridge.groups[0].lines + spare.lines + 1, "line")
  "{more} would fit. With {refused}, it's {wording(fridge, obstacle)}."
}

const main_share = 0.05

// Lists the sources that bring at least `main_share` of the heat that enters a plate.
fn main_sources(flows: [Flow]) -> Text {
  entering = flows.filter(flow => flow.watts > 0.0)
  if entering.is_empty() { return "none" }
  var total = 0.0
  for flow in entering { total += flow.watts }
  largest = entering.filter(flow => flow.watts / total >= main_share)
  largest.map(flow => "{flow.source.label} {percent(flow.watts / total)}").join(", ")
}

fn percent(share: F64) -> Text { "{(100.0 * share).to_fixed(0)}%" }

fn counted(count: Int, noun: Str) -> Text {
  "{count.with_commas()} {noun}{if count == 1 { "" } else { "s" }}"
}

fn row(take cells: List<Text>) -> List<Text> { cells }

fn indented(text: Str) -> Text { text.lines().map(line => "  {line}\n").join("") }
