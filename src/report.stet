// What the technician reads.
import unicode
import ./fridge { Fridge }
import ./heat { Flow }
import ./spare { Spare }
import ./study { Pick, Study }
import ./survey { Survey }
import ./units
import ./verdict { Verdict }

// Says how many plans there are, and what became of them.
pub fn summary(study: Study, survey: Survey) -> Text {
  fridge = study.fridge
  if study.plans.groups.find_where(group => group.count == 0) is some(at) {
    total = fridge.groups[at].attenuation
    return "No choice of attenuators adds up to {total} dB{on_group(fridge, at)}.\n"
  }

  var verdicts: List<Verdict> = [:accepted]
  for group in 0..fridge.groups.size { verdicts.push(:too_noisy(group)) }
  for at in 0..fridge.plates.size {
    verdicts.append([:over_limit(at), :above_curve(at), :below_curve(at)])
  }

  verdicts.push(:unsettled)
  verdicts.retain(verdict => verdict is :accepted or survey.count(verdict) > 0)
  rows =
    verdicts.map(verdict => row([survey.count(verdict).with_commas(), wording(fridge, verdict)]))
  lines = counted(fridge.groups.sum(group => Int(group.lines)), "line")
  scope = if fridge.groups is [only] {
    "with {only.attenuation} dB of attenuation"
  } else {
    "in {counted(fridge.groups.size, "group")}"
  }

  "Tried {counted(study.plans.count, "plan")} for {lines} {scope}:\n"
    + indented(unicode.format_table(rows, [:right]))
}

// A lone group is never named.
fn shown_name(fridge: Fridge, group: Size) -> Str? {
  if fridge.groups.size == 1 { none } else { fridge.groups[group].name }
}

fn on_group(fridge: Fridge, group: Size) -> Text {
  if shown_name(fridge, group) is some(name) { " on {name}" } else { "" }
}

fn wording(fridge: Fridge, verdict: Verdict) -> Text {
  match verdict {
    :accepted => "acceptable"
    :too_noisy(group) => "over the noise limit{on_group(fridge, group)}"
    :over_limit(at) => "over the temperature limit at {fridge.plates[at].name}"
    :above_curve(at) => "warmer than the cooling curve at {fridge.plates[at].name}"
    :below_curve(at) => "colder than the cooling curve at {fridge.plates[at].name}"
    :unsettled => "not settled"
  }
}

// Describes an acceptable plan, plate by plate. There's one of `spares` for each group.
pub fn plan(fridge: Fridge, rank: Int, pick: Pick, spares: [Spare]) -> Text {
  var headings = row(["plate"]), sides: List<unicode.Align> = [:left], closing = ""
  for group, spare in spares {
    headings.append([shown_name(fridge, group) else "cable", "dB"])
    sides.append([:left, :right])
    if shown_name(fridge, group) is some(name) {
      closing.add("{name}: {units.scientific(pick.outcome.photons[group])} photons. ")
    }

    closing.add("{room_left(fridge, group, spare)}\n")
  }

  headings.append(["settles at", "net heat", "budget", "main heat sources"])
  sides.append([:right, :right, :right])
  var rows: List<List<Text>> = [headings]
  for at, plate in fridge.plates {
    var cells = row([plate.name])
    for group, wiring in pick.plan.wirings {
      cable = fridge.groups[group].choices[at].cables[wiring.cables[at]]
      cells.append([cable.name, "{wiring.attenuators[at]}"])
    }

    kelvin = pick.outcome.kelvin[at]
    watts = plate.cooling.value_at(kelvin)
    cells.append([
      units.show(kelvin, "K"),
      units.show(watts, "W"),
      percent(watts / plate.cooling.value_at(plate.limit)),
      main_sources(fridge, heat.flows(fridge, pick.plan, pick.outcome.kelvin, at)),
    ])

    rows.push(cells)
  }

  "\nPlan {rank}: {units.scientific(pick.outcome.photons[0])} photons of noise, "
    + "{percent(pick.outcome.budget)} of the tightest heat budget\n"
    + indented(unicode.format_table(rows, sides))
    + indented(closing)
}

fn room_left(fridge: Fridge, group: Size, spare: Spare) -> Text {
  var room = "{counted(spare.lines, "more line")} would fit"
  if fridge.groups[group].loom is some(loom) {
    room.add(", in {counted(spare.lines / loom, "loom")} of {loom.with_commas()}")
  }

  obstacle = spare.obstacle else return "At least {room}."
  "{room}. With {counted(obstacle.lines, "line")}, it's {wording(fridge, obstacle.reason)}."
}

const main_share = 0.05

// Lists the sources that bring at least `main_share` of the heat that enters a plate.
fn main_sources(fridge: Fridge, flows: [Flow]) -> Text {
  entering = flows.filter(flow => flow.watts > 0.0)
  var total = 0.0
  for flow in entering { total += flow.watts }
  largest = entering.filter(flow => flow.watts / total >= main_share)
  if largest.is_empty() { return "none" }
  largest.map(flow => "{label(fridge, flow)} {percent(flow.watts / total)}").join(", ")
}

fn label(fridge: Fridge, flow: Flow) -> Text {
  if flow.group is some(group) and shown_name(fridge, group) is some(name) {
    return "{name} {flow.source.label}"
  }

  flow.source.label
}

fn percent(share: F64) -> Text { "{(100.0 * share).to_fixed(0)}%" }

fn counted(count: Int, noun: Str) -> Text {
  "{count.with_commas()} {noun}{if count == 1 { "" } else { "s" }}"
}

fn row(take cells: List<Text>) -> List<Text> { cells }

fn indented(text: Str) -> Text { text.lines().map(line => "  {line}\n").join("") }
