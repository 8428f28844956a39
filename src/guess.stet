// Guesses which choice to divide a family by, so that the bounds on its parts leave less doubt. A
// guess changes how long a search takes, and no answer. It's none if no choice would help.
import ./attenuator
import ./bounder { GroupBounder }
import ./bounds { PlateBounds }
import ./family { Choice, Family }
import ./screen { Doubt, Screen }
import ./wiring_set { Cut, WiringSet }

pub fn for_doubt(screen: Screen, family: Family, plates: [PlateBounds], doubt: Doubt) -> Choice? {
  match doubt {
    :heat(at) => for_heat(screen, family, plates, at)
    :overheating(at, swept) => for_heat(screen, family, swept, at)
    :ending(at) => for_ending(screen, family, plates, at)
    :noise(group) => for_noise(screen, family, plates, group)
  }
}

// A part may be sure to end, if it has no heavy cable or keeps off a flat stretch. But perhaps none
// is, so this divides only a family that would take far longer to solve than to check.
fn for_ending(screen: Screen, family: Family, plates: [PlateBounds], slowest: Size) -> Choice? {
  if family.size() <= 100 * screen.check_cost { return none }
  for_heat(screen, family, plates, slowest)
}

pub fn for_budget(screen: Screen, family: Family, plates: [PlateBounds]) -> Choice? {
  tightest =
    largest(plates.size, at => plates[at].heat.high / screen.tables.stages[at].cooling_at_limit)
  for_heat(screen, family, plates, try tightest)
}

// Once a group's attenuators are chosen, only their temperatures leave its noise in doubt.
pub fn for_noise(screen: Screen, family: Family, plates: [PlateBounds], group: Size) -> Choice? {
  set = family.sets[group]
  if set.is_open(:attenuator) { return Choice { group, cut: :attenuator } }
  photon_kelvin = screen.tables.groups[group].photon_kelvin
  var below: Int = screen.fridge.groups[group].attenuation
  vaguest = largest(plates.size, at => {
    (kelvin, decibels) = (plates[at].kelvin, set.attenuators[at])
    below -= decibels
    if decibels == 0 { return 0.0 }
    own_width = attenuator.thermal_photons(photon_kelvin, kelvin.high)
      - attenuator.thermal_photons(photon_kelvin, kelvin.low)
    own_width * (1.0 - attenuator.share_passed(decibels)) * attenuator.share_passed(below)
  })

  for_heat(screen, family, plates, try vaguest)
}

// Returns none if no amount is above zero.
inline fn largest(count: Size, amount: fn(Size) -> F64) -> Size? {
  var found: Size? = none, most = 0.0
  for at in 0..count {
    next = amount(at)
    if next > most { (found, most) = (at, next) }
  }

  found
}

// A cut that would tell more about `plate`, and roughly how much heat in doubt depends on it.
data Lead { cut: Cut = :attenuator, plate: Size? = none, watts: F64 = 0.0 }

inline fn Lead.consider(edit self, family: Family, cut: Cut, plate: Size, watts: F64) {
  if watts > @watts and family.sets.any(set => set.is_open(cut)) {
    self = Lead { cut, plate, watts }
  }
}

// Finds the choice that a plate's heat depends on most. It looks up the stack and then down, and
// `share` is how much of the doubt about another plate's heat the cables bring to this one.
fn for_heat(screen: Screen, family: Family, plates: [PlateBounds], doubtful: Size) -> Choice? {
  (bounder, tables) = (screen.bounder, screen.tables)
  var best = Lead {}, share = 1.0
  for at in reverse 0..doubtful + 1 {
    by_cables = heat_in_doubt_from_cables(screen, family, plates, at)
    best.consider(family, :attenuator, at, share * plates[at].signal_heat.width())
    best.consider(family, :cable(at), at, share * by_cables)
    if at == 0 { break }
    brought = share * (plates[at - 1].heat_below.width() - by_cables)
    if not (brought > best.watts) { break }
    share = min(share, brought / bounder.entering(tables, family, plates, at - 1).width())
  }

  share = 1.0
  for at in doubtful + 1..plates.size {
    if share * plates[at - 1].heat_below.width() > best.watts {
      by_cables = heat_in_doubt_from_cables(screen, family, plates, at)
      best.consider(family, :cable(at), at, share * by_cables)
    }

    brought = share * plates[at].heat_above.width()
    if not (brought > best.watts) { break }
    share = min(share, brought / bounder.entering(tables, family, plates, at).width())
    best.consider(family, :attenuator, at, share * plates[at].signal_heat.width())
  }

  plate = best.plate else return family.open_choice()
  Choice { group: try group_to_cut(screen, family, plates, best.cut, plate), cut: best.cut }
}

// Returns roughly how much heat depends on which cables all the groups have in a span.
inline fn heat_in_doubt_from_cables(
  screen: Screen,
  family: Family,
  plates: [PlateBounds],
  span: Size,
) -> F64 {
  cell = warmest_cell_above(screen, plates, span)
  var total = 0.0
  for group, set in family.sets {
    total += screen.bounder.groups[group].heaviest_less_lightest(set, span, cell)
  }

  total
}

// Returns the cell that begins where a span's upper end is at its warmest. The room has just one.
inline fn warmest_cell_above(screen: Screen, plates: [PlateBounds], span: Size) -> Size {
  above = plates.get(span - 1) else return 0
  min(above.last_cell + 1, screen.tables.stages[span - 1].cells.size - 1)
}

// Of the groups that `cut` can divide, picks the one that it tells the most about plate `at`.
inline fn group_to_cut(
  screen: Screen,
  family: Family,
  plates: [PlateBounds],
  cut: Cut,
  at: Size,
) -> Size? {
  var best: Size? = none, most = 0.0
  for group, set in family.sets {
    if not set.is_open(cut) { continue }
    bounder = screen.bounder.groups[group]
    watts = match cut {
      :cable(_) => bounder.heaviest_less_lightest(set, at, warmest_cell_above(screen, plates, at))
      :attenuator => signal_heat_width(bounder, set, at)
    }

    if best is none or watts > most { (best, most) = (group, watts) }
  }

  best
}

inline fn signal_heat_width(bounder: GroupBounder, set: WiringSet, at: Size) -> F64 {
  var width = 0.0
  bounder.each_signal_heat(set, (plate, heat) => {
    if plate == at { width = heat.width() }
  })

  width
}
