// Gives a whole family of plans the solvers' verdict, wherever its bounds leave no doubt of it.
import ./attenuator
import ./bounder { Bounder }
import ./bounds { Bounds, NoiseBounds, PlateBounds, Range }
import ./family { Choice, Family }
import ./fridge { Fridge }
import ./margins
import ./noise { GroupNoise }
import ./plans { Plans }
import ./tables { Tables }
import ./verdict { Verdict }
import ./wiring_set { Cut }

pub type Screen {
  fridge: read Fridge,
  tables: read Tables,
  max_sweeps: Size,
  bounder: Bounder,
  // Finding out whether a family is sure to end takes about as long as solving this many plans.
  check_cost: Int,
  // What's known of all the plans.
  widest: List<PlateBounds>,
  do_all_end: Bool = false,
}

pub fn Screen.new(fridge: Fridge, tables: Tables, plans: Plans, max_sweeps: Size) -> Screen {
  require plans.count > 0

  all = Family(plans)
  bounder = Bounder(fridge, tables, plans)
  var screen = Screen {
    fridge,
    tables,
    max_sweeps,
    check_cost: tables.stages.sum(stage => stage.cells.size) / 4,
    widest: bounder.whole_curves(tables, all),
    bounder,
  }

  known = screen.bounds(all)
  (screen.widest, screen.do_all_end) = (known.plates, known.slowest is none)
  screen
}

// Each pass down the stack carries what's known of a plate to the one above it.
const first_passes = 2

pub fn Screen.bounds(self, family: Family) -> Bounds {
  var plates = copy @widest
  for _ in 0..first_passes { @bounder.narrow(@tables, family, 0, edit plates) }
  Bounds {
    slowest: if @do_all_end { none } else { @slowest_plate(family, plates) },
    plates,
    first: 0,
    noises: @tables.groups.map(table => noise.in_room(table)),
  }
}

// Readies `closer` for the parts that `choice` divides `family` into. A choice has little effect
// above the plates that it touches and those that are strongly coupled to them, so the parts share
// their bounds there.
pub fn Screen.prepare(self, family: Family, wider: Bounds, choice: Choice, edit closer: Bounds) {
  closer.first = family.sets[choice.group].attenuators.size
  if choice.cut is :cable(at) { closer.first = min(closer.first, max(at - 1, 0)) }
  while closer.first > 0
      and @bounder.is_strongly_coupled(wider.plates[closer.first - 1], closer.first - 1) {
    closer.first -= 1
  }

  closer.plates[..closer.first].copy_from(wider.plates[..closer.first])
  for group in 0..family.sets.size {
    // Only a limit or the ranking asks for a group's noise.
    if group > 0 and @fridge.groups[group].noise_limit is none { continue }
    closer.noises[group] = @noise(family, wider, group).down_to(closer.first)
  }
}

// After `prepare`, makes `closer` the bounds on one of the parts.
pub fn Screen.narrow(self, part: Family, wider: Bounds, choice: Choice, edit closer: Bounds) {
  closer.plates[closer.first..].copy_from(wider.plates[closer.first..])
  @bounder.narrow(@tables, part, closer.first, edit closer.plates, choice.cut is :attenuator)
  (closer.slowest, closer.quiet_groups) = (wider.slowest, wider.quiet_groups)
  if wider.slowest is not none and part.size() > @check_cost {
    closer.slowest = @slowest_plate(part, closer.plates)
  }
}

fn Screen.slowest_plate(self, family: Family, plates: [PlateBounds]) -> Size? {
  margins.slowest_plate(@tables, @bounder.couplings(@tables, family, plates), @max_sweeps)
}

// If the verdict is in doubt, the choice is the one that's likeliest to decide it. It's none if no
// choice would help.
pub type Finding = sure(Verdict) | doubt(Choice?)

// Makes the tests in the order that the solvers and `verdict.judge` do.
pub fn Screen.judge(self, family: Family, edit bounds: Bounds) -> Finding {
  (plates, stages) = (bounds.plates[..], @tables.stages[..])
  for at, plate in plates {
    if @may_overheat(plate, at) { return @judge_overheating(family, bounds, at) }
  }

  if bounds.slowest is some(at) { return :doubt(@choice_for_ending(family, plates, at)) }

  for at, plate in plates {
    least = stages[at].cells[0].cooling
    if plate.heat.high < least { return :sure(:below_curve(at)) }
    if not (plate.heat.low > least) { return :doubt(@choice_for_plate(family, plates, at)) }
  }

  for at, plate in plates {
    limit = @fridge.plates[at].limit
    if plate.kelvin.low > limit { return :sure(:over_limit(at)) }
    if not (plate.kelvin.high <= limit) { return :doubt(@choice_for_plate(family, plates, at)) }
  }

  for group in bounds.quiet_groups..family.sets.size {
    limit = @fridge.groups[group].noise_limit else continue
    if @noise(family, bounds, group).least() > limit { return :sure(:too_noisy(group)) }
    if not (@noise(family, bounds, group).most() <= limit) {
      bounds.quiet_groups = group
      return :doubt(@choice_for_noise(family, bounds, group))
    }
  }

  :sure(:accepted)
}

inline fn Screen.may_overheat(self, plate: PlateBounds, at: Size) -> Bool {
  not (plate.kelvin.high < @tables.stages[at].warm_end().kelvin)
}

inline fn Screen.must_overheat(self, plate: PlateBounds, at: Size) -> Bool {
  plate.heat.low > @tables.stages[at].warm_end().cooling
}

// A plan that overheats nearly always does so within this many sweeps.
const early_sweeps = 20

// The verdict names the first plate to pass the end of its curve. None above `highest` can.
fn Screen.judge_overheating(self, family: Family, bounds: Bounds, highest: Size) -> Finding {
  if not @must_overheat(bounds.plates[highest], highest) {
    return :doubt(@choice_for_plate(family, bounds.plates, highest))
  }

  var is_alone = true
  for below in highest + 1..bounds.plates.size {
    if @may_overheat(bounds.plates[below], below) { is_alone = false }
  }

  if is_alone and bounds.slowest is none { return :sure(:above_curve(highest)) }

  // No plan can balance, so each goes on sweeping until a plate overheats.
  var plates = @bounder.cold_start(@tables, family, bounds.plates), suspect: Size? = none
  for _ in 0..min(@max_sweeps, early_sweeps) {
    for at in 0..plates.size {
      @bounder.take_turn(@tables, family, at, edit plates)
      if not @may_overheat(plates[at], at) { continue }
      if suspect is some(earlier) and earlier != at {
        return :doubt(@choice_for_plate(family, plates, earlier))
      }

      if @must_overheat(plates[at], at) { return :sure(:above_curve(at)) }
      suspect = at
    }
  }

  :doubt(@choice_for_plate(family, plates, suspect else highest))
}

pub inline fn Screen.noise(self, family: Family, bounds: Bounds, group: Size) -> GroupNoise {
  GroupNoise {
    table: @tables.groups[group],
    bounder: @bounder.groups[group],
    set: family.sets[group],
    plates: bounds.plates,
    so_far: bounds.noises[group],
  }
}

pub fn Screen.least_budget(self, bounds: Bounds) -> F64 {
  var budget = 0.0
  for at, plate in bounds.plates {
    budget = max(budget, plate.heat.low / @tables.stages[at].cooling_at_limit)
  }

  budget
}

// The rest of this file picks the choices. They change how long a search takes, and no answer.

// A part may be sure to end, if it has no heavy cable or keeps off a flat stretch. But perhaps none
// is, so this divides only a family that would take far longer to solve than to check.
fn Screen.choice_for_ending(self, family: Family, plates: [PlateBounds], slowest: Size) -> Choice? {
  if family.size() > 100 * @check_cost { @choice_for_plate(family, plates, slowest) } else { none }
}

pub fn Screen.choice_for_budget(self, family: Family, bounds: Bounds) -> Choice? {
  tightest = largest(
    bounds.plates.size,
    at => bounds.plates[at].heat.high / @tables.stages[at].cooling_at_limit,
  )
  @choice_for_plate(family, bounds.plates, try tightest)
}

pub fn Screen.choice_for_noise(self, family: Family, bounds: Bounds, group: Size) -> Choice? {
  set = family.sets[group]
  if set.is_open(:attenuator) { return Choice { group, cut: :attenuator } }
  photon_kelvin = @tables.groups[group].photon_kelvin
  var below: Int = @fridge.groups[group].attenuation
  vaguest = largest(bounds.plates.size, at => {
    (kelvin, decibels) = (bounds.plates[at].kelvin, set.attenuators[at])
    below -= decibels
    if decibels == 0 { return 0.0 }
    own_width = attenuator.thermal_photons(photon_kelvin, kelvin.high)
      - attenuator.thermal_photons(photon_kelvin, kelvin.low)
    own_width * (1.0 - attenuator.share_passed(decibels)) * attenuator.share_passed(below)
  })

  @choice_for_plate(family, bounds.plates, try vaguest)
}

// Returns none if no amount is above zero.
inline fn largest(count: Size, amount: fn(Size) -> F64) -> Size? {
  var found: Size? = none, most = 0.0
  for at in 0..count {
    next = amount(at)
    if next > most { (found, most) = (at, next) }
  }

  found
}

// A cut that would tell more about `plate`, and roughly how much heat in doubt depends on it.
data Lead { cut: Cut = :attenuator, plate: Size? = none, watts: F64 = 0.0 }

// Finds the choice that a plate's heat depends on most. It looks up the stack and then down, and
// `share` is how much of the doubt about another plate's heat the cables bring to this one.
fn Screen.choice_for_plate(self, family: Family, plates: [PlateBounds], doubtful: Size) -> Choice? {
  var best = Lead {}, share = 1.0
  for at in reverse 0..doubtful + 1 {
    spread = @cable_spread(family, plates, at)
    best.consider(family, :attenuator, at, share * plates[at].signal_heat.width())
    best.consider(family, :cable(at), at, share * spread)
    if at == 0 { break }
    brought = share * (plates[at - 1].heat_below.width() - spread)
    if not (brought > best.watts) { break }
    share = min(share, brought / @bounder.entering(@tables, family, plates, at - 1).width())
  }

  share = 1.0
  for at in doubtful + 1..plates.size {
    if share * plates[at - 1].heat_below.width() > best.watts {
      best.consider(family, :cable(at), at, share * @cable_spread(family, plates, at))
    }

    brought = share * plates[at].heat_above.width()
    if not (brought > best.watts) { break }
    share = min(share, brought / @bounder.entering(@tables, family, plates, at).width())
    best.consider(family, :attenuator, at, share * plates[at].signal_heat.width())
  }

  plate = best.plate else return family.open_choice()
  @vaguest(family, plates, best.cut, plate)
}

inline fn Lead.consider(edit self, family: Family, cut: Cut, plate: Size, watts: F64) {
  if watts > @watts and family.sets.any(set => set.is_open(cut)) {
    self = Lead { cut, plate, watts }
  }
}

inline fn Screen.cable_spread(self, family: Family, plates: [PlateBounds], span: Size) -> F64 {
  var total = 0.0
  for group in 0..family.sets.size { total += @spread(family, plates, group, :cable(span), span) }
  total
}

// Of the groups that `cut` can divide, picks the one that it tells the most about plate `at`.
inline fn Screen.vaguest(
  self,
  family: Family,
  plates: [PlateBounds],
  cut: Cut,
  at: Size,
) -> Choice? {
  var best = try family.sets.find_where(set => set.is_open(cut))
  for group in best + 1..family.sets.size {
    if family.sets[group].is_open(cut)
        and @spread(family, plates, group, cut, at) > @spread(family, plates, best, cut, at) {
      best = group
    }
  }

  Choice { group: best, cut }
}

inline fn Screen.spread(
  self,
  family: Family,
  plates: [PlateBounds],
  group: Size,
  cut: Cut,
  at: Size,
) -> F64 {
  (known, set) = (@bounder.groups[group], family.sets[group])
  if cut is :cable(span) {
    above = plates.get(span - 1) else return known.cable_spread(set.cables[span], span, 0)
    cell = min(above.last_cell + 1, @tables.stages[span - 1].cells.size - 1)
    return known.cable_spread(set.cables[span], span, cell)
  }

  var width = 0.0
  known.each_signal_heat(set, (plate, heat) => {
    if plate == at { width = heat.width() }
  })

  width
}
