// Gives a whole family of plans the solvers' verdict, wherever its bounds leave no doubt of it.
import ./bounder { Bounder }
import ./bounds { Bounds, PlateBounds }
import ./family { Choice, Family }
import ./fridge { Fridge }
import ./margins
import ./noise { GroupNoise }
import ./plans { Plans }
import ./tables { Tables }
import ./verdict { Verdict }

pub type Screen {
  pub readonly fridge: read Fridge,
  pub readonly tables: read Tables,
  max_sweeps: Size,
  pub readonly bounder: Bounder,
  // Finding out whether a family is sure to end takes about as long as solving this many plans.
  pub readonly check_cost: Int,
  // What's known of all the plans.
  widest: List<PlateBounds>,
  do_all_end: Bool = false,
}

pub fn Screen.new(fridge: Fridge, tables: Tables, plans: Plans, max_sweeps: Size) -> Screen {
  require plans.count > 0

  all = Family(plans)
  bounder = Bounder(fridge, tables, plans)
  var screen = Screen {
    fridge,
    tables,
    max_sweeps,
    check_cost: tables.stages.sum(stage => stage.cells.size) / 4,
    widest: bounder.whole_curves(tables, all),
    bounder,
  }

  overall = screen.bounds(all)
  (screen.widest, screen.do_all_end) = (overall.plates, overall.slowest is none)
  screen
}

// Each pass down the stack carries what's known of a plate to the one above it.
const first_passes = 2

pub fn Screen.bounds(self, family: Family) -> Bounds {
  var plates = copy @widest
  for _ in 0..first_passes { @bounder.narrow(@tables, family, 0, edit plates) }
  Bounds {
    slowest: if @do_all_end { none } else { @slowest_plate(family, plates) },
    plates,
    first: 0,
    noises: @tables.groups.map(table => noise.in_room(table)),
  }
}

// Readies `closer` for the parts that `choice` divides `family` into. A choice has little effect
// above the plates that it touches and those that are strongly coupled to them, so the parts share
// their bounds there.
pub fn Screen.prepare(self, family: Family, wider: Bounds, choice: Choice, edit closer: Bounds) {
  closer.first = family.sets[choice.group].attenuators.size
  if choice.cut is :cable(at) { closer.first = min(closer.first, max(at - 1, 0)) }
  while closer.first > 0
      and @bounder.is_strongly_coupled(wider.plates[closer.first - 1], closer.first - 1) {
    closer.first -= 1
  }

  closer.plates[..closer.first].copy_from(wider.plates[..closer.first])
  for group in 0..family.sets.size {
    // Only a limit or the ranking asks for a group's noise.
    if group > 0 and @fridge.groups[group].noise_limit is none { continue }
    closer.noises[group] = @noise(family, wider, group).down_to(closer.first)
  }
}

// After `prepare`, makes `closer` the bounds on one of the parts.
pub fn Screen.narrow(self, part: Family, wider: Bounds, choice: Choice, edit closer: Bounds) {
  closer.plates[closer.first..].copy_from(wider.plates[closer.first..])
  @bounder.narrow(@tables, part, closer.first, edit closer.plates, choice.cut is :attenuator)
  (closer.slowest, closer.quiet_groups) = (wider.slowest, wider.quiet_groups)
  if wider.slowest is not none and part.size() > @check_cost {
    closer.slowest = @slowest_plate(part, closer.plates)
  }
}

fn Screen.slowest_plate(self, family: Family, plates: [PlateBounds]) -> Size? {
  margins.slowest_plate(@tables, @bounder.couplings(@tables, family, plates), @max_sweeps)
}

pub type Finding = sure(Verdict) | doubt(Doubt)

// What the bounds are too wide to tell.
pub type Doubt =
  // Whether this plate's heat keeps it on its curve, and within its limit.
  | heat(plate: Size)
  // Whether this plate is the first to overheat. `swept` has the bounds after the early sweeps.
  | overheating(plate: Size, swept: List<PlateBounds>)
  // Whether this plate balances before the sweeps run out.
  | ending(plate: Size)
  | noise(group: Size)

// Makes the tests in the order that the solvers and `verdict.judge` do.
pub fn Screen.judge(self, family: Family, edit bounds: Bounds) -> Finding {
  (plates, stages) = (bounds.plates[..], @tables.stages[..])
  for at, plate in plates {
    if @may_overheat(plate, at) { return @judge_overheating(family, bounds, at) }
  }

  if bounds.slowest is some(at) { return :doubt(:ending(at)) }

  for at, plate in plates {
    least = stages[at].cells[0].cooling
    if plate.heat.high < least { return :sure(:below_curve(at)) }
    if not (plate.heat.low > least) { return :doubt(:heat(at)) }
  }

  for at, plate in plates {
    limit = @fridge.plates[at].limit
    if plate.kelvin.low > limit { return :sure(:over_limit(at)) }
    if not (plate.kelvin.high <= limit) { return :doubt(:heat(at)) }
  }

  for group in bounds.quiet_groups..family.sets.size {
    limit = @fridge.groups[group].noise_limit else continue
    if @noise(family, bounds, group).least() > limit { return :sure(:too_noisy(group)) }
    if not (@noise(family, bounds, group).most() <= limit) {
      bounds.quiet_groups = group
      return :doubt(:noise(group))
    }
  }

  :sure(:accepted)
}

inline fn Screen.may_overheat(self, plate: PlateBounds, at: Size) -> Bool {
  not (plate.kelvin.high < @tables.stages[at].warm_end().kelvin)
}

inline fn Screen.must_overheat(self, plate: PlateBounds, at: Size) -> Bool {
  plate.heat.low > @tables.stages[at].warm_end().cooling
}

// A plan that overheats nearly always does so within this many sweeps.
const early_sweeps = 20

// The verdict names the first plate to pass the end of its curve. None above `highest` can.
fn Screen.judge_overheating(self, family: Family, bounds: Bounds, highest: Size) -> Finding {
  if not @must_overheat(bounds.plates[highest], highest) { return :doubt(:heat(highest)) }

  var is_alone = true
  for below in highest + 1..bounds.plates.size {
    if @may_overheat(bounds.plates[below], below) { is_alone = false }
  }

  if is_alone and bounds.slowest is none { return :sure(:above_curve(highest)) }

  // No plan can balance, so each goes on sweeping until a plate overheats.
  var plates = @bounder.cold_start(@tables, family, bounds.plates), suspect: Size? = none
  for _ in 0..min(@max_sweeps, early_sweeps) {
    for at in 0..plates.size {
      @bounder.take_turn(@tables, family, at, edit plates)
      if not @may_overheat(plates[at], at) { continue }
      if suspect is some(earlier) and earlier != at { return :doubt(:overheating(earlier, plates)) }
      if @must_overheat(plates[at], at) { return :sure(:above_curve(at)) }
      suspect = at
    }
  }

  :doubt(:overheating(suspect else highest, plates))
}

pub inline fn Screen.noise(self, family: Family, bounds: Bounds, group: Size) -> GroupNoise {
  GroupNoise {
    table: @tables.groups[group],
    bounder: @bounder.groups[group],
    set: family.sets[group],
    plates: bounds.plates,
    so_far: bounds.noises[group],
  }
}

pub fn Screen.least_budget(self, bounds: Bounds) -> F64 {
  var budget = 0.0
  for at, plate in bounds.plates {
    budget = max(budget, plate.heat.low / @tables.stages[at].cooling_at_limit)
  }

  budget
}
