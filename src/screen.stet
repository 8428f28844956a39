// Gives a whole family of plans the solvers' verdict, wherever its bounds leave no doubt of it.
import ./attenuator
import ./bounds { Extremes, PlateBounds, Range }
import ./layout_set { Cut, LayoutSet }
import ./fridge { Fridge }
import ./margins
import ./layouts { Layouts }
import ./tables { Tables }
import ./verdict { Verdict }

pub type Screen {
  fridge: read Fridge,
  tables: read Tables,
  plans: read Layouts,
  max_sweeps: Size,
  extremes: Extremes,
  // What's known of all the plans.
  widest: List<PlateBounds>,
  do_all_end: Bool = false,
}

// Returns none if there are no plans, or the fridge is too extreme to bound.
pub fn Screen.of(fridge: Fridge, tables: Tables, plans: Layouts, max_sweeps: Size) -> Screen? {
  if plans.count == 0 { return none }
  all = LayoutSet(plans)
  extremes = try Extremes.of(fridge, tables, plans)
  var screen = Screen {
    fridge,
    tables,
    plans,
    max_sweeps,
    widest: extremes.whole_curves(tables, all),
    extremes,
  }

  known = screen.bounds(all)
  (screen.widest, screen.do_all_end) = (known.plates, known.is_sure_to_end)
  screen
}

// What's known of every plan in a family. The plates above `first` have the bounds of the family
// that it was divided from, and `photons` is the noise that comes down from them.
pub type Bounds { plates: List<PlateBounds>, first: Size, photons: Range, is_sure_to_end: Bool }

// Each pass down the stack carries what's known of a plate to the one above it.
const first_passes = 2

pub fn Screen.bounds(self, family: LayoutSet) -> Bounds {
  var plates = copy @widest
  for _ in 0..first_passes { @extremes.narrow(@tables, family, 0, edit plates) }
  Bounds {
    is_sure_to_end: @do_all_end or @is_sure_to_end(family, plates),
    plates,
    first: 0,
    photons: Range { low: @tables.groups[0].room_photons, high: @tables.groups[0].room_photons },
  }
}

// Readies `closer` for the parts that `choice` divides `family` into. A choice has little effect
// above the plates that it touches, so the parts share their bounds there.
pub fn Screen.prepare(self, family: LayoutSet, wider: Bounds, choice: Cut, edit closer: Bounds) {
  closer.first = family.attenuators.size
  if choice is :cable(at) { closer.first = min(closer.first, max(at - 1, 0)) }
  closer.plates[..closer.first].copy_from(wider.plates[..closer.first])
  var from = wider.first, photons = wider.photons
  if from > closer.first {
    (from, photons) =
      (0, Range { low: @tables.groups[0].room_photons, high: @tables.groups[0].room_photons })
  }

  for at in from..closer.first {
    photons.low = @attenuated(photons.low, family.attenuators[at], wider.plates[at].kelvin.low)
    photons.high = @attenuated(photons.high, family.attenuators[at], wider.plates[at].kelvin.high)
  }

  closer.photons = photons
}

// After `prepare`, makes `closer` the bounds on one of the parts.
pub fn Screen.narrow(self, part: LayoutSet, wider: Bounds, choice: Cut, edit closer: Bounds) {
  closer.plates[closer.first..].copy_from(wider.plates[closer.first..])
  @extremes.narrow(@tables, part, closer.first, edit closer.plates)
  closer.is_sure_to_end =
    wider.is_sure_to_end or (choice is :cable(_) and @is_sure_to_end(part, closer.plates))
}

fn Screen.is_sure_to_end(self, family: LayoutSet, plates: [PlateBounds]) -> Bool {
  margins.is_sure_to_end(@extremes.margins, @plans, family, @max_sweeps, at => {
    min(plates[at].heat.low, @tables.stages[at].warm_end().cooling)
  })
}

// If the verdict is in doubt, the choice is the one that's likeliest to decide it. It's none if no
// choice would help.
pub type Finding = sure(Verdict) | doubt(Cut?)

// Makes the tests in the order that the solvers and `verdict.judge` do.
pub fn Screen.judge(self, family: LayoutSet, bounds: Bounds) -> Finding {
  if @max_sweeps == 0 { return :sure(:unsettled) }
  (plates, stages) = (bounds.plates[..], @tables.stages[..])
  for at, plate in plates {
    if @may_overheat(plate, at) {
      if @overheats_first(family, bounds, at) { return :sure(:above_curve(at)) }
      return :doubt(@choice_for_plate(family, plates, at))
    }
  }

  if not bounds.is_sure_to_end { return :doubt(family.open_cable()) }

  for at, plate in plates {
    least = stages[at].cells[0].cooling
    if plate.heat.high < least { return :sure(:below_curve(at)) }
    if not (plate.heat.low > least) { return :doubt(@choice_for_plate(family, plates, at)) }
  }

  for at, plate in plates {
    limit = @fridge.plates[at].limit
    if plate.kelvin.low > limit { return :sure(:over_limit(at)) }
    if not (plate.kelvin.high <= limit) { return :doubt(@choice_for_plate(family, plates, at)) }
  }

  limit = @fridge.groups[0].noise_limit else return :sure(:accepted)
  if @least_photons(family, bounds) > limit { return :sure(:too_noisy(0)) }
  if @most_photons(family, bounds) <= limit { return :sure(:accepted) }
  :doubt(@choice_for_noise(family, bounds))
}

inline fn Screen.may_overheat(self, plate: PlateBounds, at: Size) -> Bool {
  not (plate.kelvin.high < @tables.stages[at].warm_end().kelvin)
}

// Given that no plate above it can, returns true only if plate `at` is the first to pass the end of
// its curve. Either it has to and no other can, or it does in the very first sweep.
fn Screen.overheats_first(self, family: LayoutSet, bounds: Bounds, at: Size) -> Bool {
  most = @tables.stages[at].warm_end().cooling
  if not (bounds.plates[at].heat.low > most) { return false }
  var is_alone = true
  for below in at + 1..bounds.plates.size {
    if @may_overheat(bounds.plates[below], below) { is_alone = false }
  }

  (is_alone and bounds.is_sure_to_end)
    or @extremes.least_first_heat(@tables, family, bounds.plates, at) > most
}

// The noise may be off by this share for rounding, and by this much for underflow.
const noise_rounding = 1e-9
const noise_underflow = 1e-300

inline fn Screen.attenuated(self, photons: F64, decibels: Int, kelvin: F64) -> F64 {
  if decibels == 0 { return photons }
  own = attenuator.thermal_photons(@tables.groups[0].photon_kelvin, kelvin)
  attenuator.photons_after(photons, own, attenuator.share_passed(decibels))
}

// The decibels that are left do the most good as far down as they can go, provided that no plate is
// warmer than one above it. So each is taken to be as cold as any open plate above it.
pub fn Screen.least_photons(self, family: LayoutSet, bounds: Bounds) -> F64 {
  var photons = bounds.photons.low, left = family.left, kelvin = F64.infinity()
  for at in bounds.first..bounds.plates.size {
    plate = bounds.plates[at]
    if family.attenuators.get(at) is some(decibels) {
      photons = @attenuated(photons, decibels, plate.kelvin.low)
    } else {
      below = @extremes.most_below(at, left)
      kelvin = min(kelvin, plate.kelvin.low)
      (photons, left) = (@attenuated(photons, left - below, kelvin), below)
    }
  }

  photons * (1.0 - noise_rounding) - noise_underflow
}

// Likewise they do the least good as far up as they can go, with each open plate taken to be as
// warm as any below it.
fn Screen.most_photons(self, family: LayoutSet, bounds: Bounds) -> F64 {
  var photons = bounds.photons.high, left = family.left
  for at in bounds.first..bounds.plates.size {
    var kelvin = bounds.plates[at].kelvin.high
    if family.attenuators.get(at) is some(decibels) {
      photons = @attenuated(photons, decibels, kelvin)
    } else {
      here = @extremes.most_here(at, left)
      for below in bounds.plates[at + 1..] { kelvin = max(kelvin, below.kelvin.high) }
      (photons, left) = (@attenuated(photons, here, kelvin), left - here)
    }
  }

  photons * (1.0 + noise_rounding) + noise_underflow
}

pub fn Screen.least_strain(self, bounds: Bounds) -> F64 {
  var strain = 0.0
  for at, plate in bounds.plates {
    strain = max(strain, plate.heat.low / @tables.stages[at].cooling_at_limit)
  }

  strain
}

// The rest of this file picks the choices. They change how long a search takes, and no answer.

pub fn Screen.choice_for_strain(self, family: LayoutSet, bounds: Bounds) -> Cut? {
  tightest = largest(
    bounds.plates.size,
    at => bounds.plates[at].heat.high / @tables.stages[at].cooling_at_limit,
  )
  @choice_for_plate(family, bounds.plates, try tightest)
}

pub fn Screen.choice_for_noise(self, family: LayoutSet, bounds: Bounds) -> Cut? {
  if family.is_open(:attenuator) { return :attenuator }
  var below: Int = @fridge.groups[0].attenuation
  vaguest = largest(bounds.plates.size, at => {
    (kelvin, decibels) = (bounds.plates[at].kelvin, family.attenuators[at])
    below -= decibels
    spread = @attenuated(0.0, decibels, kelvin.high) - @attenuated(0.0, decibels, kelvin.low)
    spread * attenuator.share_passed(below)
  })

  @choice_for_plate(family, bounds.plates, try vaguest)
}

// Returns none if no amount is above zero.
inline fn largest(count: Size, amount: fn(Size) -> F64) -> Size? {
  var found: Size? = none, most = 0.0
  for at in 0..count {
    next = amount(at)
    if next > most { (found, most) = (at, next) }
  }

  found
}

// Follows the least certain of a plate's sources of heat, up the stack if need be, to a choice.
fn Screen.choice_for_plate(self, family: LayoutSet, plates: [PlateBounds], doubtful: Size) -> Cut? {
  for at in reverse 0..doubtful + 1 {
    from_above = @extremes.from_above(@tables, family, plates, at).width()
    signal = if family.is_open(:attenuator) { plates[at].signal_heat.width() } else { 0.0 }
    has_open_cable_below = at + 1 < plates.size and family.is_open(:cable(at + 1))
    to_below = plates[at].heat_below.width()
    if signal > max(max(from_above, to_below), 0.0) { return :attenuator }
    if has_open_cable_below and to_below > from_above { return :cable(at + 1) }

    // Bounds don't close in on a plate whose cables outweigh its cooling.
    if not has_open_cable_below
        and F64(@fridge.groups[0].lines) * to_below > @tables.stages[at].warm_end().cooling {
      return none
    }

    if family.is_open(:cable(at)) { return :cable(at) }
  }

  family.open_cut()
}
