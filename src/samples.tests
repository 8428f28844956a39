// Fridges for the tests to share.
import random { Rng }
import ./curve { Curve, Point }
import ./family { Choice, Family, Member }
import ./fridge { Cable, Choices, Decibels, Fridge, Group, Lines, Loom, Plate }
import ./fridge_file
import ./heat
import ./plans { Plan, Plans }
import ./wirings { Wiring, Wirings }

const example_bytes: [u8] = embed "../examples/fridge.txt"

pub fn example_text() -> Text { example_bytes.utf8() else panic("the example is text") }

pub fn example() -> Fridge { fridge_file.parse(example_text()) }

// This one can be worked out by hand. A span carries 1 mW for each kelvin between its ends.
pub const simple_text = """
  room 300K
  lines 10
  signal 100mW
  frequency 6GHz
  attenuation 20dB
  cable wire
    area 1mm2
    conductivity 1K 100
    conductivity 300K 100
  plate upper
    length 10cm
    cables wire
    attenuators 0 10 20
    cooling 20K 0W
    cooling 120K 10W
  plate lower
    length 10cm
    cables wire
    attenuators 0 10 20
    cooling 2K 0W
    cooling 12K 1W
  """

// Returns the text of the simple fridge, with each pair's first text replaced by its second.
pub fn simple_text_with(edits: [(Str, Str)]) -> Text {
  var text: Text = simple_text
  for (from, to) in edits {
    expect text.contains(from)
    text = text.replace(from, to)
  }

  text
}

pub fn simple(edits: [(Str, Str)] = []) -> Fridge { fridge_file.parse(simple_text_with(edits)) }

// The simple fridge's plan with 10 dB at each plate.
pub const even = Plan { wirings: [Wiring { cables: [0, 0], attenuators: [10, 10] }] }

// The simple fridge with no plan but that one, and any further edits.
pub fn one_plan(edits: [(Str, Str)] = []) -> Fridge {
  simple([("attenuators 0 10 20", "attenuators 10")] + edits)
}

// The simple fridge, with a second choice of cable that conducts just as the first does.
pub fn twin_cables_text() -> Text {
  twin = "cable twin\narea 1mm2\nconductivity 1K 100\nconductivity 300K 100\nplate upper"
  simple_text_with([("plate upper", twin), ("cables wire", "cables wire twin")])
}

// The middle plate is drained by the cold plate below it, until the top plate warms enough to
// bring it back onto its curve.
pub const dipping_text = """
  room 300K
  lines 1
  signal 0W
  frequency 6GHz
  attenuation 0dB
  cable wire
    area 1mm2
    conductivity 1K 100
    conductivity 300K 100
  plate top
    length 10cm
    cables wire
    attenuators 0
    cooling 20K 0W
    cooling 220K 20W
  plate middle
    length 10cm
    cables wire
    attenuators 0
    load 1W
    cooling 19.8K 0.98W
    cooling 210K 20W
  plate bottom
    length 10cm
    cables wire
    attenuators 0
    cooling 2K 0W
    cooling 12K 100W
  """

pub fn with_lines(take fridge: Fridge, group: Size, lines: Lines) -> Fridge {
  fridge.groups[group].lines = lines
  fridge
}

pub fn with_loom(take fridge: Fridge, group: Size, loom: Loom) -> Fridge {
  fridge.groups[group].loom = loom
  fridge
}

// Makes up a fridge of one to four plates, whose loads are near what its curves can take.
// Its curves bend both ways, and neighbors' may overlap.
pub fn generated(seed: u32) -> Fridge {
  var rng = random.new(seed)
  var plates = List<Plate>(), choices = List<Choices>(), attenuation = 0, kelvin = 300.0
  for at in 0..1 + rng.below(4) {
    // This is about what ten lines carry down from the plate above.
    watts = 1e-4 * kelvin * kelvin
    kelvin /= between(edit rng, 1.5, 8.0)
    cooling = generated_cooling(edit rng, kelvin, watts)
    attenuators: List<Decibels> = [0, 3 + 7 * rng.below(2), 20][..1 + rng.below(3)].map(n => n)
    attenuation += attenuators[rng.below(attenuators.size)]
    length = between(edit rng, 0.1, 0.3)
    cables = List.filled_by(1 + rng.below(2), n => generated_cable(edit rng, "cable{n}"))
    choices.push(Choices { cables, attenuators })
    plates.push(Plate {
      name: "plate{at}",
      length,
      limit: cooling.points[1 + rng.below(cooling.points.size - 1)].kelvin,
      cooling,
      load: watts * rng.float() * F64(rng.below(2)),
    })
  }

  group = Group {
    name: "main",
    lines: 1 + rng.below(20),
    signal: 1e-4 * kelvin * kelvin * between(edit rng, 0.01, 10.0),
    frequency: between(edit rng, 1e9, 1e11),
    attenuation,
    noise_limit: if rng.below(2) == 0 { none } else { between(edit rng, 10.0, 1000.0) },
    choices,
  }

  Fridge { room: 300.0, plates, groups: [group] }
}

// Makes up a fridge like the example, with up to a few thousand plans. Its cables run from much
// thinner than the example's to as good as copper, and some of its curves begin too warm.
pub fn catalogue(seed: u32) -> Fridge {
  var rng = random.new(seed), fridge = example()
  thickest = [1.0, 10.0, 3000.0][rng.below(3)]
  var group = copy fridge.groups[0]
  group.lines = 1 + rng.below(150)
  group.signal *= between(edit rng, 0.01, 10.0)
  group.attenuation = 0
  for at, edit plate in fridge.plates {
    edit choices = group.choices[at]
    rng.shuffle(edit choices.attenuators)
    choices.attenuators.truncate(3 + rng.below(3))
    group.attenuation += choices.attenuators[0]
    plate.load *= between(edit rng, 0.2, 2.0)
    if rng.below(8) == 0 {
      plate.cooling = Curve { points: copy plate.cooling.points[1..] }
    }

    for edit cable in choices.cables {
      cable.area *= between(edit rng, 0.1, if rng.below(4) == 0 { thickest } else { 1.0 })
    }
  }

  // The room has about a thousand photons.
  least_noise = 1e3 * F64(10).pow(F64(-group.attenuation) / 10.0) + 1e-3
  group.noise_limit = if rng.below(4) == 0 {
    none
  } else {
    least_noise * between(edit rng, 1.0, 50.0)
  }

  Fridge { ..fridge, groups: [group] }
}

// Makes up a fridge of two to four plates that all cover the same range of temperature, so that any
// of them may be the warmest. Each has three to eight attenuators, and the noise limit is near what
// the plates give off.
pub fn overlapping(seed: u32) -> Fridge {
  var rng = random.new(seed)
  var plates = List<Plate>(), choices = List<Choices>(), attenuation = 0
  for at in 0..2 + rng.below(3) {
    var attenuators = List<Decibels>.filled_by(12, n => 2 * n)
    rng.shuffle(edit attenuators)
    attenuators.truncate(3 + rng.below(6))
    attenuation += attenuators[0]
    watts = between(edit rng, 3.0, 300.0)
    cooling = Curve {
      points: [
        Point { kelvin: 2.0, value: 0.0 },
        Point { kelvin: between(edit rng, 10.0, 50.0), value: watts / 3.0 },
        Point { kelvin: 100.0, value: watts },
      ],
    }

    length = between(edit rng, 0.3, 3.0)
    cables = List.filled_by(1 + rng.below(2), n => generated_cable(edit rng, "cable{n}"))
    choices.push(Choices { cables, attenuators })
    plates.push(Plate {
      name: "plate{at}",
      length,
      cooling,
      load: watts * between(edit rng, 0.02, 1.0),
      limit: if rng.below(4) == 0 { between(edit rng, 30.0, 100.0) } else { 100.0 },
    })
  }

  group = Group {
    name: "main",
    lines: 1 + rng.below(5),
    signal: between(edit rng, 1e-3, 1.0),
    frequency: 6e9,
    attenuation,
    noise_limit: between(edit rng, 20.0, 200.0),
    choices,
  }

  Fridge { room: 300.0, plates, groups: [group] }
}

// Makes up a fridge whose amounts span many orders of magnitude. Its curves may be very narrow, or
// rise and fall very steeply, so that rounding matters as much as it can.
pub fn extreme(seed: u32) -> Fridge {
  var rng = random.new(seed), plates = List<Plate>(), choices = List<Choices>()
  (spread, kelvin) = (between(edit rng, 2.0, 1e12), between(edit rng, 1e-10, 1e10))
  (watts, width) = (between(edit rng, 1e-15, 1e15), between(edit rng, 1e-13, 100.0))
  for at in 0..1 + rng.below(3) {
    var cooling = List<Point>(), conductivity = List<Point>()
    var point = Point { kelvin, value: watts * F64(rng.below(2)) / spread }
    for _ in 0..2 + rng.below(4) {
      cooling.push(point)
      point.kelvin *= 1.0 + between(edit rng, max(width / spread, 1e-15), width)
      point.value += point.value * 1e-9 + watts * between(edit rng, 1.0 / spread, 1.0)
    }

    point.kelvin = if rng.below(2) == 0 { kelvin } else { kelvin / spread }
    for _ in 0..1 + rng.below(5) {
      conductivity.push(Point { ..point, value: between(edit rng, 1.0 / spread, spread) })
      point.kelvin = max(point.kelvin, kelvin) * (1.0 + between(edit rng, width / 10.0, width))
    }

    conductivity.push(Point { kelvin: kelvin * 1e12, value: 1.0 })
    cable = Cable {
      name: "cable{at}",
      area: (watts / (kelvin * width) * between(edit rng, 1e-6, 1e3)).clamp(1e-30, 1e30),
      conductivity: Curve { points: conductivity },
    }

    choices.push(Choices { cables: [cable], attenuators: [0, 10] })
    plates.push(Plate {
      name: "plate{at}",
      length: 1.0,
      load: cooling[rng.below(cooling.size)].value * rng.float(),
      limit: cooling[cooling.size - 1].kelvin,
      cooling: Curve { points: cooling },
    })
  }

  room = kelvin * (1.0 + width * rng.float())
  group = Group {
    name: "main",
    lines: 1 + rng.below(3),
    signal: watts * between(edit rng, 1e-12, 1.0),
    frequency: kelvin * 1e10,
    attenuation: 10,
    noise_limit: none,
    choices,
  }

  Fridge { room, plates, groups: [group] }
}

// Makes up a fridge with one plan, which is acceptable. Its loads are worked out backwards, so that
// each plate settles within a few bits of a sharp bend in its cooling curve.
pub fn at_bends(seed: u32) -> Fridge {
  var rng = random.new(seed)
  var plates = List<Plate>()
  var choices = List<Choices>()
  var kelvin = List<F64>()
  for at in 0..1 + rng.below(3) {
    first = Point { kelvin: between(edit rng, 1.5, 2.0), value: between(edit rng, 0.3, 3.0) }
    second = Point {
      kelvin: between(edit rng, 2.5, 3.0),
      value: first.value * (1.0 + between(edit rng, 1e-15, 1e-3)),
    }

    kelvin.push(if rng.below(4) == 0 { first.kelvin } else { second.kelvin })
    least = if rng.below(2) == 0 { 0.1 } else { 1e-20 }
    conductivity = [0.5, between(edit rng, 0.6, 1.4), kelvin[at], 4.0].map(point => {
      Point { kelvin: point, value: between(edit rng, least, 1.0) }
    })

    area = between(edit rng, 1e-17, 1e-3)
    cable = Cable { name: "cable{at}", area, conductivity: Curve { points: conductivity } }
    choices.push(Choices { cables: [cable], attenuators: [0] })
    plates.push(Plate {
      name: "plate{at}",
      length: 1.0,
      cooling: Curve {
        points: [
          Point { kelvin: 1.0, value: 0.0 },
          first,
          second,
          Point { kelvin: 4.0, value: 100.0 },
        ],
      },
      load: 0.0,
      limit: 4.0,
    })
  }

  room = between(edit rng, 1.0, 3.9)
  group = Group {
    name: "main",
    lines: 1 + rng.below(10),
    signal: 0.0,
    frequency: 6e9,
    attenuation: 0,
    noise_limit: none,
    choices,
  }

  var fridge = Fridge { room, plates, groups: [group] }

  for at, settled in kelvin {
    conducted = heat.flows(fridge, Plan.blank(fridge), kelvin, at).sum(flow => flow.watts)
    load = fridge.plates[at].cooling.value_at(settled) - conducted
    fridge.plates[at].load = load * (1.0 + F64(rng.below(5) - 3) * F64.epsilon() / 2.0)
  }

  fridge
}

// Returns the same curve with each segment cut into `count` equal ones, as a data logger might.
pub fn refined(coarse: Curve, count: Int) -> Curve {
  var points: List<Point> = [coarse.points[0]]
  for at, end in coarse.points[1..] {
    start = coarse.points[at].kelvin
    for step in 1..count {
      kelvin = start + (end.kelvin - start) * F64(step) / F64(count)
      points.push(Point { kelvin, value: coarse.value_at(kelvin) })
    }

    points.push(end)
  }

  Curve { points }
}

// The example, with a second group that has no attenuators on the last two plates.
pub fn with_flux() -> Fridge {
  fridge_file.parse(
    example_text() + """

      group flux
        lines 24
        signal -20dBm
        frequency 500MHz
        attenuation 20dB
        cables 50K stainless
        cables 4K stainless
        cables still NbTi
        cables cold NbTi
        cables mixing NbTi
        attenuators cold 0
        attenuators mixing 0
      """
  )
}

// Gives one group a further choice for one span, which may conduct as well as thick copper.
pub fn with_heavy_cable(take fridge: Fridge, seed: u32) -> Fridge {
  var rng = random.new(seed)
  edit choices = fridge.groups[rng.below(fridge.groups.size)].choices
  edit cables = choices[max(rng.below(choices.size), rng.below(choices.size))].cables
  points = [(0.001, 0.16), (4.0, 640.0), (20.0, 2400.0), (100.0, 460.0), (2000.0, 400.0)]
  conductivity = Curve { points: points.map(((kelvin, value)) => Point { kelvin, value }) }
  cables.push(Cable { name: "copper", area: between(edit rng, 2e-8, 1e-5), conductivity })
  fridge
}

// Gives some of the cooling curves a nearly flat stretch: before the first point if that has no
// cooling, after the last, or between two.
pub fn with_flat_stretches(take fridge: Fridge, seed: u32) -> Fridge {
  var rng = random.new(seed)
  for _ in 0..1 + rng.below(2 * fridge.plates.size) {
    edit points = fridge.plates[rng.below(fridge.plates.size)].cooling.points
    (at, gain) = ([0, rng.below(points.size)][rng.below(2)], between(edit rng, 1e-14, 1e-3))
    (here, next) = (points[at], points.get(at + 1) else Point { kelvin: 0.0, value: 0.0 })
    if here.value == 0.0 {
      points[0].value = gain * next.value
      points.insert(0, Point { kelvin: 0.99 * here.kelvin, value: 0.0 })
    } else if at + 1 == points.size {
      points.push(Point { kelvin: 1.1 * here.kelvin, value: here.value * (1.0 + gain) })
    } else if next.value > here.value * (1.0 + gain) {
      kelvin = (here.kelvin + next.kelvin) / 2.0
      points.insert(at + 1, Point { kelvin, value: here.value * (1.0 + gain) })
    }
  }

  fridge
}

// Returns one fridge of each ordinary kind that can be made up.
pub fn assorted(seed: u32) -> List<Fridge> { [generated(seed), catalogue(seed), overlapping(seed)] }

// Adds one to three groups to a fridge, with a few thousand plans at most. Each has settings and
// choices of its own, which are near the first group's, and some of its cables are the same.
pub fn grouped(take fridge: Fridge, seed: u32) -> Fridge {
  var rng = random.new(seed)
  count = 2 + rng.below(3)
  fridge.groups[0].lines = fridge.groups[0].lines.ceil_div(count)
  for at in 1..count {
    fridge.groups.push(varied(edit rng, fridge.groups[0], "group{at}"))
  }

  while plan_count(fridge) > 3000.0 {
    group = rng.below(count)
    drop_choice(edit rng, Wirings(fridge, group).get(0), edit fridge.groups[group])
  }

  fridge
}

pub fn assorted_groups(seed: u32) -> List<Fridge> {
  assorted(seed).map(one => grouped(copy one, seed))
}

// Returns fridges that are hard to bound, with one group and with several.
pub fn awkward(seed: u32) -> List<Fridge> {
  var all = List<Fridge>()
  for fridge in take assorted(seed) {
    heavy = with_heavy_cable(fridge, seed)
    flat = with_flat_stretches(if seed % 2 == 0 { copy heavy } else { fridge }, seed)
    all.append([grouped(heavy, seed), heavy, grouped(flat, seed), flat])
  }

  all
}

fn varied(edit rng: Rng, take group: Group, name: Str) -> Group {
  total = group.attenuation
  (group.name, group.lines, group.attenuation) = (name, 1 + rng.below(2 * group.lines), 0)
  group.signal *= between(edit rng, 0.1, 3.0)
  group.frequency *= between(edit rng, 0.5, 2.0)
  for edit choices in group.choices {
    rng.shuffle(edit choices.attenuators)
    rng.shuffle(edit choices.cables)
    group.attenuation += choices.attenuators[0]
    if rng.below(2) == 0 { choices.cables[0].area *= between(edit rng, 0.3, 3.0) }
  }

  scale = F64(10).pow(F64(max(total - group.attenuation, 0)) / 20.0) * between(edit rng, 0.5, 4.0)
  group.noise_limit = if rng.below(4) == 0 { none } else { group.noise_limit.map(n => n * scale) }
  group
}

fn plan_count(fridge: Fridge) -> F64 {
  var size = 1.0
  for group in 0..fridge.groups.size { size *= F64(Wirings(fridge, group).count) }
  size
}

// May drop one of the group's choices, but not one that its first wiring has.
fn drop_choice(edit rng: Rng, first: Wiring, edit group: Group) {
  at = rng.below(group.choices.size)
  edit choices = group.choices[at]
  if rng.below(2) == 0 {
    choices.cables.truncate(max(choices.cables.size - 1, 1))
  } else {
    dropped = choices.attenuators[rng.below(choices.attenuators.size)]
    choices.attenuators.retain(decibels => decibels != dropped or decibels == first.attenuators[at])
  }
}

fn between(edit rng: Rng, low: F64, high: F64) -> F64 { low * (high / low).pow(rng.float()) }

fn generated_cooling(edit rng: Rng, coldest: F64, watts: F64) -> Curve {
  var point = Point { kelvin: coldest, value: if rng.below(4) == 0 { watts / 2.0 } else { 0.0 } }
  var points: List<Point> = [point]
  for _ in 0..1 + rng.below(6) {
    point.kelvin *= between(edit rng, 1.02, 1.3)
    point.value += watts * between(edit rng, 0.3, 3.0)
    points.push(point)
  }

  Curve { points }
}

fn generated_cable(edit rng: Rng, name: Str) -> Cable {
  var points = List<Point>(), kelvin = 0.01
  while points.is_empty() or points[points.size - 1].kelvin < 1000.0 {
    points.push(Point { kelvin, value: kelvin * between(edit rng, 0.3, 3.0) })
    kelvin *= between(edit rng, 1.2, 6.0)
  }

  Cable { name, area: between(edit rng, 1e-6, 6e-6), conductivity: Curve { points } }
}

// This is for a family of one plan.
pub fn member(family: Family) -> Member {
  last = family.sets.size - 1
  Member { earlier: family.sets[..last], last: family.sets[last] }
}

pub fn open_choices(family: Family) -> List<Choice> {
  var all = List<Choice>()
  for group, set in family.sets {
    for at in 0..set.cables.size { all.push(Choice { group, cut: :cable(at) }) }
    all.push(Choice { group, cut: :attenuator })
  }

  all.filter(choice => family.is_open(choice))
}

// The families on the way from all the plans to just `plan`. Each of the choices divides a family,
// and the next family is one of its parts.
pub data Lineage { families: List<Family>, choices: List<Choice>, plan: Plan }

pub fn Lineage.last(self) -> read Family { @families[@families.size - 1] }

// Makes the choices in a random order, and takes a random part each time.
pub fn lineage(plans: Plans, seed: u32) -> Lineage {
  var rng = random.new(seed), family = Family(plans)
  var families: List<Family> = [family], choices = List<Choice>()
  while rng.choice(open_choices(family)) is some(choice) {
    var parts = List<Family>()
    _ = family.each_part(plans, choice, (edit part) => parts.push(part))
    family = copy parts[rng.below(parts.size)]
    choices.push(choice)
    families.push(family)
  }

  Lineage { families, choices, plan: plans.get(member(family).number(plans)) }
}
