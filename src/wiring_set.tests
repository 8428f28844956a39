import random { Rng }
import ./fridge { Fridge }
import ./samples

// Divides the set in a random order, and returns the numbers of its wirings.
fn members(edit set: WiringSet, wirings: Wirings, edit rng: Rng) -> List<Int> {
  cuts = List.filled_by(wirings.levels.size, at => Cut.cable(at)) + [Cut.attenuator]
  open = cuts.filter(cut => set.is_open(cut))
  expect set.pack(wirings).unpack(wirings) == set
  var numbers = List<Int>()
  if rng.choice(open) is some(cut) {
    before = copy set
    _ = set.each_part(
      wirings,
      cut,
      (edit part) => numbers.append(members(edit part, wirings, edit rng)),
    )
    expect set == before
  } else {
    number = set.number(wirings)
    wiring = wirings.get(number)
    expect set.attenuators == wiring.attenuators
    expect set.cables == wiring.cables.map(index => Cables.only(index))
    numbers.push(number)
  }

  expect numbers.size == set.size()
    and numbers.map(number => number % wirings.split_count).min() == set.first_split
  numbers
}

fn check_division(fridge: Fridge, seed: u32) {
  wirings = Wirings(fridge, 0)
  var set = WiringSet(wirings), rng = random.new(seed)
  all = List.filled_by(wirings.count, number => number)
  expect members(edit set, wirings, edit rng).sorted() == all
}

test "however a set is divided, each wiring comes up once, with its own number" (seed: u32) {
  check_division(samples.generated(seed), seed)
}

test "dividing the example's wirings gives each once, with its own number" {
  check_division(samples.example(), 1)
}
