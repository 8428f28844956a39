import random { Rng }
import ./fridge { Fridge }
import ./samples

// Divides the set in a random order, and returns the numbers of its layouts.
fn members(edit set: LayoutSet, layouts: Layouts, edit rng: Rng) -> List<Int> {
  cuts = List.filled_by(layouts.levels.size, at => Cut.cable(at)) + [Cut.attenuator]
  open = cuts.filter(cut => set.is_open(cut))
  expect set.pack(layouts).unpack(layouts) == set
  var numbers = List<Int>()
  if rng.choice(open) is some(cut) {
    before = copy set
    _ = set.each_part(
      layouts,
      cut,
      (edit part) => numbers.append(members(edit part, layouts, edit rng)),
    )
    expect set == before
  } else {
    number = set.number(layouts)
    layout = layouts.get(number)
    expect set.attenuators == layout.attenuators
    expect set.cables == layout.cables.map(index => Cables.only(index))
    numbers.push(number)
  }

  expect numbers.size == set.size()
    and numbers.map(number => number % layouts.split_count).min() == set.first_split
  numbers
}

fn check_division(fridge: Fridge, seed: u32) {
  layouts = Layouts(fridge, 0)
  var set = LayoutSet(layouts), rng = random.new(seed)
  all = List.filled_by(layouts.count, number => number)
  expect members(edit set, layouts, edit rng).sorted() == all
}

test "however a set is divided, each layout comes up once, with its own number" (seed: u32) {
  check_division(samples.generated(seed), seed)
}

test "dividing the example's layouts gives each once, with its own number" {
  check_division(samples.example(), 1)
}
