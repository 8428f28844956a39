import random { Rng }
import ./fridge { Fridge }
import ./samples

// Divides the family in a random order, and returns the numbers of its plans.
fn members(edit family: Family, plans: Plans, edit rng: Rng) -> List<Int> {
  expect family.pack(plans).unpack(plans) == family
  var numbers = List<Int>()
  if rng.choice(samples.open_choices(family)) is some(choice) {
    before = copy family
    _ = family.each_part(
      plans,
      choice,
      (edit part) => numbers.append(members(edit part, plans, edit rng)),
    )
    expect family == before
  } else {
    var plan = plans.get(0)
    samples.member(family).fill(edit plan)
    expect plan == plans.get(samples.member(family).number(plans))
    numbers.push(samples.member(family).number(plans))
  }

  expect numbers.size == family.size()
  numbers
}

fn check_division(fridge: Fridge, seed: u32) {
  plans = Plans(fridge)
  var family = Family(plans), rng = random.new(seed), singles = List<Int>()
  all = List.filled_by(plans.count, number => number)
  expect members(edit family, plans, edit rng).sorted() == all
  family.each_small_part(plans, 1, part => singles.push(samples.member(part).number(plans)))
  expect singles.take().sorted() == all
  family.each_plan(plans, part => singles.push(part.number(plans)))
  expect singles.sorted() == all
}

test "however a family is divided, each plan comes up once, with its own number" (seed: u32) {
  check_division(samples.generated(seed), seed)
  check_division(samples.grouped(samples.generated(seed), seed), seed)
}

test "dividing the example's plans gives each once, with its own number" {
  check_division(samples.example(), 1)
}
