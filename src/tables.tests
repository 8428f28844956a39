import ./samples

test "a cell is found from any guess" (seed: u32, guess: F64, share: u8, reached: u8) {
  for stage in Tables(samples.generated(seed)).stages {
    count = reached % (stage.cells.size + 1)
    expected = (count - 1).clamp(0, stage.cells.size - 2)
    for cooling in [guess, F64(share) / 128.0 * stage.cooling_at_limit] {
      expect stage.find_cell(cooling, cell => cell < count) == expected
    }
  }
}

test "a cell ends at the next one, or a bit short of it" {
  for tenths in 1..50 {
    for more in 1..50 {
      (from, to) = (F64(tenths) / 10.0, F64(tenths + more) / 10.0)
      expect to * (1.0 - 1e-15) <= from + width_between(from, to) <= to
    }
  }
}

test "cables that conduct alike are of one kind, in whichever groups" {
  var fridge = samples.simple(), other = copy fridge.groups[0]
  wire = copy other.choices[0].cables[0]
  other.choices[0].cables = [
    Cable { ..wire, area: 2.0 * wire.area },
    Cable { ..wire, name: "twin" },
    Cable { ..wire, conductivity: samples.example().groups[0].choices[0].cables[0].conductivity },
  ]

  fridge.groups.push(other)
  tables = Tables(fridge)
  expect tables.groups.map(group => "{group.kinds}").join(" ") == "[[0], [0]] [[1, 0, 2], [0]]"

  // Only the second group has a cable that bends here.
  expect tables.stages[0].cells.any(cell => cell.kelvin == 50.0)
}
