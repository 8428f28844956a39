import ./samples
import ./wirings { Wiring }

type StillCable = Int where 0 <= it < 3
type Wired = List<(StillCable, Lines)> where it.size > 0

test "a span has every line once, with the kinds in order" (groups: Wired) {
  var fridge = samples.example()
  fridge.groups.grow_to(groups.size, fridge.groups[0])
  chosen = groups.map(((cable, _)) => Wiring { ..Wiring.blank(5), cables: [0, 0, cable, 0, 0] })
  lines = groups.map(((_, count)) => count)
  found = Bundle(Tables(fridge), Plan { wirings: chosen }, lines, 2)
  expected = List.filled_by(3, kind => {
    (kind, groups.sum(((cable, count)) => if cable == kind { Int(count) } else { 0 }))
  })

  all: List<Strand> = [found.first] + found.rest
  expect all.map(one => (Int(one.kind), one.count * copies(lines)))
    == expected.filter(((_, count)) => count > 0)
}

test "a bundle's heat is that of all its lines" {
  pieces = List.filled_by(6, at => Piece { base: F64(at), linear: 1.0, square: F64(-10 * at) })
  bundle = Bundle { first: Strand { kind: 0, count: 3 }, rest: [Strand { kind: 2, count: 4 }] }
  expect bundle.piece(pieces, 2, 1) == Piece { base: 23.0, linear: 7.0, square: -230.0 }
}
