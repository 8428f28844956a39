// The cables that a plan has in one span, as both solvers add them up.
//
// A bundle counts the lines of each kind, in the order of the kinds and not of the groups. So plans
// that differ only in which group has which cable get the very same figures, and tie.
import ./fridge { Lines }
import ./plans { Plan }
import ./tables { Piece, Stage, Tables }

// Given each group's lines, these return how many copies of a bundle a span has, and how many of a
// group's lines are in each. A lone group has a copy for each line, so there's nothing to add up.
pub inline fn copies(lines: [Lines]) -> Lines {
  if lines.size == 1 { lines[0] } else { 1 }
}

pub inline fn per_copy(lines: [Lines], group: Size) -> Lines {
  require group < lines.size

  if lines.size == 1 { 1 } else { lines[group] }
}

// Returns the power that enters a group's lines, in each copy.
pub inline fn signal(tables: Tables, lines: [Lines], group: Size) -> F64 {
  F64(per_copy(lines, group)) * tables.groups[group].signal
}

type Count = Int where it >= 1

pub data Strand { kind: Size = 0, count: Count = 1 }

// The first strand is apart from the rest, so that a bundle of one kind needs no memory.
pub type Bundle { first: Strand = Strand {}, rest: List<Strand> = [] }

pub spec fn Bundle.strands(self) -> [Strand] { [@first] + @rest }

pub inline fn Bundle.blank() -> Bundle { Bundle {} }

// Returns the strand that a span's bundle begins with, before the other groups are added. Below
// the last plate, that's the tables' only kind, which carries nothing.
pub inline fn first_strand(tables: Tables, plan: Plan, lines: [Lines], span: Size) -> Strand {
  claim result == first_of(tables, plan.cables(), lines, span)

  if span == tables.stages.size { Strand {} } else { strand(tables, plan, lines, span, 0) }
}

pub inline fn Bundle.new(tables: Tables, plan: Plan, lines: [Lines], span: Size) -> Bundle {
  require tables.groups.size > 0
  claim result.strands() == in_span(tables, plan.cables(), lines, span)

  first = first_strand(tables, plan, lines, span)
  if tables.groups.size == 1 { return Bundle { first } }
  var bundle = Bundle { first }
  bundle.add_other_groups(tables, plan, lines, span)
  bundle
}

// Overwrites the bundle, so that a lane needn't allocate. Returns true only if it's unchanged.
pub inline fn Bundle.refill(
  edit self,
  first: Strand,
  tables: Tables,
  plan: Plan,
  lines: [Lines],
  span: Size,
  is_single: Bool,
) -> Bool {
  proved require not is_single or is_lone(tables, lines)
  require tables.groups.size > 0
  proved require first == first_of(tables, plan.cables(), lines, span)
  claim @strands() == in_span(tables, plan.cables(), lines, span)
  claim not is_single or @is_single()
  claim if result { @strands() == (old self).strands() }

  if is_single and @is_single() { return replace(edit @first.kind, first.kind) == first.kind }
  @first = first
  @add_other_groups(tables, plan, lines, span)
  false
}

fn Bundle.add_other_groups(edit self, tables: Tables, plan: Plan, lines: [Lines], span: Size) {
  proved require tables.groups.size > 0
  proved require @first == first_of(tables, plan.cables(), lines, span)
  claim @strands() == in_span(tables, plan.cables(), lines, span)

  @rest.clear()
  if span == tables.stages.size { return }
  for group in 1..tables.groups.size { @add(strand(tables, plan, lines, span, group)) }
}

inline fn strand(tables: Tables, plan: Plan, lines: [Lines], span: Size, group: Size) -> Strand {
  claim result == strand_of(tables, plan.cables(), lines, span, group)

  kind = tables.groups[group].kinds[span][plan.wirings[group].cables[span]]
  Strand { kind, count: per_copy(lines, group) }
}

fn Bundle.add(edit self, new: Strand) {
  claim @strands() == with_strand((old self).strands(), new)

  if new.kind == @first.kind {
    @first.count += new.count
  } else if new.kind < @first.kind {
    @rest.insert(0, replace(edit @first, new))
  } else {
    at = @rest.find_where(other => other.kind >= new.kind) else @rest.size
    if @rest.get(at)?.kind == new.kind {
      @rest[at].count += new.count
    } else {
      @rest.insert(at, new)
    }
  }
}

pub inline fn is_lone(tables: Tables, lines: [Lines]) -> Bool {
  tables.groups.size == lines.size == 1
}

// Returns whether the bundle is one cable, as a lone group's are.
pub inline fn Bundle.is_single(self) -> Bool { @first.count == 1 and @rest.is_empty() }

pub inline fn are_single(upper: Bundle, lower: Bundle) -> Bool {
  upper.is_single() and lower.is_single()
}

// Returns the H of the bundles above and below a plate, in one of its cells. The solvers search the
// cells with a literal for `is_single`, so that a lone group gets code that adds nothing up.
pub inline fn in_cell(
  stage: Stage,
  upper: Bundle,
  lower: Bundle,
  cell: Size,
  is_single: Bool = false,
) -> (Piece, Piece) {
  claim if not is_single or are_single(upper, lower) {
    identical(result.0, upper.total(stage.above, stage.cells.size, cell))
      and identical(result.1, lower.total(stage.below, stage.cells.size, cell))
  }

  count = stage.cells.size
  if is_single {
    return (
      stage.above[upper.first.kind * count + cell],
      stage.below[lower.first.kind * count + cell],
    )
  }

  (upper.piece(stage.above, count, cell), lower.piece(stage.below, count, cell))
}

// This is for the top span's bundle.
pub inline fn Bundle.room_heat(self, tables: Tables, is_single: Bool = false) -> F64 {
  proved require not is_single or @is_single()
  claim identical(result, @total(tables.room, 1, 0).base)

  if is_single { tables.room[@first.kind].base } else { @piece(tables.room, 1, 0).base }
}

// Returns the whole bundle's H in a cell, from a list that has `cell_count` pieces for each kind.
inline fn Bundle.piece(self, pieces: [Piece], cell_count: Size, cell: Size) -> Piece {
  claim identical(result, @total(pieces, cell_count, cell))

  var sum = times(@first.count, pieces[@first.kind * cell_count + cell])
  for at, next in @rest {
    invariant identical(sum, total(@strands(), pieces, cell_count, cell, at + 1))

    sum = plus(sum, times(next.count, pieces[next.kind * cell_count + cell]))
  }

  sum
}

inline fn times(count: Count, piece: Piece) -> Piece {
  if count == 1 { return piece }
  n = F64(count)
  Piece { base: n * piece.base, linear: n * piece.linear, square: n * piece.square }
}

inline fn plus(a: Piece, b: Piece) -> Piece {
  Piece { base: a.base + b.base, linear: a.linear + b.linear, square: a.square + b.square }
}

// The rest of this file says the same for claims. `cables` has each group's choice for each span.

pub spec fn in_span(tables: Tables, cables: [List<Size>], lines: [Lines], span: Int) -> [Strand] {
  opaque

  if span == tables.stages.size { return [Strand {}] }
  gathered(tables, cables, lines, span, tables.groups.size)
}

pub spec fn first_of(tables: Tables, cables: [List<Size>], lines: [Lines], span: Int) -> Strand {
  if span == tables.stages.size { Strand {} } else { strand_of(tables, cables, lines, span, 0) }
}

// No group's lines are lost or counted twice: a bundle has just as many of each kind as the groups
// do. With a billion groups or fewer, no count can overflow.
pub proof fn each_line_is_counted(
  tables: Tables,
  cables: [List<Size>],
  lines: [Lines],
  span: Int,
  groups: Int,
  kind: Size,
) {
  require 0 <= groups <= 1_000_000_000

  spec found = gathered(tables, cables, lines, span, groups).sum(one => one.lines_of(kind))
  claim found == range_list(0, groups)
    .sum(group => strand_of(tables, cables, lines, span, group).lines_of(kind))
  claim found <= groups * fridge.max_lines

  decreases groups

  if groups > 0 {
    each_line_is_counted(tables, cables, lines, span, groups - 1, kind)
  }
}

spec fn Strand.lines_of(self, kind: Size) -> Int {
  if @kind == kind { @count } else { 0 }
}

// The strands of the first `count` groups.
spec fn gathered(
  tables: Tables,
  cables: [List<Size>],
  lines: [Lines],
  span: Int,
  count: Int,
) -> [Strand] {
  if count <= 0 { return [] }
  last = strand_of(tables, cables, lines, span, count - 1)
  with_strand(gathered(tables, cables, lines, span, count - 1), last)
}

spec fn strand_of(
  tables: Tables,
  cables: [List<Size>],
  lines: [Lines],
  span: Int,
  group: Int,
) -> Strand {
  chosen = cables.get(group) else return Strand {}
  kinds = tables.groups.get(group)?.kinds.get(span) else return Strand {}
  Strand { kind: kinds.get(chosen.get(span) else 0) else 0, count: count_of(lines, group) }
}

pub spec fn count_of(lines: [Lines], group: Int) -> Lines {
  if lines.size == 1 { 1 } else { lines.get(group) else 1 }
}

spec fn with_strand(strands: [Strand], new: Strand) -> [Strand] {
  at = strands.find_where(other => other.kind >= new.kind) else strands.size
  if at < strands.size and strands[at].kind == new.kind {
    strands.with_item_at(at, Strand {
      ..new,
      count: Count.of(strands[at].count + new.count) else 1,
    })
  } else {
    strands[..at] + [new] + strands[at..]
  }
}

const no_piece = Piece { base: 0.0, linear: 0.0, square: 0.0 }

pub spec fn Strand.piece(self, pieces: [Piece], cell_count: Int, cell: Int) -> Piece {
  times(@count, pieces.get(@kind * cell_count + cell) else no_piece)
}

spec fn Bundle.total(self, pieces: [Piece], cell_count: Int, cell: Int) -> Piece {
  total(@strands(), pieces, cell_count, cell, @strands().size)
}

// The H of the first `count` strands.
pub spec fn total(
  strands: [Strand],
  pieces: [Piece],
  cell_count: Int,
  cell: Int,
  count: Int,
) -> Piece {
  decreases count

  if not (0 < count <= strands.size) { return no_piece }
  piece = strands[count - 1].piece(pieces, cell_count, cell)
  if count == 1 {
    piece
  } else {
    plus(total(strands, pieces, cell_count, cell, count - 1), piece)
  }
}
