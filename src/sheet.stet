// Solves a run of shortlisted plans in lanes, and writes the acceptable ones as lines of CSV.
part proofs/sheet

import ./balance { Outcome }
import ./digits { Digits }
import ./fridge { Decibels, Fridge, Group, max_decibels }
import ./lanes { Batch, Lane, width }
import ./plans { Plan, is_buildable }
import ./shortlist { Shortlist }
import ./study { Study }
import ./sweeps { Job }
import ./verdict
import ./wirings { Wiring, Wirings, is_split }

// A plan's line has what was found for that very plan. A plan that isn't acceptable has none.
pub spec fn line(study: Study, plan: Plan) -> [u8] {
  opaque

  outcome = study.outcome(plan, study.lines)
  if not verdict.is_acceptable(study.fridge, outcome) { return [] }
  group_fields(study.fridge, plan, outcome, study.fridge.groups.size) + "\n"
}

// The fields for the first `count` groups. The very first has the budget among them.
spec fn group_fields(fridge: Fridge, plan: Plan, outcome: Outcome, count: Int) -> [u8] {
  if count <= 0 { return [] }
  group = count - 1
  photons = digits.text(outcome.photons.get(group) else 0.0)
  group_fields(fridge, plan, outcome, group)
    + (if group == 0 { photons + "," + digits.text(outcome.budget) } else { "," + photons })
    + plate_fields(fridge, plan, outcome.kelvin, group, fridge.plates.size)
}

// A group's fields for the top `count` plates. The first group has the temperatures among them.
spec fn plate_fields(fridge: Fridge, plan: Plan, kelvin: [F64], group: Int, count: Int) -> [u8] {
  decreases count

  wiring = plan.wirings.get(group) else return []
  if count <= 0 { return [] }
  at = count - 1
  plate_fields(fridge, plan, kelvin, group, at)
    + name_field(fridge, group, at, wiring.cables.get(at) else 0)
    + decibel_field(wiring.attenuators.get(at) else 0)
    + if group == 0 { "," + digits.text(kelvin.get(at) else 0.0) } else { [] }
}

spec fn name_field(fridge: Fridge, group: Int, at: Int, cable: Int) -> [u8] {
  choices = fridge.groups.get(group)?.choices.get(at) else return []
  if choices.cables.get(cable) is some(chosen) { ",{chosen.name}," } else { [] }
}

spec fn decibel_field(decibels: Decibels) -> [u8] { "{decibels}" }

// Each field is copied as a block of a fixed size, and the next one overwrites what it doesn't use.
const name_block = 32
const decibel_block = 8
const parts_room = name_block + decibel_block
const float_room = 1 + digits.max_bytes

type NameSize = Int where 0 <= it <= name_block
type DecibelSize = Int where 0 <= it <= decibel_block

// A cable's name between its commas. Its size is 0 if it doesn't fit.
data ShortName { bytes: [u8; name_block] = [0; name_block], size: NameSize = 0 }

fn ShortName.new(name: Str) -> ShortName {
  claim result.stands_for(",{name},")

  var short = ShortName {}
  text = ",{name},"
  short.size = NameSize.of(text.size) else return short
  short.bytes[..text.size].copy_from(text)
  short
}

// A number of decibels, as a word of text and its size.
data DecibelField { word: u64, size: DecibelSize }

type DecibelFields { all: List<DecibelField> }
  claim @all.size == max_decibels + 1
  claim every decibels in 0..=max_decibels { @all[decibels].stands_for(decibel_field(decibels)) }

const decibel_fields = DecibelFields {
  all: List.filled_by(max_decibels + 1, decibels => {
    text = "{decibels}"
    DecibelField { word: text.bytes.load_le64_padded(), size: DecibelSize(text.size) }
  }),
}

// What all the sheets read. The *candidates* combine each cabling and each shortlisted entry of the
// first group with each of the second's, and so on. Those are the digits of a candidate's number. A
// *run* of candidates differ only in the last group's entry.
pub type Source {
  pub readonly study: read Study,
  shortlists: List<Shortlist>,
  pub readonly candidate_count: Int,
  // For each group and plate, the names of its choices of cable.
  names: List<List<List<ShortName>>>,
  // The most that writing one line can touch.
  line_room: Size,
}
  claim @shortlists.size == @study.fridge.groups.size
  claim every at, group in @study.fridge.groups {
    every entry in @shortlists[at].entries {
      is_split(entry.split, group.choices, group.attenuation)
    }
  }

  claim @candidate_count == combinations(@study.plans.groups, @shortlists)
  claim are_names(@names, @study.fridge)

// The plan that a candidate stands for. It's one that the technician could build.
pub spec fn Source.plan(self, candidate: Int) -> Plan {
  require 0 <= candidate < @candidate_count
  claim is_buildable(result, @study.fridge)

  Plan { wirings: range_list(0, @shortlists.size).map(group => @wiring(candidate, group)) }
}

// The lines for the candidates from `first` up to `end`, apart from any that the screen refused.
pub spec fn Source.lines(self, first: Int, end: Int) -> [u8] {
  decreases end - first

  if not (0 <= first < end <= @candidate_count) { return [] }
  is_listed = every group in 0..@shortlists.size { @is_listed(end - 1, group) }
  @lines(first, end - 1) + if is_listed { line(@study, @plan(end - 1)) } else { [] }
}

pub fn Source.new(study: Study) -> Source {
  claim identical(result.study, study)

  (groups, shortlists) = (study.fridge.groups[..], shortlist.find(study))
  var candidate_count = 1
  for at, listed in reverse shortlists {
    invariant candidate_count == combinations(study.plans.groups[at..], shortlists[at..])

    candidate_count *= study.plans.groups[at].cablings() * listed.size()
  }

  Source {
    study,
    shortlists,
    candidate_count,
    names: groups.map(group => {
      group.choices.map(choices => choices.cables.map(cable => ShortName(cable.name)))
    }),
    line_room: groups.sum(group_room) + (study.fridge.plates.size + 1) * float_room,
  }
}

fn group_room(group: Group) -> Int {
  float_room + group.choices.sum(choices => {
    parts_room + (choices.cables.map(cable => cable.name.size).max() else 0)
  })
}

// Overwrites `plan` with a candidate's. Returns false if the screen refused its whole run, for the
// wiring of a group before the last.
fn Source.fill(self, candidate: Int, edit plan: Plan) -> Bool {
  require 0 <= candidate < @candidate_count, plan.wirings.size == @shortlists.size
  claim plan == @plan(candidate)
  claim result == every group in 0..@shortlists.size - 1 { @is_listed(candidate, group) }

  var rest = candidate, is_listed = true
  for group, listed in reverse @shortlists {
    invariant rest == @leading_digits(candidate, group)
    invariant every done in group..@shortlists.size {
      plan.wirings[done] == @wiring(candidate, done)
    }

    invariant is_listed == every done in group..@shortlists.size - 1 { @is_listed(candidate, done) }

    own = @study.plans.groups[group]
    edit wiring = plan.wirings[group]
    (entry, cablings) = (rest % listed.size(), own.cablings())
    rest /= listed.size()
    own.fill_cables(rest % cablings * own.split_count, edit wiring.cables)
    proof cables_are_known(own, rest % cablings, wiring.cables)
    rest /= cablings
    wiring.attenuators.copy_from(listed.split(entry))
    if group + 1 < @shortlists.size
        and not listed.may_accept(entry, shortlist.cables_of_wiring(own, wiring.cables)) {
      is_listed = false
    }
  }

  is_listed
}

const sheet_bytes = 300_000

// Returns how many candidates a sheet should take at once.
pub fn Source.sheet_size(self) -> Size { max((sheet_bytes / @line_room).round_down(width), 1) }

// The lines are the first `size` of the bytes.
pub type Sheet {
  pub readonly source: read Source,
  bytes: List<u8> = [],
  size: Size = 0,
  batch: Batch,
  // For each lane, its plan and the number of that plan's run.
  plans: List<Plan>,
  runs: [Int?; width] = [none; width],
  figures: Figures,
}
  claim identical(@batch.tables, @source.study.tables) and @size <= @bytes.size
  // What the sheet remembers of each lane is true of the plan that's in it.
  claim @plans.size == width and are_lanes(@plans, @runs, @batch.jobs, @batch.count, @source)

pub fn Sheet.new(source: Source) -> Sheet {
  fridge = source.study.fridge
  Sheet {
    source,
    batch: Batch(source.study.tables),
    plans: List.filled(width, Plan.blank(fridge)),
    figures: Figures {
      photons: List.filled(fridge.groups.size, Digits()),
      budget: Digits(),
      kelvin: List.filled(fridge.plates.size, Digits()),
    },
  }
}

pub fn Sheet.lines(self) -> [u8] { @bytes[..@size] }

// Replaces the lines with those for the candidates from `first` up to `end`.
pub fn Sheet.fill(edit self, first: Int, end: Int) {
  require 0 <= first < end <= @source.candidate_count
  claim @lines() == @source.lines(first, end)

  source = @source
  (study, last) = (source.study, source.shortlists.size - 1)
  listed = source.shortlists[last]

  // Scratch space is made here, so that it doesn't share a cache line with another core's.
  var plan = Plan.blank(study.fridge), outcome = Outcome.blank(study.tables)
  @size = 0
  @batch.clear()

  // Only the part that lines reach is ever touched.
  @bytes.reserve_exact(max((end - first) * source.line_room - @bytes.size, 0))
  var next = first
  while next < end {
    invariant first <= next <= end and identical(@source, source)

    // Each line so far is either written or waiting in a lane.
    invariant @lines() + @waiting() == source.lines(first, next)

    (start, run, skipped) = (next, next / listed.size(), next % listed.size())
    count = min(end - next, listed.size() - skipped)
    next += count
    if not source.fill(start, edit plan) {
      proof run_is_refused(source, first, start, next)
      continue
    }

    cable_set = shortlist.cables_of_wiring(study.plans.groups[last], plan.wirings[last].cables)
    for entry in skipped..skipped + count {
      invariant @lines() + @waiting() == source.lines(first, start + entry - skipped)

      proof next_candidate(source, first, start, start + entry - skipped)
      if not listed.may_accept(entry, cable_set) { continue }
      @add(run, plan, listed.split(entry))
      if @batch.is_full() { @write_batch(edit outcome) }
    }
  }

  if @batch.count > 0 { @write_batch(edit outcome) }
}

// Puts in the next lane a plan of the run, with `split` in place of its last group's attenuators.
inline fn Sheet.add(edit self, run: Int, plan: Plan, split: [Decibels]) {
  proved require @source.is_in_run(plan, run)
  spec added = with_last_split(plan, split)
  claim identical(@source, old @source) and @lines() == (old self).lines()
  claim @waiting() == (old self).waiting() + line(@source.study, added)

  (study, k, last) = (@source.study, Lane(@batch.count), plan.wirings.size - 1)
  is_same_run = @runs[k] == run
  edit kept = @plans[k]
  if not is_same_run { kept.copy_from(plan) }
  spec before = kept
  kept.wirings[last].set_split(split)
  proof split_is_changed(@source, run, plan, before, split, kept)
  if is_same_run { @batch.push_attenuators(last, split) } else { @batch.push(kept, study.lines) }
  @runs[k] = run
  proof same_lines(study, @plans, old @plans, k)
}

simd fn Sheet.write_batch(edit self, edit outcome: Outcome) {
  claim identical(@source, old @source) and @batch.count == 0
  claim @lines() == (old self).lines() + (old self).waiting()

  source = @source
  study = source.study
  @batch.settle(study.max_sweeps)
  @figures.set(@batch)
  @bytes.grow_to(@size + @batch.count * source.line_room, 0)
  for k in 0..@batch.count {
    invariant @bytes[..@size] == (old self).lines() + lines_of(study, @plans, k)

    @batch.unload(k, edit outcome)
    proof unfold line(study, @plans[k])
    if verdict.judge(study.fridge, outcome) is :accepted {
      @size += @figures.write_line(k, source, @plans[k], proof_only(outcome), edit @bytes[@size..])
    }
  }

  @batch.clear()
}

// The text of what each lane has found.
type Figures { photons: List<Digits>, budget: Digits, kelvin: List<Digits> }

inline fn Figures.set(edit self, batch: Batch) {
  require @photons.size == batch.photons.size, @kelvin.size == batch.tables.stages.size
  claim every k in 0..width {
    batch.outcome(k).ending is not :settled or @spell(k, batch.outcome(k))
  }

  for group, edit row in @photons {
    invariant every done in 0..group { spells(@photons[done], batch.photons[done]) }

    row.set(batch.photons[group])
  }

  @budget.set(batch.budget)
  for at, edit row in @kelvin {
    invariant every above in 0..at { has_kelvin(@kelvin[above], batch, above) }

    row.set(batch.kelvin(at))
  }
}

// Writes one lane's line at the start of `out`, and returns its size.
inline fn Figures.write_line(
  self,
  k: Lane,
  source: Source,
  plan: Plan,
  outcome: ProofOnly<Outcome>,
  edit out: [u8],
) -> Size {
  spec fridge = source.study.fridge
  proved require @spell(k, outcome) and verdict.is_acceptable(fridge, outcome)
  claim result <= out.size
    and out[..result] == group_fields(fridge, plan, outcome, fridge.groups.size) + "\n"

  var end = 0
  for group, names in source.names {
    invariant 0 <= end <= out.size and out[..end] == group_fields(fridge, plan, outcome, group)

    if group == 0 { end = @photons[0].write(k, edit out[..digits.max_bytes]) }
    end = add_float(if group == 0 { @budget } else { @photons[group] }, k, end, edit out)
    spec head = out[..end]
    Wiring { cables, attenuators } = plan.wirings[group]
    for at, choices in names {
      invariant 0 <= end <= out.size
      invariant out[..end] == head + plate_fields(fridge, plan, outcome.kelvin, group, at)

      name = choices[cables[at]]
      if name.size == 0 {
        end = add_long_name(source.study.fridge, group, at, cables[at], end, edit out)
      }

      end = add_parts(name, attenuators[at], end, edit out)
      if group == 0 { end = add_float(@kelvin[at], k, end, edit out) }
    }
  }

  out[end] = '\n'
  end + 1
}

// Each of these adds to the first `size` bytes of `out`, and returns their new size.
inline fn add_float(row: Digits, k: Lane, size: Size, edit out: [u8]) -> Size {
  claim size <= result <= out.size and out[..result] == (old out)[..size] + "," + row.text(k)

  edit room = out[size..size + float_room]
  room[0] = ','
  size + 1 + row.write(k, edit room[1..])
}

inline fn add_parts(name: ShortName, decibels: Decibels, size: Size, edit out: [u8]) -> Size {
  claim size <= result <= out.size
    and out[..result] == (old out)[..size] + name.bytes[..name.size] + decibel_field(decibels)

  edit room = out[size..size + parts_room]
  field = decibel_fields.all[decibels]
  room[..name_block].copy_from(name.bytes)
  room.store_le64(name.size, field.word)
  size + name.size + field.size
}

fn add_long_name(
  fridge: Fridge,
  group: Size,
  at: Size,
  cable: Size,
  size: Size,
  edit out: [u8],
) -> Size {
  claim size <= result <= out.size
    and out[..result] == (old out)[..size] + name_field(fridge, group, at, cable)

  text = ",{fridge.groups[group].choices[at].cables[cable].name},"
  out[size..size + text.size].copy_from(text)
  size + text.size
}
