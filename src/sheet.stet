// Solves a run of shortlisted plans in lanes, and writes the acceptable ones as lines of CSV.
part proofs/sheet

import ./balance { Outcome }
import ./digits { Digits }
import ./fridge { Decibels, Fridge, max_decibels }
import ./lanes { Batch, Lane, width }
import ./layouts { Layout, is_buildable, is_split }
import ./plans as all_plans { Plan }
import ./shortlist { Shortlist }
import ./study { Study }
import ./sweeps { Job }
import ./verdict

// A plan's line has what was found for that very plan. A plan that isn't acceptable has none.
pub spec fn line(study: Study, job: Job) -> [u8] {
  opaque

  outcome = job.outcome(study.method.max_sweeps)
  if not verdict.is_acceptable(study.fridge, outcome) { return [] }
  digits.text(outcome.photons[0])
    + ","
    + digits.text(outcome.strain)
    + plate_fields(study.fridge, job, outcome.kelvin, study.fridge.plates.size)
    + "\n"
}

// The fields for the top `count` plates.
spec fn plate_fields(fridge: Fridge, job: Job, kelvin: [F64], count: Int) -> [u8] {
  if count <= 0 { return [] }
  at = count - 1
  plate_fields(fridge, job, kelvin, at)
    + name_field(fridge, at, job.cables[0].get(at) else 0)
    + decibel_field(job.attenuators[0].get(at) else 0)
    + digits.text(kelvin.get(at) else 0.0)
}

spec fn name_field(fridge: Fridge, at: Int, cable: Int) -> [u8] {
  plate = fridge.groups[0].choices.get(at) else return []
  if plate.cables.get(cable) is some(chosen) { ",{chosen.name}," } else { [] }
}

spec fn decibel_field(decibels: Decibels) -> [u8] { "{decibels}," }

// Each field is copied as a block of a fixed size, and the next one overwrites what it doesn't use.
const name_block = 32
const decibel_block = 8
const plate_room = name_block + decibel_block + digits.max_bytes

type NameSize = Int where 0 <= it <= name_block
type DecibelSize = Int where 0 <= it <= decibel_block

// A cable's name between its commas. Its size is 0 if it doesn't fit.
data ShortName { bytes: [u8; name_block] = [0; name_block], size: NameSize = 0 }

fn ShortName.new(name: Str) -> ShortName {
  claim result.stands_for(",{name},")

  var short = ShortName {}
  text = ",{name},"
  short.size = NameSize.of(text.size) else return short
  short.bytes[..text.size].copy_from(text)
  short
}

// A number of decibels with a comma after it, as a word of text and its size.
data DecibelField { word: u64, size: DecibelSize }

type DecibelFields { all: List<DecibelField> }
  claim @all.size == max_decibels + 1
  claim every decibels in 0..=max_decibels { @all[decibels].stands_for(decibel_field(decibels)) }

const decibel_fields = DecibelFields {
  all: List.filled_by(max_decibels + 1, decibels => {
    text = "{decibels},"
    DecibelField { word: text.bytes.load_le64_padded(), size: DecibelSize(text.size) }
  }),
}

// What all the sheets read. The *candidates* pair each cabling with each entry of the shortlist.
pub type Source {
  pub readonly study: read Study,
  shortlist: Shortlist,
  pub readonly candidate_count: Int,
  // For each plate, the names of its choices of cable.
  names: List<List<ShortName>>,
  // The most that writing one line can touch.
  line_room: Size,
}
  claim every entry in @shortlist.entries {
    is_split(entry.split, @study.fridge.groups[0].choices, @study.fridge.groups[0].attenuation)
  }

  claim @candidate_count == @cabling_count() * @shortlist.entries.size
  claim are_names(@names, @study.fridge)

spec fn Source.cabling_count(self) -> Int {
  if @study.plans.count == 0 { 0 } else { @study.plans.count / @study.plans.groups[0].split_count }
}

// The plan that a candidate stands for. It's one that the technician could build.
pub spec fn Source.plan(self, candidate: Int) -> Layout {
  require 0 <= candidate < @candidate_count
  claim is_buildable(result, @study.fridge.groups[0])

  size = @shortlist.entries.size
  Layout {
    cables: @cables(candidate / size),
    attenuators: @shortlist.entries[candidate % size].split,
  }
}

// The lines for the candidates from `first` up to `end`, apart from any that the screen refused.
pub spec fn Source.lines(self, first: Int, end: Int) -> [u8] {
  decreases end - first

  if not (0 <= first < end <= @candidate_count) { return [] }
  plan = @plan(end - 1)
  cable_set = shortlist.cables_of_layout(@study.plans.groups[0], plan.cables)
  is_listed = @shortlist.may_accept((end - 1) % @shortlist.entries.size, cable_set)
  job = Job.of(@study.tables, Plan { layouts: [plan] }, @study.lines)
  @lines(first, end - 1) + if is_listed { line(@study, job) } else { [] }
}

pub fn Source.new(study: Study) -> Source {
  claim identical(result.study, study)

  (plans, listed) = (study.plans.groups[0], copy shortlist.find(study)[0])
  names =
    study.fridge.groups[0].choices.map(plate => plate.cables.map(cable => ShortName(cable.name)))
  longest_names = study.fridge.groups[0].choices.sum(
    plate => plate.cables.map(cable => cable.name.size).max() else 0
  )
  Source {
    study,
    candidate_count: if plans.count == 0 {
      0
    } else {
      plans.count / plans.split_count * listed.size()
    },
    shortlist: listed,
    line_room: longest_names + (names.size + 2) * plate_room,
    names,
  }
}

const sheet_bytes = 300_000

// Returns how many candidates a sheet should take at once.
pub fn Source.sheet_size(self) -> Size { max((sheet_bytes / @line_room).round_down(width), 1) }

// One plate's fields, for each lane.
type Column {
  cables: [Size; width] = [0; width],
  names: [ShortName; width] = [ShortName {}; width],
  kelvin: Digits = Digits(),
}

// The lines are the first `size` of the bytes.
pub type Sheet {
  pub readonly source: read Source,
  bytes: List<u8> = [],
  size: Size = 0,
  batch: Batch,
  // For each lane, its entry in the shortlist and the number of its cabling.
  entries: [Size; width] = [0; width],
  cablings: [Int?; width] = [none; width],
  outcome: Outcome,
  photons: Digits = Digits(),
  strain: Digits = Digits(),
  columns: List<Column>,
}
  claim identical(@batch.tables, @source.study.tables) and @size <= @bytes.size
  // What the sheet remembers of each lane is true of the plan that's in it.
  claim are_cablings(@cablings, @batch.jobs, @source)
  claim are_entries(@entries, @cablings, @batch.jobs, @batch.count, @source)
  claim are_columns(@columns, @cablings, @batch.jobs, @source.study.fridge)

pub fn Sheet.new(source: Source) -> Sheet {
  Sheet {
    source,
    batch: Batch(source.study.tables),
    outcome: Outcome.blank(source.study.tables),
    columns: List.filled(source.names.size, Column {}),
  }
}

pub fn Sheet.lines(self) -> [u8] { @bytes[..@size] }

// Replaces the lines with those for the candidates from `first` up to `end`.
pub fn Sheet.fill(edit self, first: Int, end: Int) {
  require 0 <= first < end <= @source.candidate_count
  claim @lines() == @source.lines(first, end)

  source = @source
  (study, listed) = (source.study, source.shortlist)
  var cables = List<Size>.filled(source.names.size, 0)
  @size = 0
  @batch.clear()

  // Only the part that lines reach is ever touched.
  @bytes.reserve_exact(max((end - first) * source.line_room - @bytes.size, 0))
  var next = first
  while next < end {
    invariant first <= next <= end and identical(@source, source)
    invariant @lines() + @waiting() == source.lines(first, next)

    (cabling, skipped) = (next / listed.size(), next % listed.size())
    count = min(end - next, listed.size() - skipped)
    study.plans.groups[0].fill_cables(cabling * study.plans.groups[0].split_count, edit cables)
    proof cables_are_known(source, next, cables)
    cable_set = shortlist.cables_of_layout(study.plans.groups[0], cables)
    for entry in skipped..skipped + count {
      invariant @lines() + @waiting() == source.lines(first, next + entry - skipped)

      proof next_candidate(source, first, next + entry - skipped, cabling, entry)
      if not listed.may_accept(entry, cable_set) { continue }
      @add(cabling, cables, entry)
      if @batch.is_full() { @write_batch() }
    }

    next += count
  }

  if @batch.count > 0 { @write_batch() }
}

// Puts a candidate in the next lane.
inline fn Sheet.add(edit self, cabling: Int, cables: [Size], entry: Size) {
  proved require 0 <= cabling < @source.cabling_count() and cables == @source.cables(cabling)
  proved require entry < @source.shortlist.entries.size
  spec job = (old @source).job(cables, entry)
  claim identical(@source, old @source) and @lines() == (old self).lines()
  claim @waiting() == (old self).waiting() + line(@source.study, job)

  (source, k) = (@source, Lane(@batch.count))
  @entries[k] = entry
  if @cablings[k] == cabling {
    @batch.push_attenuators(0, source.shortlist.split(entry))
  } else {
    @cablings[k] = cabling
    for at, edit column in @columns {
      invariant every above in 0..at {
        @columns[above].has_replaced(
          (old @columns)[above],
          k,
          source.study.fridge,
          above,
          cables[above],
        )
      }

      invariant every rest in at..@columns.size { identical(@columns[rest], (old @columns)[rest]) }

      (column.cables[k], column.names[k]) = (cables[at], source.names[at][cables[at]])
    }

    @batch.push(
      Plan { layouts: [Layout { cables, attenuators: source.shortlist.split(entry) }] },
      source.study.lines,
    )
  }

  prove identical(@batch.jobs, lanes.with_job(old @batch.jobs, k, job))
  proof same_lines(source.study, @batch.jobs, old @batch.jobs, k)
}

simd fn Sheet.write_batch(edit self) {
  claim identical(@source, old @source) and @batch.count == 0
  claim @lines() == (old self).lines() + (old self).waiting()

  source = @source
  study = source.study
  @batch.settle(study.method.max_sweeps)
  @photons.set(@batch.photons[0])
  @strain.set(@batch.strain)
  for at, edit column in @columns {
    invariant every above in 0..at { @columns[above].has_kelvin(@batch, above) }
    invariant every other, each in @columns {
      identical(each, Column { ..(old @columns)[other], kelvin: each.kelvin })
    }

    column.kelvin.set(@batch.kelvin(at))
  }

  @bytes.grow_to(@size + @batch.count * source.line_room, 0)
  for k in 0..@batch.count {
    invariant @size <= @bytes.size
    invariant @bytes[..@size] == (old self).lines() + lines_of(study, @batch.jobs, k)

    @batch.unload(k, edit @outcome)
    proof unfold line(study, @batch.jobs[k])
    if verdict.judge(study.fridge, @outcome) is :accepted { @write_line(k) }
  }

  @batch.clear()
}

inline fn Sheet.write_line(edit self, k: Lane) {
  proved require k < @batch.count and @has_digits(k)
  spec fridge = (old @source).study.fridge
  spec job = (old @batch).jobs[k]
  spec outcome = (old @batch).outcome(k)
  spec head = digits.text(outcome.photons[0]) + "," + digits.text(outcome.strain)
  claim @lines()
    == (old self).lines() + head + plate_fields(fridge, job, outcome.kelvin, @columns.size) + "\n"

  edit out = @bytes[@size..]
  var end = @photons.write(k, edit out[..digits.max_bytes])
  out[end] = ','
  end += 1
  end += @strain.write(k, edit out[end..end + digits.max_bytes])
  prove out[..end] == head
  split = @source.shortlist.split(@entries[k])[..@columns.size]
  for at, column in @columns {
    invariant 0 <= end <= out.size
    invariant out[..end] == head + plate_fields(fridge, job, outcome.kelvin, at)

    prove column.has_cable(k, fridge, at, job.cables[0][at]) and split[at] == job.attenuators[0][at]
    prove column.kelvin.text(k) == digits.text(outcome.kelvin[at])
    spec (before, start) = (out[..end], end)
    end += column.write(k, @source.study.fridge, at, split[at], edit out[end..])
    prove out[..end] == before + out[start..end]
  }

  out[end] = '\n'
  @size += end + 1
}

// Writes one lane's fields at the start of `out`, and returns their size.
inline fn Column.write(
  self,
  k: Lane,
  fridge: Fridge,
  at: Size,
  decibels: Decibels,
  edit out: [u8],
) -> Size {
  spec name_text = name_field(fridge, at, @cables[k])
  proved require @names[k].stands_for(name_text)
  claim result <= out.size
    and out[..result] == name_text + decibel_field(decibels) + @kelvin.text(k)

  name = @names[k]
  first = if name.size == 0 { write_long_name(fridge, at, @cables[k], edit out) } else { 0 }
  edit room = out[first..first + plate_room]
  field = decibel_fields.all[decibels]
  room[..name_block].copy_from(name.bytes)
  room.store_le64(name.size, field.word)
  start = name.size + field.size
  end = start + @kelvin.write(k, edit room[start..start + digits.max_bytes])
  first + end
}

fn write_long_name(fridge: Fridge, at: Size, cable: Size, edit out: [u8]) -> Size {
  claim result <= out.size and out[..result] == name_field(fridge, at, cable)

  text = ",{fridge.groups[0].choices[at].cables[cable].name},"
  out[..text.size].copy_from(text)
  text.size
}
