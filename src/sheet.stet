// Solves a run of shortlisted plans in lanes, and writes the acceptable ones as lines of CSV.
import ./balance { Outcome }
import ./digits { Digits }
import ./fridge { Fridge, max_decibels }
import ./lanes { Batch, Lane, width }
import ./shortlist { Shortlist }
import ./study { Study }
import ./verdict

// Each field is copied as a block of a fixed size, and the next one overwrites what it doesn't use.
const name_block = 32
const decibel_block = 8
const plate_room = name_block + decibel_block + digits.max_bytes

type NameSize = Int where 0 <= it <= name_block
type DecibelSize = Int where 0 <= it <= decibel_block

// A cable's name between its commas. Its size is 0 if it doesn't fit.
data ShortName { bytes: [u8; name_block] = [0; name_block], size: NameSize = 0 }

fn ShortName.new(name: Str) -> ShortName {
  var short = ShortName {}
  text = ",{name},"
  short.size = NameSize.of(text.size) else return short
  short.bytes[..text.size].copy_from(text)
  short
}

// Each number of decibels with a comma after it, as a word of text and its size.
const decibel_fields: List<(u64, DecibelSize)> = List.filled_by(max_decibels + 1, decibels => {
  text = "{decibels},"
  (text.bytes.load_le64_padded(), DecibelSize(text.size))
})

// What all the sheets read. The *candidates* pair each cabling with each entry of the shortlist.
pub type Source {
  study: read Study,
  shortlist: Shortlist,
  pub readonly candidate_count: Int,
  // For each plate, the names of its choices of cable.
  names: List<List<ShortName>>,
  // The most that writing one line can touch.
  line_room: Size,
}

pub fn Source.new(study: Study) -> Source {
  (plans, listed) = (study.plans, Shortlist(study))
  names = study.fridge.plates.map(plate => plate.cables.map(cable => ShortName(cable.name)))
  longest_names =
    study.fridge.plates.sum(plate => plate.cables.map(cable => cable.name.size).max() else 0)
  Source {
    study,
    candidate_count: if plans.count == 0 {
      0
    } else {
      plans.count / plans.split_count * listed.size()
    },
    shortlist: listed,
    line_room: longest_names + (names.size + 2) * plate_room,
    names,
  }
}

const sheet_bytes = 300_000

// Returns how many candidates a sheet should take at once.
pub fn Source.sheet_size(self) -> Size { max((sheet_bytes / @line_room).round_down(width), 1) }

// One plate's fields, for each lane.
type Column {
  cables: [Size; width] = [0; width],
  names: [ShortName; width] = [ShortName {}; width],
  kelvin: Digits = Digits(),
}

// The lines are the first `size` of the bytes.
pub type Sheet {
  bytes: List<u8> = [],
  size: Size = 0,
  batch: Batch,
  // For each lane, its entry in the shortlist and the number of its cabling.
  entries: [Size; width] = [0; width],
  cablings: [Int?; width] = [none; width],
  outcome: Outcome,
  photons: Digits = Digits(),
  strain: Digits = Digits(),
  columns: List<Column>,
}

pub fn Sheet.new(source: Source) -> Sheet {
  Sheet {
    batch: Batch(source.study.tables),
    outcome: Outcome.blank(source.names.size),
    columns: List.filled(source.names.size, Column {}),
  }
}

pub fn Sheet.lines(self) -> [u8] { @bytes[..@size] }

// Replaces the lines with those for the candidates from `first` up to `end`.
pub fn Sheet.fill(edit self, source: Source, first: Int, end: Int) {
  (study, listed) = (source.study, source.shortlist)
  var cables = List<Size>.filled(source.names.size, 0)
  @size = 0

  // Only the part that lines reach is ever touched.
  @bytes.reserve_exact(max((end - first) * source.line_room - @bytes.size, 0))
  for cabling in first / listed.size()..end.ceil_div(listed.size()) {
    study.plans.fill_cables(cabling * study.plans.split_count, edit cables)
    cable_set = shortlist.cables_of_plan(study.plans, cables)
    start = cabling * listed.size()
    for entry in max(first - start, 0)..min(end - start, listed.size()) {
      if not listed.may_accept(entry, cable_set) { continue }
      k = @batch.count
      @entries[k] = entry
      if @cablings[k] == cabling {
        @batch.push_attenuators(listed.split(entry))
      } else {
        @cablings[k] = cabling
        for at, edit column in @columns {
          (column.cables[k], column.names[k]) = (cables[at], source.names[at][cables[at]])
        }

        @batch.push(cables, listed.split(entry), study.fridge.lines)
      }

      if @batch.is_full() { @write_batch(source) }
    }
  }

  if @batch.count > 0 { @write_batch(source) }
}

simd fn Sheet.write_batch(edit self, source: Source) {
  study = source.study
  @batch.settle(study.method.max_sweeps)
  @photons.set(@batch.photons)
  @strain.set(@batch.strain)
  for at, edit column in @columns { column.kelvin.set(@batch.kelvin(at)) }
  @bytes.grow_to(@size + @batch.count * source.line_room, 0)
  for k in 0..@batch.count {
    @batch.unload(k, edit @outcome)
    if verdict.judge(study.fridge, @outcome) is :accepted { @write_line(source, k) }
  }

  @batch.clear()
}

inline fn Sheet.write_line(edit self, source: Source, k: Lane) {
  edit out = @bytes[@size..]
  var end = @photons.write(k, edit out[..digits.max_bytes])
  out[end] = ','
  end += 1
  end += @strain.write(k, edit out[end..end + digits.max_bytes])
  split = source.shortlist.split(@entries[k])[..@columns.size]
  for at, column in @columns {
    name = column.names[k]
    if name.size == 0 {
      end += write_long_name(source.study.fridge, at, column.cables[k], edit out[end..])
    }

    edit room = out[end..end + plate_room]
    (word, word_size) = decibel_fields[split[at]]
    room[..name_block].copy_from(name.bytes)
    room.store_le64(name.size, word)
    start = name.size + word_size
    end += start + column.kelvin.write(k, edit room[start..start + digits.max_bytes])
  }

  out[end] = '\n'
  @size += end + 1
}

fn write_long_name(fridge: Fridge, at: Size, cable: Size, edit out: [u8]) -> Size {
  text = ",{fridge.plates[at].cables[cable].name},"
  out[..text.size].copy_from(text)
  text.size
}
