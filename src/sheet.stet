// Solves a run of shortlisted plans in lanes, and writes the acceptable ones as lines of CSV.
import ./balance { Outcome }
import ./digits { Digits }
import ./fridge { Fridge, max_decibels }
import ./lanes { Batch, Lane, width }
import ./shortlist { Shortlist }
import ./study { Study }
import ./verdict

// Fields are copied in whole blocks, and the next field overwrites the padding.
const block = 32

// A cable's name between its commas, padded to whole blocks.
data Name { size: Size, padded: List<u8> }

fn Name.new(name: Str) -> Name {
  var padded = ",{name},".into_bytes()
  size = padded.size
  padded.grow_to(size.round_up(block), 0)
  Name { size, padded }
}

// Each number of decibels with a comma after it, as a word of text and its size.
const decibel_fields: List<(u64, u8)> = List.filled_by(max_decibels + 1, decibels => {
  text = "{decibels},"
  (text.bytes.load_le64_padded(), u8(text.size))
})

// What all the sheets read. The *candidates* pair each cabling with each entry of the shortlist.
pub type Source {
  study: read Study,
  shortlist: Shortlist,
  pub readonly candidate_count: Int,
  // For each plate, the names of its choices of cable.
  names: List<List<Name>>,
  // The most that writing one line can touch.
  line_room: Size,
}

pub fn Source.new(study: Study) -> Source {
  (plans, listed) = (study.plans, Shortlist(study))
  names = study.fridge.plates.map(plate => plate.cables.map(cable => Name(cable.name)))
  longest_names = names.sum(choices => choices.map(name => name.padded.size).max() else 0)
  Source {
    study,
    candidate_count: if plans.count == 0 {
      0
    } else {
      plans.count / plans.split_count * listed.size()
    },
    shortlist: listed,
    line_room: longest_names + (names.size + 2) * (digits.max_bytes + 8),
    names,
  }
}

// The lines are the first `size` of the bytes. For each lane of the batch, the sheet has its entry
// in the shortlist, the number of its cabling, and a choice for each plate in `cables`.
pub type Sheet {
  bytes: List<u8> = [],
  size: Size = 0,
  batch: Batch,
  entries: [Size; width] = [0; width],
  cablings: [Int?; width] = [none; width],
  cables: List<Size>,
  outcome: Outcome,
  photons: Digits = Digits(),
  strain: Digits = Digits(),
  kelvin: List<Digits>,
}

pub fn Sheet.new(source: Source) -> Sheet {
  plate_count = source.names.size
  Sheet {
    batch: Batch(source.study.tables),
    cables: List.filled(width * plate_count, 0),
    outcome: Outcome.blank(plate_count),
    kelvin: List.filled(plate_count, Digits()),
  }
}

pub fn Sheet.lines(self) -> [u8] { @bytes[..@size] }

// Replaces the lines with those for the candidates from `first` up to `end`.
pub fn Sheet.fill(edit self, source: Source, first: Int, end: Int) {
  (study, listed) = (source.study, source.shortlist)
  var cables = List<Size>.filled(source.names.size, 0)
  @size = 0
  @bytes.grow_to((end - first) * source.line_room, 0)
  for cabling in first / listed.size()..end.ceil_div(listed.size()) {
    study.plans.fill_cables(cabling * study.plans.split_count, edit cables)
    cable_set = shortlist.cable_set(study.plans, at => cables[at])
    start = cabling * listed.size()
    for entry in max(first - start, 0)..min(end - start, listed.size()) {
      if not listed.may_accept(entry, cable_set) { continue }
      k = @batch.count
      @entries[k] = entry
      if @cablings[k] == cabling {
        @batch.push_attenuators(listed.split(entry))
      } else {
        @cablings[k] = cabling
        @cables.chunk(k, cables.size).copy_from(cables)
        @batch.push(study.tables, at => cables[at], listed.split(entry), study.fridge.lines)
      }

      if @batch.is_full() { @write_batch(source) }
    }
  }

  if @batch.count > 0 { @write_batch(source) }
}

simd fn Sheet.write_batch(edit self, source: Source) {
  study = source.study
  @batch.settle(study.tables, study.method.max_sweeps)
  @photons.set(@batch.photons)
  @strain.set(@batch.strain)
  for at, edit column in @kelvin { column.set(@batch.kelvin(at)) }
  for k in 0..@batch.count {
    @batch.unload(k, edit @outcome)
    if verdict.judge(study.fridge, @outcome) is :accepted { @write_line(source, k) }
  }

  @batch.clear()
}

inline fn Sheet.write_line(edit self, source: Source, k: Lane) {
  edit out = @bytes[@size..]
  var end = @photons.write(k, edit out[..digits.max_bytes])
  out[end] = ','
  end += 1
  end += @strain.write(k, edit out[end..end + digits.max_bytes])
  cables = @cables.chunk(k, source.names.size)
  for at, decibels in source.shortlist.split(@entries[k]) {
    name = source.names[at][cables[at]]
    for from in 0..name.size by block {
      out[end + from..end + from + block].copy_from(name.padded[from..from + block])
    }

    end += name.size
    (word, size) = decibel_fields[decibels]
    out.store_le64(end, word)
    end += size
    end += @kelvin[at].write(k, edit out[end..end + digits.max_bytes])
  }

  out[end] = '\n'
  @size += end + 1
}
