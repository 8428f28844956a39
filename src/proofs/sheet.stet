// Why each line of a sheet is the line of the plan that its lane solved.
part of sheet

spec fn ShortName.stands_for(self, text: [u8]) -> Bool { @size == 0 or @bytes[..@size] == text }

spec fn are_names(names: [List<ShortName>], fridge: Fridge) -> Bool {
  names.size == fridge.plates.size and every at, choices in names {
    every cable, name in choices { name.stands_for(name_field(fridge, at, cable)) }
  }
}

spec fn DecibelField.stands_for(self, text: [u8]) -> Bool { @word.le_bytes()[..@size] == text }

spec fn Source.cables(self, cabling: Int) -> [Size] {
  require 0 <= cabling < @cabling_count()
  claim layouts.is_cabling(result, @study.plans.groups[0].levels)
  claim layouts.cabling_number(0, result, @study.plans.groups[0].levels) == cabling

  @study.plans.groups[0].get(cabling * @study.plans.groups[0].split_count).cables
}

spec fn Source.job(self, cables: [Size], entry: Int) -> Job {
  Job {
    tables: @study.tables,
    cables: [cables],
    attenuators: if @shortlist.entries.get(entry) is some(found) { [found.split] } else { [] },
    lines: @study.lines,
  }
}

proof fn cables_are_known(source: Source, candidate: Int, cables: [Size]) {
  require 0 <= candidate < source.candidate_count

  spec (cabling, levels) =
    (candidate / source.shortlist.entries.size, source.study.plans.groups[0].levels)

  require layouts.is_cabling(cables, levels), layouts.cabling_number(0, cables, levels) == cabling

  claim 0 <= cabling < source.cabling_count() and cables == source.cables(cabling)

  layouts.cablings_differ(0, cables, 0, source.cables(cabling), levels)
}

proof fn next_candidate(source: Source, first: Int, candidate: Int, cabling: Int, entry: Int) {
  spec size = source.shortlist.entries.size

  require 0 <= first <= candidate < source.candidate_count, 0 <= entry < size
  require 0 <= cabling < source.cabling_count(), candidate == cabling * size + entry

  spec cables = source.cables(cabling)
  spec cable_set = shortlist.cables_of_layout(source.study.plans.groups[0], cables)
  spec added = if source.shortlist.may_accept(entry, cable_set) {
    line(source.study, source.job(cables, entry))
  } else {
    []
  }

  claim source.lines(first, candidate + 1) == source.lines(first, candidate) + added
}

spec fn are_cablings(cablings: [Int?; width], jobs: [Job], source: Source) -> Bool {
  every k in 0..width {
    if cablings[k] is some(cabling) {
      k < jobs.size
        and 0 <= cabling < source.cabling_count()
        and jobs[k].cables[0] == source.cables(cabling)
        and jobs[k].lines[0] == source.study.fridge.groups[0].lines
    }
  }
}

spec fn are_entries(
  entries: [Size; width],
  cablings: [Int?; width],
  jobs: [Job],
  count: Int,
  source: Source,
) -> Bool {
  every k in 0..width {
    if k < min(count, jobs.size) {
      cablings[k] is not none
        and entries[k] < source.shortlist.entries.size
        and jobs[k].attenuators[0] == source.shortlist.entries[entries[k]].split
    }
  }
}

spec fn Column.has_cable(self, k: Lane, fridge: Fridge, at: Int, cable: Int) -> Bool {
  @cables[k] == cable and @names[k].stands_for(name_field(fridge, at, cable))
}

spec fn Column.has_replaced(
  self,
  before: Column,
  k: Lane,
  fridge: Fridge,
  at: Int,
  cable: Int,
) -> Bool {
  @has_cable(k, fridge, at, cable) and every j in 0..width {
    j == k or (@cables[j] == before.cables[j] and identical(@names[j], before.names[j]))
  }
}

spec fn are_columns(
  columns: [Column],
  cablings: [Int?; width],
  jobs: [Job],
  fridge: Fridge,
) -> Bool {
  columns.size == fridge.plates.size and every at, column in columns {
    every k in 0..width {
      if cablings[k] is not none and k < jobs.size {
        column.has_cable(k, fridge, at, jobs[k].cables[0].get(at) else 0)
      }
    }
  }
}

spec fn Column.has_kelvin(self, batch: Batch, at: Int) -> Bool {
  every k in 0..width { @kelvin.text(k) == digits.text(batch.kelvin_at(at, k)) }
}

spec fn Sheet.has_digits(self, k: Lane) -> Bool {
  outcome = @batch.outcome(k)
  outcome.kelvin.size == @columns.size
    and @photons.text(k) == digits.text(outcome.photons[0])
    and @strain.text(k) == digits.text(outcome.strain)
    and every at, column in @columns { column.kelvin.text(k) == digits.text(outcome.kelvin[at]) }
}

// The lines of the first `count` jobs.
spec fn lines_of(study: Study, jobs: [Job], count: Int) -> [u8] {
  if 0 < count <= jobs.size {
    lines_of(study, jobs, count - 1) + line(study, jobs[count - 1])
  } else {
    []
  }
}

// The lines that are owed for the plans in the lanes.
spec fn Sheet.waiting(self) -> [u8] { lines_of(@source.study, @batch.jobs, @batch.count) }

proof fn same_lines(study: Study, jobs: [Job], others: [Job], count: Int) {
  require 0 <= count <= min(jobs.size, others.size)
  require every k in 0..count { identical(jobs[k], others[k]) }
  claim lines_of(study, jobs, count) == lines_of(study, others, count)

  if count > 0 { same_lines(study, jobs, others, count - 1) }
}
