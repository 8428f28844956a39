// Why each line of a sheet is the line of the plan that its lane solved.
part of sheet

spec fn ShortName.stands_for(self, text: [u8]) -> Bool { @size == 0 or @bytes[..@size] == text }

spec fn are_names(names: [List<List<ShortName>>], fridge: Fridge) -> Bool {
  names.size == fridge.groups.size and every group, own in names {
    own.size == fridge.plates.size and every at, choices in own {
      every cable, name in choices { name.stands_for(name_field(fridge, group, at, cable)) }
    }
  }
}

spec fn DecibelField.stands_for(self, text: [u8]) -> Bool { @word.le_bytes()[..@size] == text }

// What a candidate's number stands for.

spec fn combinations(groups: [Wirings], lists: [Shortlist]) -> Int {
  claim result == 0 or every at in 0..min(groups.size, lists.size) {
    groups[at].cablings() > 0 and lists[at].entries.size > 0
  }

  decreases groups.size

  if groups.is_empty() or lists.is_empty() { return 1 }
  combinations(groups[1..], lists[1..]) * (groups[0].cablings() * lists[0].entries.size)
}

spec fn Source.has_digits(self, group: Int) -> Bool {
  0 <= group < @shortlists.size
    and @shortlists[group].entries.size > 0
    and @study.plans.groups[group].cablings() > 0
}

// The number that the digits of the first `count` groups make.
spec fn Source.leading_digits(self, candidate: Int, count: Int) -> Int {
  claim candidate < 0 or result >= 0
  decreases @shortlists.size - count

  if not @has_digits(count) { return candidate }
  @leading_digits(candidate, count + 1) / @shortlists[count].entries.size
    / @study.plans.groups[count].cablings()
}

spec fn Source.entry(self, candidate: Int, group: Int) -> Size {
  require candidate >= 0, @has_digits(group)
  claim result < @shortlists[group].entries.size

  @leading_digits(candidate, group + 1) % @shortlists[group].entries.size
}

spec fn Source.wiring(self, candidate: Int, group: Int) -> Wiring {
  claim if candidate >= 0 and @has_digits(group) {
    wirings.is_buildable(result, @study.fridge.groups[group])
  }

  if not (candidate >= 0 and @has_digits(group)) { return Wiring { cables: [], attenuators: [] } }
  (own, entries) = (@study.plans.groups[group], @shortlists[group].entries)
  Wiring {
    cables: cables_of(own, @leading_digits(candidate, group + 1) / entries.size % own.cablings()),
    attenuators: entries[@entry(candidate, group)].split,
  }
}

spec fn Source.is_listed(self, candidate: Int, group: Int) -> Bool {
  if not (candidate >= 0 and @has_digits(group)) { return false }
  cables = shortlist.cables_of_wiring(@study.plans.groups[group], @wiring(candidate, group).cables)
  @shortlists[group].may_accept(@entry(candidate, group), cables)
}

spec fn cables_of(own: Wirings, cabling: Int) -> [Size] {
  require 0 <= cabling < own.cablings()
  claim wirings.is_cabling(result, own.levels)
  claim wirings.cabling_number(0, result, own.levels) == cabling

  own.get(cabling * own.split_count).cables
}

proof fn cables_are_known(own: Wirings, cabling: Int, cables: [Size]) {
  require 0 <= cabling < own.cablings(), wirings.is_cabling(cables, own.levels)
  require wirings.cabling_number(0, cables, own.levels) == cabling
  claim cables == cables_of(own, cabling)

  wirings.cablings_differ(0, cables, 0, cables_of(own, cabling), own.levels)
}

// What the candidates of a run share.

spec fn with_last_split(plan: Plan, split: [Decibels]) -> Plan {
  last = plan.wirings.last() else return plan
  if split.size > 1 << 48 { return plan }
  wiring = Wiring { ..last, attenuators: split }
  Plan { wirings: plan.wirings.with_item_at(plan.wirings.size - 1, wiring) }
}

spec fn Source.run_size(self) -> Int { @shortlists[@shortlists.size - 1].entries.size }

spec fn Source.is_in_run(self, plan: Plan, run: Int) -> Bool {
  opaque

  0 <= run * @run_size() < @candidate_count
    and with_last_split(plan, []) == with_last_split(@plan(run * @run_size()), [])
}

spec fn Source.are_in_one_run(self, a: Int, b: Int) -> Bool {
  0 <= a <= b < @candidate_count and @run_size() > 0 and b - a < @run_size() - a % @run_size()
}

proof fn same_digits(source: Source, a: Int, b: Int, count: Int) {
  require source.are_in_one_run(a, b), 0 <= count < source.shortlists.size
  require a / source.run_size() == b / source.run_size()
  claim source.leading_digits(a, count) == source.leading_digits(b, count)
  decreases source.shortlists.size - count

  if count + 1 < source.shortlists.size { same_digits(source, a, b, count + 1) }
}

proof fn same_quotient(a: Int, b: Int, size: Int) {
  require 0 <= a <= b, size > 0, b - a < size - a % size
  claim a / size == b / size and b % size == a % size + b - a
}

proof fn same_run(source: Source, a: Int, b: Int) {
  require source.are_in_one_run(a, b)

  spec (last, entry) = (source.shortlists.size - 1, a % source.run_size() + b - a)
  claim source.entry(b, last) == entry
  claim source.plan(b)
    == with_last_split(source.plan(a), source.shortlists[last].entries[entry].split)
  claim every group in 0..last { source.is_listed(a, group) == source.is_listed(b, group) }

  same_quotient(a, b, source.run_size())
  prove source.wiring(a, last).cables == source.wiring(b, last).cables
  prove every group in 0..last {
    source.wiring(a, group) == source.wiring(b, group)
      and source.is_listed(a, group) == source.is_listed(b, group)
  } by {
    same_digits(source, a, b, group + 1)
  }
}

proof fn run_is_refused(source: Source, first: Int, start: Int, end: Int) {
  require 0 <= first <= start, source.are_in_one_run(start, end - 1)
  require not every group in 0..source.shortlists.size - 1 { source.is_listed(start, group) }
  claim source.lines(first, end) == source.lines(first, start)
  decreases end - start

  same_run(source, start, end - 1)
  if start < end - 1 { run_is_refused(source, first, start, end - 1) }
}

proof fn next_candidate(source: Source, first: Int, start: Int, candidate: Int) {
  spec last = source.shortlists.size - 1

  require 0 <= first <= start, source.are_in_one_run(start, candidate)
  require every group in 0..last { source.is_listed(start, group) }

  spec (plan, listed) = (source.plan(start), source.shortlists[last])
  spec (run, entry) = (start / source.run_size(), start % source.run_size() + candidate - start)
  spec cable_set =
    shortlist.cables_of_wiring(source.study.plans.groups[last], plan.wirings[last].cables)
  spec added = if listed.may_accept(entry, cable_set) {
    line(source.study, with_last_split(plan, listed.entries[entry].split))
  } else {
    []
  }

  claim source.lines(first, candidate + 1) == source.lines(first, candidate) + added
  claim source.is_in_run(plan, run)

  same_run(source, start, candidate)
  same_run(source, run * source.run_size(), start)
}

proof fn split_is_changed(
  source: Source,
  run: Int,
  plan: Plan,
  before: Plan,
  split: [Decibels],
  after: Plan,
) {
  require source.is_in_run(plan, run), source.is_in_run(before, run)
  require split.size <= 1 << 48, after == with_last_split(before, split)

  spec (tables, lines) = (source.study.tables, source.study.lines)
  claim after == with_last_split(plan, split) and source.is_in_run(after, run)
  claim identical(
    Job.of(tables, after, lines),
    Job.of(tables, before, lines).with_split(plan.wirings.size - 1, split),
  )
}

// What's in the lanes.

spec fn are_lanes(
  kept: [Plan],
  runs: [Int?; width],
  jobs: [Job],
  count: Int,
  source: Source,
) -> Bool {
  every k in 0..width {
    match runs[k] {
      none => k >= count
      some(run) => k < min(jobs.size, kept.size)
        and kept[k].wirings.size == source.shortlists.size
        and source.is_in_run(kept[k], run)
        and identical(jobs[k], Job.of(source.study.tables, kept[k], source.study.lines))
    }
  }
}

spec fn spells(row: Digits, values: [F64; width]) -> Bool {
  every k in 0..width { row.text(k) == digits.text(values[k]) }
}

spec fn has_kelvin(row: Digits, batch: Batch, at: Int) -> Bool {
  every k in 0..width { row.text(k) == digits.text(batch.kelvin_at(at, k)) }
}

spec fn Figures.spell(self, k: Lane, outcome: Outcome) -> Bool {
  outcome.kelvin.size == @kelvin.size
    and outcome.photons.size == @photons.size
    and @budget.text(k) == digits.text(outcome.budget)
    and (every group, row in @photons { row.text(k) == digits.text(outcome.photons[group]) })
    and every at, row in @kelvin { row.text(k) == digits.text(outcome.kelvin[at]) }
}

// The lines of the first `count` plans.
spec fn lines_of(study: Study, kept: [Plan], count: Int) -> [u8] {
  if 0 < count <= kept.size {
    lines_of(study, kept, count - 1) + line(study, kept[count - 1])
  } else {
    []
  }
}

// The lines that are owed for the plans in the lanes.
spec fn Sheet.waiting(self) -> [u8] { lines_of(@source.study, @plans, @batch.count) }

proof fn same_lines(study: Study, kept: [Plan], others: [Plan], count: Int) {
  require 0 <= count <= min(kept.size, others.size)
  require every k in 0..count { kept[k] == others[k] }
  claim lines_of(study, kept, count) == lines_of(study, others, count)

  if count > 0 { same_lines(study, kept, others, count - 1) }
}
