// heatbudget [FILE]
//
// Exits with 0 if some plan is acceptable, 1 if none is, 2 for a mistake in the options or the
// file, and 3 if output was lost.
import cli
import io
import parallel
import system
import ./fridge { Fridge }
import ./fridge_file
import ./listing
import ./ranking { Ranking }
import ./report
import ./sections { Mistake }
import ./spare
import ./study { Method, Study, default_sweeps }
import ./survey
import ./wirings { TooManyPlans }

// Settles a dilution refrigerator's plates for every wiring plan, and lists the best plans.
data Options {
  file: cli.File?,  // describes the fridge, in place of standard input
  top: Size = 3,  // how many plans to list
  rank: Ranking = :noise,  // put first the plans with the least noise, or the most spare cooling
  sweeps: Size = default_sweeps,  // give up on a plan that hasn't settled after this many sweeps
  csv: Bool,  // print every acceptable plan as CSV, in place of the report
  plain: Bool,  // solve one plan at a time, without SIMD
}

Options is cli.Cli { file as "FILE", top as "-n --top", rank as "--rank" }

fn read_fridge(file: cli.File?) -> Fridge {
  bytes = io.reader_or_stdin(file?.path()).read_all()
  fridge_file.parse(bytes.utf8() else fail Mistake { line: none, message: "the file isn't UTF-8" })
}

// The cores describe this many plans before any is written.
const plans_at_once = 64

// Returns whether any plan is acceptable.
fn write_output(study: Study, options: Options, add: fn([u8]) fails io.Error) -> Bool {
  if options.csv { return listing.write(study, add) }
  found = survey.survey(study, options.rank, options.top)
  add(report.summary(study, found))
  for first in 0..found.best.size by plans_at_once {
    texts = parallel.filled_by(min(plans_at_once, found.best.size - first), at => {
      pick = study.pick(found.best[first + at])
      spares = List.filled_by(study.lines.size, group => spare.find(study, pick.plan, group))
      report.plan(study.fridge, first + at + 1, pick, spares)
    })

    for text in texts { add(text) }
  }

  found.count(:accepted) > 0
}

fn complain(exit_code: u8, message: Str) -> u8 {
  io.report(exit_code, "heatbudget: {system.unquoted_line(message)}")
}

fn main() -> u8 {
  options = cli.read<Options>("heatbudget") catch e { return cli.report(e) }
  method = Method { is_plain: options.plain, max_sweeps: options.sweeps }
  study = Study(read_fridge(options.file), method) catch e {
    return complain(2, match e {
      Mistake { line: some(line), message } => "line {line}: {message}"
      Mistake { line: none, message } => message
      TooManyPlans(_) => "there are too many plans to count"
      io.Error(failure) => "{failure}"
    })
  }

  var is_any_acceptable = false
  io.with_stdout(add => { is_any_acceptable = write_output(study, options, add) }) catch e {
    return complain(3, "the output is incomplete: {e}")
  }

  if is_any_acceptable { 0 } else { 1 }
}
