// castcheck CAST --limits FILE [--grades FILE] [--profile FILE] [--ignore SENSOR[:FROM:TO]]...
//
// This is the only module that touches files. The others take values and return values.
import cli
import io
import system
import ./cast_file
import ./checker { Graded }
import ./coverage { Verdict }
import ./grades_file
import ./ignoring { Request }
import ./limits { Limits }
import ./profile_file
import ./report
import ./samples { Row }

// Checks a probe's drop. Exits with 0 if it can be kept, and with 1 if it should be repeated.
data Options {
  cast: cli.File,             // the samples, as CSV
  limits: cli.File,           // the limits and the density formula, as JSON
  grades: cli.File?,          // also save every sample's grade here, as CSV
  profile: cli.File?,         // also save the good samples' means by decibar here, as CSV
  ignore: List<cli.AnyText>,  // rely on this sensor's twin, throughout or between these seconds
}

Options is cli.Cli {
  cast as "CAST",
  limits as "--limits FILE",
  grades as "--grades FILE",
  profile as "--profile FILE",
  ignore as "--ignore SENSOR[:FROM:TO]"
}

// Each holds the message for the user.
type Failure = bad_input(Text) | write_failed(Text)

// A byte that isn't UTF-8 is replaced, so that it spoils only its own cell.
fn read_text(file: cli.File) -> Text {
  bytes = io.read(file.path()) catch e { fail Failure.bad_input(e.unquoted()) }
  bytes.utf8_lossy()
}

fn read_limits(file: cli.File) -> Limits {
  text = read_text(file)
  limits.parse(text) catch e { fail Failure.bad_input("{file.text()}: {e}") }
}

fn read_requests(values: [cli.AnyText]) -> List<Request> {
  values.map(value => ignoring.parse(value.text())) catch e { fail Failure.bad_input(e.message()) }
}

fn read_cast(file: cli.File, requests: [Request]) -> List<Row> {
  text = read_text(file)
  cast_file.parse(text, may_be_absent: ignoring.throughout(requests)) catch e {
    reason = match e {
      cast_file.Problem(problem) => problem.message()
      else => "{e}"
    }

    fail Failure.bad_input("{file.text()}: {reason}")
  }
}

// The cast's file may be the only record of the drop, so it's never written over.
fn is_input(file: cli.File, options: Options) -> Bool {
  io.is_same_file(file.path(), options.cast.path())
    or io.is_same_file(file.path(), options.limits.path())
}

fn save_grades(file: cli.File, cast: [Graded], options: Options) {
  // A failure here ends the run, and an earlier run's profile mustn't be taken for this one's.
  warning = if options.profile is none { "" } else { "; the profile wasn't saved either" }
  {
    if is_input(file, options) {
      fail Failure.bad_input("--grades names one of the input files{warning}")
    }

    io.save_or_print(file.path(), add => add(grades_file.text(cast)))
  } catch io.Error(e) {
    fail Failure.write_failed("the grades weren't saved: {e.unquoted()}{warning}")
  }
}

fn is_grades(file: cli.File, options: Options) -> Bool {
  options.grades is some(grades) and io.is_same_file(file.path(), grades.path())
}

// Any grades have to be saved first, since two paths can only be compared once their file exists.
fn save_profile(file: cli.File, cast: [Graded], options: Options, was_grades: Bool) {
  {
    if is_input(file, options) {
      fail Failure.bad_input("--profile names one of the input files")
    }

    if was_grades or is_grades(file, options) {
      fail Failure.bad_input("--profile names the same file as --grades")
    }

    io.save_or_print(file.path(), add => add(profile_file.text(cast)))
  } catch io.Error(e) {
    fail Failure.write_failed("the profile wasn't saved: {e.unquoted()}")
  }
}

fn run(options: Options) -> Verdict {
  // What's proved of the grades and of the verdict holds of those that the user gets.
  claim before ignoring.apply(read, asked) {
    read_requests(_) returned asked and read_cast(_, asked) returned read
  }

  claim before checker.check(rows, used) {
    (any ignoring.apply(_, _) returned marked { marked == rows })
      and any read_limits(_) returned parsed { parsed == used }
  }

  claim before coverage.assess(assessed, plan) {
    any checker.check(_, used) returned checked { checked == assessed and plan == used.coverage }
  }

  claim before grades_file.text(saved) {
    any checker.check(_, _) returned checked { checked == saved }
  }

  claim before profile_file.text(averaged) {
    any checker.check(_, _) returned checked { checked == averaged }
  }

  claim before report.text(shown, outcome, plan) { coverage.assess(shown, plan) returned outcome }

  claim if succeeds {
    any report.text(_, outcome, _) returned _ { result == outcome.verdict }
  }

  // There's no report unless a profile that was asked for has been saved.
  claim before report.text(_, _, _) { options.profile is none or save_profile returned _ }

  requests = read_requests(options.ignore)
  supplied = read_limits(options.limits)
  cast = checker.check(
    ignoring.apply(read_cast(options.cast, requests), requests) catch ignoring.Problem(problem) {
      fail Failure.bad_input(problem.message())
    },
    supplied,
  )

  found = coverage.assess(cast, supplied.coverage)

  // Saving the grades breaks a hard link, so ask now too. A bad path is reported as it's saved.
  was_grades = options.profile is some(file) and (is_grades(file, options) catch _ { false })
  if options.grades is some(file) { save_grades(file, cast, options) }
  if options.profile is some(file) { save_profile(file, cast, options, was_grades) }
  io.with_stdout(add => add(report.text(cast, found, supplied.coverage))) catch e {
    fail Failure.write_failed("the report is incomplete: {e.text()}")
  }

  found.verdict
}

fn report_error(exit_code: u8, message: Str) -> u8 {
  io.report(exit_code, "castcheck: {system.unquoted_line(message)}")
}

fn main() -> u8 {
  claim if run called { (result == 0) == (run returned :keep) }

  options = cli.read<Options>("castcheck") catch e { return cli.report(e) }
  verdict = run(options) catch failure {
    return match failure {
      :bad_input(message) => report_error(2, message)
      :write_failed(message) => report_error(3, message)
    }
  }

  if verdict == :keep { 0 } else { 1 }
}
