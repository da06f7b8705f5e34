// Reads a survey, has its offices agree on a simulated network, and prints their bulletin.
import cli
import io
import system
import ./bulletin
import ./casting { cast }
import ./destination { Destination }
import ./edition { Edition, has_dry_districts }
import ./notice
import ./options { Options, check_no_repeats }
import ./record { Record }
import ./simulation
import ./survey { Invalid, Survey }
import ./transcript
import ./trust

// The bytes of the record to follow on from. It may come from a pipe, so it's read only once.
fn read_last(options: Options) -> List<u8>? { io.read((try options.last).path()) }

// It's none if the run has nothing to do with records.
fn plan_edition(survey: Survey, options: Options, last_source: List<u8>?) -> Edition? {
  claim if succeeds and result is some(edition) and edition.last is some(last) {
    has_dry_districts(survey, last)
  }

  if last_source is some(source) { return Edition(survey, Record.parse(source), options.lift) }

  if not options.lift.is_empty() { fail Invalid { reason: "--lift needs --last" } }
  if options.save is none { return none }
  Edition(survey, none, [])
}

// Where the record is to be saved, if anywhere.
fn find_destination(options: Options) -> Destination? {
  path = (try options.save).path()
  if io.is_same_file(path, options.file.path()) {
    fail Invalid { reason: "--save would overwrite the input file, {options.file}" }
  }

  Destination(path)
}

fn refuse(message: Str) -> u8 { io.report(2, "bulletin: {system.unquoted_line(message)}") }

fn main() -> u8 {
  // `trust.normal_rows_are_witnessed` applies to the bulletin that gets printed.
  claim before bulletin.text(input, agreed, _) {
    any cast(_, _) returned offices {
      trust.has_few_lies(input, agreed, offices.map(player => player.behavior.is_faulty))
    }
  }

  // `trust.unnamed_districts_are_witnessed` and `unnamed_districts_hide_no_drought` apply to the
  // notice.
  claim before notice.text(input, agreed, _) {
    any cast(_, _) returned offices {
      trust.has_few_lies(input, agreed, offices.map(player => player.behavior.is_faulty))
    }
  }

  // `trust.liars_cannot_ease_a_warning` applies to the record that gets saved.
  claim before Edition.record(planned, input, agreed) {
    (if planned.last is some(last) { has_dry_districts(input, last) })
      and any cast(_, _) returned offices {
        trust.has_few_lies(input, agreed, offices.map(player => player.behavior.is_faulty))
      }
  }

  // Nothing is written until every check has passed, and there's no bulletin if the write fails.
  claim never uses files except [files.read, Destination.save]
  claim before Destination.save(_, _) {
    cast returned _ and find_destination returned _ and plan_edition returned _
  }

  claim before bulletin.text(_, _, _) { Destination.save never failed }
  claim before Destination.save(_, _) { bulletin.text never called }

  // The harm: a save destroys nothing but the record that this run followed.
  claim before Destination.save(file, _) {
    if file.found?.bytes is some(contents) and not contents.is_empty() {
      any Record.parse(followed) returned _ { followed == contents }
    }
  }

  // A notice skips none of those checks, and doesn't skip the write.
  claim before notice.text(_, _, _) {
    plan_edition returned _ and any find_destination(given) returned _ {
      given.save is none or Destination.save returned _
    }
  }

  options = cli.read<Options>("bulletin") catch e { return cli.report(e) }
  check_no_repeats() catch e { return refuse(e.reason) }
  source = io.read(options.file.path()) catch e { return refuse("{e}") }
  survey = Survey.parse(source) catch e { return refuse(e.reason) }
  players = cast(survey, options) catch e { return refuse(e.reason) }

  // This comes before the last record is read, so that any change after that read is noticed.
  destination = find_destination(options) catch e { return refuse("{e}") }
  last_source = read_last(options) catch e { return refuse("{e}") }
  edition = plan_edition(survey, options, last_source) catch e { return refuse("{e}") }
  if destination is some(file) {
    file.check_replaceable(last_source) catch e { return refuse("{e}") }
  }

  run = simulation.run(players, options.seed, envelope => {
    if options.trace { Console.print(transcript.line(survey, envelope)) }
  })

  if destination is some(file) and edition is some(current) {
    file.save(current.record(survey, run.subset).encode()) catch e {
      return refuse("the record can't be written: {e}")
    }
  }

  if options.brief {
    Console.print(notice.text(survey, run.subset, edition))
  } else {
    Console.print(bulletin.text(survey, run.subset, edition))
    Console.print(transcript.summary(survey, players, run, options.seed).trim_end())
  }

  // A stale record lacks any dry level that began after it, so that level can't be kept.
  if edition is some(current)
      and current.last is some(last)
      and last.month.months_until(current.month) > 1 {
    months = "the record is for {last.month}, and the survey for {current.month}"
    Log.line("bulletin: months were skipped: {system.unquoted_line(months)}")
  }

  0
}
