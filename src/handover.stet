// How the levels in force pass from month to month: following the --last record, and saving the
// next one.
import io
import system
import ./destination { Destination }
import ./edition { Edition, has_dry_districts }
import ./invalid { Invalid }
import ./options { Options }
import ./record { Record }
import ./subset { Subset }
import ./survey { Survey }

// A record is made from an edition, so only a run that has an edition can have a destination.
pub type Handover { pub readonly edition: Edition, destination: Destination? }

// Makes every check on --save, --last and --lift, and writes nothing. It's none if the run has
// nothing to do with records.
pub fn Handover.plan(survey: Survey, options: Options) -> Handover? {
  claim if succeeds { find_destination(options) returned _ }
  claim if succeeds and options.save is not none {
    result is some(planned) and planned.destination is not none
  }

  claim if succeeds and result is some(planned) and planned.edition.last is some(last) {
    has_dry_districts(survey, last)
  }

  // This comes before the last record is read, so that any change after that read is noticed.
  destination = find_destination(options)
  if options.last is none {
    if not options.lift.is_empty() { fail Invalid { reason: "--lift needs --last" } }
    if destination is none { return none }
  }

  followed = read_last(options)
  edition = Edition(survey, followed.map(source => Record.parse(source)), options.lift)
  if destination is some(file) { file.check_replaceable(followed) }
  Handover { edition, destination }
}

// Where the record is to be saved, if anywhere.
fn find_destination(options: Options) -> Destination? {
  path = (try options.save).path()
  if io.is_same_file(path, options.file.path()) {
    fail Invalid { reason: "--save would overwrite the input file, {options.file}" }
  }

  Destination(path)
}

// The bytes of the record to follow on from. It may come from a pipe, so it's read only once.
fn read_last(options: Options) -> List<u8>? { io.read((try options.last).path()) }

// Saves the levels that these reports leave in force, if --save asks for that.
pub fn Handover.save(self, survey: Survey, subset: Subset) {
  file = @destination else return
  file.save(@edition.record(survey, subset).encode()) catch e {
    fail Invalid { reason: "the record can't be written: {e}" }
  }
}

// A stale record lacks any dry level that began after it, so that level can't be kept.
pub fn Handover.warn_of_skipped_months(self) {
  if @edition.last is some(last) and last.month.months_until(@edition.month) > 1 {
    months = "the record is for {last.month}, and the survey for {@edition.month}"
    Log.line("bulletin: months were skipped: {system.unquoted_line(months)}")
  }
}
