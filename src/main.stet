// Reads a survey, has its offices agree on a simulated network, and prints their bulletin.
import cli
import io
import system
import ./bulletin
import ./casting { cast }
import ./destination { Destination }
import ./edition { Edition, has_dry_districts }
import ./handover { Handover }
import ./notice
import ./options { Options, check_no_repeats }
import ./record { Record }
import ./simulation
import ./subset { Subset }
import ./survey { Survey }
import ./transcript
import ./trust

fn main() -> u8 {
  options = cli.read<Options>("bulletin") catch e { return cli.report(e) }
  publish(options) catch e {
    return io.report(2, "bulletin: {system.unquoted_line("{e}")}")
  }

  0
}

// Any failure is a refusal, and all but a failed save come before anything is printed.
fn publish(options: Options) {
  check_no_repeats()
  survey = Survey.parse(io.read(options.file.path()))
  players = cast(survey, options)
  handover = Handover.plan(survey, options)

  run = simulation.run(players, options.seed, envelope => {
    if options.trace { Console.print(transcript.line(survey, envelope)) }
  })

  if handover is some(planned) { planned.save(survey, run.subset) }
  if options.brief {
    Console.print(notice.text(survey, run.subset, handover?.edition))
  } else {
    Console.print(bulletin.text(survey, run.subset, handover?.edition))
    Console.print(transcript.summary(survey, players, run, options.seed).trim_end())
  }

  if handover is some(planned) { planned.warn_of_skipped_months() }
}

// The proofs in trust.stet apply to the bulletin and the notice that get printed, and to the record
// that gets saved.
claim before bulletin.text(input, agreed, _) { has_few_lies_as_cast(input, agreed) }
claim before notice.text(input, agreed, _) { has_few_lies_as_cast(input, agreed) }

claim before Edition.record(planned, input, agreed) {
  has_few_lies_as_cast(input, agreed)
    and if planned.last is some(last) { has_dry_districts(input, last) }
}

// Whether these reports have few lies, going by the offices that this run cast as faulty.
spec fn has_few_lies_as_cast(input: Survey, agreed: Subset) -> Bool {
  any cast(_, _) returned offices {
    trust.has_few_lies(input, agreed, offices.map(player => player.behavior.is_faulty))
  }
}

// Nothing is written until every check has passed, and there's no bulletin if the write fails.
claim never uses files except [files.read, Destination.save]
claim before Destination.save(_, _) { cast returned _ and Handover.plan returned _ }
claim before Destination.save(_, _) { bulletin.text never called }
claim before bulletin.text(_, _, _) { Destination.save never failed }

// A notice skips none of those checks, and doesn't skip the write.
claim before notice.text(_, _, _) {
  any Handover.plan(_, given) returned _ { given.save is none or Destination.save returned _ }
}

// The harm: a save destroys nothing but the record that this run followed.
claim before Destination.save(file, _) {
  if file.found?.bytes is some(contents) and not contents.is_empty() {
    any Record.parse(followed) returned _ { followed == contents }
  }
}
