// The command line. The comments on Options are what --help prints.
import cli
import ./invalid { Invalid }

// Has drought offices agree on their reports over a simulated network, and prints the bulletin.
pub data Options {
  file: cli.File,
  silent: List<Text>,       // this office sends nothing
  conflicting: List<Text>,  // this office tells half of the others false figures and votes
  erratic: List<Text>,      // this office drops, repeats, changes and invents messages
  slow: List<Text>,         // this office is honest, but its messages are very late
  seed: Int = 1,            // decides the delays, the coin and the lies
  trace: Bool,              // first print each message, with the tick at which it arrives
  save: cli.File?,          // write the levels in force to this record
  last: cli.File?,          // follow on from this record of an earlier month
  lift: List<Text>,         // let this district's recorded dry level go, even without the figures
  brief: Bool,              // print a short notice for radio and text messages, not the bulletin
}

pub Options is cli.Cli {
  file as "FILE"
  silent as "--silent OFFICE"
  conflicting as "--conflicting OFFICE"
  erratic as "--erratic OFFICE"
  slow as "--slow OFFICE"
  save as "--save FILE"
  last as "--last FILE"
  lift as "--lift DISTRICT"
}

// A second --save or --last would otherwise cancel the first, with no sign.
pub fn check_no_repeats() {
  for option in ["--save", "--last"] {
    if is_repeated(option) { fail Invalid { reason: "{option} can be given only once" } }
  }
}

// `cli.read` keeps only an option's last value. Its `reject_repeats` would refuse a second --seed
// too, and a List would say "can be repeated" in the help. Counting words is exact once it has
// accepted them, since it refuses a separate value that looks like an option.
fn is_repeated(option: Str) -> Bool {
  words = Env.args().map(word => "{word}")
  end = words.find("--") else words.size
  words[..end].count(word => word.cut('=').0 == option) > 1
}
