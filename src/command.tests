// What the tests of the whole command share: the files that they give it, a simulated machine that
// runs the real main, and the forms of its answers.
import json
import server/scenarios { CommandResult, run_command }
import ./main

// It has November's figures, but no month.
pub const example: Str = embed "../examples/four-offices.json"

pub const november: Str = embed "../examples/2026-11.json"
pub const december: Str = embed "../examples/2026-12.json"
pub const january: Str = embed "../examples/2027-01.json"

// An office's name, and its figures as the members of a JSON object, such as `"Hill": 75`.
pub type Figures = (Text, Text)

// A survey with no month. `normals` is written as an office's figures are.
pub fn survey_of(normals: Str, offices: [Figures]) -> Text {
  members = offices.map(((name, figures)) => "{json.quote(name)}: \{{figures}}")
  "\{\"normal_mm\": \{{normals}}, \"offices\": \{{members.join(", ")}}}"
}

pub fn four_offices(
  north: Str = "",
  east: Str = "",
  south: Str = "",
  west: Str = "",
) -> List<Figures> {
  [("North", north), ("East", east), ("South", south), ("West", west)]
}

// Gives a month to a survey that has none.
pub fn dated(month: Str, survey: Str) -> Text { "\{\"month\": \"{month}\",{survey[1..]}" }

// A record with each of these districts' name, level and "since".
pub fn record_of(month: Str, districts: [(Str, Str, Str)]) -> Text {
  members = districts.map(((name, level, since)) => {
    "\"{name}\": \{\"level\": \"{level}\", \"since\": \"{since}\"}"
  })

  "\{\"month\": \"{month}\", \"districts\": \{{members.join(", ")}}}"
}

// A record for 2026-11 with just this district.
pub fn record_with(name: Str, level: Str) -> Text {
  record_of("2026-11", [(name, level, "2026-10")])
}

// The machine starts with the example, a copy that's cut short, and the three months' surveys.
pub fn with_tool(scene: fn()) {
  scenarios.run(
    main.main,
    autostart: false,
    files: [
      ("in", example),
      ("cut", example[..40]),
      ("2026-11", november),
      ("2026-12", december),
      ("2027-01", january),
    ],
    scene,
  )
}

// Writes this survey to the file "survey", and runs the command on it.
pub fn run_on(survey: Str, options: Str = "") -> CommandResult {
  scenarios.write_file("survey", survey)
  run_command("survey {options}")
}

// Saves November's levels to the file "record".
pub fn begin_in_november() {
  scenarios.write_file("record", "")  // A test may begin more than once.
  expect run_command("2026-11 --save record").exit_code == 0
}

// A saved record as another program would read it: its month, and then a line for each district.
pub fn saved_lines(path: Str) -> List<Text> {
  text = scenarios.read_file(path) else panic("no record was saved")
  saved = json.parse(text)
  var lines: List<Text> = [saved.at("month").text()]
  for member in saved.at("districts").entries() {
    entry = member.value
    lines.push("{member.name}: {entry.at("level").text()} since {entry.at("since").text()}")
  }

  lines
}

pub fn printed(lines: [Text]) -> CommandResult { CommandResult { stdout: lines.join("\n") + "\n" } }

// A run that skipped months prints this on standard error.
pub fn skip_warning(last: Str, now: Str) -> Text {
  "bulletin: months were skipped: the record is for {last}, and the survey for {now}\n"
}

pub fn refusal(message: Str) -> CommandResult {
  CommandResult { exit_code: 2, stderr: "bulletin: {message}\n" }
}

// Not even a trace may be printed, and the saved record has to stay as it was.
pub fn expect_refusal(arguments: Str, message: Str) {
  before = scenarios.read_file("record")
  expect run_command("{arguments} --trace --save record") == refusal(message)
  expect scenarios.read_file("record") == before
}
