fn problem(source: Str) -> Text {
  _ = Record.parse(source) catch e { return e.reason }
  "none"
}

test problem {
  `{"districts": {}, "month": "2026-11"}`   => "none"
  ""                                        => "the record must be JSON, but is empty"
  `{"month": "2026-11", "districts": {}`    => "the record must be JSON, but ends too soon"
  `[]`                                      => "the record must be an object"
  `{"districts": {}}`                       => "in the record, month is needed"
  `{"month": "2026-11"}`                    => "in the record, districts is needed"
  `{"month": "2026-11", "districts": null}` => "in the record, districts is null"
  `{"month": "2026-13", "districts": {}}`   => "in the record, month must be a year and month, such as 2026-01"
  `{"month": "2026-11", "districts": {}, "x": 1}` => "in the record, x line 1: the name at column 39 isn't allowed here"
}

// What's wrong with a record for 2026-11 that has these districts.
fn problem_with(districts: Str) -> Text {
  problem(`{"month": "2026-11", "districts": {` + "{districts}}}").trim_prefix("in the record, ")
}

test problem_with {
  `"A": {"since": "2026-11", "level": "watch"}`         => "none"
  `"A": {"level": "watch", "since": "2025-12"}`         => "none"
  `"A": {"level": "watch", "since": "2026-12"}`         => "districts.A.since is 2026-12, after its month, 2026-11"
  `"A": {"level": "normal", "since": "2027-01"}`        => "districts.A.since is 2027-01, after its month, 2026-11"
  `"A": {"level": "watch", "since": "2026-1"}`          => "districts.A.since must be a year and month, such as 2026-01"
  `"A": {"level": "watch"}`                             => "districts.A.since is needed"
  `"A": {"since": "2026-11"}`                           => "districts.A.level is needed"
  `"A": {"level": "Watch", "since": "2026-11"}`         => "districts.A.level must be emergency, warning, watch, normal, unconfirmed or unknown"
  `"A": {"level": "watch", "since": "2026-11", "x": 1}` => "districts.A.x line 1: the name at column 80 isn't allowed here"
  `"A": {"level": "watch", "level": "normal"}`          => "districts.A.level appears twice"
}

test "a record's names follow the input's rules" {
  entry = `{"level": "normal", "since": "2026-11"}`
  expect problem_with("\"A\": {entry}, \"A\": {entry}") == "districts.A appears twice"
  expect problem_with("\"A\": {entry}, \"A \": {entry}") == `the name "A " would look like "A"`
  expect problem_with("\" \": {entry}") == `the name " " is blank or has a control character`
}
