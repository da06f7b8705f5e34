// A survey with districts A and B, in which the first office files these figures.
fn survey_with(figures: Str) -> Survey {
  others = `"E": {"A": 9}, "S": {}, "W": {}`
  Survey.parse(`{"normal_mm": {"A": 10, "B": 20.5}, "offices": {"N": ` + "{figures}, {others}}}")
}

// Why this survey is refused, or "none".
pub fn problem(source: Str) -> Text {
  _ = Survey.parse(source) catch e { return e.reason }
  "none"
}

fn problem_with(figures: Str) -> Text {
  _ = survey_with(figures) catch e { return e.reason }
  "none"
}

test "each district knows where its figures are" {
  survey = survey_with(`{"B": 30, "A": 2.5}`)
  expect survey.offices[0]
    == Filing { name: "N", districts: [1, 0], report: Report { figures: [30, 2.5] } }
  expect survey.districts[0].gauges
    == [Gauge { office: 0, position: 1 }, Gauge { office: 1, position: 0 }]
  expect survey.districts[1]
    == District { name: "B", normal: 20.5, gauges: [Gauge { office: 0, position: 0 }] }
  expect survey.find_office("S") == 2 and survey.find_office("s") is none
}

test problem_with {
  `{"C": 1}`         => `N reports on "C", which isn't in normal_mm`
  `{"A": -1}`        => "offices.N.A must be at least 0"
  `{"A": 1.25}`      => "offices.N.A must have at most 1 digits after the point"
  `{"A": null}`      => "offices.N.A is null"
  `{"A": 1, "A": 2}` => "offices.N.A appears twice"
}

test problem {
  `{"normal_mm": {}, "offices": {"N": {}, "E": {}, "S": {}}}`                   => "it takes 4 offices to outvote a faulty one, and this has 3"
  `{"normal_mm": {"A": 0}, "offices": {}}`                                      => "normal_mm.A must be more than 0"
  `{"normal_mm": {}, "offices": {"N": {}, "E": {}, "S": {}, " ": {}}}`          => `the name " " is blank or has a control character`
  `{"normal_mm": {"A\nB": 1}, "offices": {"N": {}, "E": {}, "S": {}, "W": {}}}` => `the name "A\nB" is blank or has a control character`
}

test "a repeated name and an unknown field are refused" {
  expect problem(`{"normal_mm": {"A": 1, "A": 2}, "offices": {}}`) == "normal_mm.A appears twice"
  expect problem(`{"normal_mm": {}, "offices": {"W": {}, "W": {}}}`) == "offices.W appears twice"
  expect problem(`{"normal_mm": {}, "offices": {}, "x": 1}`).ends_with("isn't allowed here")
}

fn problem_with_month(month: Str) -> Text {
  problem(
    `{"normal_mm": {}, "offices": {"N": {}, "E": {}, "S": {}, "W": {}}, "month": ` + "{month}}"
  )
}

test "a month is written as YYYY-MM" {
  expect problem_with_month(each(`"2026-12"`, `"0000-01"`, `"9999-12"`)) == "none"
  for month in ["", "2026-1", "26-12", "2026-00", "2026-13", "2026-12-01", " 2026-12", "+026-12"] {
    expect problem_with_month(json.quote(month))
      == "month must be a year and month, such as 2026-01"
  }

  expect problem_with_month("202612") == "month must be a string"
  expect problem_with_month("null") == "month is null"
}
