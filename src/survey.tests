import server/account

// A survey with districts A and B, in which the first office files these figures.
fn survey_with(figures: Str) -> Survey {
  others = `"E": {"A": 9}, "S": {}, "W": {}`
  Survey.parse(`{"normal_mm": {"A": 10, "B": 20.5}, "offices": {"N": ` + "{figures}, {others}}}")
}

fn problem(source: Str) -> Text {
  _ = Survey.parse(source) catch e { return e.reason }
  "none"
}

fn problem_with(figures: Str) -> Text {
  _ = survey_with(figures) catch e { return e.reason }
  "none"
}

test "each district knows where its figures are" {
  survey = survey_with(`{"B": 30, "A": 2.5}`)
  expect survey.offices[0]
    == Filing { name: "N", districts: [1, 0], report: Report { figures: [30, 2.5] } }
  expect survey.districts[0].gauges
    == [Gauge { office: 0, position: 1 }, Gauge { office: 1, position: 0 }]
  expect survey.districts[1]
    == District { name: "B", normal: 20.5, gauges: [Gauge { office: 0, position: 0 }] }
  expect survey.find_office("S") == 2 and survey.find_office("s") is none
}

test "a forgery differs in every figure" {
  survey = survey_with(`{"B": 20.5, "A": 0}`)
  expect survey.forgery(survey.offices[0]) == Report { figures: [0, 10] }
}

test problem_with {
  `{"C": 1}`         => `N reports on "C", which isn't in normal_mm`
  `{"A": -1}`        => "offices.N.A must be at least 0"
  `{"A": 1.25}`      => "offices.N.A must have at most 1 digits after the point"
  `{"A": null}`      => "offices.N.A is null"
  `{"A": 1, "A": 2}` => "offices.N.A appears twice"
}

test problem {
  `{"normal_mm": {}, "offices": {"N": {}, "E": {}, "S": {}}}`                   => "it takes 4 offices to outvote a faulty one, and this has 3"
  `{"normal_mm": {"A": 0}, "offices": {}}`                                      => "normal_mm.A must be more than 0"
  `{"normal_mm": {}, "offices": {"N": {}, "E": {}, "S": {}, " ": {}}}`          => `the name " " is blank or has a control character`
  `{"normal_mm": {"A\nB": 1}, "offices": {"N": {}, "E": {}, "S": {}, "W": {}}}` => `the name "A\nB" is blank or has a control character`
}

test "a repeated name and an unknown field are refused" {
  expect problem(`{"normal_mm": {"A": 1, "A": 2}, "offices": {}}`) == "normal_mm.A appears twice"
  expect problem(`{"normal_mm": {}, "offices": {"W": {}, "W": {}}}`) == "offices.W appears twice"
  expect problem(`{"normal_mm": {}, "offices": {}, "x": 1}`).ends_with("isn't allowed here")
}

fn problem_with_districts(first: Str, second: Str) -> Text {
  problem(
    `{"offices": {"N": {}, "E": {}, "S": {}, "W": {}}, "normal_mm": {"`
      + "{first}\": 1, \"{second}\": 2}}"
  )
}

// Otherwise a district that's unknown could seem to be listed under "Normal rainfall".
test "names that would be printed alike are refused" {
  twin =
    each("Côte Sud ", " Côte Sud", "Côte  Sud", `Côte\u00a0Sud`, `Cô\u200bte Sud`, `Co\u0302te Sud`)
  expect problem_with_districts("Côte Sud", twin).ends_with(`would look like "Côte Sud"`)
  expect problem(`{"normal_mm": {}, "offices": {"N": {}, "E": {}, "S": {}, "N ": {}}}`)
    == `the name "N " would look like "N"`
}

test "a name that would be printed as nothing is blank" {
  expect problem_with_districts("A", each(`\u200b`, `\u2060 \ufeff`)).contains("is blank")
}

test "names that differ in print are accepted, and an office may share a district's" {
  expect problem_with_districts(
    "Côte Sud",
    each("côte sud", "Cote Sud", "CôteSud", "N", "none", `A\u200cB`, `A\u00adB`),
  ) == "none"
}

test "a blank that Unicode doesn't call a space can't tell two names apart, or be a name" {
  twin = each(`Far Ridge\u2800`, `Far\uffa0Ridge`, `Far Ridge\ufff9`, `\u2800`, "Far\u{1d159}Ridge")
  expect problem_with_districts("Far Ridge", twin).ends_with("a blank that isn't a space")
  expect problem_with_districts("A", `B\uffa0`).contains(" has U+FFA0, ")
}

fn are_accepted(names: [Text]) -> Bool {
  check_names(names) catch _ { return false }
  true
}

// A library that the program doesn't use says which characters are invisible.
test "no invisible character tells two names apart, or is a name" {
  var missed = List<Text>()
  for code in 0..=0x10ffff {
    c = Char.of(u32(code)) else continue
    if account.is_visible_name("a{c}") { continue }

    is_gap = unicode.char_width(c) > 0 and c != '\u{ad}'  // A soft hyphen is a hyphen or nothing.
    if are_accepted(["{c}"])
        or are_accepted(["Far Ridge", "Far Ridge{c}"])
        or are_accepted([if is_gap { "Far Ridge" } else { "FarRidge" }, "Far{c}Ridge"]) {
      missed.push(code.hex(4))
    }
  }

  expect missed.join(" ") == ""
}

test "an office can't be named none, which would say that no report was left out" {
  expect problem(`{"normal_mm": {}, "offices": {"N": {}, "E": {}, "S": {}, "none": {}}}`)
    == `an office named "none" would read as an empty list`
}

fn problem_with_month(month: Str) -> Text {
  problem(
    `{"normal_mm": {}, "offices": {"N": {}, "E": {}, "S": {}, "W": {}}, "month": ` + "{month}}"
  )
}

test "a month is written as YYYY-MM" {
  expect problem_with_month(each(`"2026-12"`, `"0000-01"`, `"9999-12"`)) == "none"
  for month in ["", "2026-1", "26-12", "2026-00", "2026-13", "2026-12-01", " 2026-12", "+026-12"] {
    expect problem_with_month(json.quote(month))
      == "month must be a year and month, such as 2026-01"
  }

  expect problem_with_month("202612") == "month must be a string"
  expect problem_with_month("null") == "month is null"
}
