import server/account
import ./survey { problem }

fn problem_with_districts(first: Str, second: Str) -> Text {
  problem(
    `{"offices": {"N": {}, "E": {}, "S": {}, "W": {}}, "normal_mm": {"`
      + "{first}\": 1, \"{second}\": 2}}"
  )
}

// Otherwise a district that's unknown could seem to be listed under "Normal rainfall".
test "names that would be printed alike are refused" {
  twin =
    each("Côte Sud ", " Côte Sud", "Côte  Sud", `Côte\u00a0Sud`, `Cô\u200bte Sud`, `Co\u0302te Sud`)
  expect problem_with_districts("Côte Sud", twin).ends_with(`would look like "Côte Sud"`)
  expect problem(`{"normal_mm": {}, "offices": {"N": {}, "E": {}, "S": {}, "N ": {}}}`)
    == `the name "N " would look like "N"`
}

test "a name that would be printed as nothing is blank" {
  expect problem_with_districts("A", each(`\u200b`, `\u2060 \ufeff`)).contains("is blank")
}

test "names that differ in print are accepted, and an office may share a district's" {
  expect problem_with_districts(
    "Côte Sud",
    each("côte sud", "Cote Sud", "CôteSud", "N", "none", `A\u200cB`, `A\u00adB`),
  ) == "none"
}

test "a blank that Unicode doesn't call a space can't tell two names apart, or be a name" {
  twin = each(`Far Ridge\u2800`, `Far\uffa0Ridge`, `Far Ridge\ufff9`, `\u2800`, "Far\u{1d159}Ridge")
  expect problem_with_districts("Far Ridge", twin).ends_with("a blank that isn't a space")
  expect problem_with_districts("A", `B\uffa0`).contains(" has U+FFA0, ")
}

test "an office can't be named none, which would say that no report was left out" {
  expect problem(`{"normal_mm": {}, "offices": {"N": {}, "E": {}, "S": {}, "none": {}}}`)
    == `an office named "none" would read as an empty list`
}

fn are_accepted(names: [Text]) -> Bool {
  check_names(names) catch _ { return false }
  true
}

// A library that the program doesn't use says which characters are invisible.
test "no invisible character tells two names apart, or is a name" {
  var missed = List<Text>()
  for code in 0..=0x10ffff {
    c = Char.of(u32(code)) else continue
    if account.is_visible_name("a{c}") { continue }

    is_gap = unicode.char_width(c) > 0 and c != '\u{ad}'  // A soft hyphen is a hyphen or nothing.
    if are_accepted(["{c}"])
        or are_accepted(["Far Ridge", "Far Ridge{c}"])
        or are_accepted([if is_gap { "Far Ridge" } else { "FarRidge" }, "Far{c}Ridge"]) {
      missed.push(code.hex(4))
    }
  }

  expect missed.join(" ") == ""
}
