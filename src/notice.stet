// The short notice for radio and text messages.
import ./district { District }
import ./edition { Edition }
import ./group { Group }
import ./level { Level }
import ./subset { Subset }
import ./survey { Survey }

// A district's level by this month's figures, and the one in force. They differ only if it's kept.
pub type Standing { name: Text, own: Level, in_force: Level, lacks_a_report: Bool }
  claim @in_force == @own or @in_force.is_dry()

fn Standing.new(district: District, group: Group, subset: Subset, edition: Edition?) -> Standing {
  claim result.name == district.name and result.own == district.status(group, subset).level()
  claim if edition is some(current) {
    ruling = current.ruling(district, group, subset)
    result.in_force == ruling.level and (result.in_force != result.own) == (ruling.basis == :kept)
  } else {
    result.in_force == result.own
  }

  own = district.status(group, subset).level()
  in_force = edition?.ruling(district, group, subset).level else own
  Standing { name: district.name, own, in_force, lacks_a_report: district.lacks_a_report(subset) }
}

pub fn standings(survey: Survey, subset: Subset, edition: Edition?) -> List<Standing> {
  claim result.size == survey.districts.size and every at, district in survey.districts {
    result[at] == Standing(district, survey.group(), subset, edition)
  }

  claim every at, standing in result {
    standing.lacks_a_report == any office, filing in survey.offices {
      filing.districts.has(at) and not subset.includes(office)
    }
  }

  survey.districts.map(district => Standing(district, survey.group(), subset, edition))
}

// The lines that name districts, in order. Without the last three, the closing line would pass off
// districts as normal that have too few figures, or whose driest figure may be the missing one.
table Line    | level: Level | title: Str {
  emergency   | :emergency   | "Emergency"
  warning     | :warning     | "Warning"
  watch       | :watch       | "Watch"
  unconfirmed | :unconfirmed | "Rainfall unconfirmed"
  unknown     | :unknown     | "Rainfall unknown"
  normal      | :normal      | "Rainfall normal, but a report is missing"
}

claim every line: Line { line.level.name == line.name }

fn Line.names(self, district: Standing) -> Bool {
  claim if @level.is_dry() { result == (district.in_force == @level) }
  claim if self == :unconfirmed { result == (district.in_force == :unconfirmed) }
  claim if self == :unknown { result == (district.own == :unknown) }
  claim if self == :normal {
    result == (district.in_force == :normal and district.lacks_a_report)
  }

  if self == :normal and not district.lacks_a_report { return false }

  // A district with no included report is marked unknown even while a dry level is kept for it.
  @level == if self == :unknown { district.own } else { district.in_force }
}

// Commas separate a line's names, so a name that has one would read as two.
fn list_item(name: Str) -> Text {
  claim if name.bytes.has(',') { result == "\"{name}\"" } else { result == name }

  if name.has(',') { "\"{name}\"" } else { name }
}

fn Line.label(self, district: Standing) -> Text {
  proved require @names(district)
  claim if @level.is_dry() and district.in_force != district.own {
    result == "{list_item(district.name)} (kept in force)"
  } else {
    result == list_item(district.name)
  }

  is_kept = @level != district.own
  name = list_item(district.name)
  if is_kept { "{name} (kept in force)" } else { name }
}

// It's none if the line has nobody to name.
fn Line.text(self, districts: [Standing]) -> Text? {
  claim (result is none) == every district in districts { not @names(district) }
  claim if result is some(words) {
    labels = districts.filter(district => @names(district)).map(district => @label(district))
    words == "{@title}: {labels.join(", ")}."
  }

  named = districts.filter(district => @names(district))
  if named.is_empty() { return none }
  "{@title}: {named.map(district => @label(district)).join(", ")}."
}

pub fn Standing.is_named(self) -> Bool {
  claim result == any line: Line { line.names(self) }

  // The harm: the closing line never stands for a district that isn't normal, or lacks a report.
  claim result == (@in_force != :normal or @lacks_a_report)

  Line.all.any(line => line.names(self))
}

fn closing_line(districts: [Standing]) -> Text? {
  claim (result is none)
    == every district in districts { district.in_force != :normal or district.lacks_a_report }

  claim if result == "Rainfall was normal everywhere." {
    every district in districts { district.in_force == :normal and not district.lacks_a_report }
  }

  if districts.all(district => district.is_named()) { return none }
  if districts.any(district => district.is_named()) {
    "Rainfall was normal everywhere else."
  } else {
    "Rainfall was normal everywhere."
  }
}

// All that follows the heading.
fn body(districts: [Standing]) -> List<Text> {
  claim every line: Line {
    if line.text(districts) is some(words) { result.has(words) }
  }

  claim every words in result {
    closing_line(districts) == words or any line: Line { line.text(districts) == words }
  }

  var lines = Line.all.filter_map(line => line.text(districts))
  if closing_line(districts) is some(closing) { lines.push(closing) }
  lines
}

pub fn text(survey: Survey, subset: Subset, edition: Edition?) -> Text {
  var notice = "Drought notice"
  if survey.month is some(month) { notice.add(" for {month}") }
  for line in body(standings(survey, subset, edition)) { notice.add("\n{line}") }
  notice
}
