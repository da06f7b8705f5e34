// The short notice for radio and text messages.
import ./district { District }
import ./edition { Edition }
import ./group { Group }
import ./level { DryLevel, Level }
import ./subset { Subset }
import ./survey { Survey }

// A district's level by this month's figures, and the one in force. They differ only if it's kept.
pub type Standing { name: Text, own: Level, in_force: Level, lacks_a_report: Bool }
  claim @in_force == @own or @in_force.is_dry()

fn Standing.new(district: District, group: Group, subset: Subset, edition: Edition?) -> Standing {
  claim result.name == district.name and result.own == district.status(group, subset).level()
  claim if edition is some(current) {
    ruling = current.ruling(district, group, subset)
    result.in_force == ruling.level and (result.in_force != result.own) == (ruling.basis == :kept)
  } else {
    result.in_force == result.own
  }

  own = district.status(group, subset).level()
  in_force = edition?.ruling(district, group, subset).level else own
  Standing { name: district.name, own, in_force, lacks_a_report: district.lacks_a_report(subset) }
}

pub fn standings(survey: Survey, subset: Subset, edition: Edition?) -> List<Standing> {
  claim result.size == survey.districts.size and every at, district in survey.districts {
    result[at] == Standing(district, survey.group(), subset, edition)
  }

  claim every at, standing in result {
    standing.lacks_a_report == any office, filing in survey.offices {
      filing.districts.has(at) and not subset.includes(office)
    }
  }

  survey.districts.map(district => Standing(district, survey.group(), subset, edition))
}

// A line that names districts. Without the last three, the closing line would pass off districts
// as normal that have too few figures, or whose driest figure may be the missing one.
type Line = dry(DryLevel) | unconfirmed | unknown | report_missing

const lines_in_order: List<Line> = [
  :dry(:emergency),
  :dry(:warning),
  :dry(:watch),
  :unconfirmed,
  :unknown,
  :report_missing,
]

fn Line.title(self) -> Text {
  match self {
    :dry(level) => level.name[..1].upper_ascii() + level.name[1..]
    :unconfirmed => "Rainfall unconfirmed"
    :unknown => "Rainfall unknown"
    :report_missing => "Rainfall normal, but a report is missing"
  }
}

fn Line.names(self, district: Standing) -> Bool {
  claim if self is :dry(level) { result == (district.in_force == level) }
  claim if self == :unconfirmed { result == (district.in_force == :unconfirmed) }
  claim if self == :unknown { result == (district.own == :unknown) }
  claim if self == :report_missing {
    result == (district.in_force == :normal and district.lacks_a_report)
  }

  match self {
    :dry(level) => district.in_force == level
    :unconfirmed => district.in_force == :unconfirmed
    :unknown => district.own == :unknown  // That's so even while a dry level is kept for it.
    :report_missing => district.in_force == :normal and district.lacks_a_report
  }
}

// Commas separate a line's names, so a name that has one would read as two.
fn list_item(name: Str) -> Text {
  claim if name.bytes.has(',') { result == "\"{name}\"" } else { result == name }

  if name.has(',') { "\"{name}\"" } else { name }
}

fn Line.label(self, district: Standing) -> Text {
  proved require @names(district)
  claim if self is :dry(_) and district.in_force != district.own {
    result == "{list_item(district.name)} (kept in force)"
  } else {
    result == list_item(district.name)
  }

  is_kept = self is :dry(level) and level != district.own
  name = list_item(district.name)
  if is_kept { "{name} (kept in force)" } else { name }
}

// It's none if the line has nobody to name.
fn Line.text(self, districts: [Standing]) -> Text? {
  claim (result is none) == every district in districts { not @names(district) }
  claim if result is some(words) {
    labels = districts.filter(district => @names(district)).map(district => @label(district))
    words == "{@title()}: {labels.join(", ")}."
  }

  named = districts.filter(district => @names(district))
  if named.is_empty() { return none }
  "{@title()}: {named.map(district => @label(district)).join(", ")}."
}

pub fn Standing.is_named(self) -> Bool {
  claim result == any line: Line { line.names(self) }

  // The harm: the closing line never stands for a district that isn't normal, or lacks a report.
  claim result == (@in_force != :normal or @lacks_a_report)

  lines_in_order.any(line => line.names(self))
}

fn closing_line(districts: [Standing]) -> Text? {
  claim (result is none)
    == every district in districts { district.in_force != :normal or district.lacks_a_report }

  claim if result == "Rainfall was normal everywhere." {
    every district in districts { district.in_force == :normal and not district.lacks_a_report }
  }

  if districts.all(district => district.is_named()) { return none }
  if districts.any(district => district.is_named()) {
    "Rainfall was normal everywhere else."
  } else {
    "Rainfall was normal everywhere."
  }
}

// All that follows the heading.
fn body(districts: [Standing]) -> List<Text> {
  claim every line: Line {
    if line.text(districts) is some(words) { result.has(words) }
  }

  claim every words in result {
    closing_line(districts) == words or any line: Line { line.text(districts) == words }
  }

  var lines = lines_in_order.filter_map(line => line.text(districts))
  if closing_line(districts) is some(closing) { lines.push(closing) }
  lines
}

pub fn text(survey: Survey, subset: Subset, edition: Edition?) -> Text {
  var notice = "Drought notice"
  if survey.month is some(month) { notice.add(" for {month}") }
  for line in body(standings(survey, subset, edition)) { notice.add("\n{line}") }
  notice
}
