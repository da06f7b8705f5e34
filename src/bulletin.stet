// The text of the bulletin. It depends only on the agreed reports and on what every office knew
// beforehand, so offices that agree on the reports print the same bulletin.
import unicode
import ./district { District, Reading, Status, figures_needed }
import ./edition { Edition }
import ./evidence { is_covered, is_dry, is_normal, is_unconfirmed, status_follows_the_filings }
import ./group { Group }
import ./level { Level }
import ./message { Report }
import ./names { empty_list }
import ./subset { Subset }
import ./survey { Filing, Survey }

// The cells of one line. The first is the name of an office or a district.
pub type Row = List<Text>

data ReportRows { included: List<Row>, left_out: List<Row> }

pub data DistrictRows {
  warnings: List<Row>,
  normal: List<Row>,
  unconfirmed: List<Row>,
  uncovered: List<Row>,
}

pub fn text(survey: Survey, subset: Subset, edition: Edition? = none) -> Text {
  reports = report_rows(survey, subset)
  districts = district_rows(survey, subset)
  var sections: List<Text> = [
    section("Agreed reports ({reports.included.size} of {survey.offices.size})", reports.included),
    section("Reports left out", reports.left_out),
    section("District warnings", districts.warnings),
  ]
  if edition is some(current) and current.last is not none {
    sections.push(section("Warnings kept in force", kept_rows(survey, subset, current)))
  }

  sections.push(section("Normal rainfall", districts.normal))
  sections.push(section("Unconfirmed areas", districts.unconfirmed))
  sections.push(section("Uncovered areas", districts.uncovered))
  if edition is some(current) and current.last is some(last) {
    sections.push(section("Changes since {last.month}", change_rows(survey, subset, current)))
  }

  heading = if survey.month is some(month) { "Bulletin for {month}\n\n" } else { "" }
  heading + sections.join("\n")
}

fn report_rows(survey: Survey, subset: Subset) -> ReportRows {
  spec all = range_list(0, survey.offices.size)
  claim lists_offices(result.included, survey, all.filter(office => subset.includes(office)))
  claim lists_offices(result.left_out, survey, all.filter(office => not subset.includes(office)))

  var included = List<Row>(), left_out = List<Row>()
  for office, filing in survey.offices {
    invariant lists_offices(
      included,
      survey,
      range_list(0, office).filter(each => subset.includes(each)),
    )
    invariant lists_offices(
      left_out,
      survey,
      range_list(0, office).filter(each => not subset.includes(each)),
    )

    if subset.reports[office] is some(report) {
      included.push([filing.name, figures_text(survey, filing, report)])
    } else {
      left_out.push([filing.name])
    }
  }

  ReportRows { included, left_out }
}

pub fn district_rows(survey: Survey, subset: Subset) -> DistrictRows {
  claim result.sorts(survey, subset, survey.districts.size)

  var rows = DistrictRows { warnings: [], normal: [], unconfirmed: [], uncovered: [] }
  for at, district in survey.districts {
    invariant rows.sorts(survey, subset, at)

    proof status_follows_the_filings(survey, subset, at)
    status = district.status(survey.group(), subset)
    row: Row = [district.name, status.level().name, status_details(survey, district, status)]
    match status {
      :unknown => rows.uncovered.push(row)
      :unconfirmed(_, _) => rows.unconfirmed.push(row)
      :measured(:normal, _) => rows.normal.push(row)
      :measured(_, _) => rows.warnings.push(row)
    }
  }

  rows
}

fn kept_rows(survey: Survey, subset: Subset, edition: Edition) -> List<Row> {
  spec kept =
    survey.districts.filter(each => edition.ruling(each, survey.group(), subset).basis == :kept)
  claim lists_in_force(result, kept, survey.group(), subset, edition)

  var rows = List<Row>()
  for district in survey.districts {
    ruling = edition.ruling(district, survey.group(), subset)
    if ruling.basis != :kept { continue }
    shortfall = shortfall_text(survey, district.figure_count(subset))
    rows.push([district.name, ruling.level.name, "since {ruling.since} ({shortfall} to ease it)"])
  }

  rows
}

fn change_rows(survey: Survey, subset: Subset, edition: Edition) -> List<Row> {
  spec changed = survey.districts.filter(each => {
    edition.ruling(each, survey.group(), subset).level != edition.last_level(each.name)
  })

  claim result.size == changed.size and every i, each in changed { result[i].get(0) == each.name }

  var rows = List<Row>()
  for district in survey.districts {
    was = edition.last_level(district.name)
    ruling = edition.ruling(district, survey.group(), subset)
    change = ruling.change_from(was) else continue
    rows.push([district.name, change.name, "{was.name} to {ruling.level.name}"])
  }

  rows
}

pub fn figures_text(survey: Survey, filing: Filing, report: Report) -> Text {
  var parts = List<Text>()
  for position, at in filing.districts {
    // A faulty office's report may be too short.
    if report.figures.get(position) is some(rainfall) {
      parts.push("{survey.districts[at].name} {rainfall} mm")
    }
  }

  if parts.is_empty() { "no figures" } else { parts.join(", ") }
}

fn status_details(survey: Survey, district: District, status: Status) -> Text {
  match status {
    :unknown => why_unknown(survey, district)
    :unconfirmed(figure_count, reading) =>
      "{reading_text(survey, district, reading)} ({shortfall_text(survey, figure_count)})"
    :measured(_, reading) => reading_text(survey, district, reading)
  }
}

fn shortfall_text(survey: Survey, figure_count: Size) -> Text {
  "{figure_count} of the {figures_needed(survey.group())} figures needed"
}

fn reading_text(survey: Survey, district: District, reading: Reading) -> Text {
  percent = district.percent_of_normal(reading.rainfall)
  source = survey.offices[reading.office].name
  "{reading.rainfall} mm, {percent}% of normal, from {source}"
}

fn why_unknown(survey: Survey, district: District) -> Text {
  if district.gauges.is_empty() { return "no office measures it" }
  offices = district.gauges.map(gauge => survey.offices[gauge.office].name)
  "no agreed figure from {offices.join(" or ")}"
}

fn section(title: Str, rows: [Row]) -> Text {
  if rows.is_empty() { return "{title}\n  {empty_list}\n" }
  var text = "{title}\n"
  for line in unicode.format_table(rows, []).lines() { text.add("  {line}\n") }
  text
}

// The rest says what the rows have to be, for the claims above.

// Whether there's one row for each of these offices, in order, and no other.
spec fn lists_offices(rows: [Row], survey: Survey, offices: [Int]) -> Bool {
  rows.size == offices.size
    and every i, office in offices { rows[i].get(0) == survey.offices.get(office)?.name }
}

// The same for districts, each with its status beside its name.
spec fn lists_districts(rows: [Row], survey: Survey, subset: Subset, districts: [Int]) -> Bool {
  rows.size == districts.size and every i, at in districts {
    survey.districts.get(at) is some(district)
      and shows(rows[i], district, district.status(survey.group(), subset))
  }
}

// It spells the words itself, so that a slip in `Status.level` would break the claim.
spec fn shows(row: Row, district: District, status: Status) -> Bool {
  row.size == 3 and row[0] == district.name and match status {
    :unknown => row[1] == "unknown"
    :unconfirmed(_, _) => row[1] == "unconfirmed"
    :measured(level, _) => row[1] == level.name
  }
}

// Whether each of the first `count` districts is listed once, where the agreed figures put it.
spec fn DistrictRows.sorts(self, survey: Survey, subset: Subset, count: Int) -> Bool {
  all = range_list(0, count)
  uncovered = all.filter(at => not is_covered(survey, subset, at))
  dry = all.filter(at => is_dry(survey, subset, at))
  normal = all.filter(at => is_normal(survey, subset, at))
  unconfirmed = all.filter(at => is_unconfirmed(survey, subset, at))
  lists_districts(@uncovered, survey, subset, uncovered)
    and lists_districts(@warnings, survey, subset, dry)
    and lists_districts(@normal, survey, subset, normal)
    and lists_districts(@unconfirmed, survey, subset, unconfirmed)
}

// Whether there's one row for each of these districts, in order, with its level in force.
spec fn lists_in_force(
  rows: [Row],
  districts: [District],
  group: Group,
  subset: Subset,
  edition: Edition,
) -> Bool {
  rows.size == districts.size and every i, district in districts {
    gives_level(rows[i], district.name, edition.ruling(district, group, subset).level)
  }
}

spec fn gives_level(row: Row, name: Text, level: Level) -> Bool {
  row.size == 3 and row[0] == name and row[1] == level.name
}

// Every dry level in force has a row, as a warning or as kept.
pub proof fn dry_levels_are_listed(survey: Survey, subset: Subset, edition: Edition, at: Size) {
  require at < survey.districts.size

  spec district = survey.districts[at]
  spec level = edition.ruling(district, survey.group(), subset).level
  claim if level.is_dry() {
    (any row in district_rows(survey, subset).warnings { gives_level(row, district.name, level) })
      or any row in kept_rows(survey, subset, edition) { gives_level(row, district.name, level) }
  }

  status_follows_the_filings(survey, subset, at)
}
