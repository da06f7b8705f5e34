// The text of the bulletin. It depends only on the agreed reports and on what every office knew
// beforehand, so offices that agree on the reports print the same bulletin.
import unicode
import ./district { District, Reading }
import ./message { Report }
import ./subset { Subset }
import ./survey { Filing, Survey }

type Row = List<Text>

pub fn text(survey: Survey, subset: Subset) -> Text {
  var included = List<Row>(), left_out = List<Row>()
  for office, filing in survey.offices {
    if subset.reports[office] is some(report) {
      included.push([filing.name, figures_text(survey, filing, report)])
    } else {
      left_out.push([filing.name])
    }
  }

  var warnings = List<Row>(), normal = List<Row>(), uncovered = List<Row>()
  for district in survey.districts {
    match district.status(subset) {
      :unknown => uncovered.push([district.name, "unknown", why_unknown(survey, district)])
      :measured(:normal, reading) => normal.push(measured_row(survey, district, "normal", reading))
      :measured(level, reading) =>
        warnings.push(measured_row(survey, district, level.name, reading))
    }
  }

  sections: List<Text> = [
    section("Agreed reports ({included.size} of {survey.offices.size})", included),
    section("Reports left out", left_out),
    section("District warnings", warnings),
    section("Normal rainfall", normal),
    section("Uncovered areas", uncovered),
  ]
  sections.join("\n")
}

pub fn figures_text(survey: Survey, filing: Filing, report: Report) -> Text {
  var parts = List<Text>()
  for position, at in filing.districts {
    // A faulty office's report may be too short.
    if report.figures.get(position) is some(rainfall) {
      parts.push("{survey.districts[at].name} {rainfall} mm")
    }
  }

  if parts.is_empty() { "no figures" } else { parts.join(", ") }
}

fn measured_row(survey: Survey, district: District, level: Str, reading: Reading) -> Row {
  percent = district.percent_of_normal(reading.rainfall)
  source = survey.offices[reading.office].name
  [district.name, level, "{reading.rainfall} mm, {percent}% of normal, from {source}"]
}

fn why_unknown(survey: Survey, district: District) -> Text {
  if district.gauges.is_empty() { return "no office measures it" }
  offices = district.gauges.map(gauge => survey.offices[gauge.office].name)
  "no agreed figure from {offices.join(" or ")}"
}

fn section(title: Str, rows: [Row]) -> Text {
  if rows.is_empty() { return "{title}\n  none\n" }
  var text = "{title}\n"
  for line in unicode.format_table(rows, []).lines() { text.add("  {line}\n") }
  text
}
