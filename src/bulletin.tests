import json
import random
import ./message { Millimeters }
import ./model { Figure, InForce, Past, Sample, Station, mildness }
import ./notice
import ./record { Record }

const source = """
  \{
    "normal_mm": \{"Hill": 100, "Vale": 50, "Dune": 10, "Moor": 80, "Reef": 5},
    "offices": \{
      "North": \{"Hill": 60, "Vale": 50},
      "East": \{"Hill": 49.9},
      "South": \{"Dune": 10, "Hill": 0},
      "West": \{"Dune": 10, "Moor": 80}
    }
  }
  """

test "a bulletin lists the reports, the warnings and what's uncovered" {
  survey = Survey.parse(source)

  // South's version is a faulty one, with no figures.
  reports: List<Report?> = [
    survey.offices[0].report,
    survey.offices[1].report,
    Report { figures: [] },
    none,
  ]
  expect text(survey, Subset { reports }) == """
    Agreed reports (3 of 4)
      North  Hill 60.0 mm, Vale 50.0 mm
      East   Hill 49.9 mm
      South  no figures

    Reports left out
      West

    District warnings
      Hill  warning  49.9 mm, 49% of normal, from East

    Normal rainfall
      none

    Unconfirmed areas
      Vale  unconfirmed  50.0 mm, 100% of normal, from North (1 of the 2 figures needed)

    Uncovered areas
      Dune  unknown  no agreed figure from South or West
      Moor  unknown  no agreed figure from West
      Reef  unknown  no office measures it

    """
}

test "an office can't cover another's district by adding figures to its report" {
  survey = Survey.parse(source)
  padded = Report { figures: [100, 100, 100, 100, 100] }
  bulletin = text(survey, Subset { reports: [padded, padded, padded, none] })
  expect bulletin.contains("  East   Hill 100.0 mm\n") and bulletin.contains("  Moor  unknown")
  expect bulletin.contains("District warnings\n  none\n")
  expect bulletin.contains("  Vale  unconfirmed") and bulletin.contains("  Dune  unconfirmed")
}

// The bulletin of four offices with no figures, the last of which has this name.
fn bulletin_with(name: Str, last_report: Report?) -> Text {
  offices = `{"1": {}, "2": {}, "3": {}, ` + json.quote(name) + `: {}}`
  survey = Survey.parse(`{"normal_mm": {}, "offices": ` + "{offices}}")
  empty = Report { figures: [] }
  text(survey, Subset { reports: [empty, empty, empty, last_report] })
}

fn left_out_words(bulletin: Str) -> Text {
  part = bulletin.split_text("\n\n").get(1) else panic("it has six sections")
  unicode.words(part.replace("\u{200b}", "").lower_ascii()).join(" ")
}

test "no office can be named so that its absence reads as a full bulletin" {
  full = bulletin_with("West", Report { figures: [] })
  expect left_out_words(bulletin_with("West", none)) == "reports left out west"
  for line in full.lines() {
    own = line.trim()
    for name in ["{own}", own.upper_ascii(), " {own}\u{a0}", "\u{200b}{own}"] {
      without = bulletin_with(name, none) catch _ { continue }  // The name may be refused.
      expect left_out_words(without) != left_out_words(full)
    }
  }
}

// What the offices might agree on, and the honest ones' real figures.
data Outcome { agreed: List<Station>, honest: List<Station> }

// Any f offices lie, in reports that may be cut short, and up to f of all the reports are left out.
fn Outcome.draw(edit rng: random.Rng, sample: Sample) -> Outcome {
  f = (sample.stations.size - 1) / 3
  liars = rng.sample(sample.stations, f)
  left_out = rng.sample(sample.stations, rng.between(0, f))
  var agreed = List<Station>()
  for station in sample.stations {
    if left_out.has(station) { continue }
    var version = station
    if liars.has(station) {
      version = sample.false_report(station)
      if rng.chance(0.3) { version.figures.truncate(rng.below(3)) }
    }

    agreed.push(version)
  }

  Outcome { agreed, honest: sample.stations.filter(station => not liars.has(station)) }
}

fn subset_of(sample: Sample, agreed: [Station]) -> Subset {
  var reports = List<Report?>()
  for station in sample.stations {
    version = agreed.first_where(each => each.name == station.name)
    reports.push(version.map(found => {
      Report { figures: found.figures.map(each => Millimeters.units(each.tenths)) }
    }))
  }

  Subset { reports }
}

// The program's bulletin for these reports, in the model's form.
fn printed_lines(sample: Sample, agreed: [Station]) -> List<Text> {
  model.columns_of(text(Survey.parse(sample.json()), subset_of(sample, agreed)) + "\n")
}

test "a district is called normal only if an honest office measured it so" {
  var rng = random.new(1), called_normal = 0
  for _ in 0..2000 {
    sample = Sample.draw(edit rng, max_offices: 13)
    outcome = Outcome.draw(edit rng, sample)
    lines = printed_lines(sample, outcome.agreed)
    for normal in sample.normals {
      if not lines.any(line => line.starts_with("{normal.district}|normal|")) { continue }
      called_normal += 1
      expect outcome.honest.any(station => {
        station.figure_for(normal.district) is some(real) and 4 * real.tenths >= 3 * normal.tenths
      })
    }
  }

  expect called_normal >= 100
}

test "the bulletin is a plain model's, with up to four liars among thirteen offices" (seed: Int) {
  var rng = random.new(seed)
  sample = Sample.draw(edit rng, max_offices: 13)
  agreed = Outcome.draw(edit rng, sample).agreed
  expect printed_lines(sample, agreed) == sample.bulletin(agreed)
}

// One month of a drawn year, with what the program printed and saved in the model's form.
data Issue {
  month: Text,
  sample: Sample,
  outcome: Outcome,
  past: Past,
  lines: List<Text>,
  brief: Text,
  levels: List<InForce>,
}

// Each month has new rainfall, liars and lifts, and follows on from the record saved before it.
fn draw_year(edit rng: random.Rng) -> List<Issue> {
  var sample = Sample.draw(edit rng, max_offices: 13), issues = List<Issue>()
  var last = Record.parse(`{"month": "2025-12", "districts": {}}`)
  for number in 1..=12 {
    month = "2026-{number.zero_pad(2)}"
    sample.redraw(edit rng)
    outcome = Outcome.draw(edit rng, sample)
    dry = levels_of(last).filter(each => mildness(each.level) < 3).map(each => each.district)
    lifts = rng.sample(dry, min(rng.below(3), dry.size))
    past = Past { month: "{last.month}", levels: levels_of(last), lifts }

    survey = Survey.parse(sample.json_for(month))
    subset = subset_of(sample, outcome.agreed)
    edition = Edition(survey, last, lifts)
    lines = model.columns_of(text(survey, subset, edition) + "\n")
    brief = notice.text(survey, subset, edition)
    last = Record.parse(edition.record(survey, subset).encode())
    issues.push(Issue { month, sample, outcome, past, lines, brief, levels: levels_of(last) })
  }

  issues
}

fn levels_of(record: Record) -> List<InForce> {
  record.districts.map((district, entry) => {
    InForce { district, level: entry.level.name, since: "{entry.since}" }
  })
}

test "a year of bulletins and records is a plain model's" (seed: Int) {
  var rng = random.new(seed)
  for issue in draw_year(edit rng) {
    expected = issue.sample.sequel(issue.outcome.agreed, issue.month, issue.past)
    expect issue.lines == expected.lines
    expect issue.levels == expected.levels
  }
}

test "a dry level stays in print until it's lifted, or an honest office measures a milder one" {
  var rng = random.new(1), eased = 0
  for _ in 0..100 {
    for issue in draw_year(edit rng) {
      for at, was in issue.past.levels {
        now = issue.levels[at]
        expect issue.lines.any(line => line.starts_with("{was.district}|{now.level}|"))
        if mildness(now.level) <= mildness(was.level) or issue.past.lifts.has(was.district) {
          continue
        }

        eased += 1
        expect now.level != "unconfirmed" and now.level != "unknown"
        expect issue.outcome.honest.any(station => {
          station.figure_for(was.district) is some(real)
            and 4 * real.tenths >= mildness(now.level) * issue.sample.normals[at].tenths
        })
      }
    }
  }

  expect eased >= 100
}

test "a notice is the plain model's bulletin boiled down, with a record or without" (seed: Int) {
  var rng = random.new(seed)
  for issue in draw_year(edit rng) {
    sample = issue.sample
    agreed = issue.outcome.agreed
    sequel = sample.sequel(agreed, issue.month, issue.past)
    expect issue.brief == sample.notice(sequel.lines).join("\n")
    expect notice.text(Survey.parse(sample.json()), subset_of(sample, agreed), none)
      == sample.notice(sample.bulletin(agreed)).join("\n")
  }
}

test "a notice leaves a district unnamed only if honest offices measured it, and none as dry" {
  var rng = random.new(1), unnamed = 0
  for _ in 0..100 {
    for issue in draw_year(edit rng) {
      named = issue.brief.lines().flat_map(line => model.names_on(line))
      for normal in issue.sample.normals {
        if named.has(normal.district) { continue }
        unnamed += 1
        real = issue.outcome.honest.filter_map(station => {
          (try station.figure_for(normal.district)).tenths
        })

        expect not real.is_empty() and real.all(tenths => 4 * tenths >= 3 * normal.tenths)
      }
    }
  }

  expect unnamed >= 50
}

test "a reader of a notice finds exactly the districts that are at each dry level" (seed: Int) {
  var rng = random.new(seed)
  for issue in draw_year(edit rng) {
    for title in ["Emergency", "Warning", "Watch"] {
      line = issue.brief.lines().first_where(each => each.starts_with("{title}: ")) else ""
      in_force = issue.levels.filter(each => each.level == title.lower_ascii())
      expect model.names_on(line) == in_force.map(each => each.district)
    }

    // Nor does any other line seem to name a district that doesn't exist.
    for name in issue.brief.lines().flat_map(line => model.names_on(line)) {
      expect issue.levels.any(each => each.district == name)
    }
  }
}
