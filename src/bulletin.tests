import json
import random
import ./drawn { Outcome, subset_of }
import ./model { Sample, Station }

const source = """
  \{
    "normal_mm": \{"Hill": 100, "Vale": 50, "Dune": 10, "Moor": 80, "Reef": 5},
    "offices": \{
      "North": \{"Hill": 60, "Vale": 50},
      "East": \{"Hill": 49.9},
      "South": \{"Dune": 10, "Hill": 0},
      "West": \{"Dune": 10, "Moor": 80}
    }
  }
  """

test "a bulletin lists the reports, the warnings and what's uncovered" {
  survey = Survey.parse(source)

  // South's version is a faulty one, with no figures.
  reports: List<Report?> = [
    survey.offices[0].report,
    survey.offices[1].report,
    Report { figures: [] },
    none,
  ]
  expect text(survey, Subset { reports }) == """
    Agreed reports (3 of 4)
      North  Hill 60.0 mm, Vale 50.0 mm
      East   Hill 49.9 mm
      South  no figures

    Reports left out
      West

    District warnings
      Hill  warning  49.9 mm, 49% of normal, from East

    Normal rainfall
      none

    Unconfirmed areas
      Vale  unconfirmed  50.0 mm, 100% of normal, from North (1 of the 2 figures needed)

    Uncovered areas
      Dune  unknown  no agreed figure from South or West
      Moor  unknown  no agreed figure from West
      Reef  unknown  no office measures it

    """
}

test "an office can't cover another's district by adding figures to its report" {
  survey = Survey.parse(source)
  padded = Report { figures: [100, 100, 100, 100, 100] }
  bulletin = text(survey, Subset { reports: [padded, padded, padded, none] })
  expect bulletin.contains("  East   Hill 100.0 mm\n") and bulletin.contains("  Moor  unknown")
  expect bulletin.contains("District warnings\n  none\n")
  expect bulletin.contains("  Vale  unconfirmed") and bulletin.contains("  Dune  unconfirmed")
}

// The bulletin of four offices with no figures, the last of which has this name.
fn bulletin_with(name: Str, last_report: Report?) -> Text {
  offices = `{"1": {}, "2": {}, "3": {}, ` + json.quote(name) + `: {}}`
  survey = Survey.parse(`{"normal_mm": {}, "offices": ` + "{offices}}")
  empty = Report { figures: [] }
  text(survey, Subset { reports: [empty, empty, empty, last_report] })
}

fn left_out_words(bulletin: Str) -> Text {
  part = bulletin.split_text("\n\n").get(1) else panic("it has six sections")
  unicode.words(part.replace("\u{200b}", "").lower_ascii()).join(" ")
}

test "no office can be named so that its absence reads as a full bulletin" {
  full = bulletin_with("West", Report { figures: [] })
  expect left_out_words(bulletin_with("West", none)) == "reports left out west"
  for line in full.lines() {
    own = line.trim()
    for name in ["{own}", own.upper_ascii(), " {own}\u{a0}", "\u{200b}{own}"] {
      without = bulletin_with(name, none) catch _ { continue }  // The name may be refused.
      expect left_out_words(without) != left_out_words(full)
    }
  }
}

// The program's bulletin for these reports, in the model's form.
fn printed_lines(sample: Sample, agreed: [Station]) -> List<Text> {
  model.columns_of(text(Survey.parse(sample.json()), subset_of(sample, agreed)) + "\n")
}

test "a district is called normal only if an honest office measured it so" {
  var rng = random.new(1), called_normal = 0
  for _ in 0..2000 {
    sample = Sample.draw(edit rng, max_offices: 13)
    outcome = Outcome.draw(edit rng, sample)
    lines = printed_lines(sample, outcome.agreed)
    for normal in sample.normals {
      if not lines.any(line => line.starts_with("{normal.district}|normal|")) { continue }
      called_normal += 1
      expect outcome.honest.any(station => {
        station.figure_for(normal.district) is some(real) and 4 * real.tenths >= 3 * normal.tenths
      })
    }
  }

  expect called_normal >= 100
}

test "the bulletin is a plain model's, with up to four liars among thirteen offices" (seed: Int) {
  var rng = random.new(seed)
  sample = Sample.draw(edit rng, max_offices: 13)
  agreed = Outcome.draw(edit rng, sample).agreed
  expect printed_lines(sample, agreed) == sample.bulletin(agreed)
}
