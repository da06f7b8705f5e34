import json

const source = """
  \{
    "normal_mm": \{"Hill": 100, "Vale": 50, "Dune": 10, "Moor": 80, "Reef": 5},
    "offices": \{
      "North": \{"Hill": 60, "Vale": 50},
      "East": \{"Hill": 49.9},
      "South": \{"Dune": 10, "Hill": 0},
      "West": \{"Dune": 10, "Moor": 80}
    }
  }
  """

test "a bulletin lists the reports, the warnings and what's uncovered" {
  survey = Survey.parse(source)

  // South's version is a faulty one, with no figures.
  reports: List<Report?> = [
    survey.offices[0].report,
    survey.offices[1].report,
    Report { figures: [] },
    none,
  ]
  expect text(survey, Subset { reports }) == """
    Agreed reports (3 of 4)
      North  Hill 60.0 mm, Vale 50.0 mm
      East   Hill 49.9 mm
      South  no figures

    Reports left out
      West

    District warnings
      Hill  warning  49.9 mm, 49% of normal, from East

    Normal rainfall
      Vale  normal  50.0 mm, 100% of normal, from North

    Uncovered areas
      Dune  unknown  no agreed figure from South or West
      Moor  unknown  no agreed figure from West
      Reef  unknown  no office measures it

    """
}

test "an office can't cover another's district by adding figures to its report" {
  survey = Survey.parse(source)
  padded = Report { figures: [100, 100, 100, 100, 100] }
  bulletin = text(survey, Subset { reports: [padded, padded, padded, none] })
  expect bulletin.contains("  East   Hill 100.0 mm\n") and bulletin.contains("  Moor  unknown")
  expect bulletin.contains("District warnings\n  none\n")
}

// The bulletin of four offices with no figures, the last of which has this name.
fn bulletin_with(name: Str, last_report: Report?) -> Text {
  offices = `{"1": {}, "2": {}, "3": {}, ` + json.quote(name) + `: {}}`
  survey = Survey.parse(`{"normal_mm": {}, "offices": ` + "{offices}}")
  empty = Report { figures: [] }
  text(survey, Subset { reports: [empty, empty, empty, last_report] })
}

fn left_out_words(bulletin: Str) -> Text {
  part = bulletin.split_text("\n\n").get(1) else panic("it has five sections")
  unicode.words(part.replace("\u{200b}", "").lower_ascii()).join(" ")
}

test "no office can be named so that its absence reads as a full bulletin" {
  full = bulletin_with("West", Report { figures: [] })
  expect left_out_words(bulletin_with("West", none)) == "reports left out west"
  for line in full.lines() {
    own = line.trim()
    for name in ["{own}", own.upper_ascii(), " {own}\u{a0}", "\u{200b}{own}"] {
      without = bulletin_with(name, none) catch _ { continue }  // The name may be refused.
      expect left_out_words(without) != left_out_words(full)
    }
  }
}
