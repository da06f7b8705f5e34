// The bulletin of one month: as the command prints it, for chosen reports, and against the model.
import random
import server/scenarios { CommandResult, run_command }
import ./command { Figures, four_offices, run_on, survey_of, with_tool }
import ./drawn { Outcome, subset_of }
import ./faults { Behavior }
import ./model { Sample, Station }

test "a silent office's report is left out, and the district that only it measures is unknown"
    with scenarios {
  with_tool(() => {
    expect run_command("in --silent West") == CommandResult {
      stdout: """
        Agreed reports (3 of 4)
          North  Highveld 31.5 mm, Riverbend 102.0 mm
          East   Riverbend 96.0 mm, Saltpan 6.2 mm
          South  Saltpan 7.0 mm, Thornbush 36.0 mm, Coastal 151.0 mm

        Reports left out
          West

        District warnings
          Highveld   warning    31.5 mm, 35% of normal, from North
          Saltpan    emergency  6.2 mm, 15% of normal, from East
          Thornbush  watch      36.0 mm, 65% of normal, from South

        Normal rainfall
          Riverbend  normal  96.0 mm, 80% of normal, from East

        Unconfirmed areas
          Coastal  unconfirmed  151.0 mm, 107% of normal, from South (1 of the 2 figures needed)

        Uncovered areas
          Far Ridge  unknown  no agreed figure from West

        Simulation (seed 1)
          All 3 honest offices agreed. 372 messages were sent.
          West was silent.

        """,
    }
  })
}

test "a conflicting office can't hide a drought that another included report shows" with scenarios {
  with_tool(() => {
    var false_versions = 0
    for seed in 0..10 {
      output = run_command("in --conflicting West --seed {seed}").stdout
      is_false = output.contains("West   Highveld 90.0 mm, Far Ridge 70.0 mm")
      expect output.contains("its report is the false one") == is_false
      if is_false and not output.contains("left out\n  North") {
        expect output.contains("warning    31.5 mm, 35% of normal, from North")
        false_versions += 1
      }
    }

    expect false_versions > 0
  })
}

test "a liar that alone measures a district can't have it called normal" with scenarios {
  with_tool(() => {
    expect run_command("in --conflicting West --seed 3") == CommandResult {
      stdout: """
        Agreed reports (4 of 4)
          North  Highveld 31.5 mm, Riverbend 102.0 mm
          East   Riverbend 96.0 mm, Saltpan 6.2 mm
          South  Saltpan 7.0 mm, Thornbush 36.0 mm, Coastal 151.0 mm
          West   Highveld 90.0 mm, Far Ridge 70.0 mm

        Reports left out
          none

        District warnings
          Highveld   warning    31.5 mm, 35% of normal, from North
          Saltpan    emergency  6.2 mm, 15% of normal, from East
          Thornbush  watch      36.0 mm, 65% of normal, from South

        Normal rainfall
          Riverbend  normal  96.0 mm, 80% of normal, from East

        Unconfirmed areas
          Coastal    unconfirmed  151.0 mm, 107% of normal, from South (1 of the 2 figures needed)
          Far Ridge  unconfirmed  70.0 mm, 100% of normal, from West (1 of the 2 figures needed)

        Uncovered areas
          none

        Simulation (seed 3)
          All 3 honest offices agreed. 632 messages were sent.
          West was conflicting, and the agreed version of its report is the false one.

        """,
    }
  })
}

test "a district is unconfirmed once one of its two reports is left out" with scenarios {
  with_tool(() => {
    expect run_command("in --silent East") == CommandResult {
      stdout: """
        Agreed reports (3 of 4)
          North  Highveld 31.5 mm, Riverbend 102.0 mm
          South  Saltpan 7.0 mm, Thornbush 36.0 mm, Coastal 151.0 mm
          West   Highveld 35.0 mm, Far Ridge 12.4 mm

        Reports left out
          East

        District warnings
          Highveld   warning    31.5 mm, 35% of normal, from North
          Saltpan    emergency  7.0 mm, 17% of normal, from South
          Thornbush  watch      36.0 mm, 65% of normal, from South
          Far Ridge  emergency  12.4 mm, 17% of normal, from West

        Normal rainfall
          none

        Unconfirmed areas
          Riverbend  unconfirmed  102.0 mm, 85% of normal, from North (1 of the 2 figures needed)
          Coastal    unconfirmed  151.0 mm, 107% of normal, from South (1 of the 2 figures needed)

        Uncovered areas
          none

        Simulation (seed 1)
          All 3 honest offices agreed. 564 messages were sent.
          East was silent.

        """,
    }
  })
}

const five_districts = `"Hill": 100, "Vale": 100, "Moor": 100, "Dune": 100, "Reef": 100`

const five_offices: List<Figures> = [
  ("A", `"Hill": 75`),
  ("B", `"Hill": 80, "Vale": 90`),
  ("C", `"Vale": 90`),
  ("D", `"Moor": 75`),
  ("E", `"Dune": 74.9`),
]

test "six offices need two figures" with scenarios {
  with_tool(() => {
    survey = survey_of(five_districts, five_offices + [("F", `"Moor": 76`)])
    expect run_on(survey) == CommandResult {
      stdout: """
        Agreed reports (6 of 6)
          A  Hill 75.0 mm
          B  Hill 80.0 mm, Vale 90.0 mm
          C  Vale 90.0 mm
          D  Moor 75.0 mm
          E  Dune 74.9 mm
          F  Moor 76.0 mm

        Reports left out
          none

        District warnings
          Dune  watch  74.9 mm, 74% of normal, from E

        Normal rainfall
          Hill  normal  75.0 mm, 75% of normal, from A
          Vale  normal  90.0 mm, 90% of normal, from B
          Moor  normal  75.0 mm, 75% of normal, from D

        Unconfirmed areas
          none

        Uncovered areas
          Reef  unknown  no office measures it

        Simulation (seed 1)
          All 6 honest offices agreed. 2,148 messages were sent.

        """,
    }
  })
}

test "seven offices need three figures" with scenarios {
  with_tool(() => {
    survey = survey_of(five_districts, five_offices + [("F", ""), ("G", `"Hill": 120`)])
    expect run_on(survey) == CommandResult {
      stdout: """
        Agreed reports (7 of 7)
          A  Hill 75.0 mm
          B  Hill 80.0 mm, Vale 90.0 mm
          C  Vale 90.0 mm
          D  Moor 75.0 mm
          E  Dune 74.9 mm
          F  no figures
          G  Hill 120.0 mm

        Reports left out
          none

        District warnings
          Dune  watch  74.9 mm, 74% of normal, from E

        Normal rainfall
          Hill  normal  75.0 mm, 75% of normal, from A

        Unconfirmed areas
          Vale  unconfirmed  90.0 mm, 90% of normal, from B (2 of the 3 figures needed)
          Moor  unconfirmed  75.0 mm, 75% of normal, from D (1 of the 3 figures needed)

        Uncovered areas
          Reef  unknown  no office measures it

        Simulation (seed 1)
          All 7 honest offices agreed. 3,360 messages were sent.

        """,
    }
  })
}

test "seven offices still need three figures when two are left out" with scenarios {
  with_tool(() => {
    survey = survey_of(five_districts, five_offices + [("F", ""), ("G", `"Hill": 120`)])
    expect run_on(survey, "--silent F --silent G") == CommandResult {
      stdout: """
        Agreed reports (5 of 7)
          A  Hill 75.0 mm
          B  Hill 80.0 mm, Vale 90.0 mm
          C  Vale 90.0 mm
          D  Moor 75.0 mm
          E  Dune 74.9 mm

        Reports left out
          F
          G

        District warnings
          Dune  watch  74.9 mm, 74% of normal, from E

        Normal rainfall
          none

        Unconfirmed areas
          Hill  unconfirmed  75.0 mm, 75% of normal, from A (2 of the 3 figures needed)
          Vale  unconfirmed  90.0 mm, 90% of normal, from B (2 of the 3 figures needed)
          Moor  unconfirmed  75.0 mm, 75% of normal, from D (1 of the 3 figures needed)

        Uncovered areas
          Reef  unknown  no office measures it

        Simulation (seed 1)
          All 5 honest offices agreed. 2,394 messages were sent.
          F was silent.
          G was silent.

        """,
    }
  })
}

test "two liars among seven offices are both left out, under the last seed given" with scenarios {
  with_tool(() => {
    survey = survey_of(`"Ash": 100.0, "Birch": 80.0, "Cedar": 40.0, "Dune": 20.0, "Elm": 60.0`, [
      ("A", `"Ash": 90.0, "Birch": 20.0`),
      ("B", `"Birch": 20.0, "Ash": 75.0`),
      ("C", `"Ash": 110.0, "Cedar": "29.9"`),
      ("D", ""),
      ("E", `"Dune": 21.0`),
      ("F", `"Elm": 10.0, "Ash": 95.0`),
      ("G", `"Dune": 19.0`),
    ])
    expect run_on(survey, "--conflicting F --erratic G --seed 9 --seed -4") == CommandResult {
      stdout: """
        Agreed reports (5 of 7)
          A  Ash 90.0 mm, Birch 20.0 mm
          B  Birch 20.0 mm, Ash 75.0 mm
          C  Ash 110.0 mm, Cedar 29.9 mm
          D  no figures
          E  Dune 21.0 mm

        Reports left out
          F
          G

        District warnings
          Birch  warning  20.0 mm, 25% of normal, from A
          Cedar  watch    29.9 mm, 74% of normal, from C

        Normal rainfall
          Ash  normal  75.0 mm, 75% of normal, from B

        Unconfirmed areas
          Dune  unconfirmed  21.0 mm, 105% of normal, from E (1 of the 3 figures needed)

        Uncovered areas
          Elm  unknown  no agreed figure from F

        Simulation (seed -4)
          All 5 honest offices agreed. 4,269 messages were sent.
          F was conflicting.
          G was erratic.

        """,
    }
  })
}

test "a month adds a heading after the trace, and changes nothing else" with scenarios {
  with_tool(() => {
    plain = run_command("in --erratic West").stdout
    traced = run_command("in --erratic West --trace").stdout
    trace = traced.strip_suffix(plain) else panic("the bulletin comes last")
    expect run_command("2026-11 --erratic West --trace")
      == CommandResult { stdout: "{trace}Bulletin for 2026-11\n\n{plain}" }
  })
}

const source = survey_of(
  `"Hill": 100, "Vale": 50, "Dune": 10, "Moor": 80, "Reef": 5`,
  four_offices(
    north: `"Hill": 60, "Vale": 50`,
    east: `"Hill": 49.9`,
    south: `"Dune": 10, "Hill": 0`,
    west: `"Dune": 10, "Moor": 80`,
  ),
)

test "a bulletin lists the reports, the warnings and what's uncovered" {
  survey = Survey.parse(source)

  // South's version is a faulty one, with no figures.
  reports: List<Report?> = [
    survey.offices[0].report,
    survey.offices[1].report,
    Report { figures: [] },
    none,
  ]
  expect text(survey, Subset { reports }) == """
    Agreed reports (3 of 4)
      North  Hill 60.0 mm, Vale 50.0 mm
      East   Hill 49.9 mm
      South  no figures

    Reports left out
      West

    District warnings
      Hill  warning  49.9 mm, 49% of normal, from East

    Normal rainfall
      none

    Unconfirmed areas
      Vale  unconfirmed  50.0 mm, 100% of normal, from North (1 of the 2 figures needed)

    Uncovered areas
      Dune  unknown  no agreed figure from South or West
      Moor  unknown  no agreed figure from West
      Reef  unknown  no office measures it

    """
}

test "an office can't cover another's district by adding figures to its report" {
  survey = Survey.parse(source)
  padded = Report { figures: [100, 100, 100, 100, 100] }
  bulletin = text(survey, Subset { reports: [padded, padded, padded, none] })
  expect bulletin.contains("  East   Hill 100.0 mm\n") and bulletin.contains("  Moor  unknown")
  expect bulletin.contains("District warnings\n  none\n")
  expect bulletin.contains("  Vale  unconfirmed") and bulletin.contains("  Dune  unconfirmed")
}

// The bulletin of four offices with no figures, the last of which has this name.
fn bulletin_with(name: Str, last_report: Report?) -> Text {
  survey = Survey.parse(survey_of("", [("1", ""), ("2", ""), ("3", ""), (name, "")]))
  empty = Report { figures: [] }
  text(survey, Subset { reports: [empty, empty, empty, last_report] })
}

fn left_out_words(bulletin: Str) -> Text {
  part = bulletin.split_text("\n\n").get(1) else panic("it has six sections")
  unicode.words(part.replace("\u{200b}", "").lower_ascii()).join(" ")
}

test "no office can be named so that its absence reads as a full bulletin" {
  full = bulletin_with("West", Report { figures: [] })
  expect left_out_words(bulletin_with("West", none)) == "reports left out west"
  for line in full.lines() {
    own = line.trim()
    for name in ["{own}", own.upper_ascii(), " {own}\u{a0}", "\u{200b}{own}"] {
      without = bulletin_with(name, none) catch _ { continue }  // The name may be refused.
      expect left_out_words(without) != left_out_words(full)
    }
  }
}

// The program's bulletin for these reports, in the model's form.
fn printed_lines(sample: Sample, agreed: [Station]) -> List<Text> {
  model.columns_of(text(Survey.parse(sample.json()), subset_of(sample, agreed)) + "\n")
}

test "a district is called normal only if an honest office measured it so" {
  var rng = random.new(1), called_normal = 0
  for _ in 0..2000 {
    sample = Sample.draw(edit rng, max_offices: 13)
    outcome = Outcome.draw(edit rng, sample)
    lines = printed_lines(sample, outcome.agreed)
    for normal in sample.normals {
      if not lines.any(line => line.starts_with("{normal.district}|normal|")) { continue }
      called_normal += 1
      expect outcome.honest.any(station => {
        station.figure_for(normal.district) is some(real) and 4 * real.tenths >= 3 * normal.tenths
      })
    }
  }

  expect called_normal >= 100
}

test "the bulletin is a plain model's, with up to four liars among thirteen offices" (seed: Int) {
  var rng = random.new(seed)
  sample = Sample.draw(edit rng, max_offices: 13)
  agreed = Outcome.draw(edit rng, sample).agreed
  expect printed_lines(sample, agreed) == sample.bulletin(agreed)
}

// Runs the command on a drawn survey, with one office that misbehaves and perhaps one that's slow.
fn expect_model_bulletin(behavior: Behavior, seed: Int) {
  var rng = random.new(seed)
  sample = Sample.draw(edit rng, max_offices: 6)
  [odd, slow] = rng.sample(sample.stations, 2) else panic("there are four or more")
  var command = "survey --seed {seed}"
  if behavior != :prompt { command.add(" --{behavior.name} {odd.name}") }
  if rng.chance(0.3) { command.add(" --slow {slow.name}") }

  scenarios.write_file("survey", sample.json())
  (printed, rest) = run_command(command).stdout.cut_text("Simulation (seed")
  summary = rest else panic("no bulletin was printed")
  lines = model.columns_of(printed)

  // The run decides which reports are in, and the liar's version. All else has to follow from that.
  var agreed = List<Station>()
  for station in sample.stations {
    if lines.has(station.name) { continue }
    is_false = station == odd and behavior.is_faulty and summary.contains("the false one")
    agreed.push(if is_false { sample.false_report(station) } else { station })
  }

  expect lines == sample.bulletin(agreed)
  expect agreed.size >= sample.stations.size - 1
  expect behavior != :silent or lines.has(odd.name)
}

test "the bulletin for any survey is a plain model's" (behavior: Behavior, seed: Int)
    with scenarios {
  with_tool(() => expect_model_bulletin(behavior, seed))
}
