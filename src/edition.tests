// Which levels are in force from month to month: those that are kept, eased and lifted.
import random
import server/scenarios { CommandResult, run_command }
import ./command {
  begin_in_november, dated, example, expect_refusal, four_offices, record_of, record_with, refusal,
  run_on, saved_lines, skip_warning, survey_of, with_tool,
}
import ./drawn { draw_year }
import ./model { mildness }

test "a warning is kept, with its first month, for as long as there are too few figures to ease it"
    with scenarios {
  with_tool(() => {
    begin_in_november()
    for (month, fault, figures) in [
      ("2026-12", "--silent West", 0),
      ("2027-01", "--conflicting West --seed 3", 1),
      ("9999-12", "--silent West", 0),
    ] {
      run = run_on(dated(month, example), "{fault} --last record --save record")
      expect run.stdout.contains("""
        Warnings kept in force
          Far Ridge  emergency  since 2026-11 ({figures} of the 2 figures needed to ease it)

        Normal rainfall
        """)
      expect saved_lines("record") == [
        month,
        "Highveld: warning since 2026-11",
        "Riverbend: normal since 2026-11",
        "Saltpan: emergency since 2026-11",
        "Thornbush: watch since 2026-11",
        "Coastal: unconfirmed since 2026-11",
        "Far Ridge: emergency since 2026-11",
      ]
    }
  })
}

test "the kept warnings and the changes say none if there are none" with scenarios {
  with_tool(() => {
    scenarios.write_file("record", record_with("Saltpan", "emergency"))
    survey = dated("2026-12", survey_of(`"Saltpan": 40.0`, four_offices(north: `"Saltpan": 6.2`)))
    expect run_on(survey, "--silent West --last record") == CommandResult {
      stdout: """
        Bulletin for 2026-12

        Agreed reports (3 of 4)
          North  Saltpan 6.2 mm
          East   no figures
          South  no figures

        Reports left out
          West

        District warnings
          Saltpan  emergency  6.2 mm, 15% of normal, from North

        Warnings kept in force
          none

        Normal rainfall
          none

        Unconfirmed areas
          none

        Uncovered areas
          none

        Changes since 2026-11
          none

        Simulation (seed 1)
          All 3 honest offices agreed. 372 messages were sent.
          West was silent.

        """,
    }
  })
}

test "the changes are those of the level in force, so a kept level isn't one" with scenarios {
  with_tool(() => {
    expect run_command("2026-11 --save record") == CommandResult {
      stdout: """
        Bulletin for 2026-11

        Agreed reports (4 of 4)
          North  Highveld 31.5 mm, Riverbend 102.0 mm
          East   Riverbend 96.0 mm, Saltpan 6.2 mm
          South  Saltpan 7.0 mm, Thornbush 36.0 mm, Coastal 151.0 mm
          West   Highveld 35.0 mm, Far Ridge 12.4 mm

        Reports left out
          none

        District warnings
          Highveld   warning    31.5 mm, 35% of normal, from North
          Saltpan    emergency  6.2 mm, 15% of normal, from East
          Thornbush  watch      36.0 mm, 65% of normal, from South
          Far Ridge  emergency  12.4 mm, 17% of normal, from West

        Normal rainfall
          Riverbend  normal  96.0 mm, 80% of normal, from East

        Unconfirmed areas
          Coastal  unconfirmed  151.0 mm, 107% of normal, from South (1 of the 2 figures needed)

        Uncovered areas
          none

        Simulation (seed 1)
          All 4 honest offices agreed. 708 messages were sent.

        """,
    }

    expect run_command("2026-12 --silent West --last record --save record") == CommandResult {
      stdout: """
        Bulletin for 2026-12

        Agreed reports (3 of 4)
          North  Highveld 54.0 mm, Riverbend 84.0 mm
          East   Riverbend 91.0 mm, Saltpan 15.0 mm
          South  Saltpan 21.0 mm, Thornbush 33.0 mm, Coastal 138.0 mm

        Reports left out
          West

        District warnings
          Highveld   watch    54.0 mm, 60% of normal, from North
          Riverbend  watch    84.0 mm, 70% of normal, from North
          Saltpan    warning  15.0 mm, 37% of normal, from East
          Thornbush  watch    33.0 mm, 60% of normal, from South

        Warnings kept in force
          Highveld   warning    since 2026-11 (1 of the 2 figures needed to ease it)
          Far Ridge  emergency  since 2026-11 (0 of the 2 figures needed to ease it)

        Normal rainfall
          none

        Unconfirmed areas
          Coastal  unconfirmed  138.0 mm, 98% of normal, from South (1 of the 2 figures needed)

        Uncovered areas
          Far Ridge  unknown  no agreed figure from West

        Changes since 2026-11
          Riverbend  raised  normal to watch
          Saltpan    eased   emergency to warning

        Simulation (seed 1)
          All 3 honest offices agreed. 372 messages were sent.
          West was silent.

        """,
    }

    expect saved_lines("record") == [
      "2026-12",
      "Highveld: warning since 2026-11",
      "Riverbend: watch since 2026-12",
      "Saltpan: warning since 2026-12",
      "Thornbush: watch since 2026-11",
      "Coastal: unconfirmed since 2026-11",
      "Far Ridge: emergency since 2026-11",
    ]
  })
}

test "seven offices follow on from an older record that was written by hand" with scenarios {
  with_tool(() => {
    normals = `"Ash": 100, "Birch": 100, "Cedar": 100, "Dune": 100, `
      + `"Elm": 100, "Fen": 100, "Gorse": 100, "Heath": 100`
    survey = survey_of(normals, [
      ("A", `"Ash": 90, "Birch": 50`),
      ("B", `"Ash": 80, "Birch": 90`),
      ("C", `"Birch": 76`),
      ("D", `"Cedar": 24.9`),
      ("E", `"Fen": 49.9`),
      ("F", `"Dune": 100, "Elm": 95`),
      ("G", `"Heath": 10, "Ash": 85`),
    ])
    last = record_of("2026-09", [
      ("Heath", "warning", "2025-12"),
      ("Elm", "emergency", "2026-09"),
      ("Dune", "normal", "2026-01"),
      ("Cedar", "watch", "2026-08"),
      ("Birch", "emergency", "2026-07"),
      ("Ash", "watch", "2026-06"),
      ("Old Town", "normal", "2026-09"),
    ])
    scenarios.write_file("record", last)
    options = "--silent F --silent G --last record --lift Elm --lift Cedar"
    expect run_on(dated("2026-12", survey), options) == CommandResult {
      stdout: """
        Bulletin for 2026-12

        Agreed reports (5 of 7)
          A  Ash 90.0 mm, Birch 50.0 mm
          B  Ash 80.0 mm, Birch 90.0 mm
          C  Birch 76.0 mm
          D  Cedar 24.9 mm
          E  Fen 49.9 mm

        Reports left out
          F
          G

        District warnings
          Birch  watch      50.0 mm, 50% of normal, from A
          Cedar  emergency  24.9 mm, 24% of normal, from D
          Fen    warning    49.9 mm, 49% of normal, from E

        Warnings kept in force
          Ash    watch    since 2026-06 (2 of the 3 figures needed to ease it)
          Heath  warning  since 2025-12 (0 of the 3 figures needed to ease it)

        Normal rainfall
          none

        Unconfirmed areas
          Ash  unconfirmed  80.0 mm, 80% of normal, from B (2 of the 3 figures needed)

        Uncovered areas
          Dune   unknown  no agreed figure from F
          Elm    unknown  no agreed figure from F
          Gorse  unknown  no office measures it
          Heath  unknown  no agreed figure from G

        Changes since 2026-09
          Birch  eased    emergency to watch
          Cedar  raised   watch to emergency
          Dune   changed  normal to unknown
          Elm    lifted   emergency to unknown
          Fen    raised   unknown to warning

        Simulation (seed 1)
          All 5 honest offices agreed. 2,394 messages were sent.
          F was silent.
          G was silent.

        """,
      stderr: skip_warning("2026-09", "2026-12"),
    }
  })
}

test "a lift lets go of a level that would be kept, and isn't needed where figures ease it"
    with scenarios {
  with_tool(() => {
    begin_in_november()
    expect run_command("2026-12 --silent West --last record --save record").exit_code == 0
    lifts = "--lift Thornbush --lift Riverbend"
    expect run_command("2027-01 --conflicting West --seed 3 --last record --save record {lifts}")
      == CommandResult {
        stdout: """
          Bulletin for 2027-01

          Agreed reports (4 of 4)
            North  Highveld 81.0 mm, Riverbend 110.0 mm
            East   Riverbend 90.0 mm, Saltpan 9.9 mm
            South  Saltpan 12.0 mm, Thornbush 60.0 mm, Coastal 142.0 mm
            West   Highveld 90.0 mm, Far Ridge 70.0 mm

          Reports left out
            none

          District warnings
            Saltpan  emergency  9.9 mm, 24% of normal, from East

          Warnings kept in force
            Far Ridge  emergency  since 2026-11 (1 of the 2 figures needed to ease it)

          Normal rainfall
            Highveld   normal  81.0 mm, 90% of normal, from North
            Riverbend  normal  90.0 mm, 75% of normal, from East

          Unconfirmed areas
            Thornbush  unconfirmed  60.0 mm, 109% of normal, from South (1 of the 2 figures needed)
            Coastal    unconfirmed  142.0 mm, 101% of normal, from South (1 of the 2 figures needed)
            Far Ridge  unconfirmed  70.0 mm, 100% of normal, from West (1 of the 2 figures needed)

          Uncovered areas
            none

          Changes since 2026-12
            Highveld   eased   warning to normal
            Riverbend  eased   watch to normal
            Saltpan    raised  warning to emergency
            Thornbush  lifted  watch to unconfirmed

          Simulation (seed 3)
            All 3 honest offices agreed. 632 messages were sent.
            West was conflicting, and the agreed version of its report is the false one.

          """,
      }

    expect saved_lines("record") == [
      "2027-01",
      "Highveld: normal since 2027-01",
      "Riverbend: normal since 2027-01",
      "Saltpan: emergency since 2027-01",
      "Thornbush: unconfirmed since 2027-01",
      "Coastal: unconfirmed since 2026-11",
      "Far Ridge: emergency since 2026-11",
    ]
    expect_refusal(
      "2027-01 --last record",
      "the record's month, 2027-01, isn't before the survey's, 2027-01",
    )
  })
}

test "a lift may be given twice, and leaves this month's own dry level in force" with scenarios {
  with_tool(() => {
    scenarios.write_file("record", record_with("Thornbush", "emergency"))
    output = run_command("2026-12 --last record --lift Thornbush --lift Thornbush").stdout
    expect model.columns_of(output).has("Thornbush|lifted|emergency to watch")
  })
}

test "only a district that's dry in the last record can be lifted" with scenarios {
  with_tool(() => {
    scenarios.write_file(
      "record",
      record_with("Far Ridge", each("normal", "unconfirmed", "unknown")),
    )
    expect run_command("in --lift Saltpan") == refusal("--lift needs --last")
    expect_refusal("2026-12 --lift Saltpan", "--lift needs --last")
    for name in ["Far Ridge", "Saltpan", "Nowhere"] {
      expect_refusal(
        "2026-12 --last record --lift '{name}'",
        "--lift names \"{name}\", which isn't dry in the record",
      )
    }

    scenarios.write_file("record", record_with("Gone", "watch"))
    expect_refusal(
      "2026-12 --last record --lift Gone",
      `the record has "Gone" at watch, but it isn't in normal_mm`,
    )
  })
}

test "a year of bulletins and records is a plain model's" (seed: Int) {
  var rng = random.new(seed)
  for issue in draw_year(edit rng) {
    expected = issue.sample.sequel(issue.outcome.agreed, issue.month, issue.past)
    expect issue.lines == expected.lines
    expect issue.levels == expected.levels
  }
}

test "a dry level stays in print until it's lifted, or an honest office measures a milder one" {
  var rng = random.new(1), eased = 0
  for _ in 0..100 {
    for issue in draw_year(edit rng) {
      for at, was in issue.past.levels {
        now = issue.levels[at]
        expect issue.lines.any(line => line.starts_with("{was.district}|{now.level}|"))
        if mildness(now.level) <= mildness(was.level) or issue.past.lifts.has(was.district) {
          continue
        }

        eased += 1
        expect now.level != "unconfirmed" and now.level != "unknown"
        expect issue.outcome.honest.any(station => {
          station.figure_for(was.district) is some(real)
            and 4 * real.tenths >= mildness(now.level) * issue.sample.normals[at].tenths
        })
      }
    }
  }

  expect eased >= 100
}
