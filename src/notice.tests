// Which districts a notice names, and that --brief changes nothing else.
import random
import server/scenarios { CommandResult, run_command }
import ./command {
  Figures, begin_in_november, dated, four_offices, printed, record_of, refusal, run_on, saved_lines,
  survey_of, with_tool,
}
import ./drawn { draw_year, subset_of }
import ./model

const six_districts = `"Highveld": 90, "Riverbend": 120, "Saltpan": 40, `
  + `"Thornbush": 55, "Coastal": 140, "Far Ridge": 70`

// November's figures, with a second one for Coastal and for Far Ridge.
const confirmed_november = four_offices(
  north: `"Coastal": 139, "Highveld": 31.5, "Riverbend": 102`,
  east: `"Far Ridge": 13, "Riverbend": 96, "Saltpan": 6.2`,
  south: `"Saltpan": 7, "Thornbush": 36, "Coastal": 151`,
  west: `"Highveld": 35, "Far Ridge": 12.4`,
)

test "a notice has a line for each dry level, worst first, in place of the bulletin"
    with scenarios {
  with_tool(() => {
    expect run_on(survey_of(six_districts, confirmed_november), "--brief") == printed([
      "Drought notice",
      "Emergency: Saltpan, Far Ridge.",
      "Warning: Highveld.",
      "Watch: Thornbush.",
      "Rainfall was normal everywhere else.",
    ])
  })
}

test "notices go by the levels in force, and save records that a bulletin can follow"
    with scenarios {
  with_tool(() => {
    confirmed_december = four_offices(
      north: `"Coastal": 130, "Highveld": 54, "Riverbend": 84`,
      east: `"Far Ridge": 11, "Riverbend": 91, "Saltpan": 15`,
      south: `"Saltpan": 21, "Thornbush": 33, "Coastal": 138`,
      west: `"Highveld": 58, "Far Ridge": 10.1`,
    )
    new_year = four_offices(
      north: `"Highveld": 60, "Riverbend": 110, "Coastal": 135`,
      east: `"Riverbend": 90, "Saltpan": 9.9, "Far Ridge": 40`,
      south: `"Saltpan": 12, "Thornbush": 34, "Coastal": 142`,
      west: `"Highveld": 61, "Far Ridge": 38`,
    )
    for (month, offices) in [
      ("2026-11", confirmed_november),
      ("2026-12", confirmed_december),
      ("2027-01", new_year),
      ("2027-02", new_year),
    ] {
      scenarios.write_file(month, dated(month, survey_of(six_districts, offices)))
    }

    expect run_command("2026-11 --brief --lift Highveld") == refusal("--lift needs --last")
    expect run_command("2026-11 --save record --brief") == printed([
      "Drought notice for 2026-11",
      "Emergency: Saltpan, Far Ridge.",
      "Warning: Highveld.",
      "Watch: Thornbush.",
      "Rainfall was normal everywhere else.",
    ])

    options = "--silent West --last record --save record --brief"
    expect run_command("2026-12 {options}") == printed([
      "Drought notice for 2026-12",
      "Emergency: Far Ridge.",
      "Warning: Highveld (kept in force), Saltpan.",
      "Watch: Riverbend, Thornbush.",
      "Rainfall was normal everywhere else.",
    ])
    expect run_command("2027-01 {options} --lift Highveld") == printed([
      "Drought notice for 2027-01",
      "Emergency: Saltpan, Far Ridge (kept in force).",
      "Watch: Highveld, Thornbush.",
      "Rainfall was normal everywhere else.",
    ])
    expect run_command("2027-02 --last record") == CommandResult {
      stdout: """
        Bulletin for 2027-02

        Agreed reports (4 of 4)
          North  Highveld 60.0 mm, Riverbend 110.0 mm, Coastal 135.0 mm
          East   Riverbend 90.0 mm, Saltpan 9.9 mm, Far Ridge 40.0 mm
          South  Saltpan 12.0 mm, Thornbush 34.0 mm, Coastal 142.0 mm
          West   Highveld 61.0 mm, Far Ridge 38.0 mm

        Reports left out
          none

        District warnings
          Highveld   watch      60.0 mm, 66% of normal, from North
          Saltpan    emergency  9.9 mm, 24% of normal, from East
          Thornbush  watch      34.0 mm, 61% of normal, from South
          Far Ridge  watch      38.0 mm, 54% of normal, from West

        Warnings kept in force
          none

        Normal rainfall
          Riverbend  normal  90.0 mm, 75% of normal, from East
          Coastal    normal  135.0 mm, 96% of normal, from North

        Unconfirmed areas
          none

        Uncovered areas
          none

        Changes since 2027-01
          Far Ridge  eased  emergency to watch

        Simulation (seed 1)
          All 4 honest offices agreed. 708 messages were sent.

        """,
    }
  })
}

test "a month gets a notice without --save, and then a bulletin that saves in place"
    with scenarios {
  with_tool(() => {
    normals = `"Hill": 100, "Vale": 100, "Moor": 100, "Dune": 100, `
      + `"Reef": 100, "Fen": 100, "Heath": 100, "Coast": 100`
    offices = four_offices(
      north: `"Hill": 24.9, "Vale": 80, "Fen": 75, "Heath": 90`,
      east: `"Moor": 74.9, "Fen": 99, "Heath": 76, "Coast": 120`,
      south: `"Dune": 100, "Coast": 110`,
      west: `"Reef": 10, "Fen": 30, "Vale": 85`,
    )
    survey = dated("2026-12", survey_of(normals, offices))
    last = record_of("2026-11", [
      ("Vale", "warning", "2026-09"),
      ("Dune", "watch", "2026-11"),
      ("Heath", "emergency", "2026-10"),
      ("Reef", "unconfirmed", "2026-11"),
      ("Coast", "normal", "2026-01"),
    ])
    scenarios.write_file("record", last)

    expect run_on(survey, "--slow West --last record --lift Dune --brief") == printed([
      "Drought notice for 2026-12",
      "Emergency: Hill.",
      "Warning: Vale (kept in force).",
      "Watch: Moor.",
      "Rainfall unconfirmed: Dune.",
      "Rainfall unknown: Reef.",
      "Rainfall normal, but a report is missing: Fen.",
      "Rainfall was normal everywhere else.",
    ])
    expect scenarios.read_file("record") == last

    expect run_on(survey, "--slow West --last record --save record --lift Dune") == CommandResult {
      stdout: """
        Bulletin for 2026-12

        Agreed reports (3 of 4)
          North  Hill 24.9 mm, Vale 80.0 mm, Fen 75.0 mm, Heath 90.0 mm
          East   Moor 74.9 mm, Fen 99.0 mm, Heath 76.0 mm, Coast 120.0 mm
          South  Dune 100.0 mm, Coast 110.0 mm

        Reports left out
          West

        District warnings
          Hill  emergency  24.9 mm, 24% of normal, from North
          Moor  watch      74.9 mm, 74% of normal, from East

        Warnings kept in force
          Vale  warning  since 2026-09 (1 of the 2 figures needed to ease it)

        Normal rainfall
          Fen    normal  75.0 mm, 75% of normal, from North
          Heath  normal  76.0 mm, 76% of normal, from East
          Coast  normal  110.0 mm, 110% of normal, from South

        Unconfirmed areas
          Vale  unconfirmed  80.0 mm, 80% of normal, from North (1 of the 2 figures needed)
          Dune  unconfirmed  100.0 mm, 100% of normal, from South (1 of the 2 figures needed)

        Uncovered areas
          Reef  unknown  no agreed figure from West

        Changes since 2026-11
          Hill   raised   unknown to emergency
          Moor   raised   unknown to watch
          Dune   lifted   watch to unconfirmed
          Reef   changed  unconfirmed to unknown
          Fen    changed  unknown to normal
          Heath  eased    emergency to normal

        Simulation (seed 1)
          All 4 honest offices agreed. 556 messages were sent.
          West was slow.

        """,
    }

    expect saved_lines("record") == [
      "2026-12",
      "Hill: emergency since 2026-12",
      "Vale: warning since 2026-09",
      "Moor: watch since 2026-12",
      "Dune: unconfirmed since 2026-12",
      "Reef: unknown since 2026-12",
      "Fen: normal since 2026-12",
      "Heath: normal since 2026-12",
      "Coast: normal since 2026-01",
    ]
  })
}

test "the closing line stands for the districts that aren't named, if there are any"
    with scenarios {
  with_tool(() => {
    wet = survey_of(
      `"Riverbend": 120, "Coastal": 140`,
      four_offices(`"Riverbend": 90`, `"Riverbend": 125`, `"Coastal": 105`, `"Coastal": 151`),
    )
    expect run_on(dated("2027-03", wet), "--brief")
      == printed(["Drought notice for 2027-03", "Rainfall was normal everywhere."])

    dry = survey_of(
      `"Thornbush": 40, "Saltpan": 40, "Highveld": 40`,
      four_offices(`"Highveld": 20`, `"Saltpan": 9.9`, `"Thornbush": 29.9`, `"Thornbush": 42`),
    )
    expect run_on(dry, "--brief")
      == printed(["Drought notice", "Emergency: Saltpan.", "Watch: Thornbush, Highveld."])
    expect run_on(survey_of("", four_offices()), "--brief") == printed(["Drought notice"])
    expect run_on(dated("2027-02", survey_of("", four_offices())), "--brief")
      == printed(["Drought notice for 2027-02"])
  })
}

test "a notice doesn't pass off an unknown or unconfirmed district as normal" with scenarios {
  with_tool(() => {
    expect run_command("in --silent West --brief") == printed([
      "Drought notice",
      "Emergency: Saltpan.",
      "Warning: Highveld.",
      "Watch: Thornbush.",
      "Rainfall unconfirmed: Coastal.",
      "Rainfall unknown: Far Ridge.",
      "Rainfall was normal everywhere else.",
    ])
    expect run_on(survey_of(`"Hill": 40`, four_offices()), "--brief")
      == printed(["Drought notice", "Rainfall unknown: Hill."])
    offices = four_offices(`"Hill": 40`, `"Vale": 40`, `"Vale": 40`)
    expect run_on(survey_of(`"Hill": 40, "Vale": 40`, offices), "--brief") == printed([
      "Drought notice",
      "Rainfall unconfirmed: Hill.",
      "Rainfall was normal everywhere else.",
    ])
  })
}

test "a notice marks a district with no report unknown, whether its level is kept or lifted"
    with scenarios {
  with_tool(() => {
    begin_in_november()
    kept = run_command("2026-12 --silent West --last record --brief")
    expect kept == printed([
      "Drought notice for 2026-12",
      "Emergency: Far Ridge (kept in force).",
      "Warning: Highveld (kept in force), Saltpan.",
      "Watch: Riverbend, Thornbush.",
      "Rainfall unconfirmed: Coastal.",
      "Rainfall unknown: Far Ridge.",
    ])
    expect run_command("2026-12 --silent West --last record --brief --lift 'Far Ridge'").stdout
      == kept.stdout.replace("Emergency: Far Ridge (kept in force).\n", "")
  })
}

test "a notice names a normal district whose driest report is missing" with scenarios {
  with_tool(() => {
    offices: List<Figures> = [("A", `"D": 80`), ("B", `"D": 80`), ("C", `"D": 5`), ("E", "")]
    survey = dated("2026-12", survey_of(`"D": 100`, offices))
    scenarios.write_file("empty", "")
    expect run_on(survey, "{each("--slow C", "--seed 54")} --save empty --brief")
      == printed(["Drought notice for 2026-12", "Rainfall normal, but a report is missing: D."])
    expect saved_lines("empty") == ["2026-12", "D: normal since 2026-12"]
  })
}

test "a notice quotes a name that has a comma, on every line" with scenarios {
  with_tool(() => {
    normals = `"Highveld, East": 100, "Highveld": 100, "Saltpan": 40, "Riverbend": 120, `
      + `"Coastal, South": 140, "Far Ridge, Upper": 70, "Thornbush": 55`
    offices = four_offices(
      north: `"Highveld": 90, "Highveld, East": 80, "Riverbend": 100, "Coastal, South": 140`,
      east: `"Highveld": 75, "Saltpan": 6.2, "Riverbend": 96`,
      south: `"Coastal, South": 151, "Thornbush": 50`,
      west: `"Coastal, South": 20, "Riverbend": 110, "Far Ridge, Upper": 12.4, `
        + `"Thornbush": 50, "Saltpan": 7`,
    )
    survey = dated("2027-01", survey_of(normals, offices))
    last = record_of("2026-12", [("Highveld, East", "emergency", "2026-10")])
    scenarios.write_file("record", last)
    expect run_on(survey, "--silent West --last record --brief") == printed([
      "Drought notice for 2027-01",
      `Emergency: "Highveld, East" (kept in force), Saltpan.`,
      "Rainfall unconfirmed: Thornbush.",
      `Rainfall unknown: "Far Ridge, Upper".`,
      `Rainfall normal, but a report is missing: Riverbend, "Coastal, South".`,
      "Rainfall was normal everywhere else.",
    ])
  })
}

test "a name's own quotes and backslashes are printed as they are" with scenarios {
  with_tool(() => {
    survey = survey_of(`"\"Old\" Hill, N\\S": 40, "\"Vale\"": 40`, four_offices())
    expect run_on(survey, "--brief")
      == printed(["Drought notice", `Rainfall unknown: ""Old" Hill, N\S", "Vale".`])
  })
}

// A traced run that starts from November's record, and the record that it leaves.
fn traced_from_november(arguments: Str) -> (CommandResult, Text?) {
  begin_in_november()
  run = run_command("{arguments} --trace")
  (run, scenarios.read_file("record"))
}

test "--brief changes neither the messages nor the saved record" (seed: Int) with scenarios {
  set_time_limit(120s)
  with_tool(() => {
    fault = each("--silent", "--conflicting", "--erratic", "--slow")
    arguments = "2026-12 {fault} West --seed {seed} --last record --save record --lift Highveld"
    (full, full_record) = traced_from_november(arguments)
    (brief, brief_record) = traced_from_november("{arguments} --brief")
    expect brief.exit_code == 0 and brief.stderr == ""
    expect brief.stdout.cut_text("Drought notice for").0 == full.stdout.cut_text("Bulletin for").0
    expect brief_record == full_record
  })
}

test "--brief changes no refusal" with scenarios {
  with_tool(() => {
    for arguments in [
      "cut",
      "in --save record",
      "2026-12 --silent West --erratic East --save record",
      "2026-12 --save 2026-12",
      "2026-12 --save nowhere/record",
      "2026-12 --last cut --save record",
      "2026-11 --last record --save record",
      "2026-12 --last record --save record --lift Coastal",
    ] {
      full = traced_from_november(arguments)
      expect full.0.exit_code == 2
      expect traced_from_november("{arguments} --brief") == full
    }
  })
}

test "a notice is the plain model's bulletin boiled down, with a record or without" (seed: Int) {
  var rng = random.new(seed)
  for issue in draw_year(edit rng) {
    sample = issue.sample
    agreed = issue.outcome.agreed
    sequel = sample.sequel(agreed, issue.month, issue.past)
    expect issue.brief == sample.notice(sequel.lines).join("\n")
    expect text(Survey.parse(sample.json()), subset_of(sample, agreed), none)
      == sample.notice(sample.bulletin(agreed)).join("\n")
  }
}

test "a notice leaves a district unnamed only if honest offices measured it, and none as dry" {
  var rng = random.new(1), unnamed = 0
  for _ in 0..100 {
    for issue in draw_year(edit rng) {
      named = issue.brief.lines().flat_map(line => model.names_on(line))
      for normal in issue.sample.normals {
        if named.has(normal.district) { continue }
        unnamed += 1
        real = issue.outcome.honest.filter_map(station => {
          (try station.figure_for(normal.district)).tenths
        })

        expect not real.is_empty() and real.all(tenths => 4 * tenths >= 3 * normal.tenths)
      }
    }
  }

  expect unnamed >= 50
}

test "a reader of a notice finds exactly the districts that are at each dry level" (seed: Int) {
  var rng = random.new(seed)
  for issue in draw_year(edit rng) {
    for title in ["Emergency", "Warning", "Watch"] {
      line = issue.brief.lines().first_where(each => each.starts_with("{title}: ")) else ""
      in_force = issue.levels.filter(each => each.level == title.lower_ascii())
      expect model.names_on(line) == in_force.map(each => each.district)
    }

    // Nor does any other line seem to name a district that doesn't exist.
    for name in issue.brief.lines().flat_map(line => model.names_on(line)) {
      expect issue.levels.any(each => each.district == name)
    }
  }
}
