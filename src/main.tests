// These tests run the real main on a simulated machine.
import random
import server/scenarios { CommandResult, run_command }
import ./coin { Coin }
import ./command {
  Figures, begin_in_november, december, example, november, record_with, refusal, run_on, survey_of,
  with_tool,
}
import ./message { Round }
import ./model { Sample, Station }

test "a silent office's report is left out, and the district that only it measures is unknown"
    with scenarios {
  with_tool(() => {
    expect run_command("in --silent West") == CommandResult {
      stdout: """
        Agreed reports (3 of 4)
          North  Highveld 31.5 mm, Riverbend 102.0 mm
          East   Riverbend 96.0 mm, Saltpan 6.2 mm
          South  Saltpan 7.0 mm, Thornbush 36.0 mm, Coastal 151.0 mm

        Reports left out
          West

        District warnings
          Highveld   warning    31.5 mm, 35% of normal, from North
          Saltpan    emergency  6.2 mm, 15% of normal, from East
          Thornbush  watch      36.0 mm, 65% of normal, from South

        Normal rainfall
          Riverbend  normal  96.0 mm, 80% of normal, from East

        Unconfirmed areas
          Coastal  unconfirmed  151.0 mm, 107% of normal, from South (1 of the 2 figures needed)

        Uncovered areas
          Far Ridge  unknown  no agreed figure from West

        Simulation (seed 1)
          All 3 honest offices agreed. 372 messages were sent.
          West was silent.

        """,
    }
  })
}

test "a conflicting office can't hide a drought that another included report shows" with scenarios {
  with_tool(() => {
    var false_versions = 0
    for seed in 0..10 {
      output = run_command("in --conflicting West --seed {seed}").stdout
      is_false = output.contains("West   Highveld 90.0 mm, Far Ridge 70.0 mm")
      expect output.contains("its report is the false one") == is_false
      if is_false and not output.contains("left out\n  North") {
        expect output.contains("warning    31.5 mm, 35% of normal, from North")
        false_versions += 1
      }
    }

    expect false_versions > 0
  })
}

test "a liar that alone measures a district can't have it called normal" with scenarios {
  with_tool(() => {
    expect run_command("in --conflicting West --seed 3") == CommandResult {
      stdout: """
        Agreed reports (4 of 4)
          North  Highveld 31.5 mm, Riverbend 102.0 mm
          East   Riverbend 96.0 mm, Saltpan 6.2 mm
          South  Saltpan 7.0 mm, Thornbush 36.0 mm, Coastal 151.0 mm
          West   Highveld 90.0 mm, Far Ridge 70.0 mm

        Reports left out
          none

        District warnings
          Highveld   warning    31.5 mm, 35% of normal, from North
          Saltpan    emergency  6.2 mm, 15% of normal, from East
          Thornbush  watch      36.0 mm, 65% of normal, from South

        Normal rainfall
          Riverbend  normal  96.0 mm, 80% of normal, from East

        Unconfirmed areas
          Coastal    unconfirmed  151.0 mm, 107% of normal, from South (1 of the 2 figures needed)
          Far Ridge  unconfirmed  70.0 mm, 100% of normal, from West (1 of the 2 figures needed)

        Uncovered areas
          none

        Simulation (seed 3)
          All 3 honest offices agreed. 632 messages were sent.
          West was conflicting, and the agreed version of its report is the false one.

        """,
    }
  })
}

test "a district is unconfirmed once one of its two reports is left out" with scenarios {
  with_tool(() => {
    expect run_command("in --silent East") == CommandResult {
      stdout: """
        Agreed reports (3 of 4)
          North  Highveld 31.5 mm, Riverbend 102.0 mm
          South  Saltpan 7.0 mm, Thornbush 36.0 mm, Coastal 151.0 mm
          West   Highveld 35.0 mm, Far Ridge 12.4 mm

        Reports left out
          East

        District warnings
          Highveld   warning    31.5 mm, 35% of normal, from North
          Saltpan    emergency  7.0 mm, 17% of normal, from South
          Thornbush  watch      36.0 mm, 65% of normal, from South
          Far Ridge  emergency  12.4 mm, 17% of normal, from West

        Normal rainfall
          none

        Unconfirmed areas
          Riverbend  unconfirmed  102.0 mm, 85% of normal, from North (1 of the 2 figures needed)
          Coastal    unconfirmed  151.0 mm, 107% of normal, from South (1 of the 2 figures needed)

        Uncovered areas
          none

        Simulation (seed 1)
          All 3 honest offices agreed. 564 messages were sent.
          East was silent.

        """,
    }
  })
}

const five_districts = `"Hill": 100, "Vale": 100, "Moor": 100, "Dune": 100, "Reef": 100`

const five_offices: List<Figures> = [
  ("A", `"Hill": 75`),
  ("B", `"Hill": 80, "Vale": 90`),
  ("C", `"Vale": 90`),
  ("D", `"Moor": 75`),
  ("E", `"Dune": 74.9`),
]

test "six offices need two figures" with scenarios {
  with_tool(() => {
    survey = survey_of(five_districts, five_offices + [("F", `"Moor": 76`)])
    expect run_on(survey) == CommandResult {
      stdout: """
        Agreed reports (6 of 6)
          A  Hill 75.0 mm
          B  Hill 80.0 mm, Vale 90.0 mm
          C  Vale 90.0 mm
          D  Moor 75.0 mm
          E  Dune 74.9 mm
          F  Moor 76.0 mm

        Reports left out
          none

        District warnings
          Dune  watch  74.9 mm, 74% of normal, from E

        Normal rainfall
          Hill  normal  75.0 mm, 75% of normal, from A
          Vale  normal  90.0 mm, 90% of normal, from B
          Moor  normal  75.0 mm, 75% of normal, from D

        Unconfirmed areas
          none

        Uncovered areas
          Reef  unknown  no office measures it

        Simulation (seed 1)
          All 6 honest offices agreed. 2,148 messages were sent.

        """,
    }
  })
}

test "seven offices need three figures" with scenarios {
  with_tool(() => {
    survey = survey_of(five_districts, five_offices + [("F", ""), ("G", `"Hill": 120`)])
    expect run_on(survey) == CommandResult {
      stdout: """
        Agreed reports (7 of 7)
          A  Hill 75.0 mm
          B  Hill 80.0 mm, Vale 90.0 mm
          C  Vale 90.0 mm
          D  Moor 75.0 mm
          E  Dune 74.9 mm
          F  no figures
          G  Hill 120.0 mm

        Reports left out
          none

        District warnings
          Dune  watch  74.9 mm, 74% of normal, from E

        Normal rainfall
          Hill  normal  75.0 mm, 75% of normal, from A

        Unconfirmed areas
          Vale  unconfirmed  90.0 mm, 90% of normal, from B (2 of the 3 figures needed)
          Moor  unconfirmed  75.0 mm, 75% of normal, from D (1 of the 3 figures needed)

        Uncovered areas
          Reef  unknown  no office measures it

        Simulation (seed 1)
          All 7 honest offices agreed. 3,360 messages were sent.

        """,
    }
  })
}

test "seven offices still need three figures when two are left out" with scenarios {
  with_tool(() => {
    survey = survey_of(five_districts, five_offices + [("F", ""), ("G", `"Hill": 120`)])
    expect run_on(survey, "--silent F --silent G") == CommandResult {
      stdout: """
        Agreed reports (5 of 7)
          A  Hill 75.0 mm
          B  Hill 80.0 mm, Vale 90.0 mm
          C  Vale 90.0 mm
          D  Moor 75.0 mm
          E  Dune 74.9 mm

        Reports left out
          F
          G

        District warnings
          Dune  watch  74.9 mm, 74% of normal, from E

        Normal rainfall
          none

        Unconfirmed areas
          Hill  unconfirmed  75.0 mm, 75% of normal, from A (2 of the 3 figures needed)
          Vale  unconfirmed  90.0 mm, 90% of normal, from B (2 of the 3 figures needed)
          Moor  unconfirmed  75.0 mm, 75% of normal, from D (1 of the 3 figures needed)

        Uncovered areas
          Reef  unknown  no office measures it

        Simulation (seed 1)
          All 5 honest offices agreed. 2,394 messages were sent.
          F was silent.
          G was silent.

        """,
    }
  })
}

// Runs the command on a drawn survey, with one office that misbehaves and perhaps one that's slow.
fn expect_model_bulletin(behavior: Behavior, seed: Int) {
  var rng = random.new(seed)
  sample = Sample.draw(edit rng, max_offices: 6)
  [odd, slow] = rng.sample(sample.stations, 2) else panic("there are four or more")
  var command = "survey --seed {seed}"
  if behavior != :prompt { command.add(" --{behavior.name} {odd.name}") }
  if rng.chance(0.3) { command.add(" --slow {slow.name}") }

  scenarios.write_file("survey", sample.json())
  (printed, rest) = run_command(command).stdout.cut_text("Simulation (seed")
  summary = rest else panic("no bulletin was printed")
  lines = model.columns_of(printed)

  // The run decides which reports are in, and the liar's version. All else has to follow from that.
  var agreed = List<Station>()
  for station in sample.stations {
    if lines.has(station.name) { continue }
    is_false = station == odd and behavior.is_faulty and summary.contains("the false one")
    agreed.push(if is_false { sample.false_report(station) } else { station })
  }

  expect lines == sample.bulletin(agreed)
  expect agreed.size >= sample.stations.size - 1
  expect behavior != :silent or lines.has(odd.name)
}

test "the bulletin for any survey is a plain model's" (behavior: Behavior, seed: Int)
    with scenarios {
  with_tool(() => expect_model_bulletin(behavior, seed))
}

test "each option reaches its office" with scenarios {
  with_tool(() => {
    output = run_command("in --erratic North --slow East --slow South --seed -5").stdout
    expect output.contains("(seed -5)\n  All 3 honest") and output.contains("  North was erratic")
    expect output.ends_with("  East was slow.\n  South was slow.\n")
  })
}

test "a trace has a line for each message, shows the lies, and changes nothing else"
    with scenarios {
  with_tool(() => {
    fault = each("--conflicting", "--erratic")
    plain = run_command("in {fault} West").stdout
    traced = run_command("in {fault} West --trace").stdout
    trace = traced.strip_suffix(plain) else panic("the bulletin comes last")
    expect plain.contains(" {trace.lines().size.with_commas()} messages")
    expect trace.contains("North -> East: report North: Highveld 31.5 mm, Riverbend 102.0 mm\n")
    expect trace.contains("East -> South: estimate North, round 0: yes\n")
    expect trace.contains(": echo North: Highveld 90.0 mm, Riverbend 120.0 mm\n")
  })
}

// Few seeds split a round. These were found by a search of the traces, so a change to the network
// or the faults will need new ones.
table SplitRun    | fault: Str           | seed: Int | author: Str | is_included: Bool {
  honest_in       | ""                   | 989       | "East"      | true
  honest_out      | ""                   | 54        | "South"     | false
  conflicting_in  | "--conflicting West" | 627       | "West"      | true
  conflicting_out | "--conflicting West" | 79        | "West"      | false
  erratic_in      | "--erratic West"     | 127       | "West"      | true
  erratic_out     | "--erratic West"     | 366       | "East"      | false
}

test "when every honest office sees a split, the coin decides what's in the bulletin"
    with scenarios {
  with_tool(() => {
    split = each(SplitRun.all)
    output = run_command("in --trace --seed {split.seed} {split.fault}").stdout
    names = ["North", "East", "South", "West"]
    for name in names.filter(name => not split.fault.contains(name)) {
      expect output.contains("{name} -> North: confirm {split.author}, round 0: split\n")
    }

    author = names.find(split.author) else panic("it's in the example")
    side = Coin { seed: split.seed }.flip(Round { author, number: 0 })
    expect split.is_included == (side == :yes)
    expect output.contains("left out\n  {if split.is_included { "none" } else { split.author }}\n")
  })
}

test "a mistake is refused, and no bulletin is printed" with scenarios {
  with_tool(() => {
    expect run_command("x") == refusal(`"x": no such file or folder`)
    expect run_command("cut") == refusal("the survey must be JSON, but ends too soon")
    expect run_command("in --slow Nowhere") == refusal(`no office is named "Nowhere"`)
    expect run_command("in --slow West --silent West") == refusal("West is named twice")
    expect run_command("in --silent West --erratic East")
      == refusal("4 offices can agree with at most 1 faulty, and this has 2")
    expect run_command("").exit_code == 2
    expect run_command("--help").stdout.contains("--conflicting OFFICE")
  })
}

test "a month adds a heading after the trace, and changes nothing else" with scenarios {
  with_tool(() => {
    plain = run_command("in --erratic West").stdout
    traced = run_command("in --erratic West --trace").stdout
    trace = traced.strip_suffix(plain) else panic("the bulletin comes last")
    expect run_command("2026-11 --erratic West --trace")
      == CommandResult { stdout: "{trace}Bulletin for 2026-11\n\n{plain}" }
  })
}

const readme: Str = embed "../README.md"

// An indented block that follows a paragraph of just "prints" is the output of the command above.
test "the examples in README.md run as shown, in order" with scenarios {
  files: List<(Text, Text)> = [
    ("examples/four-offices.json", example),
    ("examples/2026-11.json", november),
    ("examples/2026-12.json", december),
  ]
  with_tool(() => {
    for (name, contents) in files { scenarios.write_file(name, contents) }
    var output = "", compared = 0
    for at, part in readme.split_text("\n\nprints\n\n").map(each => "{each}") {
      if at > 0 {
        lines = part.lines()
        end = lines.find_where(line => not line.is_empty() and not line.starts_with("    "))
        shown = lines[..end else lines.size].map(line => line.trim_prefix("    "))
        expect output == shown.join("\n")
        compared += 1
      }

      for line in part.lines() {
        run = run_command(line.strip_prefix("    tmp/main ") else continue)
        expect run.exit_code == 0 and run.stderr == ""
        output = run.stdout
      }
    }

    expect compared >= 3
  })
}

test "a second --save or --last is refused, and doesn't cancel the first" with scenarios {
  with_tool(() => {
    begin_in_november()
    record = scenarios.read_file("record") else panic("it was saved")
    scenarios.write_file("copy", record)
    expect run_command("2026-12 --last record --save record --save backup")
      == refusal("--save can be given only once")
    expect run_command("2027-01 --last record --last copy --brief")
      == refusal("--last can be given only once")
    expect scenarios.read_file("record") == record and scenarios.read_file("backup") is none
  })
}

test "a run that succeeds uses every record that it's given, however the options are written" (
  seed: Int,
) with scenarios {
  with_tool(() => {
    var rng = random.new(seed)
    for name in ["last0", "last1"] { scenarios.write_file(name, record_with("Saltpan", "watch")) }
    saves = List.filled_by(rng.below(4), _ => "save{rng.below(2)}")
    lasts = List.filled_by(rng.below(3), _ => "last{rng.below(2)}")

    // Other options may still be repeated.
    var words: List<Text> = ["2026-12", "--trace", "--trace", "--seed 1", "--seed 2"]
    for name in saves + lasts {
      words.push("--{name[..4]}{if rng.chance(0.5) { "=" } else { " " }}{name}")
    }

    rng.shuffle(edit words)
    run = run_command(words.join(" "))
    written = ["save0", "save1"].filter(name => scenarios.read_file(name) is not none)
    if saves.size > 1 or lasts.size > 1 {
      option = if saves.size > 1 { "--save" } else { "--last" }
      expect run == refusal("{option} can be given only once") and written.is_empty()
    } else {
      expect run.exit_code == 0 and written.join(" ") == saves.join(" ")
      expect run.stdout.contains("Changes since") == (lasts.size == 1)
    }
  })
}

test "a name that looks like --save isn't a second one" with scenarios {
  with_tool(() => {
    scenarios.write_file("--save", december.replace("West", "--save"))
    expect run_command("--save record --silent=--save -- --save").exit_code == 0
  })
}
