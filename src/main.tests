// These tests run the real main on a simulated machine.
import random
import server/scenarios { CommandResult, run_command }
import ./coin { Coin }
import ./command { begin_in_november, december, example, november, record_with, refusal, with_tool }
import ./message { Round }

test "each option reaches its office" with scenarios {
  with_tool(() => {
    output = run_command("in --erratic North --slow East --slow South --seed -5").stdout
    expect output.contains("(seed -5)\n  All 3 honest") and output.contains("  North was erratic")
    expect output.ends_with("  East was slow.\n  South was slow.\n")
  })
}

test "a trace has a line for each message, shows the lies, and changes nothing else"
    with scenarios {
  with_tool(() => {
    fault = each("--conflicting", "--erratic")
    plain = run_command("in {fault} West").stdout
    traced = run_command("in {fault} West --trace").stdout
    trace = traced.strip_suffix(plain) else panic("the bulletin comes last")
    expect plain.contains(" {trace.lines().size.with_commas()} messages")
    expect trace.contains("North -> East: report North: Highveld 31.5 mm, Riverbend 102.0 mm\n")
    expect trace.contains("East -> South: estimate North, round 0: yes\n")
    expect trace.contains(": echo North: Highveld 90.0 mm, Riverbend 120.0 mm\n")
  })
}

// Few seeds split a round. These were found by a search of the traces, so a change to the network
// or the faults will need new ones.
table SplitRun    | fault: Str           | seed: Int | author: Str | is_included: Bool {
  honest_in       | ""                   | 989       | "East"      | true
  honest_out      | ""                   | 54        | "South"     | false
  conflicting_in  | "--conflicting West" | 627       | "West"      | true
  conflicting_out | "--conflicting West" | 79        | "West"      | false
  erratic_in      | "--erratic West"     | 127       | "West"      | true
  erratic_out     | "--erratic West"     | 366       | "East"      | false
}

test "when every honest office sees a split, the coin decides what's in the bulletin"
    with scenarios {
  with_tool(() => {
    split = each(SplitRun.all)
    output = run_command("in --trace --seed {split.seed} {split.fault}").stdout
    names = ["North", "East", "South", "West"]
    for name in names.filter(name => not split.fault.contains(name)) {
      expect output.contains("{name} -> North: confirm {split.author}, round 0: split\n")
    }

    author = names.find(split.author) else panic("it's in the example")
    side = Coin { seed: split.seed }.flip(Round { author, number: 0 })
    expect split.is_included == (side == :yes)
    expect output.contains("left out\n  {if split.is_included { "none" } else { split.author }}\n")
  })
}

test "a mistake is refused, and no bulletin is printed" with scenarios {
  with_tool(() => {
    expect run_command("x") == refusal(`"x": no such file or folder`)
    expect run_command("cut") == refusal("the survey must be JSON, but ends too soon")
    expect run_command("in --slow Nowhere") == refusal(`no office is named "Nowhere"`)
    expect run_command("in --slow West --silent West") == refusal("West is named twice")
    expect run_command("in --silent West --erratic East")
      == refusal("4 offices can agree with at most 1 faulty, and this has 2")
    expect run_command("").exit_code == 2
    expect run_command("--help").stdout.contains("--conflicting OFFICE")
  })
}

const readme: Str = embed "../README.md"

// An indented block that follows a paragraph of just "prints" is the output of the command above.
test "the examples in README.md run as shown, in order" with scenarios {
  files: List<(Text, Text)> = [
    ("examples/four-offices.json", example),
    ("examples/2026-11.json", november),
    ("examples/2026-12.json", december),
  ]
  with_tool(() => {
    for (name, contents) in files { scenarios.write_file(name, contents) }
    var output = "", compared = 0
    for at, part in readme.split_text("\n\nprints\n\n").map(each => "{each}") {
      if at > 0 {
        lines = part.lines()
        end = lines.find_where(line => not line.is_empty() and not line.starts_with("    "))
        shown = lines[..end else lines.size].map(line => line.trim_prefix("    "))
        expect output == shown.join("\n")
        compared += 1
      }

      for line in part.lines() {
        run = run_command(line.strip_prefix("    tmp/main ") else continue)
        expect run.exit_code == 0 and run.stderr == ""
        output = run.stdout
      }
    }

    expect compared >= 3
  })
}

test "a second --save or --last is refused, and doesn't cancel the first" with scenarios {
  with_tool(() => {
    begin_in_november()
    record = scenarios.read_file("record") else panic("it was saved")
    scenarios.write_file("copy", record)
    expect run_command("2026-12 --last record --save record --save backup")
      == refusal("--save can be given only once")
    expect run_command("2027-01 --last record --last copy --brief")
      == refusal("--last can be given only once")
    expect scenarios.read_file("record") == record and scenarios.read_file("backup") is none
  })
}

test "a run that succeeds uses every record that it's given, however the options are written" (
  seed: Int,
) with scenarios {
  with_tool(() => {
    var rng = random.new(seed)
    for name in ["last0", "last1"] { scenarios.write_file(name, record_with("Saltpan", "watch")) }
    saves = List.filled_by(rng.below(4), _ => "save{rng.below(2)}")
    lasts = List.filled_by(rng.below(3), _ => "last{rng.below(2)}")

    // Other options may still be repeated.
    var words: List<Text> = ["2026-12", "--trace", "--trace", "--seed 1", "--seed 2"]
    for name in saves + lasts {
      words.push("--{name[..4]}{if rng.chance(0.5) { "=" } else { " " }}{name}")
    }

    rng.shuffle(edit words)
    run = run_command(words.join(" "))
    written = ["save0", "save1"].filter(name => scenarios.read_file(name) is not none)
    if saves.size > 1 or lasts.size > 1 {
      option = if saves.size > 1 { "--save" } else { "--last" }
      expect run == refusal("{option} can be given only once") and written.is_empty()
    } else {
      expect run.exit_code == 0 and written.join(" ") == saves.join(" ")
      expect run.stdout.contains("Changes since") == (lasts.size == 1)
    }
  })
}

test "a name that looks like --save isn't a second one" with scenarios {
  with_tool(() => {
    scenarios.write_file("--save", december.replace("West", "--save"))
    expect run_command("--save record --silent=--save -- --save").exit_code == 0
  })
}
