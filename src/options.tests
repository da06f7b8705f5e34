// Options that are given more than once.
import random
import server/scenarios { run_command }
import ./command { begin_in_november, december, record_with, refusal, with_tool }

test "a second --save or --last is refused, and doesn't cancel the first" with scenarios {
  with_tool(() => {
    begin_in_november()
    record = scenarios.read_file("record") else panic("it was saved")
    scenarios.write_file("copy", record)
    expect run_command("2026-12 --last record --save record --save backup")
      == refusal("--save can be given only once")
    expect run_command("2027-01 --last record --last copy --brief")
      == refusal("--last can be given only once")
    expect scenarios.read_file("record") == record and scenarios.read_file("backup") is none
  })
}

test "a run that succeeds uses every record that it's given, however the options are written" (
  seed: Int,
) with scenarios {
  with_tool(() => {
    var rng = random.new(seed)
    for name in ["last0", "last1"] { scenarios.write_file(name, record_with("Saltpan", "watch")) }
    saves = List.filled_by(rng.below(4), _ => "save{rng.below(2)}")
    lasts = List.filled_by(rng.below(3), _ => "last{rng.below(2)}")

    // Other options may still be repeated.
    var words: List<Text> = ["2026-12", "--trace", "--trace", "--seed 1", "--seed 2"]
    for name in saves + lasts {
      words.push("--{name[..4]}{if rng.chance(0.5) { "=" } else { " " }}{name}")
    }

    rng.shuffle(edit words)
    run = run_command(words.join(" "))
    written = ["save0", "save1"].filter(name => scenarios.read_file(name) is not none)
    if saves.size > 1 or lasts.size > 1 {
      option = if saves.size > 1 { "--save" } else { "--last" }
      expect run == refusal("{option} can be given only once") and written.is_empty()
    } else {
      expect run.exit_code == 0 and written.join(" ") == saves.join(" ")
      expect run.stdout.contains("Changes since") == (lasts.size == 1)
    }
  })
}

test "a name that looks like --save isn't a second one" with scenarios {
  with_tool(() => {
    scenarios.write_file("--save", december.replace("West", "--save"))
    expect run_command("--save record --silent=--save -- --save").exit_code == 0
  })
}
