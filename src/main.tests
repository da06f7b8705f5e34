// The command as a whole. The tests of each part of its job are beside that part's module.
import server/scenarios { run_command }
import ./command { Figures, december, example, november, record_of, refusal, survey_of, with_tool }

test "a mistake is refused, and no bulletin is printed" with scenarios {
  with_tool(() => {
    expect run_command("x") == refusal(`"x": no such file or folder`)
    expect run_command("cut") == refusal("the survey must be JSON, but ends too soon")
    expect run_command("in --slow Nowhere") == refusal(`no office is named "Nowhere"`)
    expect run_command("in --slow West --silent West") == refusal("West is named twice")
    expect run_command("in --silent West --erratic East")
      == refusal("4 offices can agree with at most 1 faulty, and this has 2")
    expect run_command("").exit_code == 2
    expect run_command("--help").stdout.contains("--conflicting OFFICE")
  })
}

// Each of these commands also has a mistake that's looked for later.
test "of several mistakes, the one that's refused is always the same" with scenarios {
  with_tool(() => {
    scenarios.write_file("notes", "Ring West.\n")
    scenarios.write_file("record", record_of("2026-12", []))
    twins = [("Old Town", "normal", "2026-11"), ("Old  Town", "normal", "2026-11")]
    scenarios.write_file("twins", record_of("2026-11", twins))
    offices: List<Figures> = [("North", `"Hill": 10`), ("East", ""), ("South", ""), ("None", "")]
    scenarios.write_file("none", survey_of(`"Hill": 100`, offices))

    for (arguments, message) in [
      ("x --last a --last b --save a --save b", "--save can be given only once"),
      ("x --last a --last b", "--last can be given only once"),
      ("none --brief --slow Nowhere", `an office named "None" would read as an empty list`),
      (
        "2026-12 --silent North --erratic East --last x --save 2026-12",
        "4 offices can agree with at most 1 faulty, and this has 2",
      ),
      ("2026-12 --last x --save 2026-12", "--save would overwrite the input file, 2026-12"),
      ("in --lift Saltpan --save in", "--save would overwrite the input file, in"),
      ("in --lift Saltpan --save notes", "--lift needs --last"),
      ("in --last x --save notes", `"x": no such file or folder`),
      ("in --last cut --save notes", "the record must be JSON, but ends too soon"),
      (
        "2026-12 --last twins --save notes",
        `in the record, the name "Old  Town" would look like "Old Town"`,
      ),
      ("in --last record --save notes", "--save and --last need the survey to give its month"),
      (
        "2026-12 --last record --save notes --lift Saltpan",
        "the record's month, 2026-12, isn't before the survey's, 2026-12",
      ),
      (
        "2027-01 --last record --save notes --lift Saltpan",
        `--lift names "Saltpan", which isn't dry in the record`,
      ),
    ] {
      expect run_command("{arguments} --trace") == refusal(message)
    }

    expect scenarios.read_file("notes") == "Ring West.\n"
  })
}

const readme: Str = embed "../README.md"

test "README.md shows the example's input as it is" {
  expect readme.contains(example.lines().map(line => "    {line}\n").join(""))
}

// An indented block that follows a paragraph of just "prints" is the output of the command above.
test "the examples in README.md run as shown, in order" with scenarios {
  files: List<(Text, Text)> = [
    ("examples/four-offices.json", example),
    ("examples/2026-11.json", november),
    ("examples/2026-12.json", december),
  ]
  with_tool(() => {
    for (name, contents) in files { scenarios.write_file(name, contents) }
    var output = "", compared = 0
    for at, part in readme.split_text("\n\nprints\n\n").map(each => "{each}") {
      if at > 0 {
        lines = part.lines()
        end = lines.find_where(line => not line.is_empty() and not line.starts_with("    "))
        shown = lines[..end else lines.size].map(line => line.trim_prefix("    "))
        expect output == shown.join("\n")
        compared += 1
      }

      for line in part.lines() {
        run = run_command(line.strip_prefix("    tmp/main ") else continue)
        expect run.exit_code == 0 and run.stderr == ""
        output = run.stdout
      }
    }

    expect compared >= 3
  })
}
