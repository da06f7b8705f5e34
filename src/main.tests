// The command as a whole. The tests of each part of its job are beside that part's module.
import server/scenarios { run_command }
import ./command { december, example, november, refusal, with_tool }

test "a mistake is refused, and no bulletin is printed" with scenarios {
  with_tool(() => {
    expect run_command("x") == refusal(`"x": no such file or folder`)
    expect run_command("cut") == refusal("the survey must be JSON, but ends too soon")
    expect run_command("in --slow Nowhere") == refusal(`no office is named "Nowhere"`)
    expect run_command("in --slow West --silent West") == refusal("West is named twice")
    expect run_command("in --silent West --erratic East")
      == refusal("4 offices can agree with at most 1 faulty, and this has 2")
    expect run_command("").exit_code == 2
    expect run_command("--help").stdout.contains("--conflicting OFFICE")
  })
}

const readme: Str = embed "../README.md"

// An indented block that follows a paragraph of just "prints" is the output of the command above.
test "the examples in README.md run as shown, in order" with scenarios {
  files: List<(Text, Text)> = [
    ("examples/four-offices.json", example),
    ("examples/2026-11.json", november),
    ("examples/2026-12.json", december),
  ]
  with_tool(() => {
    for (name, contents) in files { scenarios.write_file(name, contents) }
    var output = "", compared = 0
    for at, part in readme.split_text("\n\nprints\n\n").map(each => "{each}") {
      if at > 0 {
        lines = part.lines()
        end = lines.find_where(line => not line.is_empty() and not line.starts_with("    "))
        shown = lines[..end else lines.size].map(line => line.trim_prefix("    "))
        expect output == shown.join("\n")
        compared += 1
      }

      for line in part.lines() {
        run = run_command(line.strip_prefix("    tmp/main ") else continue)
        expect run.exit_code == 0 and run.stderr == ""
        output = run.stdout
      }
    }

    expect compared >= 3
  })
}
