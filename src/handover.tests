// Following a record with --last, and then saving one with --save.
import file_details
import server/scenarios { CommandResult, run_command }
import ./command {
  begin_in_november, dated, example, expect_refusal, january, november, printed, record_of,
  record_with, refusal, saved_lines, skip_warning, with_tool,
}

test "a record that can't be followed is refused" with scenarios {
  with_tool(() => {
    scenarios.write_file("2025-12", dated("2025-12", example))
    scenarios.write_file("record", record_with("Saltpan", "watch"))
    expect run_command("in --last record")
      == refusal("--save and --last need the survey to give its month")
    expect_refusal("2026-12 --last x", `"x": no such file or folder`)
    expect_refusal("2026-12 --last cut", "the record must be JSON, but ends too soon")
    for month in ["2025-12", "2026-11"] {
      expect_refusal(
        "{month} --last record",
        "the record's month, 2026-11, isn't before the survey's, {month}",
      )
    }
  })
}

test "a recorded district that the input lacks is refused if it's dry, and otherwise dropped"
    with scenarios {
  with_tool(() => {
    scenarios.write_file("survey", dated("2026-12", example))
    for level in ["emergency", "warning", "watch"] {
      scenarios.write_file("record", record_with("Salt Pan", level))
      expect_refusal(
        "survey --last record",
        "the record has \"Salt Pan\" at {level}, but it isn't in normal_mm",
      )
    }

    expect run_command("survey --silent West --save fresh").exit_code == 0
    for level in ["normal", "unconfirmed", "unknown"] {
      scenarios.write_file("record", record_with("Salt Pan", level))
      expect run_command("survey --silent West --last record --save record").exit_code == 0
      expect saved_lines("record") == saved_lines("fresh")
    }
  })
}

test "following a stale record is allowed, with a warning" with scenarios {
  with_tool(() => {
    begin_in_november()
    notice = printed([
      "Drought notice for 2027-01",
      "Emergency: Saltpan, Far Ridge.",
      "Warning: Highveld (kept in force).",
      "Watch: Thornbush (kept in force).",
      "Rainfall unconfirmed: Riverbend, Coastal.",
    ])
    expect run_command("2027-01 --silent North --last record --brief")
      == CommandResult { ..notice, stderr: skip_warning("2026-11", "2027-01") }
  })
}

// Months are counted from January of the year 0000.
fn month_named(count: Int) -> Text { "{(count / 12).zero_pad(4)}-{(count % 12 + 1).zero_pad(2)}" }

test "a run warns of a skip exactly if it succeeds, and a month lies between the two"
    with scenarios {
  with_tool(() => {
    start = each(0, 11, 2026 * 12 + 10, 2026 * 12 + 11, 9998 * 12 + 10)
    gap = each(0, 1, 2, 12, 13)
    (last, now) = (month_named(start), month_named(start + gap))
    scenarios.write_file("survey", dated(now, example))
    scenarios.write_file("record", record_of(last, []))
    command = "survey --silent West --last record {each("", "--brief")}"

    for mistake in ["--save nowhere/record", "--save cut", "--lift Saltpan"] {
      refused = run_command("{command} {mistake}")
      expect refused.exit_code == 2 and not refused.stderr.contains("skipped")
    }

    for save in ["", "--save record"] {
      run = run_command("{command} {save}")
      expect (run.exit_code == 0) == (gap > 0) and not run.stdout.contains("skipped")
      if gap > 0 {
        expect run.stderr == if gap == 1 { "" } else { skip_warning(last, now) }
      }
    }
  })
}

test "a saved record has every district's level, in the input's order" with scenarios {
  with_tool(() => {
    expect run_command("2026-11 --silent West --save record")
      == run_command("2026-11 --silent West")
    expect saved_lines("record") == [
      "2026-11",
      "Highveld: warning since 2026-11",
      "Riverbend: normal since 2026-11",
      "Saltpan: emergency since 2026-11",
      "Thornbush: watch since 2026-11",
      "Coastal: unconfirmed since 2026-11",
      "Far Ridge: unknown since 2026-11",
    ]
  })
}

test "a save is refused without a month, or onto the input" with scenarios {
  with_tool(() => {
    expect run_command("in --trace --save record")
      == refusal("--save and --last need the survey to give its month")
    expect run_command("2026-11 --trace --save {each("2026-11", "./2026-11")}")
      == refusal(`--save would overwrite the input file, 2026-11`)
    expect scenarios.read_file("record") is none
    expect scenarios.read_file("2026-11") == november
  })
}

test "no bulletin is printed if its record can't be written" with scenarios {
  with_tool(() => {
    expect run_command("2026-11 --save nowhere/record")
      == refusal(`the record can't be written: "nowhere/record": no such file or folder`)
  })
}

fn refusal_to_replace(file: Str) -> CommandResult {
  refusal(
    "--save would replace {file}, which isn't the record that this run followed. "
      + "Follow it with --last, remove it or choose another name"
  )
}

test "a save replaces neither a record that wasn't followed nor another month's survey"
    with scenarios {
  with_tool(() => {
    begin_in_november()
    record = scenarios.read_file("record") else panic("it was saved")
    expect run_command("2026-12 --silent West --save record --trace")
      == refusal_to_replace("record")
    expect run_command("2026-11 --save record") == refusal_to_replace("record")
    expect run_command("2026-12 --last record --save 2027-01") == refusal_to_replace("2027-01")
    expect scenarios.read_file("record") == record and scenarios.read_file("2027-01") == january

    scenarios.write_file("copy", record)
    expect run_command("2026-12 --silent West --last copy --save record --brief") == printed([
      "Drought notice for 2026-12",
      "Emergency: Far Ridge (kept in force).",
      "Warning: Highveld (kept in force), Saltpan.",
      "Watch: Riverbend, Thornbush.",
      "Rainfall unconfirmed: Coastal.",
      "Rainfall unknown: Far Ridge.",
    ])
    expect saved_lines("record").has("Far Ridge: emergency since 2026-11")
    expect run_command("2026-12 --last copy --save record") == refusal_to_replace("record")
  })
}

test "a save replaces a file exactly if it's empty, or has the very bytes that were followed"
    with scenarios {
  with_tool(() => {
    last = record_with("Saltpan", "watch")
    scenarios.write_file("last", last)
    contents: Text = each(
      "",
      "\n",
      last,
      "{last}\n",
      last.trim_suffix("}"),
      last.replace("watch", "WATCH"),
      last.replace("2026-11", "2026-12"),
      last.replace("2026-11", "2027-01"),
      january,
    )

    scenarios.write_file("file", contents)
    file_details.make_symlink("file", "link")
    name = each("file", "link")
    follows = each("", "--last last")
    run = run_command("2026-12 --silent West --trace {follows} --save {name}")
    if contents == "" or (follows != "" and contents == last) {
      expect run.exit_code == 0 and saved_lines("file")[0] == "2026-12"
    } else {
      expect run == refusal_to_replace(name)
      expect scenarios.read_file("file") == contents
    }
  })
}

test "a run that's cut short leaves the old record or the new one" with scenarios {
  with_tool(() => {
    begin_in_november()
    scenarios.check_all_or_nothing("2026-12 --silent West --last record --save record")
  })
}

test "of two runs at once on one record, neither loses the other's levels" with scenarios {
  with_tool(() => {
    begin_in_november()
    (first, second) = each(("2026-12", "2027-01"), ("2027-01", "2026-12"))
    options = "--silent West --last record --save record"
    scenarios.check_concurrent("{first} {options}", "{second} {options}", busy: ["changed"])
  })
}
