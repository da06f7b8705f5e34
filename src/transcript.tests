// What the command shows of a simulation: its trace, and the "Simulation" section.
import server/scenarios { run_command }
import ./coin { Coin }
import ./command { with_tool }

test "each option reaches its office" with scenarios {
  with_tool(() => {
    output = run_command("in --erratic North --slow East --slow South --seed -5").stdout
    expect output.contains("(seed -5)\n  All 3 honest") and output.contains("  North was erratic")
    expect output.ends_with("  East was slow.\n  South was slow.\n")
  })
}

test "a trace has a line for each message, shows the lies, and changes nothing else"
    with scenarios {
  with_tool(() => {
    fault = each("--conflicting", "--erratic")
    plain = run_command("in {fault} West").stdout
    traced = run_command("in {fault} West --trace").stdout
    trace = traced.strip_suffix(plain) else panic("the bulletin comes last")
    expect plain.contains(" {trace.lines().size.with_commas()} messages")
    expect trace.contains("North -> East: report North: Highveld 31.5 mm, Riverbend 102.0 mm\n")
    expect trace.contains("East -> South: estimate North, round 0: yes\n")
    expect trace.contains(": echo North: Highveld 90.0 mm, Riverbend 120.0 mm\n")
  })
}

// Few seeds split a round. These were found by a search of the traces, so a change to the network
// or the faults will need new ones.
table SplitRun    | fault: Str           | seed: Int | author: Str | is_included: Bool {
  honest_in       | ""                   | 989       | "East"      | true
  honest_out      | ""                   | 54        | "South"     | false
  conflicting_in  | "--conflicting West" | 627       | "West"      | true
  conflicting_out | "--conflicting West" | 79        | "West"      | false
  erratic_in      | "--erratic West"     | 127       | "West"      | true
  erratic_out     | "--erratic West"     | 366       | "East"      | false
}

test "when every honest office sees a split, the coin decides what's in the bulletin"
    with scenarios {
  with_tool(() => {
    split = each(SplitRun.all)
    output = run_command("in --trace --seed {split.seed} {split.fault}").stdout
    names = ["North", "East", "South", "West"]
    for name in names.filter(name => not split.fault.contains(name)) {
      expect output.contains("{name} -> North: confirm {split.author}, round 0: split\n")
    }

    author = names.find(split.author) else panic("it's in the example")
    side = Coin { seed: split.seed }.flip(Round { author, number: 0 })
    expect split.is_included == (side == :yes)
    expect output.contains("left out\n  {if split.is_included { "none" } else { split.author }}\n")
  })
}
