import ./helpers { report_of }

fn players_with(behaviors: [Behavior]) -> List<Player> {
  List.filled_by(behaviors.size, i => Player { report: report_of(i), behavior: behaviors[i] })
}

fn run_with(behaviors: [Behavior], seed: Int) -> Subset {
  run(players_with(behaviors), seed, _ => {}).subset
}

// `run` itself panics unless every honest office finishes with the same subset.
fn expect_sound_run(behaviors: [Behavior], seed: Int) {
  reports = run_with(behaviors, seed).reports
  expect reports.size == behaviors.size
  expect 3 * reports.count(report => report is not none) > 2 * behaviors.size
  for office, report in reports { expect report is none or report == report_of(office) }
}

type Behaviors = List<Behavior> where 4 <= it.size <= 8

test "any mix of offices agrees on enough reports" (behaviors: Behaviors, seed: Int) {
  expect_sound_run(behaviors, seed)
}

test "nobody waits for one slow office, but two can't both be left out" {
  for seed in 0..20 {
    expect run_with([:prompt, :slow, :prompt, :prompt], seed).reports
      == [report_of(0), none, report_of(2), report_of(3)]
    expect_sound_run([:slow, :slow, :prompt, :prompt], seed)
  }
}

fn arrivals(seed: Int) -> List<(Int, Int, Int)> {
  var seen = List<(Int, Int, Int)>()
  _ = run(players_with([:prompt, :prompt, :prompt, :prompt]), seed, envelope => {
    seen.push((envelope.tick, envelope.sender, envelope.recipient))
  })

  seen
}

test "a seed repeats its run, and another gives a different one" {
  expect arrivals(7) == arrivals(7) and arrivals(7) != arrivals(8)
  expect arrivals(7).map(arrival => arrival.0).is_sorted()
}
