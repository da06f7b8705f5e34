import ./faults { Behavior }
import ./helpers { forgery_of, report_of }

fn players_with(behaviors: [Behavior]) -> List<Player> {
  List.filled_by(behaviors.size, i => Player {
    report: report_of(i),
    forgery: forgery_of(i),
    behavior: behaviors[i],
  })
}

fn run_with(behaviors: [Behavior], seed: Int) -> Subset {
  run(players_with(behaviors), seed, _ => {}).subset
}

// `run` itself panics unless every honest office finishes with the same subset.
fn expect_sound_run(behaviors: [Behavior], seed: Int) {
  reports = run_with(behaviors, seed).reports
  expect reports.size == behaviors.size
  expect 3 * reports.count(report => report is not none) > 2 * behaviors.size
  for office, report in reports {
    match behaviors[office] {
      :prompt | :slow => expect report is none or report == report_of(office)
      :silent => expect report is none
      :conflicting | :erratic =>
        expect report is none or report == report_of(office) or report == forgery_of(office)
    }
  }
}

type Behaviors = List<Behavior> where 4 <= it.size <= 8

test "any mix of offices agrees on enough reports" (behaviors: Behaviors, seed: Int) {
  // Any faults beyond those that the group tolerates become slow offices.
  var tolerated = copy behaviors, faults = 0
  for edit behavior in tolerated {
    if behavior.is_faulty { faults += 1 }
    if behavior.is_faulty and 3 * faults >= behaviors.size { behavior = :slow }
  }

  expect_sound_run(tolerated, seed)
}

test "each behavior, in each of four places, beside a slow office or not" {
  var behaviors = List.filled(4, Behavior.prompt)
  place = each(0..4)
  behaviors[place] = each(Behavior.all)
  behaviors[(place + 1) % 4] = each(Behavior.prompt, Behavior.slow)
  for seed in 0..10 { expect_sound_run(behaviors, seed) }
}

test "with one office silent, the others wait for a slow one" {
  expect run_with([:slow, :prompt, :silent, :prompt], each(0..10)).reports
    == [report_of(0), report_of(1), none, report_of(3)]
}

test "either version of a conflicting report may be the one that everyone includes" {
  versions =
    List.filled_by(20, seed => run_with([:conflicting, :prompt, :prompt, :prompt], seed).reports[0])
  expect versions.has(report_of(0)) and versions.has(forgery_of(0))
}

test "nobody waits for one slow office, but two can't both be left out" {
  for seed in 0..20 {
    expect run_with([:prompt, :slow, :prompt, :prompt], seed).reports
      == [report_of(0), none, report_of(2), report_of(3)]
    expect_sound_run([:slow, :slow, :prompt, :prompt], seed)
  }
}

fn arrivals(seed: Int) -> List<(Int, Int, Int)> {
  var seen = List<(Int, Int, Int)>()
  _ = run(players_with([:prompt, :prompt, :prompt, :prompt]), seed, envelope => {
    seen.push((envelope.tick, envelope.sender, envelope.recipient))
  })

  seen
}

test "a seed repeats its run, and another gives a different one" {
  expect arrivals(7) == arrivals(7) and arrivals(7) != arrivals(8)
  expect arrivals(7).map(arrival => arrival.0).is_sorted()
}
