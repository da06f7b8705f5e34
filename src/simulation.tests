import ./faults { Behavior }
import ./helpers { forgery_of, report_of }
import ./message { Choice, Report, Round }
import ./schedule { Letter, Schedule, Tactic, was_split }

fn players_with(behaviors: [Behavior]) -> List<Player> {
  List.filled_by(behaviors.size, i => Player {
    report: report_of(i),
    forgery: forgery_of(i),
    behavior: behaviors[i],
  })
}

fn run_with(behaviors: [Behavior], seed: Int) -> Subset {
  run(players_with(behaviors), seed, _ => {}).subset
}

// `run` itself panics unless every honest office finishes with the same subset.
fn expect_sound_run(behaviors: [Behavior], seed: Int) {
  expect_sound(behaviors, run_with(behaviors, seed).reports)
}

fn expect_sound(behaviors: [Behavior], reports: [Report?]) {
  expect reports.size == behaviors.size
  expect 3 * reports.count(report => report is not none) > 2 * behaviors.size
  for office, report in reports {
    match behaviors[office] {
      :prompt | :slow => expect report is none or report == report_of(office)
      :silent => expect report is none
      :conflicting | :erratic =>
        expect report is none or report == report_of(office) or report == forgery_of(office)
    }
  }
}

type Behaviors = List<Behavior> where 4 <= it.size <= 8

// Any faults beyond those that the group tolerates become slow offices.
fn within_tolerance(behaviors: [Behavior]) -> List<Behavior> {
  var tolerated = copy behaviors, faults = 0
  for edit behavior in tolerated {
    if behavior.is_faulty { faults += 1 }
    if behavior.is_faulty and 3 * faults >= behaviors.size { behavior = :slow }
  }

  tolerated
}

test "any mix of offices agrees on enough reports" (behaviors: Behaviors, seed: Int) {
  expect_sound_run(within_tolerance(behaviors), seed)
}

// The command's network seldom splits a round. So this runs the command's faults with a hostile
// schedule in front of that network, checks the result, and returns whether the target's vote
// split.
fn splits_under(tactic: Tactic, behaviors: [Behavior], seed: Int) -> Bool {
  var simulation = Simulation(players_with(behaviors), seed), rng = random.new(seed)
  hostile = Schedule.draw(edit rng, tactic, simulation.region)
  for office in 0..behaviors.size { simulation.post(office, :report(report_of(office))) }

  var held = List<Envelope>()
  loop {
    while simulation.network.next() is some(envelope) {
      if is_held(hostile, simulation, envelope) {
        held.push(envelope)
      } else {
        simulation.deliver(envelope)
      }
    }

    // Nothing else is on its way, so one of these has to go, even if the schedule would keep it.
    if held.is_empty() { break }
    at = held.find_where(envelope => not is_held(hostile, simulation, envelope))
      else rng.below(held.size)
    simulation.deliver(held.swap_remove(at))
  }

  expect_sound(behaviors, agreed_subset(simulation.region).reports)
  was_split(simulation.region, Round { author: hostile.target, number: 0 })
}

fn is_held(hostile: Schedule, simulation: Simulation, envelope: Envelope) -> Bool {
  letter = Letter {
    sender: envelope.sender,
    recipient: envelope.recipient,
    message: envelope.message.value,
  }

  hostile.holds(simulation.region, letter)
}

test "any mix of offices agrees under a hostile schedule" (
  behaviors: Behaviors,
  tactic: Tactic,
  seed: Int,
) {
  _ = splits_under(tactic, within_tolerance(behaviors), seed)
}

test "each of the command's behaviors meets split rounds" {
  behavior = each(Behavior.all)
  var splits = 0
  for seed in 0..200 {
    // Of four offices with one silent, every quorum needs all the rest, so no vote can split.
    var behaviors = List.filled(if behavior == :silent { 7 } else { 4 }, Behavior.prompt)
    behaviors[seed % 4] = behavior
    if splits_under(:split_start, behaviors, seed) { splits += 1 }
  }

  expect splits >= 40
}

test "each behavior, in each of four places, beside a slow office or not" {
  var behaviors = List.filled(4, Behavior.prompt)
  place = each(0..4)
  behaviors[place] = each(Behavior.all)
  behaviors[(place + 1) % 4] = each(Behavior.prompt, Behavior.slow)
  for seed in 0..10 { expect_sound_run(behaviors, seed) }
}

test "with one office silent, the others wait for a slow one" {
  expect run_with([:slow, :prompt, :silent, :prompt], each(0..10)).reports
    == [report_of(0), report_of(1), none, report_of(3)]
}

test "either version of a conflicting report may be the one that everyone includes" {
  versions =
    List.filled_by(20, seed => run_with([:conflicting, :prompt, :prompt, :prompt], seed).reports[0])
  expect versions.has(report_of(0)) and versions.has(forgery_of(0))
}

test "nobody waits for one slow office, but two can't both be left out" {
  for seed in 0..20 {
    expect run_with([:prompt, :slow, :prompt, :prompt], seed).reports
      == [report_of(0), none, report_of(2), report_of(3)]
    expect_sound_run([:slow, :slow, :prompt, :prompt], seed)
  }
}

fn arrivals(seed: Int) -> List<(Int, Int, Int)> {
  var seen = List<(Int, Int, Int)>()
  _ = run(players_with([:prompt, :prompt, :prompt, :prompt]), seed, envelope => {
    seen.push((envelope.tick, envelope.sender, envelope.recipient))
  })

  seen
}

test "a seed repeats its run, and another gives a different one" {
  expect arrivals(7) == arrivals(7) and arrivals(7) != arrivals(8)
  expect arrivals(7).map(arrival => arrival.0).is_sorted()
}

test "a long first delay doesn't give away the first flip" {
  var sides = Set<Choice>()
  for seed in 0..100 {
    var simulation = Simulation(players_with([:prompt, :prompt, :prompt, :prompt]), seed)
    if next_delay(edit simulation.network) > 32 {
      sides.add(simulation.region.coin.flip(Round { author: 0, number: 0 }))
    }
  }

  expect sides.size == 2
}

// How long one message takes to cross this network, which has no other on its way.
fn next_delay(edit network: Network, now: Int = 0) -> Int {
  network.send(0, 0, Frozen.of(Message.decide(0, :yes)))
  envelope = network.next() else panic("one was just sent")
  envelope.tick - now
}

// Whether each of a run's first delays is long, and each of its first erratic messages doubled.
fn first_draws(edit simulation: Simulation) -> List<Bool> {
  var draws = List<Bool>(), now = 0
  for _ in 0..8 {
    delay = next_delay(edit simulation.network, now)
    now += delay
    draws.push(delay > 16)
    draws.push(simulation.adversary.tell(3, 0, Frozen.of(Message.decide(0, :yes))).size == 2)
  }

  draws
}

test "no early delay or lie predicts an early flip in any vote" {
  var matches = Map<(Round, Int), Int>()
  for seed in 0..2000 {
    var simulation = Simulation(players_with([:prompt, :prompt, :prompt, :erratic]), seed)
    for at, draw in first_draws(edit simulation) {
      for author in 0..4 {
        for number in 0..4 {
          round = Round { author, number }
          is_yes = simulation.region.coin.flip(round) == :yes
          matches.get_or_insert((round, at), 0) += if draw == is_yes { 1 } else { 0 }
        }
      }
    }
  }

  // A fair coin matches anything unrelated half the time. This allows five standard deviations.
  for _, count in matches { expect 888 <= count <= 1112 }
}
