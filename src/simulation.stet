// Runs a region's offices on the simulated network, until it's empty.
import random
import ./agreement
import ./coin { Coin }
import ./faults { Adversary, Player }
import ./group { OfficeId }
import ./message { Message }
import ./network { Envelope, Network }
import ./region { Member, Region }
import ./subset { Subset }

pub data Run { subset: Subset, message_count: Int }

type Simulation { region: Region, network: Network, adversary: Adversary }

// The same players and seed always give the same run. `watch` sees each message as it arrives.
pub fn run(players: [Player], seed: Int, watch: fn(Envelope)) -> Run {
  // The subset that gets printed has enough reports, and the honest ones are as they were filed.
  claim result.subset.reports.size == players.size
  claim result.subset.included_count() >= max(3, players.size - (players.size - 1) / 3)
  claim every author, player in players {
    if not player.behavior.is_faulty and result.subset.reports[author] is some(version) {
      version == player.report
    }
  }

  // It comes from the offices, and not from what the simulator knows of their reports.
  claim any agreed_subset(_) returned agreed { result.subset == agreed }

  var simulation = Simulation(players, seed)
  for office, player in players { simulation.post(office, :report(player.report)) }

  var message_count = 0
  while simulation.network.next() is some(envelope) {
    watch(envelope)
    message_count += 1
    simulation.deliver(envelope)
  }

  Run { subset: agreed_subset(simulation.region), message_count }
}

fn Simulation.new(players: [Player], seed: Int) -> Simulation {
  members =
    players.map(player => Member { report: player.report, is_faulty: player.behavior.is_faulty })

  // The coin has the seed's streams from 0 up, and the delays and lies mustn't follow its flips.
  var seeds = random.stream(seed, -1)
  Simulation {
    region: Region(Coin { seed }, members),
    network: Network(random.new(seeds.next()), players.map(player => player.behavior == :slow)),
    adversary: Adversary(random.new(seeds.next()), players),
  }
}

fn Simulation.deliver(edit self, envelope: Envelope) {
  replies = @region.deliver(envelope.sender, envelope.recipient, envelope.message.value)
  for reply in take replies { @post(envelope.recipient, reply) }
}

fn Simulation.post(edit self, sender: OfficeId, take message: Message) {
  truth = Frozen.of(message)
  for recipient in 0..@region.group.size {
    for told in @adversary.tell(sender, recipient, truth) { @network.send(sender, recipient, told) }
  }
}

fn agreed_subset(region: Region) -> Subset {
  claim result.reports.size == region.members.size
  claim result.included_count() >= max(3, region.group.size - (region.group.size - 1) / 3)
  claim every author, member in region.members {
    if not member.is_faulty and result.reports[author] is some(version) { version == member.report }
  }

  // It's what every honest office finished with. The panics below check that on each run.
  claim every office, member in region.members {
    if not member.is_faulty { region.outcome(office) == result }
  }

  var agreed: Subset? = none
  for office, member in region.members {
    invariant every done in 0..office {
      region.members[done].is_faulty or (agreed is not none and region.outcome(done) == agreed)
    }

    if member.is_faulty { continue }
    outcome =
      region.outcome(office) else panic("an honest office heard everything and didn't finish")
    if agreed is some(earlier) and earlier != outcome { panic("two honest offices disagree") }
    proof agreement.enough_are_included(region, office)
    prove every author in 0..region.group.size {
      if not region.members[author].is_faulty and outcome.reports[author] is some(version) {
        version == region.members[author].report
      }
    } by {
      agreement.honest_reports_are_intact(region, office, author)
    }

    agreed = outcome
  }

  agreed else panic("no office is honest")
}
