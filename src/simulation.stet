// Runs a region's offices on the simulated network, until it's empty.
import random
import ./coin { Coin }
import ./group { OfficeId }
import ./message { Message, Report }
import ./network { Envelope, Network }
import ./region { Member, Region }
import ./subset { Subset }

// A slow office is honest, and nobody else can tell it from one that has stopped.
pub type Behavior = prompt | slow

pub data Player { report: Report, behavior: Behavior }

pub data Run { subset: Subset, message_count: Int }

// The same players and seed always give the same run. `watch` sees each message as it arrives.
pub fn run(players: [Player], seed: Int, watch: fn(Envelope)) -> Run {
  members = players.map(player => Member { report: player.report, is_faulty: false })
  var region = Region(Coin { seed }, members)
  var network = Network(random.new(seed), players.map(player => player.behavior == :slow))
  for office, player in players { post(edit network, players, office, :report(player.report)) }

  var message_count = 0
  while network.next() is some(envelope) {
    watch(envelope)
    message_count += 1
    for reply in region.deliver(envelope.sender, envelope.recipient, envelope.message.value) {
      post(edit network, players, envelope.recipient, reply)
    }
  }

  Run { subset: agreed_subset(region), message_count }
}

fn post(edit network: Network, players: [Player], sender: OfficeId, take message: Message) {
  shared = Frozen.of(message)
  for recipient in 0..players.size { network.send(sender, recipient, shared) }
}

fn agreed_subset(region: Region) -> Subset {
  var agreed: Subset? = none
  for office, member in region.members {
    if member.is_faulty { continue }
    outcome =
      region.outcome(office) else panic("an honest office heard everything and didn't finish")
    if agreed is some(earlier) and earlier != outcome { panic("two honest offices disagree") }
    agreed = outcome
  }

  agreed else panic("no office is honest")
}
