// All of the offices together. Its caller plays the network and the faulty offices: it may delay,
// reorder, repeat or lose any message, and say anything in a faulty office's name. The one thing
// that it can't do is forge an honest office's message.
import ./coin { Coin }
import ./group { Group, OfficeId, min_offices }
import ./history { History }
import ./message { Message, Report }
import ./office { Office }
import ./subset { Subset }

pub data Member { report: Report, is_faulty: Bool }

pub type Region {
  pub readonly group: Group,
  pub readonly coin: Coin,
  pub readonly members: List<Member>,
  // A faulty member has an Office too, which shows what it would have said if it were honest.
  offices: List<Office>,
}
  claim @history().is_sound()

pub spec fn Region.history(self) -> History {
  History { group: @group, coin: @coin, members: @members, offices: @offices }
}

// Each office has filed its report, and no message has arrived yet.
pub fn Region.new(coin: Coin, members: [Member]) -> Region {
  require members.size >= min_offices
  require 3 * members.count(member => member.is_faulty) < members.size
  claim result.members == members
  claim every office: Int {
    every message: Message {
      if result.history().has_said(office, message) { message == :report(members[office].report) }
    }
  }

  group = Group { size: members.size }
  Region {
    group,
    coin,
    members,
    offices: members.map(member => Office(group, coin, member.report)),
  }
}

pub fn Region.can_send(self, sender: OfficeId, message: Message) -> Bool {
  // The proofs cover only what can be sent, so this has to admit every lie and every repetition.
  claim if sender < @group.size and @history().backs(sender, message) { result }

  sender < @group.size and (@members[sender].is_faulty or @offices[sender].outbox.has(message))
}

// Returns what the recipient sends to every office in reply.
pub fn Region.deliver(
  edit self,
  sender: OfficeId,
  recipient: OfficeId,
  message: Message,
) -> List<Message> {
  require @can_send(sender, message), recipient < @group.size
  claim (old self).history().precedes(@history())
  claim every reply in result { @can_send(recipient, reply) }

  // So a network that carries every report and every reply leaves no honest message unheard.
  claim if @history().is_honest(sender) { @history().has_heard(recipient, sender, message) }
  claim every office: Int {
    every said: Message {
      if @history().has_said(office, said) {
        (old self).history().has_said(office, said) or (office == recipient and result.has(said))
      }
    }
  }

  claim every office: Int {
    every other: Int {
      every heard: Message {
        if (old self).history().has_heard(office, other, heard) {
          @history().has_heard(office, other, heard)
        }
      }
    }
  }

  spec before = @history()
  replies = @offices[recipient].receive(sender, message)
  proof history.step_is_sound(before, @history(), recipient, @offices[recipient])
  replies
}

// The reports that this office includes, or none if it hasn't finished.
pub fn Region.outcome(self, office: OfficeId) -> Subset? {
  require office < @group.size
  claim if result is some(agreed) { @history().supports(agreed) }
  claim if @history().has_finished(office) { result is not none }

  // Each quorum that this office has seen has an honest member.
  prove every message: Message {
    if @offices[office].inbox.has_quorum(message) { @history().was_said(message) }
  } by {
    history.seen_is_real(@history(), @offices[office].inbox, message)
  }

  subset.outcome(@offices[office].inbox)
}
