// The rules that one honest office follows. It has no clock and no network: it's given a message,
// and returns the messages to send to every office.
import ./broadcast
import ./coin { Coin }
import ./group { Group, OfficeId }
import ./inbox { Inbox }
import ./message { Message, Report }
import ./outbox { Outbox }
import ./subset
import ./vote
import ./warrant

pub type Office { pub readonly coin: Coin, pub readonly inbox: Inbox, pub readonly outbox: Outbox }

// Returns an office that has filed this report. The caller sends `:report(report)` for it.
pub fn Office.new(group: Group, coin: Coin, report: Report) -> Office {
  claim result.coin == coin and result.inbox.group == group
  claim every message: Message { result.outbox.has(message) == (message == :report(report)) }
  claim every sender: Int {
    every message: Message { not result.inbox.has(sender, message) }
  }

  var outbox = Outbox()
  _ = outbox.add(:report(report))
  Office { coin, inbox: Inbox(group), outbox }
}

pub fn Office.receive(edit self, sender: OfficeId, message: Message) -> List<Message> {
  require sender < @inbox.group.size
  claim @coin == old @coin and @inbox.group == old @inbox.group
  claim every other: Int {
    every heard: Message {
      if @inbox.has(other, heard) {
        (old @inbox).has(other, heard) or (other == sender and heard == message)
      }
    }
  }

  // It says only what the protocol allows, records all that it says, and takes nothing back.
  claim every reply in result { warrant.allows(@inbox, @coin, reply) }
  claim every said: Message {
    @outbox.has(said) == ((old @outbox).has(said) or result.has(said))
  }

  if not @inbox.add(sender, message) { return [] }
  var sent = List<Message>()
  for reply in @replies(sender, message) {
    if @outbox.add(reply) { sent.push(reply) }
  }

  sent
}

// What the rules call for, now that this message is in the inbox. Some of it may be said already.
fn Office.replies(self, sender: OfficeId, message: Message) -> List<Message> {
  proved require @inbox.has(sender, message)
  claim every reply in result { warrant.allows(@inbox, @coin, reply) }

  match message {
    :report(version) => [:echo(sender, version)]
    :echo(author, version) => broadcast.answer_echo(@inbox, author, version)
    :ready(author, version) =>
      broadcast.answer_ready(@inbox, author, version) + subset.vote_for(@inbox, @outbox, author)
    :estimate(round, _) | :pick(round, _) | :confirm(round, _) =>
      vote.play(@inbox, @outbox, @coin, round)
    :decide(author, choice) => {
      var replies = vote.answer_decide(@inbox, author, choice)
      if @inbox.has_exact_quorum(message) {  // This is the message that ended the vote.
        replies.append(subset.vote_against_missing(@inbox, @outbox))
      }

      replies
    }
  }
}
