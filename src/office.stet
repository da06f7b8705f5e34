// The rules that one honest office follows. It has no clock and no network: it's given a message,
// and returns the messages to send to every office.
import ./broadcast
import ./coin { Coin }
import ./duty
import ./group { Group, OfficeId }
import ./inbox { Inbox }
import ./message { Message, Report }
import ./outbox { Outbox }
import ./subset
import ./vote
import ./warrant

pub type Office { pub readonly coin: Coin, pub readonly inbox: Inbox, pub readonly outbox: Outbox }

// Whether it has said all that the protocol asks of it so far.
pub spec fn Office.is_up_to_date(self) -> Bool { duty.is_done(@inbox, @outbox, @coin) }

// Returns an office that has filed this report. The caller sends `:report(report)` for it.
pub fn Office.new(group: Group, coin: Coin, report: Report) -> Office {
  claim result.coin == coin and result.inbox.group == group and result.is_up_to_date()
  claim every message: Message { result.outbox.has(message) == (message == :report(report)) }
  claim every sender: Int {
    every message: Message { not result.inbox.has(sender, message) }
  }

  var outbox = Outbox()
  _ = outbox.add(:report(report))
  Office { coin, inbox: Inbox(group), outbox }
}

pub fn Office.receive(edit self, sender: OfficeId, message: Message) -> List<Message> {
  require sender < @inbox.group.size
  claim @coin == old @coin and @inbox.group == old @inbox.group
  claim every other: Int {
    every heard: Message {
      if @inbox.has(other, heard) {
        (old @inbox).has(other, heard) or (other == sender and heard == message)
      }
    }
  }

  // It says only what the protocol allows, records all that it says, and takes nothing back.
  claim every reply in result { warrant.allows(@inbox, @coin, reply) }
  claim every said: Message {
    @outbox.has(said) == ((old @outbox).has(said) or result.has(said))
  }

  claim every reply in result { not vote.prolongs_an_ended_vote(@inbox, reply) }

  // It ignores only a sender's second answer, forgets nothing, and leaves nothing unsaid.
  claim @inbox.has(sender, message) or any first: Message {
    first.slot() == message.slot() and (old @inbox).has(sender, first)
  }

  claim every other: Int {
    every heard: Message {
      if (old @inbox).has(other, heard) { @inbox.has(other, heard) }
    }
  }

  claim if (old self).is_up_to_date() { @is_up_to_date() }

  spec before = self
  if not @inbox.add(sender, message) { return [] }
  var sent = List<Message>()
  replies = @replies(sender, message)
  for at, reply in replies {
    invariant duty.records(before.outbox, @outbox, replies[..at])

    if @outbox.add(reply) { sent.push(reply) }
  }

  prove if before.is_up_to_date() { @is_up_to_date() } by {
    duty.stays_done(before.inbox, before.outbox, @inbox, @outbox, @coin, sender, message)
  }

  sent
}

// What the rules call for, now that this message is in the inbox. Some of it may be said already.
fn Office.replies(self, sender: OfficeId, message: Message) -> List<Message> {
  proved require @inbox.has(sender, message)
  claim every reply in result { not vote.prolongs_an_ended_vote(@inbox, reply) }
  claim every reply in result { warrant.allows(@inbox, @coin, reply) }
  claim every later: Outbox {
    if duty.records(@outbox, later, result) {
      duty.has_answered(@inbox, later, @coin, sender, message)
    }
  }

  match message {
    :report(version) => [:echo(sender, version)]
    :echo(author, version) => broadcast.answer_echo(@inbox, author, version)
    :ready(author, version) =>
      broadcast.answer_ready(@inbox, author, version) + subset.vote_for(@inbox, @outbox, author)
    :estimate(round, _) | :pick(round, _) | :confirm(round, _) =>
      vote.play(@inbox, @outbox, @coin, round)
    :decide(author, choice) => {
      var replies = vote.answer_decide(@inbox, author, choice)
      if @inbox.has_exact_quorum(message) {  // This is the message that ended the vote.
        replies.append(subset.vote_against_missing(@inbox, @outbox))
      }

      replies
    }
  }
}
