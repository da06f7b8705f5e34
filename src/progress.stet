// Proofs that the offices can't get stuck, for any number of offices, any order of messages, any
// seed, and anything that the faulty offices say or hold back.
import ./agreement { quorums_agree }
import ./duty
import ./group { OfficeId }
import ./history { History }
import ./message { Message, Report, Round, Slot }
import ./region { Region }
import ./rounds
import ./subset

// Once no message between honest offices is on its way, they have all finished. So nobody ever
// waits for a faulty office, or for a message that no honest one will send.
pub proof fn offices_finish(region: Region, office: OfficeId) {
  require region.history().is_honest(office), is_quiet(region.history())
  claim region.outcome(office) is not none

  record = region.history()
  inbox = record.offices[office].inbox
  prove every author in 0..record.group.size { subset.is_resolved(inbox, author) } by {
    every_vote_ends(record, author)
    if duty.knows_it_won(inbox, author) {
      history.seen_is_real(record, inbox, :decide(author, :yes))
      winner_reaches_all(record, author)
    }
  }
}

// Whether every honest office that said this has been heard by all of the honest ones.
pub spec fn has_arrived(record: History, message: Message) -> Bool {
  every recipient in 0..record.group.size {
    every sender in 0..record.group.size {
      if record.is_honest(recipient) and record.has_said(sender, message) {
        record.has_heard(recipient, sender, message)
      }
    }
  }
}

// Whether no message between honest offices is still on its way.
pub spec fn is_quiet(record: History) -> Bool {
  every message: Message { has_arrived(record, message) }
}

pub spec fn all_said(record: History, message: Message) -> Bool {
  every office in 0..record.group.size { record.backs(office, message) }
}

pub spec fn all_filled(record: History, slot: Slot) -> Bool {
  every office, own in record.offices {
    if record.is_honest(office) { own.outbox.has_filled(slot) }
  }
}

pub spec fn all_see_backer(record: History, message: Message) -> Bool {
  every office, own in record.offices {
    if record.is_honest(office) { own.inbox.has_honest_backer(message) }
  }
}

pub spec fn all_see_quorum(record: History, message: Message) -> Bool {
  every office, own in record.offices {
    if record.is_honest(office) { own.inbox.has_quorum(message) }
  }
}

pub spec fn all_settled(record: History, slot: Slot) -> Bool {
  every office, own in record.offices {
    if record.is_honest(office) { own.inbox.settled_on(slot) is not none }
  }
}

pub spec fn honest_support(record: History, message: Message) -> Int {
  range_list(0, record.group.size).count(office => record.has_said(office, message))
}

// A quorum has more than f honest offices in it, and the honest offices are a quorum.
pub proof fn is_heard(record: History, message: Message) {
  require record.is_sound(), has_arrived(record, message)
  claim if record.has_quorum(message)
      or honest_support(record, message) > record.group.max_faulty() {
    all_see_backer(record, message)
  }

  claim if all_said(record, message) {
    all_see_quorum(record, message) and all_settled(record, message.slot())
  }

  spec faults = range_list(0, record.group.size).count(office => not record.is_honest(office))
  prove record.support(message) == honest_support(record, message) + faults
  prove if all_said(record, message) { record.support(message) == record.group.size }
  prove every office, own in record.offices {
    if record.is_honest(office) {
      (if honest_support(record, message) > record.group.max_faulty() {
        own.inbox.has_honest_backer(message)
      })
        and (if honest_support(record, message) >= record.group.quorum() {
          own.inbox.has_quorum(message)
        })
    }
  } by {
    prove record.is_in_order(office)
    own.inbox.counts_backers(message)
    prove honest_support(record, message) <= own.inbox.backer_count(message)
  }
}

// If every honest office has filled a slot, and none with anything else, they all said this.
pub proof fn is_unanimous(record: History, message: Message) {
  require record.is_sound(), all_filled(record, message.slot())
  require every other: Message {
    if other.slot() == message.slot() and record.was_said(other) { other == message }
  }

  claim all_said(record, message)
}

// A version that a quorum has vouched for is accepted everywhere, even if its author is faulty.
proof fn version_reaches_all(record: History, author: OfficeId, version: Report) {
  require record.is_sound(), is_quiet(record)
  require record.has_quorum(:ready(author, version)) or all_said(record, :echo(author, version))
  claim all_settled(record, :ready(author))

  ready = Message.ready(author, version)
  is_heard(record, ready)
  is_heard(record, :echo(author, version))
  history.honest_backer(record, ready)

  // Everyone vouches for some version, and no other has a quorum of echoes.
  prove every office, own in record.offices {
    if record.is_honest(office) { own.outbox.has_filled(:ready(author)) }
  }

  prove every other: Report {
    if record.was_said(:ready(author, other)) { other == version }
  } by {
    quorums_agree(record, :echo(author, version), :echo(author, other))
  }

  is_unanimous(record, ready)
}

// Every honest office accepts every honest office's report.
pub proof fn honest_report_reaches_all(record: History, author: OfficeId) {
  require record.is_sound(), is_quiet(record), record.is_honest(author)
  claim all_settled(record, :ready(author))

  filed = record.members[author].report
  prove record.is_in_order(author)
  prove every office, own in record.offices {
    if record.is_honest(office) { own.outbox.has_filled(:echo(author)) }
  }

  is_unanimous(record, :echo(author, filed))
  version_reaches_all(record, author, filed)
}

// A report only wins if an honest office accepted it, and then they all do.
proof fn winner_reaches_all(record: History, author: OfficeId) {
  require record.is_sound(), is_quiet(record), record.has_won(author)
  claim all_settled(record, :ready(author))

  prove every number: Size {
    if record.locks(Round { author, number }, :yes) {
      record.was_said(:estimate(Round { author, number: 0 }, :yes))
    }
  } by {
    agreement.confirmed_was_estimated(record, Round { author, number }, :yes)
    agreement.estimate_goes_back(record, Round { author, number }, :yes)
  }

  prove every version: Report {
    if record.has_quorum(:ready(author, version)) { all_settled(record, :ready(author)) }
  } by {
    version_reaches_all(record, author, version)
  }
}

// The vote on an honest office's report ends, and so does one that any honest office has seen won.
proof fn accepted_vote_ends(record: History, author: OfficeId, office: OfficeId) {
  require record.is_sound(), is_quiet(record), record.is_honest(office)
  require record.is_honest(author) or record.has_won(author)
  claim duty.knows_it_won(record.offices[office].inbox, author)
    or (not record.has_won(author) and record.winner_count() >= record.group.quorum())

  if record.is_honest(author) {
    honest_report_reaches_all(record, author)
  } else {
    winner_reaches_all(record, author)
  }

  prove every each, own in record.offices {
    duty.is_done_for_report(own.inbox, own.outbox, author)
  } by {
    prove record.is_in_order(each)
  }

  rounds.vote_ends(record, Round { author, number: 0 })
  inbox = record.offices[office].inbox
  if inbox.settled_on(:decide(author)) is some(:decide(_, :no)) {
    history.seen_is_real(record, inbox, :decide(author, :no))
    agreement.loss_needs_winners(record, author)
    agreement.decisions_agree(record, author)
  }
}

// Either every honest office's report wins, or one loses, which takes a quorum of other winners.
proof fn enough_win(record: History, office: OfficeId) {
  require record.is_sound(), is_quiet(record), record.is_honest(office)
  claim duty.known_winners(record.offices[office].inbox) >= record.group.quorum()

  inbox = record.offices[office].inbox
  if record.winner_count() >= record.group.quorum() {
    prove every author in 0..record.group.size {
      if record.has_won(author) { duty.knows_it_won(inbox, author) }
    } by {
      accepted_vote_ends(record, author, office)
    }
  } else {
    // Without a quorum of winners nothing can lose, so every honest office's report has won.
    prove every author in 0..record.group.size {
      if record.is_honest(author) { duty.knows_it_won(inbox, author) }
    } by {
      // Its vote has ended, one way or the other.
      accepted_vote_ends(record, author, office)
    }

    prove duty.known_winners(inbox)
        + range_list(0, record.group.size).count(each => not record.is_honest(each))
      >= record.group.size
  }
}

// So every honest office votes on every report, even one that never came.
proof fn every_vote_ends(record: History, author: OfficeId) {
  require record.is_sound(), is_quiet(record), author < record.group.size
  claim all_settled(record, :decide(author))

  prove every office, own in record.offices {
    if record.is_honest(office) { duty.has_begun(own.outbox, Round { author, number: 0 }) }
  } by {
    enough_win(record, office)
  }

  rounds.vote_ends(record, Round { author, number: 0 })
}
