// Proofs that the offices can't get stuck, for any number of offices, any order of messages, any
// seed, and anything that the faulty offices say or hold back.
import ./agreement { quorums_agree }
import ./duty
import ./group { OfficeId }
import ./history { History, honest_backer, seen_is_real }
import ./message { Message, Report, Round, Slot }
import ./region { Region }
import ./rounds
import ./subset

// Once no message between honest offices is on its way, they have all finished. So nobody ever
// waits for a faulty office, or for a message that no honest one will send.
pub proof fn offices_finish(region: Region, office: OfficeId) {
  require region.history().is_honest(office), is_quiet(region.history())
  claim region.outcome(office) is not none

  history = region.history()
  inbox = history.offices[office].inbox
  prove every author in 0..history.group.size { subset.is_resolved(inbox, author) } by {
    every_vote_ends(history, author)
    if duty.knows_it_won(inbox, author) {
      seen_is_real(history, inbox, :decide(author, :yes))
      winner_reaches_all(history, author)
    }
  }
}

// Whether every honest office that said this has been heard by all of the honest ones.
pub spec fn has_arrived(history: History, message: Message) -> Bool {
  every recipient in 0..history.group.size {
    every sender in 0..history.group.size {
      if history.is_honest(recipient) and history.has_said(sender, message) {
        history.has_heard(recipient, sender, message)
      }
    }
  }
}

// Whether no message between honest offices is still on its way.
pub spec fn is_quiet(history: History) -> Bool {
  every message: Message { has_arrived(history, message) }
}

pub spec fn all_said(history: History, message: Message) -> Bool {
  every office in 0..history.group.size { history.backs(office, message) }
}

pub spec fn all_filled(history: History, slot: Slot) -> Bool {
  every office, own in history.offices {
    if history.is_honest(office) { own.outbox.has_filled(slot) }
  }
}

pub spec fn all_see_backer(history: History, message: Message) -> Bool {
  every office, own in history.offices {
    if history.is_honest(office) { own.inbox.has_honest_backer(message) }
  }
}

pub spec fn all_see_quorum(history: History, message: Message) -> Bool {
  every office, own in history.offices {
    if history.is_honest(office) { own.inbox.has_quorum(message) }
  }
}

pub spec fn all_settled(history: History, slot: Slot) -> Bool {
  every office, own in history.offices {
    if history.is_honest(office) { own.inbox.settled_on(slot) is not none }
  }
}

pub spec fn honest_support(history: History, message: Message) -> Int {
  range_list(0, history.group.size).count(office => history.has_said(office, message))
}

// A quorum has more than f honest offices in it, and the honest offices are a quorum.
pub proof fn is_heard(history: History, message: Message) {
  require history.is_sound(), has_arrived(history, message)
  claim if history.has_quorum(message)
      or honest_support(history, message) > history.group.max_faulty() {
    all_see_backer(history, message)
  }

  claim if all_said(history, message) {
    all_see_quorum(history, message) and all_settled(history, message.slot())
  }

  spec faults = range_list(0, history.group.size).count(office => not history.is_honest(office))
  prove history.support(message) == honest_support(history, message) + faults
  prove if all_said(history, message) { history.support(message) == history.group.size }
  prove every office, own in history.offices {
    if history.is_honest(office) {
      (if honest_support(history, message) > history.group.max_faulty() {
        own.inbox.has_honest_backer(message)
      })
        and (if honest_support(history, message) >= history.group.quorum() {
          own.inbox.has_quorum(message)
        })
    }
  } by {
    prove history.is_in_order(office)
    own.inbox.counts_backers(message)
    prove honest_support(history, message) <= own.inbox.backer_count(message)
  }
}

// If every honest office has filled a slot, and none with anything else, they all said this.
pub proof fn is_unanimous(history: History, message: Message) {
  require history.is_sound(), all_filled(history, message.slot())
  require every other: Message {
    if other.slot() == message.slot() and history.was_said(other) { other == message }
  }

  claim all_said(history, message)
}

// A version that a quorum has vouched for is accepted everywhere, even if its author is faulty.
proof fn version_reaches_all(history: History, author: OfficeId, version: Report) {
  require history.is_sound(), is_quiet(history)
  require history.has_quorum(:ready(author, version)) or all_said(history, :echo(author, version))
  claim all_settled(history, :ready(author))

  ready = Message.ready(author, version)
  is_heard(history, ready)
  is_heard(history, :echo(author, version))
  honest_backer(history, ready)

  // Everyone vouches for some version, and no other has a quorum of echoes.
  prove every office, own in history.offices {
    if history.is_honest(office) { own.outbox.has_filled(:ready(author)) }
  }

  prove every other: Report {
    if history.was_said(:ready(author, other)) { other == version }
  } by {
    quorums_agree(history, :echo(author, version), :echo(author, other))
  }

  is_unanimous(history, ready)
}

// Every honest office accepts every honest office's report.
pub proof fn honest_report_reaches_all(history: History, author: OfficeId) {
  require history.is_sound(), is_quiet(history), history.is_honest(author)
  claim all_settled(history, :ready(author))

  filed = history.members[author].report
  prove history.is_in_order(author)
  prove every office, own in history.offices {
    if history.is_honest(office) { own.outbox.has_filled(:echo(author)) }
  }

  is_unanimous(history, :echo(author, filed))
  version_reaches_all(history, author, filed)
}

// A report only wins if an honest office accepted it, and then they all do.
proof fn winner_reaches_all(history: History, author: OfficeId) {
  require history.is_sound(), is_quiet(history), history.has_won(author)
  claim all_settled(history, :ready(author))

  prove every number: Size {
    if history.locks(Round { author, number }, :yes) {
      history.was_said(:estimate(Round { author, number: 0 }, :yes))
    }
  } by {
    agreement.confirmed_was_estimated(history, Round { author, number }, :yes)
    agreement.estimate_goes_back(history, Round { author, number }, :yes)
  }

  prove every version: Report {
    if history.has_quorum(:ready(author, version)) { all_settled(history, :ready(author)) }
  } by {
    version_reaches_all(history, author, version)
  }
}

// The vote on an honest office's report ends, and so does one that any honest office has seen won.
proof fn accepted_vote_ends(history: History, author: OfficeId, office: OfficeId) {
  require history.is_sound(), is_quiet(history), history.is_honest(office)
  require history.is_honest(author) or history.has_won(author)
  claim duty.knows_it_won(history.offices[office].inbox, author)
    or (not history.has_won(author) and history.winner_count() >= history.group.quorum())

  if history.is_honest(author) {
    honest_report_reaches_all(history, author)
  } else {
    winner_reaches_all(history, author)
  }

  prove every each, own in history.offices {
    duty.is_done_for_report(own.inbox, own.outbox, author)
  } by {
    prove history.is_in_order(each)
  }

  rounds.vote_ends(history, Round { author, number: 0 })
  inbox = history.offices[office].inbox
  if inbox.settled_on(:decide(author)) is some(:decide(_, :no)) {
    seen_is_real(history, inbox, :decide(author, :no))
    agreement.loss_needs_winners(history, author)
    agreement.decisions_agree(history, author)
  }
}

// Either every honest office's report wins, or one loses, which takes a quorum of other winners.
proof fn enough_win(history: History, office: OfficeId) {
  require history.is_sound(), is_quiet(history), history.is_honest(office)
  claim duty.known_winners(history.offices[office].inbox) >= history.group.quorum()

  inbox = history.offices[office].inbox
  if history.winner_count() >= history.group.quorum() {
    prove every author in 0..history.group.size {
      if history.has_won(author) { duty.knows_it_won(inbox, author) }
    } by {
      accepted_vote_ends(history, author, office)
    }
  } else {
    // Without a quorum of winners nothing can lose, so every honest office's report has won.
    prove every author in 0..history.group.size {
      if history.is_honest(author) { duty.knows_it_won(inbox, author) }
    } by {
      // Its vote has ended, one way or the other.
      accepted_vote_ends(history, author, office)
    }

    prove duty.known_winners(inbox)
        + range_list(0, history.group.size).count(each => not history.is_honest(each))
      >= history.group.size
  }
}

// So every honest office votes on every report, even one that never came.
proof fn every_vote_ends(history: History, author: OfficeId) {
  require history.is_sound(), is_quiet(history), author < history.group.size
  claim all_settled(history, :decide(author))

  prove every office, own in history.offices {
    if history.is_honest(office) { duty.has_begun(own.outbox, Round { author, number: 0 }) }
  } by {
    enough_win(history, office)
  }

  rounds.vote_ends(history, Round { author, number: 0 })
}
