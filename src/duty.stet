// What an office must have said, given what it has heard. The warrant says when it may speak, and
// this says when it has to. The proof of progress needs nothing else from the code.
import ./coin { Coin }
import ./group { OfficeId }
import ./inbox { Inbox }
import ./message { Choice, Message, Report, Round, Slot }
import ./outbox { Outbox }
import ./warrant

pub spec fn is_done(inbox: Inbox, outbox: Outbox, coin: Coin) -> Bool {
  (every author: OfficeId { is_done_for_report(inbox, outbox, author) })
    and (every round: Round { is_done_in_round(inbox, outbox, coin, round) })
    and (every author: OfficeId { has_joined_decision(inbox, outbox, author) })
    and has_voted_on_the_rest(inbox, outbox)
}

// It echoes the author's report, vouches for it, and votes once it has accepted it.
pub spec fn is_done_for_report(inbox: Inbox, outbox: Outbox, author: OfficeId) -> Bool {
  (every version: Report {
    (if inbox.has(author, :report(version)) { outbox.has_filled(:echo(author)) })
      and (if inbox.has_quorum(:echo(author, version))
          or inbox.has_honest_backer(:ready(author, version)) {
            outbox.has_filled(:ready(author))
          })
  })
    and if inbox.settled_on(:ready(author)) is not none {
      has_begun(outbox, Round { author, number: 0 })
    }
}

// Until it knows how a vote ended, it takes every step that it can, in every round.
pub spec fn is_done_in_round(inbox: Inbox, outbox: Outbox, coin: Coin, round: Round) -> Bool {
  has_decision(inbox, round.author)
    or (has_backed(inbox, outbox, round, :yes)
      and has_backed(inbox, outbox, round, :no)
      and (if warrant.saw_both(inbox, round) { outbox.has_filled(:confirm(round)) })
      and (if has_ended(inbox, round) { has_moved_on(outbox, round) })
      and (if has_lock(inbox, coin, round) { outbox.has_filled(:decide(round.author)) }))
}

pub spec fn has_backed(inbox: Inbox, outbox: Outbox, round: Round, choice: Choice) -> Bool {
  (if inbox.has_honest_backer(:estimate(round, choice)) {
    outbox.has_filled(:estimate(round, choice))
  })
    and (if inbox.has_quorum(:estimate(round, choice)) { outbox.has_filled(:pick(round)) })
    and (if inbox.has_quorum(:pick(round, choice)) { outbox.has_filled(:confirm(round)) })
}

pub spec fn has_joined_decision(inbox: Inbox, outbox: Outbox, author: OfficeId) -> Bool {
  if inbox.has_honest_backer(:decide(author, :yes))
      or inbox.has_honest_backer(:decide(author, :no)) {
    outbox.has_filled(:decide(author))
  }
}

// Once a quorum of reports have won, it waits for no other.
pub spec fn has_voted_on_the_rest(inbox: Inbox, outbox: Outbox) -> Bool {
  if known_winners(inbox) >= inbox.group.quorum() {
    every author in 0..inbox.group.size { has_begun(outbox, Round { author, number: 0 }) }
  }
}

pub spec fn has_ended(inbox: Inbox, round: Round) -> Bool {
  inbox.has_quorum_of_answers(:confirm(round))
    and (inbox.settled_on(:confirm(round)) is some(:confirm(_, some(_)))
      or warrant.saw_both(inbox, round))
}

pub spec fn has_lock(inbox: Inbox, coin: Coin, round: Round) -> Bool {
  inbox.has_quorum_of_answers(:confirm(round))
    and inbox.settled_on(:confirm(round)) == :confirm(round, coin.flip(round))
}

pub spec fn has_begun(outbox: Outbox, round: Round) -> Bool {
  outbox.has_filled(:estimate(round, :yes)) or outbox.has_filled(:estimate(round, :no))
}

pub spec fn has_moved_on(outbox: Outbox, round: Round) -> Bool {
  Size.of(round.number + 1) is some(number) and has_begun(outbox, Round { ..round, number })
}

pub spec fn has_decision(inbox: Inbox, author: OfficeId) -> Bool {
  inbox.settled_on(:decide(author)) is not none
}

pub spec fn knows_it_won(inbox: Inbox, author: Int) -> Bool {
  Size.of(author) is some(id) and inbox.settled_on(:decide(id)) == :decide(id, :yes)
}

pub spec fn known_winners(inbox: Inbox) -> Int {
  range_list(0, inbox.group.size).count(author => knows_it_won(inbox, author))
}

// Whether `later` is this outbox once the office has tried to say each of these replies.
pub spec fn records(outbox: Outbox, later: Outbox, replies: [Message]) -> Bool {
  keeps(outbox, later) and every reply in replies { later.has_filled(reply.slot()) }
}

pub spec fn keeps(outbox: Outbox, later: Outbox) -> Bool {
  every slot: Slot {
    if outbox.has_filled(slot) { later.has_filled(slot) }
  }
}

// All that this message could call for. It changes nothing that the office's other duties turn on.
pub spec fn has_answered(
  inbox: Inbox,
  outbox: Outbox,
  coin: Coin,
  sender: OfficeId,
  message: Message,
) -> Bool {
  match message {
    :report(_) => outbox.has_filled(:echo(sender))
    :echo(author, _) => if inbox.has_quorum(message) { outbox.has_filled(:ready(author)) }
    :ready(author, _) => (if inbox.has_honest_backer(message) { outbox.has_filled(:ready(author)) })
      and if inbox.settled_on(:ready(author)) is not none {
        has_begun(outbox, Round { author, number: 0 })
      }
    :estimate(round, _) | :pick(round, _) | :confirm(round, _) =>
      is_done_in_round(inbox, outbox, coin, round)
    :decide(author, _) => (if inbox.has_honest_backer(message) {
      outbox.has_filled(:decide(author))
    }) and if inbox.has_exact_quorum(message) { has_voted_on_the_rest(inbox, outbox) }
  }
}

// An office that answers each message as it arrives never falls behind.
pub proof fn stays_done(
  inbox: Inbox,
  outbox: Outbox,
  heard: Inbox,
  said: Outbox,
  coin: Coin,
  sender: OfficeId,
  message: Message,
) {
  require is_done(inbox, outbox, coin), inbox.grows_to(heard, message), keeps(outbox, said)
  require every author: OfficeId {
    every version: Report {
      if heard.has(author, :report(version)) {
        inbox.has(author, :report(version)) or (author == sender and message == :report(version))
      }
    }
  }

  require has_answered(heard, said, coin, sender, message)
  claim is_done(heard, said, coin)

  prove every author: OfficeId { is_done_for_report(heard, said, author) } by {
    prove is_done_for_report(inbox, outbox, author)
  }

  prove every round: Round { is_done_in_round(heard, said, coin, round) } by {
    prove is_done_in_round(inbox, outbox, coin, round)
  }

  prove every author: OfficeId { has_joined_decision(heard, said, author) } by {
    prove has_joined_decision(inbox, outbox, author)
  }

  if not (message is :decide(_, _) and heard.has_exact_quorum(message)) {
    prove known_winners(heard) == known_winners(inbox)
  }
}
