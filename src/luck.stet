// What the coin has to do for a vote to end, and why no network can stop that without predicting
// it.
//
// Call a flip lucky if no quorum ever confirms the other side in its round. One side is sure to be
// lucky before any honest office acts on the coin, so a fair coin is lucky at least half the time.
// After a lucky flip, the vote ends in the next round whose coin shows the same side, or sooner.
import ./agreement
import ./duty
import ./group { OfficeId }
import ./history { History }
import ./message { Choice, Message, Round }
import ./progress { all_settled, has_arrived }
import ./region { Region }
import ./rounds { all_began, is_open, round_has_arrived }

spec fn is_lucky(history: History, round: Round) -> Bool {
  every choice: Choice {
    if history.has_quorum(:confirm(round, choice)) { choice == history.coin.flip(round) }
  }
}

// Once an office has heard enough to flip a round's coin, no two ways of going on from there can
// have a quorum confirm different choices. `warrant.allows` lets no office use the coin any sooner.
pub proof fn round_is_bound_before_its_flip(
  now: Region,
  a: Region,
  b: Region,
  office: OfficeId,
  round: Round,
) {
  require now.history().precedes(a.history()), now.history().precedes(b.history())
  require office < now.group.size,
    now.history().offices[office].inbox.has_quorum_of_answers(:confirm(round))
  claim not (a.history().has_quorum(:confirm(round, :yes))
    and b.history().has_quorum(:confirm(round, :no)))

  if a.history().has_quorum(:confirm(round, :yes))
      and b.history().has_quorum(:confirm(round, :no)) {
    was_said_by_then(now.history(), a.history(), office, :confirm(round, :yes))
    was_said_by_then(now.history(), b.history(), office, :confirm(round, :no))
    agreement.quorums_agree(now.history(), :pick(round, :yes), :pick(round, :no))
  }
}

// A vote that every honest office has begun is over, once the messages have arrived for the rounds
// up to one whose coin repeats a lucky flip. Later rounds and other votes needn't have.
pub proof fn luck_ends_the_vote(region: Region, lucky: Round, last: Round) {
  spec history = region.history()

  require lucky.author == last.author, lucky.number < last.number
  require is_lucky(history, lucky), region.coin.flip(last) == region.coin.flip(lucky)
  require all_began(history, Round { ..last, number: 0 }), have_arrived_up_to(history, last)
  require every choice: Choice { has_arrived(history, :decide(last.author, choice)) }

  claim all_settled(history, :decide(last.author))

  rounds.is_open_or_over(history, last.author)
  if is_open(history, last.author) {
    side = history.coin.flip(last)
    other: Choice = if side == :yes { :no } else { :yes }
    all_reach(history, last)
    luck_holds(history, lucky, last, other)
    rounds.all_confirm_alike(history, last, side, other)
    all_decide(history, last)
  }
}

spec fn have_arrived_up_to(history: History, last: Round) -> Bool {
  every round: Round {
    if round.author == last.author and round.number <= last.number {
      round_has_arrived(history, round)
    }
  }
}

// A later quorum shares an honest office with those that had answered already.
proof fn was_said_by_then(now: History, later: History, office: OfficeId, message: Message) {
  require now.is_sound(), later.is_sound(), now.precedes(later), later.has_quorum(message)
  require office < now.group.size, now.offices[office].inbox.has_quorum_of_answers(message.slot())
  claim now.was_said(message)

  inbox = now.offices[office].inbox
  offices = range_list(0, now.group.size)
  prove now.is_in_order(office)
  inbox.counts_answers(message.slot())
  prove inbox.answer_count(message.slot()) + later.support(message)
    <= now.group.size
      + offices.count(each => inbox.has_answer(each, message.slot()) and later.backs(each, message))
  prove any each in offices {
    inbox.has_answer(each, message.slot()) and later.has_said(each, message)
  }
}

// After a lucky flip, no honest office estimates the other side again.
proof fn luck_holds(history: History, lucky: Round, round: Round, other: Choice) {
  require history.is_sound(), is_lucky(history, lucky), other != history.coin.flip(lucky)
  require round.author == lucky.author, round.number > lucky.number
  claim not history.was_said(:estimate(round, other))
  decreases round.number

  before = Round { ..round, number: round.number - 1 }
  if before != lucky {
    luck_holds(history, lucky, before, other)
    agreement.confirmed_was_estimated(history, before, other)
  }
}

proof fn all_reach(history: History, round: Round) {
  require history.is_sound(), is_open(history, round.author), have_arrived_up_to(history, round)
  require all_began(history, Round { ..round, number: 0 })
  claim all_began(history, round)
  decreases round.number

  if round.number > 0 {
    before = Round { ..round, number: round.number - 1 }
    all_reach(history, before)
    prove every office, own in history.offices {
      if history.is_honest(office) { duty.has_begun(own.outbox, round) }
    } by {
      rounds.round_ends(history, before, office)
    }
  }
}

// When every honest office confirms the coin's side, they all decide on it.
proof fn all_decide(history: History, round: Round) {
  spec side = history.coin.flip(round)

  require rounds.is_in_play(history, round), progress.all_said(history, :confirm(round, side))
  require has_arrived(history, :decide(round.author, side))

  claim all_settled(history, :decide(round.author))

  rounds.all_play(history, round)
  prove every office, own in history.offices {
    if history.is_honest(office) { own.outbox.has_filled(:decide(round.author)) }
  } by {
    rounds.settles_alike(history, :confirm(round, side), office)
    rounds.answers_are_heard(history, round, office)
  }

  prove history.locks(round, side)
  prove every other: Round {
    if other.author == round.author and history.locks(other, history.coin.flip(other)) {
      history.coin.flip(other) == side
    }
  } by {
    if side == :yes {
      agreement.locks_agree(history, round.author, round.number, other.number)
    } else if history.coin.flip(other) == :yes {
      agreement.locks_agree(history, round.author, other.number, round.number)
    }
  }

  progress.is_unanimous(history, :decide(round.author, side))
  progress.is_heard(history, :decide(round.author, side))
}
