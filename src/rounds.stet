// Proofs that a vote can't get stuck: each round ends once its messages arrive.
import ./agreement { quorums_agree }
import ./duty
import ./group { OfficeId }
import ./history { History, honest_backer, seen_is_real }
import ./message { Choice, Message, Round }
import ./progress {
  all_filled, all_said, all_see_backer, all_see_quorum, all_settled, has_arrived, honest_support,
  is_heard, is_quiet, is_unanimous,
}

pub spec fn all_began(history: History, round: Round) -> Bool {
  every office, own in history.offices {
    if history.is_honest(office) { duty.has_begun(own.outbox, round) }
  }
}

// Whether no honest office knows yet how this vote ended, so that they're all still taking part.
pub spec fn is_open(history: History, author: OfficeId) -> Bool {
  every office, own in history.offices {
    if history.is_honest(office) { not duty.has_decision(own.inbox, author) }
  }
}

pub spec fn round_has_arrived(history: History, round: Round) -> Bool {
  has_arrived(history, :confirm(round, none)) and every choice: Choice {
    has_arrived(history, :estimate(round, choice))
      and has_arrived(history, :pick(round, choice))
      and has_arrived(history, :confirm(round, choice))
  }
}

// What each step of a round rests on.
pub spec fn is_in_play(history: History, round: Round) -> Bool {
  history.is_sound() and is_open(history, round.author) and round_has_arrived(history, round)
}

pub proof fn all_play(history: History, round: Round) {
  require history.is_sound()
  claim every own in history.offices {
    duty.is_done_in_round(own.inbox, own.outbox, history.coin, round)
  }
}

// An estimate that more than f honest offices gave is passed on by the rest.
proof fn estimate_spreads(history: History, round: Round, choice: Choice) {
  require is_in_play(history, round)
  claim if history.has_quorum(:estimate(round, choice))
      or honest_support(history, :estimate(round, choice)) > history.group.max_faulty() {
    all_see_quorum(history, :estimate(round, choice))
  }

  all_play(history, round)
  is_heard(history, :estimate(round, choice))
  if all_see_backer(history, :estimate(round, choice)) {
    is_unanimous(history, :estimate(round, choice))
  }
}

proof fn all_pick(history: History, round: Round) {
  require is_in_play(history, round), all_began(history, round)
  claim all_filled(history, :pick(round))

  // There are more than 2f honest offices, so more than f of them began with the same choice.
  spec faults = range_list(0, history.group.size).count(office => not history.is_honest(office))
  prove every office in 0..history.group.size {
    not history.is_honest(office)
      or history.has_said(office, :estimate(round, :yes))
      or history.has_said(office, :estimate(round, :no))
  }

  prove honest_support(history, :estimate(round, :yes))
      + honest_support(history, :estimate(round, :no))
      + faults
    >= history.group.size
  estimate_spreads(history, round, :yes)
  estimate_spreads(history, round, :no)
  all_play(history, round)
}

// Unless both choices were estimated by a quorum, every honest office confirms the one that was.
pub proof fn all_confirm_alike(history: History, round: Round, choice: Choice, other: Choice) {
  require is_in_play(history, round), all_began(history, round)
  require other != choice, not history.has_quorum(:estimate(round, other))
  claim all_said(history, :confirm(round, choice))

  all_play(history, round)
  all_pick(history, round)

  // Nobody has grounds to pick the other choice, or so to confirm it or a split.
  prove not history.was_said(:pick(round, other))
  is_unanimous(history, :pick(round, choice))
  is_heard(history, :pick(round, choice))
  is_unanimous(history, :confirm(round, choice))
}

pub proof fn answers_are_heard(history: History, round: Round, office: OfficeId) {
  require is_in_play(history, round),
    all_filled(history, :confirm(round)),
    history.is_honest(office)
  claim history.offices[office].inbox.has_quorum_of_answers(:confirm(round))

  inbox = history.offices[office].inbox
  prove history.is_in_order(office)
  inbox.counts_answers(:confirm(round))
  prove every sender in 0..history.group.size {
    if history.is_honest(sender) { inbox.has_answer(sender, :confirm(round)) }
  } by {
    prove history.has_said(sender, :confirm(round, none))
      or history.has_said(sender, :confirm(round, :yes))
      or history.has_said(sender, :confirm(round, :no))
    prove inbox.has(sender, :confirm(round, none))
      or inbox.has(sender, :confirm(round, :yes))
      or inbox.has(sender, :confirm(round, :no))
  }

  prove inbox.answer_count(:confirm(round))
      + range_list(0, history.group.size).count(each => not history.is_honest(each))
    >= history.group.size
}

// What an honest office settles on is what they all said.
pub proof fn settles_alike(history: History, message: Message, office: OfficeId) {
  require history.is_sound(),
    has_arrived(history, message),
    all_said(history, message),
    history.is_honest(office)
  claim history.offices[office].inbox.settled_on(message.slot()) == message

  inbox = history.offices[office].inbox
  is_heard(history, message)
  if inbox.settled_on(message.slot()) is some(settled) {
    seen_is_real(history, inbox, settled)
    quorums_agree(history, settled, message)
  }
}

// A round that every honest office has begun ends for each of them, once its messages arrive.
pub proof fn round_ends(history: History, round: Round, office: OfficeId) {
  require is_in_play(history, round), all_began(history, round), history.is_honest(office)
  claim duty.has_moved_on(history.offices[office].outbox, round)

  all_play(history, round)
  if not history.has_quorum(:estimate(round, :no)) {
    all_confirm_alike(history, round, :yes, :no)
    settles_alike(history, :confirm(round, :yes), office)
  } else if not history.has_quorum(:estimate(round, :yes)) {
    all_confirm_alike(history, round, :no, :yes)
    settles_alike(history, :confirm(round, :no), office)
  } else {
    // Everyone sees the split.
    estimate_spreads(history, round, :yes)
    estimate_spreads(history, round, :no)
  }

  answers_are_heard(history, round, office)
}

// Once one honest office knows how a vote ended, they all come to, though it has stopped playing.
pub proof fn decision_spreads(history: History, author: OfficeId, choice: Choice) {
  require history.is_sound(),
    has_arrived(history, :decide(author, choice)),
    history.has_quorum(:decide(author, choice))
  claim all_said(history, :decide(author, choice)) and all_settled(history, :decide(author))

  is_heard(history, :decide(author, choice))
  honest_backer(history, :decide(author, choice))
  agreement.decisions_agree(history, author)
  prove every office, own in history.offices {
    duty.has_joined_decision(own.inbox, own.outbox, author)
  } by {
    prove history.is_in_order(office)
  }

  is_unanimous(history, :decide(author, choice))
}

pub proof fn is_open_or_over(history: History, author: OfficeId) {
  require history.is_sound(), every choice: Choice { has_arrived(history, :decide(author, choice)) }
  claim is_open(history, author) or all_settled(history, :decide(author))

  prove every office, own in history.offices {
    if duty.has_decision(own.inbox, author) { all_settled(history, :decide(author)) }
  } by {
    prove history.is_in_order(office)
    if own.inbox.settled_on(:decide(author)) is some(:decide(_, choice)) {
      seen_is_real(history, own.inbox, :decide(author, choice))
      decision_spreads(history, author, choice)
    }
  }
}

// If the network is quiet, a vote that every honest office has begun is over. Were it still open,
// each round would have led to another, and an office can't have begun them all.
pub proof fn vote_ends(history: History, round: Round) {
  require history.is_sound(), is_quiet(history), all_began(history, round)
  claim all_settled(history, :decide(round.author))

  // A round's number is a Size, so this is how many later rounds there can be.
  decreases Size.largest() - round.number

  is_open_or_over(history, round.author)
  if is_open(history, round.author) {
    prove every office, own in history.offices {
      if history.is_honest(office) { duty.has_moved_on(own.outbox, round) }
    } by {
      round_ends(history, round, office)
    }

    if Size.of(round.number + 1) is some(number) { vote_ends(history, Round { ..round, number }) }
  }
}
