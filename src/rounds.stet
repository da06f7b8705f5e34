// Proofs that a vote can't get stuck: each round ends once its messages arrive.
import ./agreement { quorums_agree }
import ./duty
import ./group { OfficeId }
import ./history { History }
import ./message { Choice, Message, Round }
import ./progress {
  all_filled, all_said, all_see_backer, all_see_quorum, all_settled, has_arrived, honest_support,
  is_heard, is_quiet, is_unanimous,
}

pub spec fn all_began(record: History, round: Round) -> Bool {
  every office, own in record.offices {
    if record.is_honest(office) { duty.has_begun(own.outbox, round) }
  }
}

// Whether no honest office knows yet how this vote ended, so that they're all still taking part.
pub spec fn is_open(record: History, author: OfficeId) -> Bool {
  every office, own in record.offices {
    if record.is_honest(office) { not duty.has_decision(own.inbox, author) }
  }
}

pub spec fn round_has_arrived(record: History, round: Round) -> Bool {
  has_arrived(record, :confirm(round, none)) and every choice: Choice {
    has_arrived(record, :estimate(round, choice))
      and has_arrived(record, :pick(round, choice))
      and has_arrived(record, :confirm(round, choice))
  }
}

// What each step of a round rests on.
pub spec fn is_in_play(record: History, round: Round) -> Bool {
  record.is_sound() and is_open(record, round.author) and round_has_arrived(record, round)
}

pub proof fn all_play(record: History, round: Round) {
  require record.is_sound()
  claim every own in record.offices {
    duty.is_done_in_round(own.inbox, own.outbox, record.coin, round)
  }
}

// An estimate that more than f honest offices gave is passed on by the rest.
proof fn estimate_spreads(record: History, round: Round, choice: Choice) {
  require is_in_play(record, round)
  claim if record.has_quorum(:estimate(round, choice))
      or honest_support(record, :estimate(round, choice)) > record.group.max_faulty() {
    all_see_quorum(record, :estimate(round, choice))
  }

  all_play(record, round)
  is_heard(record, :estimate(round, choice))
  if all_see_backer(record, :estimate(round, choice)) {
    is_unanimous(record, :estimate(round, choice))
  }
}

proof fn all_pick(record: History, round: Round) {
  require is_in_play(record, round), all_began(record, round)
  claim all_filled(record, :pick(round))

  // There are more than 2f honest offices, so more than f of them began with the same choice.
  spec faults = range_list(0, record.group.size).count(office => not record.is_honest(office))
  prove every office in 0..record.group.size {
    not record.is_honest(office)
      or record.has_said(office, :estimate(round, :yes))
      or record.has_said(office, :estimate(round, :no))
  }

  prove honest_support(record, :estimate(round, :yes))
      + honest_support(record, :estimate(round, :no))
      + faults
    >= record.group.size
  estimate_spreads(record, round, :yes)
  estimate_spreads(record, round, :no)
  all_play(record, round)
}

// Unless both choices were estimated by a quorum, every honest office confirms the one that was.
pub proof fn all_confirm_alike(record: History, round: Round, choice: Choice, other: Choice) {
  require is_in_play(record, round), all_began(record, round)
  require other != choice, not record.has_quorum(:estimate(round, other))
  claim all_said(record, :confirm(round, choice))

  all_play(record, round)
  all_pick(record, round)

  // Nobody has grounds to pick the other choice, or so to confirm it or a split.
  prove not record.was_said(:pick(round, other))
  is_unanimous(record, :pick(round, choice))
  is_heard(record, :pick(round, choice))
  is_unanimous(record, :confirm(round, choice))
}

pub proof fn answers_are_heard(record: History, round: Round, office: OfficeId) {
  require is_in_play(record, round), all_filled(record, :confirm(round)), record.is_honest(office)
  claim record.offices[office].inbox.has_quorum_of_answers(:confirm(round))

  inbox = record.offices[office].inbox
  prove record.is_in_order(office)
  inbox.counts_answers(:confirm(round))
  prove every sender in 0..record.group.size {
    if record.is_honest(sender) { inbox.has_answer(sender, :confirm(round)) }
  } by {
    prove record.has_said(sender, :confirm(round, none))
      or record.has_said(sender, :confirm(round, :yes))
      or record.has_said(sender, :confirm(round, :no))
    prove inbox.has(sender, :confirm(round, none))
      or inbox.has(sender, :confirm(round, :yes))
      or inbox.has(sender, :confirm(round, :no))
  }

  prove inbox.answer_count(:confirm(round))
      + range_list(0, record.group.size).count(each => not record.is_honest(each))
    >= record.group.size
}

// What an honest office settles on is what they all said.
pub proof fn settles_alike(record: History, message: Message, office: OfficeId) {
  require record.is_sound(),
    has_arrived(record, message),
    all_said(record, message),
    record.is_honest(office)
  claim record.offices[office].inbox.settled_on(message.slot()) == message

  inbox = record.offices[office].inbox
  is_heard(record, message)
  if inbox.settled_on(message.slot()) is some(settled) {
    history.seen_is_real(record, inbox, settled)
    quorums_agree(record, settled, message)
  }
}

// A round that every honest office has begun ends for each of them, once its messages arrive.
pub proof fn round_ends(record: History, round: Round, office: OfficeId) {
  require is_in_play(record, round), all_began(record, round), record.is_honest(office)
  claim duty.has_moved_on(record.offices[office].outbox, round)

  all_play(record, round)
  if not record.has_quorum(:estimate(round, :no)) {
    all_confirm_alike(record, round, :yes, :no)
    settles_alike(record, :confirm(round, :yes), office)
  } else if not record.has_quorum(:estimate(round, :yes)) {
    all_confirm_alike(record, round, :no, :yes)
    settles_alike(record, :confirm(round, :no), office)
  } else {
    // Everyone sees the split.
    estimate_spreads(record, round, :yes)
    estimate_spreads(record, round, :no)
  }

  answers_are_heard(record, round, office)
}

// Once one honest office knows how a vote ended, they all come to, though it has stopped playing.
pub proof fn decision_spreads(record: History, author: OfficeId, choice: Choice) {
  require record.is_sound(),
    has_arrived(record, :decide(author, choice)),
    record.has_quorum(:decide(author, choice))
  claim all_said(record, :decide(author, choice)) and all_settled(record, :decide(author))

  is_heard(record, :decide(author, choice))
  history.honest_backer(record, :decide(author, choice))
  agreement.decisions_agree(record, author)
  prove every office, own in record.offices {
    duty.has_joined_decision(own.inbox, own.outbox, author)
  } by {
    prove record.is_in_order(office)
  }

  is_unanimous(record, :decide(author, choice))
}

pub proof fn is_open_or_over(record: History, author: OfficeId) {
  require record.is_sound(), every choice: Choice { has_arrived(record, :decide(author, choice)) }
  claim is_open(record, author) or all_settled(record, :decide(author))

  prove every office, own in record.offices {
    if duty.has_decision(own.inbox, author) { all_settled(record, :decide(author)) }
  } by {
    prove record.is_in_order(office)
    if own.inbox.settled_on(:decide(author)) is some(:decide(_, choice)) {
      history.seen_is_real(record, own.inbox, :decide(author, choice))
      decision_spreads(record, author, choice)
    }
  }
}

// If the network is quiet, a vote that every honest office has begun is over. Were it still open,
// each round would have led to another, and an office can't have begun them all.
pub proof fn vote_ends(record: History, round: Round) {
  require record.is_sound(), is_quiet(record), all_began(record, round)
  claim all_settled(record, :decide(round.author))
  decreases (1 << 56) - round.number

  is_open_or_over(record, round.author)
  if is_open(record, round.author) {
    prove every office, own in record.offices {
      if record.is_honest(office) { duty.has_moved_on(own.outbox, round) }
    } by {
      round_ends(record, round, office)
    }

    if Size.of(round.number + 1) is some(number) { vote_ends(record, Round { ..round, number }) }
  }
}
