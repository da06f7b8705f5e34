// The protocol in one place: what an office must have heard before it may say each thing. The code
// is proved to keep to this, and the proof of agreement needs nothing else from it.
import ./coin { Coin }
import ./inbox { Inbox }
import ./message { Choice, Message, Round }

pub spec fn allows(inbox: Inbox, coin: Coin, message: Message) -> Bool {
  match message {
    :report(_) => false  // An office files its report at the start, and never as a reply.
    :echo(author, version) => inbox.has(author, :report(version))
    :ready(author, version) =>
      inbox.has_honest_backer(message) or inbox.has_quorum(:echo(author, version))
    :estimate(round, choice) =>
      inbox.has_honest_backer(message) or may_begin(inbox, coin, round, choice)
    :pick(round, choice) => inbox.has_quorum(:estimate(round, choice))
    :confirm(round, some(choice)) => inbox.has_quorum(:pick(round, choice))
    :confirm(round, none) => saw_both(inbox, round)
    :decide(author, choice) => inbox.has_honest_backer(message)
      or any number: Size { may_decide(inbox, coin, Round { author, number }, choice) }
  }
}

pub spec fn may_begin(inbox: Inbox, coin: Coin, round: Round, choice: Choice) -> Bool {
  if round.number == 0 {
    return match choice {
      :yes => inbox.settled_on(:ready(round.author)) is not none
      :no => winner_count(inbox) >= inbox.group.quorum()
    }
  }

  before = Round { ..round, number: round.number - 1 }
  inbox.has_quorum(:confirm(before, choice))
    or (saw_both(inbox, before) and coin_shows(inbox, coin, before, choice))
}

pub spec fn may_decide(inbox: Inbox, coin: Coin, round: Round, choice: Choice) -> Bool {
  inbox.has_quorum(:confirm(round, choice)) and coin_shows(inbox, coin, round, choice)
}

// An office may act on a round's coin only once a quorum has confirmed something in that round.
pub spec fn coin_shows(inbox: Inbox, coin: Coin, round: Round, choice: Choice) -> Bool {
  inbox.has_quorum_of_answers(:confirm(round)) and coin.flip(round) == choice
}

pub spec fn saw_both(inbox: Inbox, round: Round) -> Bool {
  inbox.has_quorum(:estimate(round, :yes)) and inbox.has_quorum(:estimate(round, :no))
}

pub spec fn has_won(inbox: Inbox, author: Int) -> Bool {
  Size.of(author) is some(id) and inbox.has_quorum(:decide(id, :yes))
}

pub spec fn winner_count(inbox: Inbox) -> Int {
  range_list(0, inbox.group.size).count(author => has_won(inbox, author))
}
