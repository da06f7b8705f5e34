// A yes-or-no agreement with no deadline, by binding crusader agreement and a shared coin (Abraham,
// Ben-David and Yandamuri, 2022).
//
// A round has three steps: estimate, pick and confirm. It ends either on the one choice that a
// quorum confirmed, or split. An office carries that choice into the next round, or the coin's if
// it saw a split. So when the coin matches the confirmed choice, everyone carries the same one, the
// other can never come back, and it's safe to decide.
//
// There's no current round. An office goes on answering in earlier ones, for those who are behind.
import ./coin { Coin }
import ./duty
import ./group { OfficeId }
import ./inbox { Inbox }
import ./message { Choice, Message, Round }
import ./outbox { Outbox }
import ./warrant

// Begins a round with this choice, unless the office has an estimate there already.
pub fn begin(outbox: Outbox, round: Round, choice: Choice) -> List<Message> {
  has_begun = outbox.has(:estimate(round, :yes)) or outbox.has(:estimate(round, :no))
  if has_begun { [] } else { [:estimate(round, choice)] }
}

// Offices that began new rounds of a vote that they knew had ended would never fall quiet.
pub spec fn prolongs_an_ended_vote(inbox: Inbox, reply: Message) -> Bool {
  reply is :estimate(round, _) and round.number > 0 and duty.has_decision(inbox, round.author)
}

// All that the office may say, given what it has heard in this round.
pub fn play(inbox: Inbox, outbox: Outbox, coin: Coin, round: Round) -> List<Message> {
  claim every reply in result { warrant.allows(inbox, coin, reply) }
  claim every reply in result { not prolongs_an_ended_vote(inbox, reply) }
  claim every later: Outbox {
    if duty.records(outbox, later, result) { duty.is_done_in_round(inbox, later, coin, round) }
  }

  // A quorum's decisions bring everyone else along, so they don't need us any more.
  if decision(inbox, round.author) is not none { return [] }

  var replies = back(inbox, round, :yes) + back(inbox, round, :no)
  if is_split(inbox, round) { replies.push(:confirm(round, none)) }
  replies + end_round(inbox, outbox, coin, round)
}

// The steps that one choice has earned.
fn back(inbox: Inbox, round: Round, choice: Choice) -> List<Message> {
  var replies = List<Message>()
  estimate = Message.estimate(round, choice)
  if inbox.has_honest_backer(estimate) { replies.push(estimate) }
  if inbox.has_quorum(estimate) { replies.push(:pick(round, choice)) }
  if inbox.has_quorum(:pick(round, choice)) { replies.push(:confirm(round, choice)) }
  replies
}

fn is_split(inbox: Inbox, round: Round) -> Bool {
  inbox.has_quorum(:estimate(round, :yes)) and inbox.has_quorum(:estimate(round, :no))
}

// The coin is only flipped once a quorum has confirmed. By then it's fixed which choice the round
// can end on, so seeing the coin doesn't help anyone to steer the round away from it.
fn end_round(inbox: Inbox, outbox: Outbox, coin: Coin, round: Round) -> List<Message> {
  claim every reply in result { warrant.allows(inbox, coin, reply) }

  if not inbox.has_quorum_of_answers(:confirm(round)) { return [] }

  next = Round { ..round, number: round.number + 1 }
  side = coin.flip(round)
  if inbox.settled_on(:confirm(round)) is some(:confirm(_, some(choice))) {
    var replies = begin(outbox, next, choice)
    if choice == side { replies.push(:decide(round.author, choice)) }
    return replies
  }

  if is_split(inbox, round) { begin(outbox, next, side) } else { [] }
}

// Joins an honest office that has decided.
pub fn answer_decide(inbox: Inbox, author: OfficeId, choice: Choice) -> List<Message> {
  if inbox.has_honest_backer(:decide(author, choice)) { [:decide(author, choice)] } else { [] }
}

// How the vote on this author's report ended, if it has.
pub fn decision(inbox: Inbox, author: OfficeId) -> Choice? {
  :decide(_, choice) = try inbox.settled_on(:decide(author)) else return none
  choice
}
