import ./helpers { dry, four, test_coin, wet }
import ./message { Choice, Round }

// Gives the office the same message from each of these senders, and returns all that it sends.
fn Office.hear(edit self, senders: [OfficeId], message: Message) -> List<Message> {
  var sent = List<Message>()
  for sender in senders { sent.append(@receive(sender, message)) }
  sent
}

fn new_office() -> Office { Office(four, test_coin, dry) }

fn opening(author: OfficeId, choice: Choice) -> Message {
  :estimate(Round { author, number: 0 }, choice)
}

test "an office echoes only the first version that an author sends it" {
  var office = new_office()
  expect office.hear([3], :report(dry)) == [:echo(3, dry)]
  expect office.hear([3], :report(wet)) == []
}

test "an office vouches for a version once a quorum has echoed it" {
  var office = new_office()
  expect office.hear([0, 1], :echo(3, dry)) == []
  expect office.hear([3], :echo(3, wet)) == []
  expect office.hear([2], :echo(3, dry)) == [:ready(3, dry)]
}

test "an office that was sent another version still accepts the quorum's" {
  var office = new_office()
  expect office.hear([3], :report(wet)) == [:echo(3, wet)]
  expect office.hear([1], :ready(3, dry)) == []
  expect office.hear([2], :ready(3, dry)) == [:ready(3, dry)]
  expect broadcast.accepted(office.inbox, 3) is none
  expect office.hear([0], :ready(3, dry)) == [opening(3, :yes)]
  expect broadcast.accepted(office.inbox, 3) == dry
}

const first = Round { author: 2, number: 0 }
const second = Round { author: 2, number: 1 }

test "a choice needs two estimates to be passed on, three to be picked, and three picks" {
  var office = new_office()
  choice = each(Choice.all)
  expect office.hear([3], :estimate(first, choice)) == []
  expect office.hear([2], :estimate(first, choice)) == [:estimate(first, choice)]
  expect office.hear([1], :estimate(first, choice)) == [:pick(first, choice)]
  expect office.hear([3, 2], :pick(first, choice)) == []
  expect office.hear([1], :pick(first, choice)) == [:confirm(first, choice)]
}

test "a confirmed choice is carried on, and decided only if the coin matches" {
  var office = new_office()
  choice = each(Choice.all)
  expect office.hear([1, 2], :confirm(first, choice)) == []

  var expected: List<Message> = [:estimate(second, choice)]
  if choice == test_coin.flip(first) { expected.push(:decide(2, choice)) }
  expect office.hear([3], :confirm(first, choice)) == expected
}

test "a split round follows the coin, once a quorum has confirmed" {
  var office = new_office()
  _ = office.hear([1, 2, 3], :estimate(first, :yes))
  expect office.hear([1, 2, 3], :estimate(first, :no))
    == [:estimate(first, :no), :confirm(first, none)]
  expect office.hear([1, 2], :confirm(first, none)) == []
  expect office.hear([3], :confirm(first, :yes)) == [:estimate(second, test_coin.flip(first))]
}

test "one office can't make a round split by saying that it is" {
  var office = new_office()
  _ = office.hear([1, 2, 3], :estimate(first, :yes))
  expect office.hear([1, 2], :confirm(first, :yes)) == []
  expect office.hear([3], :confirm(first, none)) == []
}

test "two decisions are joined, and three end the vote" {
  var office = new_office()
  expect office.hear([3], :decide(2, :no)) == []
  expect office.hear([2], :decide(2, :no)) == [:decide(2, :no)]
  expect vote.decision(office.inbox, 2) is none
  _ = office.hear([1], :decide(2, :no))
  expect vote.decision(office.inbox, 2) == :no
  expect office.hear([1, 2, 3], :estimate(first, :no)) == []
}

test "an office votes against a missing report only after three others have won" {
  var office = new_office()
  for author in 0..3 {
    expect office.hear([0, 1, 2], :ready(author, dry))
      == [:ready(author, dry), opening(author, :yes)]
  }

  expect office.hear([0, 1, 2], :decide(0, :yes)) == [:decide(0, :yes)]
  expect office.hear([0, 1, 2], :decide(1, :yes)) == [:decide(1, :yes)]
  expect office.hear([0, 1, 2], :decide(2, :yes)) == [:decide(2, :yes), opening(3, :no)]

  // It doesn't change its vote when the report turns up.
  expect office.hear([0, 1, 2], :ready(3, dry)) == [:ready(3, dry)]
}

test "an office finishes only when every vote has ended and every winner has arrived" {
  var office = new_office()
  for author in 0..3 { _ = office.hear([0, 1, 2], :decide(author, :yes)) }
  for author in [0, 1, 3] { _ = office.hear([0, 1, 2], :ready(author, dry)) }

  steps: List<Message> = [:decide(3, :no), :ready(2, wet)]
  for step in each(steps, steps.reversed()) {
    expect subset.outcome(office.inbox) is none
    _ = office.hear([0, 1, 2], step)
  }

  expect subset.outcome(office.inbox) == subset.Subset { reports: [dry, dry, wet, none] }
}
