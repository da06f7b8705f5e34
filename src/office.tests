import ./helpers { dry, four, wet }

// Gives the office the same message from each of these senders, and returns all that it sends.
fn Office.hear(edit self, senders: [OfficeId], message: Message) -> List<Message> {
  var sent = List<Message>()
  for sender in senders { sent.append(@receive(sender, message)) }
  sent
}

fn new_office() -> Office { Office(four, dry) }

test "an office echoes only the first version that an author sends it" {
  var office = new_office()
  expect office.hear([3], :report(dry)) == [:echo(3, dry)]
  expect office.hear([3], :report(wet)) == []
}

test "an office vouches for a version once a quorum has echoed it" {
  var office = new_office()
  expect office.hear([0, 1], :echo(3, dry)) == []
  expect office.hear([3], :echo(3, wet)) == []
  expect office.hear([2], :echo(3, dry)) == [:ready(3, dry)]
}

test "an office that was sent another version still accepts the quorum's" {
  var office = new_office()
  expect office.hear([3], :report(wet)) == [:echo(3, wet)]
  expect office.hear([1], :ready(3, dry)) == []
  expect office.hear([2], :ready(3, dry)) == [:ready(3, dry)]
  expect broadcast.accepted(office.inbox, 3) is none
  _ = office.hear([0], :ready(3, dry))
  expect broadcast.accepted(office.inbox, 3) == dry
}
