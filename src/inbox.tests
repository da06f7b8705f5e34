import ./helpers { dry, four, wet }

test "two offices of four include an honest one, and three are a quorum" {
  var inbox = Inbox(four)
  echo = Message.echo(0, dry)
  for sender in 0..4 {
    expect inbox.add(sender, echo) and inbox.has(sender, echo)
    expect inbox.has_honest_backer(echo) == (sender >= 1)
    expect inbox.has_quorum(echo) == (sender >= 2)
    expect (inbox.settled_on(:echo(0)) == echo) == (sender >= 2)
  }
}

test "an office that repeats itself or changes its answer is counted once" {
  var inbox = Inbox(four)
  expect inbox.add(3, :echo(0, dry))
  expect not inbox.add(3, :echo(0, dry))
  expect not inbox.add(3, :echo(0, wet))
  expect inbox.count(:echo(0, dry)) == 1 and inbox.count(:echo(0, wet)) == 0
}

test "different versions and different authors don't add up" {
  var inbox = Inbox(four)
  expect inbox.add(0, :echo(0, dry)) and inbox.add(1, :echo(0, wet)) and inbox.add(2, :echo(1, dry))
  expect not inbox.has_honest_backer(:echo(0, dry))
  expect inbox.settled_on(:echo(0)) is none

  expect not inbox.has_quorum_of_answers(:echo(0))
  expect inbox.add(2, :echo(0, wet)) and inbox.has_quorum_of_answers(:echo(0))
}
