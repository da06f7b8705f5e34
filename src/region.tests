// These play a harsher game than the simulation does. The faulty offices say anything at all, and
// the network starves some links, repeats messages and stops at any point.
import random
import ./helpers { forgery_of, report_of }
import ./message { Choice, Round }

data Letter { sender: OfficeId, recipient: OfficeId, message: Message }

// The first `faulty` offices are the faulty ones.
type Game { region: Region, faulty: Size, rng: random.Rng, pending: List<Letter> = [] }

fn Game.new(size: Size, faulty: Size, seed: Int) -> Game {
  members = List.filled_by(size, i => Member { report: report_of(i), is_faulty: i < faulty })
  var game = Game { region: Region(Coin { seed }, members), faulty, rng: random.new(seed) }
  for office in 0..size {
    if office >= faulty or game.rng.chance(0.7) { game.post(office, :report(report_of(office))) }
  }

  game
}

fn Game.post(edit self, sender: OfficeId, message: Message) {
  for recipient in @faulty..@region.group.size {
    @pending.push(Letter { sender, recipient, message })
  }
}

fn Game.deliver(edit self, letter: Letter) {
  for reply in @region.deliver(letter.sender, letter.recipient, letter.message) {
    @post(letter.recipient, reply)
  }
}

// A message for the same slot, or for estimates the same round, with any content.
fn Game.variation(edit self, sender: OfficeId, message: Message) -> Message {
  choice: Choice = if @rng.chance(0.5) { :yes } else { :no }
  match message {
    :report(_) => :report(version(sender, choice))
    :echo(author, _) => :echo(author, version(author, choice))
    :ready(author, _) => :ready(author, version(author, choice))
    :estimate(round, _) => :estimate(round, choice)
    :pick(round, _) => :pick(round, choice)
    :confirm(round, _) => :confirm(round, if @rng.chance(0.3) { none } else { choice })
    :decide(author, _) => :decide(author, choice)
  }
}

fn version(author: OfficeId, choice: Choice) -> Report {
  if choice == :yes { report_of(author) } else { forgery_of(author) }
}

// The last f offices rarely get to accept the second office's report, or hear the vote on it, until
// they have voted against it, and that vote's first picks are held up. So both choices get a start.
fn Game.is_starved(self, letter: Letter) -> Bool {
  if letter.message is :pick(Round { author: 1, number: 0 }, _) { return true }

  author = match letter.message {
    :report(_) | :echo(_, _) => return false
    :ready(author, _) | :decide(author, _) => author
    :estimate(round, _) | :pick(round, _) | :confirm(round, _) => round.author
  }

  against = Message.estimate(Round { author, number: 0 }, :no)
  author == 1
    and letter.recipient >= @region.group.quorum()
    and not @region.can_send(letter.recipient, against)
}

// Delivers a pending message, which the faulty offices may race with their own.
fn Game.step(edit self) {
  at = @rng.below(@pending.size)
  letter = copy @pending[at]
  if @is_starved(letter) and @rng.chance(0.999) { return }

  if @rng.chance(0.9) { _ = @pending.swap_remove(at) }
  for sender in 0..@faulty {
    if @rng.chance(0.4) {
      @deliver(Letter { ..letter, sender, message: @variation(sender, letter.message) })
    }
  }

  @deliver(letter)
}

fn Game.outcomes(self) -> List<Subset> {
  var outcomes = List<Subset>()
  for office in @faulty..@region.group.size {
    if @region.outcome(office) is some(outcome) { outcomes.push(outcome) }
  }

  outcomes
}

// Plays to the end, and checks that nobody who finished early has to take anything back.
fn Game.play(edit self) {
  var first: Subset? = none
  while not @pending.is_empty() {
    @step()
    if first is none { first = @outcomes().first() }
  }

  size = @region.group.size
  agreed = first else panic("nobody finished")
  expect @outcomes() == List.filled(size - @faulty, agreed)
  expect agreed.reports.count(report => report is not none) >= size - (size - 1) / 3
  for office in @faulty..size {
    expect agreed.reports[office] is none or agreed.reports[office] == report_of(office)
  }
}

table Shape    | size: Size | faulty: Size {
  four_honest  | 4          | 0
  one_of_four  | 4          | 1
  one_of_five  | 5          | 1
  one_of_six   | 6          | 1
  two_of_seven | 7          | 2
}

test "honest offices all finish alike, whatever the others say" (shape: Shape, seed: Int) {
  var game = Game(shape.size, shape.faulty, seed)
  game.play()
}

test "that game reaches split rounds, and late ones" {
  var splits = 0, late_rounds = 0
  for seed in 0..60 {
    var game = Game(4, 1, seed)
    game.play()
    outbox = game.region.offices[3].outbox
    for author in 0..4 {
      if outbox.has(:confirm(Round { author, number: 0 }, none)) { splits += 1 }
      if outbox.has_filled(:pick(Round { author, number: 4 })) { late_rounds += 1 }
    }
  }

  expect splits >= 15 and late_rounds >= 15
}

test "only a faulty office's messages can be made up" {
  region = Game(4, 1, 0).region
  expect region.can_send(0, :report(forgery_of(0)))
  expect region.can_send(1, :report(report_of(1)))
  expect not region.can_send(1, :report(forgery_of(1)))
  expect not region.can_send(4, :report(report_of(4)))
}
