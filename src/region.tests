// These play a harsher game than the simulation does. The faulty offices say anything at all, and
// the network starves some links, repeats messages and stops at any point.
import random
import ./helpers { forgery_of, report_of }
import ./message { Choice, Round }
import ./schedule { Letter, Schedule, Tactic, honest_offices, was_split }

type Game {
  region: Region,
  schedule: Schedule,
  rng: random.Rng,
  // The faulty offices fall silent after this many messages, perhaps having helped only some.
  lies_left: Int,
  pending: List<Letter> = [],
}

// The seed decides which offices are faulty, and whom the network attacks.
fn Game.new(size: Size, faulty: Size, tactic: Tactic, seed: Int) -> Game {
  var rng = random.new(seed), is_faulty = List.filled_by(size, i => i < faulty)
  rng.shuffle(edit is_faulty)
  members = List.filled_by(size, i => Member { report: report_of(i), is_faulty: is_faulty[i] })
  region = Region(Coin { seed }, members)
  var game = Game {
    schedule: Schedule.draw(edit rng, tactic, region),
    lies_left: if rng.chance(0.3) { rng.below(2 * size.pow(3)) } else { Int.max_value() },
    region,
    rng,
  }

  for office in 0..size {
    if not is_faulty[office] or game.rng.chance(0.7) {
      game.post(office, :report(report_of(office)))
    }
  }

  game
}

fn Game.post(edit self, sender: OfficeId, message: Message) {
  for recipient in honest_offices(@region) { @pending.push(Letter { sender, recipient, message }) }
}

fn Game.deliver(edit self, letter: Letter) {
  for reply in @region.deliver(letter.sender, letter.recipient, letter.message) {
    @post(letter.recipient, reply)
  }
}

// A message for the same slot, or for estimates the same round, with any content.
fn Game.variation(edit self, letter: Letter) -> Message {
  if @schedule.best_lie(@region, letter) is some(lie) { return lie }

  choice: Choice = if @rng.chance(0.5) { :yes } else { :no }
  match letter.message {
    :report(_) => :report(version(letter.sender, choice))
    :echo(author, _) => :echo(author, version(author, choice))
    :ready(author, _) => :ready(author, version(author, choice))
    :estimate(round, _) => :estimate(round, choice)
    :pick(round, _) => :pick(round, choice)
    :confirm(round, _) => :confirm(round, if @rng.chance(0.3) { none } else { choice })
    :decide(author, _) => :decide(author, choice)
  }
}

fn version(author: OfficeId, choice: Choice) -> Report {
  if choice == :yes { report_of(author) } else { forgery_of(author) }
}

// Delivers a pending message, which the faulty offices may race with their own.
fn Game.step(edit self) {
  at = @rng.below(@pending.size)
  letter = copy @pending[at]
  if @schedule.holds(@region, letter) and @rng.chance(0.999) { return }

  if @rng.chance(0.9) { _ = @pending.swap_remove(at) }
  eagerness = if @schedule.tactic == :defy_coin { 1.0 } else { 0.4 }
  for sender in 0..@region.group.size {
    if @region.members[sender].is_faulty and @lies_left > 0 and @rng.chance(eagerness) {
      @lies_left -= 1
      @deliver(Letter { ..letter, sender, message: @variation(Letter { ..letter, sender }) })
    }
  }

  @deliver(letter)
}

fn Game.outcomes(self) -> List<Subset> {
  honest_offices(@region).filter_map(office => @region.outcome(office))
}

// Plays to the end, and checks that nobody who finished early has to take anything back.
fn Game.play(edit self) -> Subset {
  var first: Subset? = none
  while not @pending.is_empty() {
    @step()
    if first is none { first = @outcomes().first() }
  }

  size = @region.group.size
  honest = honest_offices(@region)
  agreed = first else panic("nobody finished")
  expect @outcomes() == List.filled(honest.size, agreed)
  expect agreed.reports.count(report => report is not none) >= size - (size - 1) / 3
  for office in honest {
    expect agreed.reports[office] is none or agreed.reports[office] == report_of(office)
  }

  agreed
}

table Shape    | size: Size | faulty: Size {
  four_honest  | 4          | 0
  one_of_four  | 4          | 1
  one_of_five  | 5          | 1
  one_of_six   | 6          | 1
  two_of_seven | 7          | 2
}

test "honest offices all finish alike, whatever the others say" (
  shape: Shape,
  tactic: Tactic,
  seed: Int,
) {
  var game = Game(shape.size, shape.faulty, tactic, seed)
  _ = game.play()
}

test "each tactic, against each shape of group" {
  shape = each(Shape.all)
  var game = Game(shape.size, shape.faulty, each(Tactic.all), 1)
  _ = game.play()
}

test "that game reaches split rounds, and late ones" {
  var splits = 0, late_rounds = 0
  var liars = Set<Int>(), split_votes = Set<(Int, Bool)>()
  for seed in 0..100 {
    var game = Game(4, 1, :split_start, seed)
    agreed = game.play()
    liars.add(game.region.members.find_where(member => member.is_faulty) else panic("one is"))
    outbox = game.region.offices[game.schedule.victims[0]].outbox
    for author in 0..4 {
      if outbox.has_filled(:pick(Round { author, number: 4 })) { late_rounds += 1 }
      if outbox.has(:confirm(Round { author, number: 0 }, none)) {
        splits += 1
        split_votes.add((author, agreed.reports[author] is none))
      }
    }
  }

  expect splits >= 25 and late_rounds >= 25

  // Each office is the faulty one, and has its report both win and lose a split vote.
  expect liars.size == 4 and split_votes.size == 8
}

test "a network that knows the coin can keep a vote split, but can't break the agreement" {
  var long_splits = 0
  for seed in 0..100 {
    var game = Game(4, 1, :defy_coin, seed)
    _ = game.play()
    if was_split(game.region, Round { author: game.schedule.target, number: 3 }) {
      long_splits += 1
    }
  }

  expect long_splits >= 15
}

test "only a faulty office's messages can be made up" {
  members = List.filled_by(4, i => Member { report: report_of(i), is_faulty: i == 0 })
  region = Region(Coin { seed: 0 }, members)
  expect region.can_send(0, :report(forgery_of(0)))
  expect region.can_send(1, :report(report_of(1)))
  expect not region.can_send(1, :report(forgery_of(1)))
  expect not region.can_send(4, :report(report_of(4)))
}
