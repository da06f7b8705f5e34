// Hostile networks for tests. Each one holds some messages back for as long as it can.
import random
import ./group { OfficeId }
import ./message { Choice, Message, Round }
import ./region { Region }

pub data Letter { sender: OfficeId, recipient: OfficeId, message: Message }

pub type Tactic =
  | fair            // It holds nothing.
  | deaf_victims    // The victims hear nothing.
  | mute_victims    // Nobody hears the victims.
  | cut_links       // Some pairs of offices are cut off, in one direction.
  | late_versions   // The victims learn how the votes ended before they have the reports.
  | late_decisions  // The victims go on voting after the others have finished.
  | split_start     // One vote begins with both choices, and its first picks are held up.
  | defy_coin       // It knows the coin, and keeps that vote split for round after round.

// A network that knows the coin could keep a vote open for ever, so this one gives up.
const defied_rounds = 5

// `target` is the author whose vote is attacked, and `victims` are some of the honest offices.
pub data Schedule { tactic: Tactic, target: OfficeId, victims: List<OfficeId>, cuts: List<Bool> }

pub fn Schedule.draw(edit rng: random.Rng, tactic: Tactic, region: Region) -> Schedule {
  size = region.group.size
  honest = honest_offices(region)
  f = region.group.max_faulty()

  // If there are enough honest offices, those on each side of a split don't need a liar's help.
  count = if tactic == :split_start and honest.size >= 2 * f + 2 { f + 1 } else { f }
  Schedule {
    tactic,
    target: rng.below(size),
    victims: rng.sample(honest, count),
    cuts: List.filled_by(size * size, _ => rng.chance(0.3)),
  }
}

pub fn honest_offices(region: Region) -> List<OfficeId> {
  var honest = List<OfficeId>()
  for office, member in region.members {
    if not member.is_faulty { honest.push(office) }
  }

  honest
}

pub fn Schedule.holds(self, region: Region, letter: Letter) -> Bool {
  is_victim = @victims.has(letter.recipient)
  match @tactic {
    :fair => false
    :deaf_victims => is_victim
    :mute_victims => @victims.has(letter.sender)
    :cut_links => @cuts[letter.sender * region.group.size + letter.recipient]
    :late_versions => is_victim and letter.message is :ready(_, _)
    :late_decisions => is_victim and letter.message is :decide(_, _)
    :split_start => letter.message is :pick(round, _)
        and round == Round { author: @target, number: 0 }
      or @hides_target(region, letter)
    :defy_coin => @hides_target(region, letter) or @steers(region, letter)
  }
}

// The victims can't accept the target's report, or hear the vote on it, until they vote against it.
fn Schedule.hides_target(self, region: Region, letter: Letter) -> Bool {
  author = match letter.message {
    :report(_) | :echo(_, _) => return false
    :ready(author, _) | :decide(author, _) => author
    :estimate(round, _) | :pick(round, _) | :confirm(round, _) => round.author
  }

  against = Message.estimate(Round { author, number: 0 }, :no)
  author == @target
    and @victims.has(letter.recipient)
    and not region.can_send(letter.recipient, against)
}

// It has the victims see a split and follow the coin, while the others carry on the opposite side.
fn Schedule.steers(self, region: Region, letter: Letter) -> Bool {
  round = match letter.message {
    :estimate(round, _) | :pick(round, _) | :confirm(round, _) => round
    else => return false
  }

  side = @defied_side(region, round) else return false
  next = Round { ..round, number: round.number + 1 }
  is_victim = @victims.has(letter.recipient)
  awaited: List<Message> = match letter.message {
    :estimate(_, _) if is_victim => [:estimate(round, :yes), :estimate(round, :no)]
    :pick(_, _) if is_victim => [:confirm(round, none)]
    :estimate(_, choice) if choice != side => [:confirm(round, side)]
    :confirm(_, none) if not is_victim => [:estimate(next, side)]
    else => return false
  }

  not awaited.any(message => region.can_send(letter.recipient, message))
}

// What a faulty office should say beside this letter, if this is a round that's being steered.
pub fn Schedule.best_lie(self, region: Region, letter: Letter) -> Message? {
  match letter.message {
    :estimate(round, choice) if @defied_side(region, round) is not none => :estimate(round, choice)
    :pick(round, _) => :pick(round, try @defied_side(region, round))
    :confirm(round, _) => {
      side = try @defied_side(region, round)
      :confirm(round, if @victims.has(letter.recipient) { none } else { side })
    }
    else => none
  }
}

// The side that the coin won't show, if this is a round that it steers.
fn Schedule.defied_side(self, region: Region, round: Round) -> Choice? {
  if @tactic != :defy_coin or round.author != @target or round.number >= defied_rounds {
    return none
  }

  if region.coin.flip(round) == :yes { :no } else { :yes }
}

// Whether an honest office saw this round split.
pub fn was_split(region: Region, round: Round) -> Bool {
  honest_offices(region).any(office => region.can_send(office, :confirm(round, none)))
}
