// The ways that a simulated office can misbehave.
import random
import ./group { OfficeId }
import ./message { Choice, Message, Millimeters, Report, Round }
import ./survey { Filing, Survey }

// A slow office is honest, though nobody else can tell it from one that has stopped.
pub table Behavior | is_faulty: Bool {
  prompt           | false
  slow             | false
  silent           | true
  conflicting      | true
  erratic          | true
}

// `forgery` is the false version of this office's report, which any liar may spread.
pub data Player { report: Report, forgery: Report, behavior: Behavior }

// The false version of a report, which hides each shortfall and invents one everywhere else.
pub fn forge(survey: Survey, filing: Filing) -> Report {
  var figures = List<Millimeters>()
  for position, rainfall in filing.report.figures {
    normal = survey.districts[filing.districts[position]].normal
    figures.push(if rainfall < normal { normal } else { 0 })
  }

  Report { figures }
}

// The faulty offices work together: they tell the same lies, to the same half of the honest ones.
pub type Adversary { rng: random.Rng, players: List<Player>, is_misled: List<Bool> }

pub fn Adversary.new(take rng: random.Rng, players: [Player]) -> Adversary {
  var honest = List<OfficeId>()
  for office, player in players {
    if not player.behavior.is_faulty { honest.push(office) }
  }

  half = (honest.size + rng.below(2)) / 2
  var is_misled = List.filled(players.size, false)
  for office in rng.sample(honest, half) { is_misled[office] = true }
  Adversary { rng, players, is_misled }
}

// What the sender really tells this recipient, where an honest office would send `truth`.
pub fn Adversary.tell(
  edit self,
  sender: OfficeId,
  recipient: OfficeId,
  truth: Frozen<Message>,
) -> List<Frozen<Message>> {
  match @players[sender].behavior {
    :prompt | :slow => [truth]
    :silent => []
    :conflicting => [if @is_misled[recipient] { @lie(sender, truth.value) } else { truth }]
    :erratic => match @rng.below(5) {
      0 => []
      1 => [truth, truth]
      2 => [@lie(sender, truth.value)]
      3 => [@lie(sender, truth.value), truth]
      else => [truth, @noise()]
    }
  }
}

// Another message of the same kind, with the other version or the other choice.
fn Adversary.lie(self, sender: OfficeId, truth: Message) -> Frozen<Message> {
  lie: Message = match truth {
    :report(_) => :report(@players[sender].forgery)
    :echo(author, _) => :echo(author, @players[author].forgery)
    :ready(author, _) => :ready(author, @players[author].forgery)
    :estimate(round, choice) => :estimate(round, opposite(choice))
    :pick(round, choice) => :pick(round, opposite(choice))
    :confirm(round, choice) => :confirm(round, opposite(choice else :yes))
    :decide(author, choice) => :decide(author, opposite(choice))
  }

  Frozen.of(lie)
}

// A vote that nothing has prompted, perhaps in a later round or on an office that doesn't exist.
fn Adversary.noise(edit self) -> Frozen<Message> {
  round = Round { author: @rng.below(@players.size + 1), number: @rng.below(5) }
  choice: Choice = if @rng.below(2) == 0 { :yes } else { :no }
  noise: Message = match @rng.below(4) {
    0 => :estimate(round, choice)
    1 => :pick(round, choice)
    2 => :confirm(round, none)
    else => :decide(round.author, choice)
  }

  Frozen.of(noise)
}

table opposite(choice: Choice) -> Choice {
  :yes => :no
  :no  => :yes
}
