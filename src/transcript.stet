// What the command shows of a simulation: a line for each message that arrives, and a summary.
import ./bulletin
import ./faults { Player }
import ./group { OfficeId }
import ./message { Report, Round }
import ./network { Envelope }
import ./simulation { Run }
import ./survey { Survey }

pub fn line(survey: Survey, envelope: Envelope) -> Text {
  what = match envelope.message.value {
    :report(version) => "report {version_text(survey, envelope.sender, version)}"
    :echo(author, version) => "echo {version_text(survey, author, version)}"
    :ready(author, version) => "ready {version_text(survey, author, version)}"
    :estimate(round, choice) => "estimate {round_text(survey, round)}: {choice.name}"
    :pick(round, choice) => "pick {round_text(survey, round)}: {choice.name}"
    :confirm(round, choice) => "confirm {round_text(survey, round)}: {choice?.name else "split"}"
    :decide(author, choice) => "decide {name(survey, author)}: {choice.name}"
  }

  "{envelope.tick} {name(survey, envelope.sender)} -> {name(survey, envelope.recipient)}: {what}"
}

// A faulty office may vote on an office that doesn't exist.
fn name(survey: Survey, office: OfficeId) -> Text {
  if survey.offices.get(office) is some(filing) { filing.name } else { "(no such office)" }
}

fn round_text(survey: Survey, round: Round) -> Text {
  "{name(survey, round.author)}, round {round.number}"
}

fn version_text(survey: Survey, author: OfficeId, version: Report) -> Text {
  filing = survey.offices.get(author) else return name(survey, author)
  "{filing.name}: {bulletin.figures_text(survey, filing, version)}"
}

// What only the simulator knows. No office can tell which of the others are faulty.
pub fn summary(survey: Survey, players: [Player], run: Run, seed: Int) -> Text {
  honest = players.count(player => not player.behavior.is_faulty)
  var text = "Simulation (seed {seed})\n"
  text.add(
    "  All {honest} honest offices agreed. {run.message_count.with_commas()} messages were sent.\n"
  )
  for office, player in players {
    if player.behavior == :prompt { continue }
    text.add("  {survey.offices[office].name} was {player.behavior.name}")
    if run.subset.reports[office] is some(version) and version != player.report {
      text.add(", and the agreed version of its report is the false one")
    }

    text.add(".\n")
  }

  text
}
