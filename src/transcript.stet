// A line of text for each message that arrives.
import ./bulletin
import ./group { OfficeId }
import ./message { Report, Round }
import ./network { Envelope }
import ./survey { Survey }

pub fn line(survey: Survey, envelope: Envelope) -> Text {
  what = match envelope.message.value {
    :report(version) => "report {version_text(survey, envelope.sender, version)}"
    :echo(author, version) => "echo {version_text(survey, author, version)}"
    :ready(author, version) => "ready {version_text(survey, author, version)}"
    :estimate(round, choice) => "estimate {round_text(survey, round)}: {choice.name}"
    :pick(round, choice) => "pick {round_text(survey, round)}: {choice.name}"
    :confirm(round, choice) => "confirm {round_text(survey, round)}: {choice?.name else "split"}"
    :decide(author, choice) => "decide {name(survey, author)}: {choice.name}"
  }

  "{envelope.tick} {name(survey, envelope.sender)} -> {name(survey, envelope.recipient)}: {what}"
}

// A faulty office may vote on an office that doesn't exist.
fn name(survey: Survey, office: OfficeId) -> Text {
  if survey.offices.get(office) is some(filing) { filing.name } else { "(no such office)" }
}

fn round_text(survey: Survey, round: Round) -> Text {
  "{name(survey, round.author)}, round {round.number}"
}

fn version_text(survey: Survey, author: OfficeId, version: Report) -> Text {
  filing = survey.offices.get(author) else return name(survey, author)
  "{filing.name}: {bulletin.figures_text(survey, filing, version)}"
}
