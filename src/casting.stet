// Which part each office plays in the simulation.
import ./faults { Behavior, Player, forge }
import ./invalid { Invalid }
import ./options { Options }
import ./survey { Survey }

// Gives each office the behavior that the options ask for.
pub fn cast(survey: Survey, options: Options) -> List<Player> {
  // Each office files the survey's figures, and the faults are few enough for the proofs to apply.
  claim if succeeds {
    result.size == survey.offices.size
      and (every office, player in result { player.report == survey.offices[office].report })
      and 3 * result.count(player => player.behavior.is_faulty) < result.size
  }

  var players = survey.offices.map(filing => {
    Player { report: filing.report, forgery: forge(survey, filing), behavior: :prompt }
  })

  assign(edit players, survey, options.silent, :silent)
  assign(edit players, survey, options.conflicting, :conflicting)
  assign(edit players, survey, options.erratic, :erratic)
  assign(edit players, survey, options.slow, :slow)

  faulty = players.count(player => player.behavior.is_faulty)
  tolerated = survey.group().max_faulty()
  if faulty > tolerated {
    fail Invalid {
      reason: "{players.size} offices can agree with at most {tolerated} faulty, and this has {faulty}",
    }
  }

  players
}

fn assign(edit players: List<Player>, survey: Survey, names: [Text], behavior: Behavior) {
  for name in names {
    office = survey.find_office(name) else fail Invalid { reason: "no office is named \"{name}\"" }
    if players[office].behavior != :prompt { fail Invalid { reason: "{name} is named twice" } }
    players[office].behavior = behavior
  }
}
