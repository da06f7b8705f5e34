// The rules that users rely on, proved for every Region. That covers any number of offices, any
// order of messages, any seed, and anything that the faulty offices say.
import ./group { OfficeId }
import ./history { History, honest_backer }
import ./message { Choice, Message, Report, Round }
import ./region { Region }
import ./subset { Subset }

// Honest offices that finish include the same versions of the same reports, even if one of them
// finishes earlier. `early` and `late` may be the same region, and `a` and `b` the same office.
pub proof fn offices_agree(early: Region, late: Region, a: OfficeId, b: OfficeId) {
  require early.history().precedes(late.history()), a < early.group.size, b < late.group.size
  claim if early.outcome(a) is some(first) and late.outcome(b) is some(second) { first == second }

  if early.outcome(a) is some(first) and late.outcome(b) is some(second) {
    prove late.history().supports(first)
    prove every author in 0..late.group.size {
      first.reports[author] == second.reports[author]
    } by {
      decisions_agree(late.history(), author)
      if first.reports[author] is some(x) and second.reports[author] is some(y) {
        versions_agree(late.history(), author, x, y)
      }
    }
  }
}

// A bulletin has at least n - f reports, and so at least three.
pub proof fn enough_are_included(region: Region, office: OfficeId) {
  require office < region.group.size
  claim if region.outcome(office) is some(subset) {
    subset.included_count() >= max(3, region.group.size - (region.group.size - 1) / 3)
  }

  if region.outcome(office) is some(subset) {
    history = region.history()
    prove every author in 0..region.group.size {
      if history.has_won(author) { subset.includes(author) }
    } by {
      decisions_agree(history, author)
    }

    prove history.winner_count() <= subset.included_count()
    prove every author in 0..region.group.size {
      if not subset.includes(author) { history.winner_count() >= region.group.quorum() }
    } by {
      loss_needs_winners(history, author)
    }
  }
}

// If an honest office's report is included, it has the figures that the office filed.
pub proof fn honest_reports_are_intact(region: Region, office: OfficeId, author: OfficeId) {
  require office < region.group.size, author < region.group.size
  require not region.members[author].is_faulty
  claim if region.outcome(office) is some(subset) and subset.reports[author] is some(version) {
    version == region.members[author].report
  }

  if region.outcome(office) is some(subset) and subset.reports[author] is some(version) {
    honest_backer(region.history(), :echo(author, version))
  }
}

// No honest office votes against a report until n - f reports have won their votes.
pub proof fn nobody_is_voted_down_early(region: Region, round: Round) {
  claim if region.history().was_said(:estimate(round, :no)) {
    region.history().winner_count() >= region.group.quorum()
  }

  if region.history().was_said(:estimate(round, :no)) {
    estimate_goes_back(region.history(), round, :no)
  }
}

// A report that has won its vote is in every bulletin.
pub proof fn winners_are_included(region: Region, office: OfficeId, author: OfficeId) {
  require office < region.group.size, author < region.group.size, region.history().has_won(author)
  claim if region.outcome(office) is some(subset) { subset.includes(author) }

  decisions_agree(region.history(), author)
}

// Two quorums share an honest office, which fills a slot only once.
pub proof fn quorums_agree(history: History, a: Message, b: Message) {
  require history.is_sound(), history.has_quorum(a), history.has_quorum(b), a.slot() == b.slot()
  claim a == b

  offices = range_list(0, history.group.size)
  prove history.support(a) + history.support(b)
    <= history.group.size
      + offices.count(office => history.backs(office, a) and history.backs(office, b))
  prove any office in offices { history.has_said(office, a) and history.has_said(office, b) }
}

proof fn versions_agree(history: History, author: OfficeId, a: Report, b: Report) {
  require history.is_sound(),
    history.was_said(:ready(author, a)),
    history.was_said(:ready(author, b))
  claim a == b

  quorums_agree(history, :echo(author, a), :echo(author, b))
}

pub proof fn confirmed_was_estimated(history: History, round: Round, choice: Choice) {
  require history.is_sound()
  claim if history.has_quorum(:confirm(round, choice)) {
    history.was_said(:estimate(round, choice))
  }

  // An honest office confirmed it, so an honest one picked it, so an honest one estimated it.
  honest_backer(history, :confirm(round, choice))
}

// A choice can't appear in a later round unless an honest office began the vote with it.
pub proof fn estimate_goes_back(history: History, round: Round, choice: Choice) {
  require history.is_sound(), history.was_said(:estimate(round, choice))
  claim history.was_said(:estimate(Round { ..round, number: 0 }, choice))
  decreases round.number

  if round.number > 0 {
    before = Round { ..round, number: round.number - 1 }
    confirmed_was_estimated(history, before, choice)
    estimate_goes_back(history, before, choice)
  }
}

// Once a round locks a choice, no honest office estimates the other in any later round.
proof fn lock_holds(history: History, locked: Round, choice: Choice, round: Round, other: Choice) {
  require history.is_sound(), history.locks(locked, choice)
  require round.author == locked.author, round.number > locked.number
  require history.was_said(:estimate(round, other))
  claim other == choice
  decreases round.number

  before = Round { ..round, number: round.number - 1 }
  if before == locked {
    if history.has_quorum(:confirm(before, other)) {
      quorums_agree(history, :confirm(locked, choice), :confirm(locked, other))
    }
  } else {
    confirmed_was_estimated(history, before, other)
    lock_holds(history, locked, choice, before, other)
  }
}

pub proof fn locks_agree(history: History, author: OfficeId, yes_at: Size, no_at: Size) {
  require history.is_sound(), history.locks(Round { author, number: yes_at }, :yes)
  claim not history.locks(Round { author, number: no_at }, :no)

  yes_round = Round { author, number: yes_at }
  no_round = Round { author, number: no_at }
  if history.locks(no_round, :no) {
    // Whichever round is later has an estimate that the earlier one's lock rules out.
    confirmed_was_estimated(history, no_round, :no)
    confirmed_was_estimated(history, yes_round, :yes)
    if yes_at < no_at { lock_holds(history, yes_round, :yes, no_round, :no) }
    if no_at < yes_at { lock_holds(history, no_round, :no, yes_round, :yes) }
  }
}

pub proof fn decisions_agree(history: History, author: OfficeId) {
  require history.is_sound()
  claim not (history.was_said(:decide(author, :yes)) and history.was_said(:decide(author, :no)))

  prove every yes_at: Size {
    if history.locks(Round { author, number: yes_at }, :yes) {
      not history.has_grounds(:decide(author, :no))
    }
  } by {
    prove every no_at: Size { not history.locks(Round { author, number: no_at }, :no) } by {
      locks_agree(history, author, yes_at, no_at)
    }
  }
}

pub proof fn loss_needs_winners(history: History, author: OfficeId) {
  require history.is_sound(), history.was_said(:decide(author, :no))
  claim history.winner_count() >= history.group.quorum()

  prove every number: Size {
    if history.locks(Round { author, number }, :no) {
      history.winner_count() >= history.group.quorum()
    }
  } by {
    confirmed_was_estimated(history, Round { author, number }, :no)
    estimate_goes_back(history, Round { author, number }, :no)
  }
}
