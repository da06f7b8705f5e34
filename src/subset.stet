// Agreement on a common subset (Ben-Or, Kelmer and Rabin, 1994), which joins each report's
// broadcast to the vote on it.
import ./broadcast
import ./duty
import ./group { OfficeId }
import ./inbox { Inbox }
import ./message { Message, Report, Round }
import ./outbox { Outbox }
import ./vote
import ./warrant

// For each office, the version of its report that's included, or none if it's left out.
pub data Subset { reports: List<Report?> }

pub spec fn Subset.includes(self, office: Int) -> Bool { @reports.get(office) is some(some(_)) }

pub spec fn Subset.included_count(self) -> Int {
  range_list(0, @reports.size).count(office => @includes(office))
}

// An office votes for a report as soon as it has accepted a version.
pub fn vote_for(inbox: Inbox, outbox: Outbox, author: OfficeId) -> List<Message> {
  if broadcast.accepted(inbox, author) is none { return [] }
  vote.begin(outbox, Round { author, number: 0 }, :yes)
}

// It votes against those that are still missing only once a quorum of reports have won their votes.
// Having just accepted that many isn't enough: offices could each accept a different quorum, and
// between them vote down too many.
pub fn vote_against_missing(inbox: Inbox, outbox: Outbox) -> List<Message> {
  claim every reply in result {
    reply is :estimate(Round { number: 0, .. }, :no)
      and warrant.winner_count(inbox) >= inbox.group.quorum()
  }

  claim every later: Outbox {
    if duty.records(outbox, later, result) { duty.has_voted_on_the_rest(inbox, later) }
  }

  var winners = 0
  for author in 0..inbox.group.size {
    invariant winners <= range_list(0, author).count(earlier => warrant.has_won(inbox, earlier))
    invariant winners == range_list(0, author).count(earlier => duty.knows_it_won(inbox, earlier))

    if vote.decision(inbox, author) == :yes { winners += 1 }
  }

  if winners < inbox.group.quorum() { return [] }

  var votes = List<Message>()
  for author in 0..inbox.group.size {
    invariant every earlier in 0..author {
      duty.has_begun(outbox, Round { author: earlier, number: 0 })
        or votes.has(:estimate(Round { author: earlier, number: 0 }, :no))
    }

    votes.append(vote.begin(outbox, Round { author, number: 0 }, :no))
  }

  votes
}

pub spec fn is_resolved(inbox: Inbox, author: OfficeId) -> Bool {
  duty.has_decision(inbox, author)
    and if duty.knows_it_won(inbox, author) { inbox.settled_on(:ready(author)) is not none }
}

// Returns none until every vote has ended, and every report that won has arrived.
pub fn outcome(inbox: Inbox) -> Subset? {
  claim if result is some(subset) {
    subset.reports.size == inbox.group.size and every author in 0..inbox.group.size {
      if subset.reports[author] is some(version) {
        inbox.has_quorum(:decide(author, :yes)) and inbox.has_quorum(:ready(author, version))
      } else {
        inbox.has_quorum(:decide(author, :no))
      }
    }
  }

  claim if every author in 0..inbox.group.size { is_resolved(inbox, author) } { result is not none }

  var reports = List<Report?>()
  for author in 0..inbox.group.size {
    match try vote.decision(inbox, author) {
      :yes => reports.push(try broadcast.accepted(inbox, author))
      :no => reports.push(none)
    }
  }

  Subset { reports }
}
