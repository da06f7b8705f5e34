// What offices tell each other. An honest office sends each of its messages to every office,
// including itself.
import ./group { OfficeId }

pub type Millimeters = Decimal(1) where it >= 0

// One figure for each of its author's districts, in an order that every office knows. So a report
// has no way to speak for another office's district.
pub data Report { figures: List<Millimeters> }

// Whether a report goes in the bulletin.
pub type Choice = yes | no

// One round of the vote on one author's report. The first is number 0.
pub data Round { author: OfficeId, number: Size }

pub type Message =
  | report(Report)                    // "This is my report."
  | echo(author: OfficeId, Report)    // "This is the version that the author sent me."
  | ready(author: OfficeId, Report)   // "A quorum has echoed this version."
  | estimate(Round, Choice)           // "An honest office began this round with this choice."
  | pick(Round, Choice)               // "This is the first choice that a quorum estimated."
  | confirm(Round, Choice?)           // "A quorum picked this", or none for "the round is split."
  | decide(author: OfficeId, Choice)  // "The vote can only end this way."

// A question that an honest office answers at most once.
pub type Slot =
  | report
  | echo(author: OfficeId)
  | ready(author: OfficeId)
  | estimate(Round, Choice)  // An office may pass on both estimates, so each has its own slot.
  | pick(Round)
  | confirm(Round)
  | decide(author: OfficeId)

pub fn Message.slot(self) -> Slot {
  match self {
    :report(_) => :report
    :echo(author, _) => :echo(author)
    :ready(author, _) => :ready(author)
    :estimate(round, choice) => :estimate(round, choice)
    :pick(round, _) => :pick(round)
    :confirm(round, _) => :confirm(round)
    :decide(author, _) => :decide(author)
  }
}
