// What offices tell each other. An honest office sends each of its messages to every office,
// including itself.
import ./group { OfficeId }

pub type Millimeters = Decimal(1) where it >= 0

// One figure for each of its author's districts, in an order that every office knows. So a report
// has no way to speak for another office's district.
pub data Report { figures: List<Millimeters> }

pub type Message =
  | report(Report)                   // "This is my report."
  | echo(author: OfficeId, Report)   // "This is the version that the author sent me."
  | ready(author: OfficeId, Report)  // "A quorum has echoed this version."

// A question that an honest office answers at most once.
pub type Slot = report | echo(author: OfficeId) | ready(author: OfficeId)

pub fn Message.slot(self) -> Slot {
  match self {
    :report(_) => :report
    :echo(author, _) => :echo(author)
    :ready(author, _) => :ready(author)
  }
}
