// Reliable broadcast (Bracha, 1987). Honest offices accept at most one version of each report, and
// once one of them accepts it, they all will.
import ./group { OfficeId }
import ./inbox { Inbox }
import ./message { Message, Report }

// Vouches for a version that a quorum has echoed.
pub fn answer_echo(inbox: Inbox, author: OfficeId, version: Report) -> List<Message> {
  if inbox.has_quorum(:echo(author, version)) { [:ready(author, version)] } else { [] }
}

// Joins an honest office that has vouched for a version, even if we were sent another. This is what
// carries a version to the offices that its author lied to or left out.
pub fn answer_ready(inbox: Inbox, author: OfficeId, version: Report) -> List<Message> {
  if inbox.has_honest_backer(:ready(author, version)) { [:ready(author, version)] } else { [] }
}

// The version of this author's report that a quorum has vouched for, if there is one yet.
pub fn accepted(inbox: Inbox, author: OfficeId) -> read Report? {
  :ready(_, version) = try inbox.settled_on(:ready(author)) else return none
  version
}
