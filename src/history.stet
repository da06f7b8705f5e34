// The invariant of a whole region, for proofs: all that an honest office has heard was really sent,
// all that one has said has grounds in what the others said, and none has left anything unsaid.
import ./coin { Coin }
import ./group { Group }
import ./inbox { Inbox }
import ./message { Choice, Message, Report, Round }
import ./office { Office }
import ./region { Member }
import ./subset { Subset }
import ./warrant

pub spec data History { group: Group, coin: Coin, members: List<Member>, offices: List<Office> }

pub spec fn History.is_honest(self, office: Int) -> Bool {
  0 <= office < @members.size and not @members[office].is_faulty
}

pub spec fn History.has_said(self, office: Int, message: Message) -> Bool {
  @is_honest(office) and office < @offices.size and @offices[office].outbox.has(message)
}

pub spec fn History.has_heard(self, office: Int, sender: Int, message: Message) -> Bool {
  @offices.get(office) is some(own) and own.inbox.has(sender, message)
}

// Whether some honest office has said this.
pub spec fn History.was_said(self, message: Message) -> Bool {
  any office in 0..@group.size { @has_said(office, message) }
}

// A faulty office is taken to have said everything.
pub spec fn History.backs(self, office: Int, message: Message) -> Bool {
  not @is_honest(office) or @has_said(office, message)
}

pub spec fn History.support(self, message: Message) -> Int {
  range_list(0, @group.size).count(office => @backs(office, message))
}

pub spec fn History.has_quorum(self, message: Message) -> Bool {
  @support(message) >= @group.quorum()
}

pub spec fn History.has_few_faults(self) -> Bool {
  range_list(0, @group.size).count(office => not @is_honest(office)) <= @group.max_faulty()
}

pub spec fn History.explains(self, inbox: Inbox) -> Bool {
  inbox.group == @group and every sender: Int {
    every message: Message {
      if inbox.has(sender, message) { @backs(sender, message) }
    }
  }
}

// What must have happened for any honest office to say this. Unlike in `warrant.allows`, there's no
// case for passing a message on, since the office that said it first had grounds of its own.
pub spec fn History.has_grounds(self, message: Message) -> Bool {
  match message {
    :report(_) => true
    :echo(author, version) => @backs(author, :report(version))
    :ready(author, version) => @has_quorum(:echo(author, version))
    :estimate(round, choice) => @can_begin(round, choice)
    :pick(round, choice) =>
      @has_quorum(:estimate(round, choice)) and @was_said(:estimate(round, choice))
    :confirm(round, some(choice)) =>
      @has_quorum(:pick(round, choice)) and @was_said(:pick(round, choice))
    :confirm(round, none) =>
      @has_quorum(:estimate(round, :yes)) and @has_quorum(:estimate(round, :no))
    :decide(author, choice) => any number: Size { @locks(Round { author, number }, choice) }
  }
}

pub spec fn History.can_begin(self, round: Round, choice: Choice) -> Bool {
  if round.number == 0 {
    return match choice {
      :yes => any version: Report { @has_quorum(:ready(round.author, version)) }
      :no => @winner_count() >= @group.quorum()
    }
  }

  before = Round { ..round, number: round.number - 1 }
  @has_quorum(:confirm(before, choice))
    or (@was_said(:estimate(before, choice)) and @coin.flip(before) == choice)
}

// Whether a quorum confirmed this choice, and the coin matched it.
pub spec fn History.locks(self, round: Round, choice: Choice) -> Bool {
  @has_quorum(:confirm(round, choice)) and @coin.flip(round) == choice
}

pub spec fn History.has_won(self, author: Int) -> Bool {
  Size.of(author) is some(id) and @was_said(:decide(id, :yes))
}

pub spec fn History.winner_count(self) -> Int {
  range_list(0, @group.size).count(author => @has_won(author))
}

pub spec fn History.is_sound(self) -> Bool {
  @members.size == @group.size
    and @offices.size == @group.size
    and @has_few_faults()
    and every office in 0..@group.size { @is_in_order(office) }
    and every message: Message {
      if @was_said(message) { @has_grounds(message) }
    }
}

pub spec fn History.is_in_order(self, office: Int) -> Bool {
  own = @offices.get(office) else return false
  own.coin == @coin and @explains(own.inbox) and own.is_up_to_date() and every version: Report {
    own.outbox.has(:report(version)) == (@members.get(office)?.report == version)
  }
}

// Whether honest offices have said all that it takes to finish with this subset.
pub spec fn History.supports(self, subset: Subset) -> Bool {
  subset.reports.size == @group.size and every author in 0..@group.size {
    if subset.reports[author] is some(version) {
      @was_said(:decide(author, :yes)) and @was_said(:ready(author, version))
    } else {
      @was_said(:decide(author, :no))
    }
  }
}

// Whether this office knows how every vote ended, and has every report that won.
pub spec fn History.has_finished(self, office: Int) -> Bool {
  @offices.get(office) is some(own)
    and every author in 0..@group.size { subset.is_resolved(own.inbox, author) }
}

pub spec fn History.precedes(self, later: History) -> Bool {
  later.group == @group
    and later.coin == @coin
    and later.members == @members
    and every office: Int {
      every message: Message {
        if @has_said(office, message) { later.has_said(office, message) }
      }
    }
}

// Each delivery leads to a later history, so any number of them do.
pub proof fn precedes_is_transitive(a: History, b: History, c: History) {
  claim a.precedes(a)
  claim if a.precedes(b) and b.precedes(c) { a.precedes(c) }
}

// More than f backers include an honest one.
pub proof fn honest_backer(history: History, message: Message) {
  require history.has_few_faults()
  claim if history.support(message) > history.group.max_faulty() { history.was_said(message) }
  claim if history.has_quorum(message) { history.was_said(message) }
}

// A threshold that one office has seen has really been reached.
pub proof fn seen_is_real(history: History, inbox: Inbox, message: Message) {
  require history.has_few_faults(), history.explains(inbox)
  claim if inbox.has_quorum(message) { history.has_quorum(message) and history.was_said(message) }
  claim if inbox.has_honest_backer(message) { history.was_said(message) }

  inbox.counts_backers(message)
  prove inbox.backer_count(message) <= history.support(message)
}

proof fn allowed_has_grounds(history: History, inbox: Inbox, message: Message) {
  require history.is_sound(), history.explains(inbox), warrant.allows(inbox, history.coin, message)
  claim history.has_grounds(message)

  prove every seen: Message {
    (if inbox.has_quorum(seen) { history.has_quorum(seen) and history.was_said(seen) })
      and (if inbox.has_honest_backer(seen) { history.was_said(seen) })
  } by {
    seen_is_real(history, inbox, seen)
  }

  prove warrant.winner_count(inbox) <= history.winner_count()
}

proof fn grounds_last(history: History, later: History, message: Message) {
  require history.precedes(later), history.has_grounds(message)
  claim later.has_grounds(message)

  prove every said: Message {
    if history.was_said(said) { later.was_said(said) }
  }

  prove every said: Message { history.support(said) <= later.support(said) }
}

// One office hears something that was really sent, and says only what that allows.
pub proof fn step_is_sound(history: History, later: History, office: Int, after: Office) {
  require history.is_sound(), 0 <= office < history.group.size
  require identical(later, History {
    ..history,
    offices: history.offices.with_item_at(office, after),
  })

  require after.coin == history.coin, history.explains(after.inbox), after.is_up_to_date()
  require every message: Message {
    if history.offices[office].outbox.has(message) {
      after.outbox.has(message)
    } else if after.outbox.has(message) {
      warrant.allows(after.inbox, after.coin, message)
    }
  }

  claim later.is_sound()

  prove every other in 0..later.group.size { later.is_in_order(other) }

  prove every message: Message {
    if later.was_said(message) { later.has_grounds(message) }
  } by {
    if not history.was_said(message) { allowed_has_grounds(history, after.inbox, message) }
    grounds_last(history, later, message)
  }
}
