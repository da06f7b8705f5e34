// What one office has heard, and from whom.
import ./group { Group, OfficeId }
import ./message { Message, Slot }

// A set of offices.
type Roll { members: List<Bool>, count: Size }
  claim @count == range_list(0, @members.size).count(office => @members[office])

fn Roll.new(group: Group) -> Roll { Roll { members: List.filled(group.size, false), count: 0 } }

fn Roll.has(self, office: Int) -> Bool { 0 <= office < @members.size and @members[office] }

// Returns false if the office was there already.
fn Roll.add(edit self, office: OfficeId) -> Bool {
  require office < @members.size

  if @members[office] { return false }
  @members[office] = true
  @count += 1
  true
}

pub type Inbox {
  pub readonly group: Group,
  speakers: Map<Slot, Roll> = Map(),
  backers: Map<Message, Roll> = Map(),
  settled: Map<Slot, Message> = Map(),
}
  claim every _, roll in @backers { roll.members.size == @group.size }
  claim every slot, message in @settled { message.slot() == slot and @has_quorum(message) }
  claim every _, roll in @speakers { roll.members.size == @group.size }
  claim every message: Message {
    if @has_quorum(message) { @settled.has(message.slot()) }
  }

  // An office has answered in a slot just when one of its messages there is recorded.
  claim every sender: Int {
    every message: Message {
      if @has(sender, message) { @has_answer(sender, message.slot()) }
    }
  }
  claim every sender: Int {
    every slot: Slot {
      if @has_answer(sender, slot) {
        any message: Message { message.slot() == slot and @has(sender, message) }
      }
    }
  }

pub fn Inbox.new(group: Group) -> Inbox {
  claim result.group == group
  claim every sender: Int {
    every message: Message { not result.has(sender, message) }
  }

  Inbox { group }
}

// Records a message, unless its sender has already filled that slot. Returns whether it did.
pub fn Inbox.add(edit self, sender: OfficeId, message: Message) -> Bool {
  require sender < @group.size
  claim @group == old @group
  claim result or any first: Message {
    first.slot() == message.slot() and (old self).has(sender, first)
  }

  // It records nothing else, and forgets nothing.
  claim every other: Int {
    every heard: Message {
      @has(other, heard)
        == ((old self).has(other, heard) or (result and other == sender and heard == message))
    }
  }

  claim if result { (old self).grows_to(self, message) } else { identical(self, old self) }

  slot = message.slot()
  if not @speakers.get_or_insert_by(slot, () => Roll(@group)).add(sender) { return false }
  edit backers = @backers.get_or_insert_by(message, () => Roll(@group))
  _ = backers.add(sender)
  if backers.count == @group.quorum() and not @settled.has(slot) { @settled[slot] = message }
  true
}

pub fn Inbox.has(self, sender: Int, message: Message) -> Bool {
  @backers.get(message) is some(backers) and backers.has(sender)
}

// Whether `later` has passed no threshold but this message's and its slot's.
pub spec fn Inbox.grows_to(self, later: Inbox, message: Message) -> Bool {
  later.group == @group
    and (every other: Message {
      if other != message {
        later.has_quorum(other) == @has_quorum(other)
          and later.has_honest_backer(other) == @has_honest_backer(other)
      }
    })
    and (every slot: Slot {
      slot == message.slot() or later.has_quorum_of_answers(slot) == @has_quorum_of_answers(slot)
    })
    and (every slot: Slot {
      later.settled_on(slot) == @settled_on(slot)
        or (slot == message.slot()
          and @settled_on(slot) is none
          and later.has_exact_quorum(message))
    })
}

pub spec fn Inbox.has_answer(self, sender: Int, slot: Slot) -> Bool {
  @speakers.get(slot) is some(speakers) and speakers.has(sender)
}

pub spec fn Inbox.answer_count(self, slot: Slot) -> Int {
  range_list(0, @group.size).count(sender => @has_answer(sender, slot))
}

pub spec fn Inbox.backer_count(self, message: Message) -> Int {
  range_list(0, @group.size).count(sender => @has(sender, message))
}

fn Inbox.count(self, message: Message) -> Size { @backers.get(message)?.count else 0 }

// The thresholds count different offices, and not messages.
pub proof fn Inbox.counts_backers(self, message: Message) {
  claim @has_quorum(message) == (@backer_count(message) >= @group.quorum())
  claim @has_honest_backer(message) == (@backer_count(message) > @group.max_faulty())
}

pub proof fn Inbox.counts_answers(self, slot: Slot) {
  claim @has_quorum_of_answers(slot) == (@answer_count(slot) >= @group.quorum())
}

// Whether so many offices sent this message that one of them must be honest.
pub fn Inbox.has_honest_backer(self, message: Message) -> Bool {
  @count(message) > @group.max_faulty()
}

pub fn Inbox.has_quorum(self, message: Message) -> Bool { @count(message) >= @group.quorum() }

pub fn Inbox.has_exact_quorum(self, message: Message) -> Bool { @count(message) == @group.quorum() }

// Whether a quorum has filled this slot, with the same message or not.
pub fn Inbox.has_quorum_of_answers(self, slot: Slot) -> Bool {
  (@speakers.get(slot)?.count else 0) >= @group.quorum()
}

// The message that a quorum sent in this slot, if there is one yet.
pub fn Inbox.settled_on(self, slot: Slot) -> read Message? {
  claim if result is some(message) { message.slot() == slot and @has_quorum(message) }
  claim every message: Message {
    if message.slot() == slot and @has_quorum(message) { result is not none }
  }

  @settled.get(slot)
}
