// What one office has said. It has room for one message in each slot, so an office can't contradict
// itself.
import ./message { Message, Slot }

pub type Outbox { said: Map<Slot, Message> = Map() }
  claim every slot, message in @said { message.slot() == slot }

pub fn Outbox.new() -> Outbox {
  claim every message: Message { not result.has(message) }

  Outbox {}
}

pub fn Outbox.has(self, message: Message) -> Bool {
  @said.get(message.slot()) is some(said) and said == message
}

pub proof fn Outbox.never_contradicts(self, a: Message, b: Message) {
  claim if @has(a) and @has(b) and a.slot() == b.slot() { a == b }
}

pub fn Outbox.has_filled(self, slot: Slot) -> Bool {
  claim result == any message: Message { message.slot() == slot and @has(message) }

  @said.has(slot)
}

// Records a message, unless its slot is filled. Returns whether it did.
pub fn Outbox.add(edit self, message: Message) -> Bool {
  claim result == not (old self).has_filled(message.slot())
  claim every said: Message {
    @has(said) == ((old self).has(said) or (result and said == message))
  }

  claim every slot: Slot {
    @has_filled(slot) == ((old self).has_filled(slot) or slot == message.slot())
  }

  if @has_filled(message.slot()) { return false }
  @said[message.slot()] = message
  true
}
