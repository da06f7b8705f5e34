// What one office has said. It has room for one message in each slot, so an office can't contradict
// itself.
import ./message { Message, Slot }

pub type Outbox { said: Map<Slot, Message> = Map() }

pub fn Outbox.new() -> Outbox { Outbox {} }

pub fn Outbox.has(self, message: Message) -> Bool {
  @said.get(message.slot()) is some(said) and said == message
}

pub fn Outbox.has_filled(self, slot: Slot) -> Bool { @said.has(slot) }

// Records a message, unless its slot is filled. Returns whether it did.
pub fn Outbox.add(edit self, message: Message) -> Bool {
  if @has_filled(message.slot()) { return false }
  @said[message.slot()] = message
  true
}
