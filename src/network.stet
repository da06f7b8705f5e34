// A simulated network. It delivers every message in the end, after a delay that the seed decides.
import random
import ./group { OfficeId }
import ./message { Message }

// A slow office's messages take this many more ticks, so the others finish without it if they can.
const slow_lag = 1_000_000

pub data Envelope { tick: Int, sender: OfficeId, recipient: OfficeId, message: Frozen<Message> }

pub type Network { rng: random.Rng, is_slow: List<Bool>, now: Int, in_flight: Heap<Envelope> }

pub fn Network.new(take rng: random.Rng, is_slow: [Bool]) -> Network {
  Network { rng, is_slow, now: 0, in_flight: Heap() }
}

pub fn Network.send(edit self, sender: OfficeId, recipient: OfficeId, message: Frozen<Message>) {
  // Most delays are short and a few are long, so that offices see things in very different orders.
  longest = 1 << @rng.below(11)
  delay = @rng.between(1, longest) + if @is_slow[sender] { slow_lag } else { 0 }
  @in_flight.push(Envelope { tick: @now + delay, sender, recipient, message }, arrives_before)
}

// The next message to arrive, or none if the network is empty.
pub fn Network.next(edit self) -> Envelope? {
  envelope = try @in_flight.pop(arrives_before)
  @now = envelope.tick
  envelope
}

fn arrives_before(a: Envelope, b: Envelope) -> Bool { a.tick < b.tick }
