// A simulated network that loses, repeats, delays and reorders messages, and can be split up.
import random
import ./device { Message }

// A network that lost everything would never settle. Disconnecting a device has that effect.
pub type Loss = Int where 0 <= it <= 99, "has to be from 0 to 99"

pub type Percent = Int where 0 <= it <= 100, "has to be from 0 to 100"

pub data Faults {
  loss: Loss = 0,       // The percentage of messages that are lost.
  repeat: Percent = 0,  // The percentage that are sent twice.
  delay: Size = 0,      // A message takes one tick, and up to this many more.
}

pub data Packet { from: Text, to: Text, message: Message }

pub type Wireless {
  pub faults: Faults = Faults {},
  pub readonly sent: Int = 0,
  pub readonly lost: Int = 0,
  rng: random.Rng,
  now: Int = 0,
  in_flight: Map<Int, List<Packet>> = Map(),  // By the tick at which they're due.
  islands: Map<Text, Int> = Map(),            // The devices that are off the main network.
  islands_made: Int = 0,
}

pub fn Wireless.new(take rng: random.Rng) -> Wireless { Wireless { rng } }

// Cuts these devices off from all others. They can still hear each other.
pub fn Wireless.disconnect(edit self, names: [Text]) {
  @islands_made += 1
  for name in names { @islands[name] = @islands_made }
}

pub fn Wireless.connect(edit self, names: [Text]) {
  for name in names { _ = @islands.swap_remove(name) }
}

pub fn Wireless.is_connected(self, name: Str) -> Bool { not @islands.has(name) }

pub fn Wireless.can_reach(self, from: Str, to: Str) -> Bool {
  @islands.get(from) == @islands.get(to)
}

pub fn Wireless.send(edit self, packet: Packet) {
  copies = if @rng.below(100) < @faults.repeat { 2 } else { 1 }
  for _ in 0..copies {
    @sent += 1
    if not @can_reach(packet.from, packet.to) or @rng.below(100) < @faults.loss {
      @lost += 1
    } else {
      due = @now + 1 + @rng.between(0, @faults.delay)
      @in_flight.get_or_insert(due, []).push(packet)
    }
  }
}

// Moves on by one tick, and returns the packets that arrive.
pub fn Wireless.tick(edit self) -> List<Packet> {
  @now += 1
  var arrived = List<Packet>()
  for packet in take (@in_flight.swap_remove(@now) else []) {
    if @can_reach(packet.from, packet.to) { arrived.push(packet) } else { @lost += 1 }
  }

  @rng.shuffle(edit arrived)
  arrived
}
