// A handheld or a screen: a node in memory, a disk, and power that can fail.
//
// Devices keep in step by calling out a summary of what they have, and answering each summary with
// the events that it lacks. Nothing is remembered about a peer, so a lost message needs no retry
// but the next call, and a restart needs no handshake.
import ./event { Event }
import ./node { Action, Node, Role, Summary, is_missing }
import ./refusals { Refusal }
import ./replay { are_tickets_of, replayed }

pub type Message = summary(Summary) | events(List<Event>)

// After `interrupted`, the action may or may not have been saved.
pub type Outcome = confirmed(Event) | refused(Refusal) | down | interrupted

pub type Device {
  pub readonly name: Text,
  pub readonly role: Role,
  pub readonly disk: List<Event> = [],
  pub readonly node: Node?,  // This is none while the device is down.
  fails_after: Size? = none,
}
  // A running device knows what's on its disk, and nothing else.
  claim if @node is not none { identical(@node, replayed(@name, @role, @disk)) }

  // Nothing that's saved is ever changed or removed.
  claim every method {
    @disk.size >= old @disk.size and @disk[..old @disk.size] == old @disk
  }

pub fn Device.new(name: Str, role: Role) -> Device { Device { name, role, node: Node(name, role) } }

pub fn Device.crash(edit self) {
  claim identical(self, Device { ..old self, node: none, fails_after: none })

  @node = none
  @fails_after = none
}

// Makes the power fail during the next save, once at most `kept` of its events are on the disk.
pub fn Device.crash_while_saving(edit self, kept: Size) { @fails_after = kept }

// Works on a running device too, as switching it off and on would.
pub fn Device.restart(edit self) {
  claim identical(@disk, old @disk) and @name == old @name and @role == old @role
  claim @node is not none

  var node = Node(@name, @role)
  for at, event in @disk {
    invariant identical(replayed(@name, @role, @disk[..at]), node)

    node.merge(event)
  }

  @node = node
  @fails_after = none
}

// Events are saved before they're shown or passed on. Otherwise a restarted screen could forget a
// change that it had shown, or reuse the number of an event that others have. Returns false if the
// power failed.
fn Device.save_and_merge(edit self, take events: List<Event>) -> Bool {
  claim if result { @disk == old @disk + old events }

  if @fails_after is some(kept) {
    @crash()
    @disk.extend(events.first_items(kept))
    return false
  }

  @disk.extend(events)
  edit node = @node else panic("only a running device saves")
  for at, event in take events {
    invariant identical(replayed(@name, @role, old @disk + (old events)[..at]), node)

    node.merge(event)
  }

  true
}

pub fn Device.act(edit self, action: Action, now: Int) -> Outcome {
  // What's confirmed is on the disk, and what's refused leaves no trace.
  claim if result is :confirmed(event) { @disk == old @disk + [event] }
  claim if result is :refused(_) | :down { identical(self, old self) }

  // A device that stays up confirms every action that its node allows.
  claim if old @node is some(node) and old @fails_after is none {
    if node.propose(action, now) returns event { result == :confirmed(event) }
  }

  node = @node else return :down
  event = node.propose(action, now) catch refusal { return :refused(refusal) }
  if @save_and_merge([event]) { :confirmed(event) } else { :interrupted }
}

// What the device calls out to every other, on each tick.
pub fn Device.call(self) -> Message? {
  // It counts just the events that are on the disk.
  claim if @node is none {
    result is none
  } else {
    result is some(:summary(summary)) and every author: Text {
      (summary.get(author) else 0) == @disk.count(event => event.stamp.node == author)
    }
  }

  :summary((try @node).summary())
}

// Returns the answer for the sender, if there is one.
pub fn Device.receive(edit self, message: Message) -> Message? {
  // What's passed on is on the disk, and it's all that the caller lacks.
  claim if result is some(answer) {
    message is :summary(summary)
      and answer is :events(sent)
      and every event in sent { @disk.has(event) and is_missing(event, summary) }
  }

  claim if old @node is not none and message is :summary(summary) {
    every event in @disk {
      if is_missing(event, summary) { result is some(:events(sent)) and sent.has(event) }
    }
  }

  // A device that's still up has saved the events that were new to it, and no others.
  claim if old @node is some(was) and @node is not none and message is :events(events) {
    @disk == old @disk + events.filter(event => not was.has(event))
  }

  node = try @node
  match message {
    :summary(summary) => {
      missing = node.missing_from(summary)
      if missing.is_empty() { none } else { :events(missing) }
    }
    :events(events) => {
      news = events.filter(event => not node.has(event))
      if not news.is_empty() { _ = @save_and_merge(news) }
      none
    }
  }
}

fn after_power_cut(take device: Device) -> Device {
  device.crash()
  device.restart()
  device
}

pub proof fn a_restart_gives_back_the_same_node(device: Device) {
  require device.node is not none

  claim if after_power_cut(device) returns back { identical(back.node, device.node) }
}

// No saved order, change, cancellation or return is missing from the tickets, and none is made up.
pub proof fn tickets_match_the_disk(device: Device) {
  claim if device.node is some(node) { are_tickets_of(node.tickets, device.disk) }
}
