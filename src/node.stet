// The rules that each handheld and kitchen screen follows. A node has no clock, disk or radio of
// its own. Its caller has to save each event before merging it, and can rebuild it from what was
// saved.
import ./cook
import ./event { Event, Fact, TicketId }
import ./fate
import ./refusals { Refusal }
import ./stamp { Stamp }
import ./ticket {
  Amendment, Order, Request, Ticket, Work, has_same_order, is_right, should_come_back,
}
import ./version { Choices }

part actions

pub type Role = server | station

// What a person asks of their handheld or screen.
pub type Action =
  | order(Order)
  | change(TicketId, Choices)
  | cancel(TicketId)
  | serve(TicketId)
  | take_back(TicketId)
  | work(TicketId, Work)

pub type Node {
  pub readonly name: Text,
  pub readonly role: Role,
  pub readonly tickets: Map<TicketId, Ticket> = Map(),
  events: Map<Text, List<Event>> = Map(),  // Each node's events so far, in the order it made them.
  orders_taken: Int = 0,
  latest_time: Int = 0,
  queued: Set<TicketId> = Set(),  // The tickets that have a task for this node.
  ready: Set<TicketId> = Set(),   // The tickets whose dishes are ready to serve.
}
  // A ticket is queued exactly when it has a task for this node.
  claim every id in @queued { @tickets.has(id) }
  claim every id, ticket in @tickets { @queued.has(id) == (cook.task(ticket, @name) is not none) }

  // It's listed as ready exactly when it is.
  claim every id in @ready { @tickets.has(id) }
  claim every id, ticket in @tickets { @ready.has(id) == (ticket.status() == :ready) }

  // Each node's events are numbered without gaps or repeats, and none is from the future.
  claim every author, made in @events {
    every at, event in made {
      event.stamp.node == author and event.number == at and event.stamp.time <= @latest_time
    }
  }

pub fn Node.new(name: Str, role: Role) -> Node { Node { name, role } }

fn Node.count_from(self, author: Str) -> Size { @events.get(author)?.size else 0 }

pub spec fn Node.heard_from(self, author: Text) -> [Event] { @events.get(author) else [] }

// Merges an event, which has to come after all those that its author had seen.
pub fn Node.merge(edit self, take event: Event) {
  require event.number == @count_from(event.stamp.node)
  require (event.fact is :ordered(_)) == not @tickets.has(event.ticket)

  claim @name == old @name and @role == old @role
  claim every author: Text {
    added = if author == old event.stamp.node { [old event] } else { [] }
    identical(@heard_from(author), (old self).heard_from(author) + added)
  }

  // The event goes on its own ticket, and the others are left alone.
  claim @tickets.get(old event.ticket) is some(now)
    and is_merged(old @tickets.get(event.ticket), old event, now)
  claim every other: Text {
    other == old event.ticket or identical(@tickets.get(other), (old @tickets).get(other))
  }

  Event { stamp, ticket: id, fact, .. } = event
  match fact {
    :ordered(order) => {
      @tickets[id] = Ticket(order, stamp)
      if stamp.node == @name { @orders_taken += 1 }
    }
    // allow(slow-guard): it only looks through one ticket, for a repeat and for a return's plates.
    :amended(request, revision) => @tickets[id].amend(Amendment { stamp, revision, request })
    // allow(slow-guard): it only checks that the work is in order among one ticket's plates.
    :worked(work, saw) => @tickets[id].record(work, saw, stamp)
    // allow(slow-guard): it only looks through one ticket's plates, for the one that's named.
    :served(plate) => @tickets[id].serve(plate, stamp)
  }

  if cook.task(@tickets[id], @name) is none { _ = @queued.swap_remove(id) } else { @queued.add(id) }
  if @tickets[id].status() == :ready { @ready.add(id) } else { _ = @ready.swap_remove(id) }
  @latest_time = max(@latest_time, stamp.time)
  @events.get_or_insert(stamp.node, []).push(event)
}

// Whether a ticket was made from this event's order.
pub spec fn is_order_of(event: Event, ticket: Ticket) -> Bool {
  event.fact is :ordered(order)
    and ticket.placed == event.stamp
    and ticket.dish == order.dish
    and ticket.station == order.station
    and ticket.ordered == version.first(order.choices)
}

pub spec fn amendment_in(event: Event) -> Amendment? {
  :amended(request, revision) = event.fact else return none
  Amendment { stamp: event.stamp, revision, request }
}

spec fn is_merged(before: Ticket?, event: Event, now: Ticket) -> Bool {
  was = before else return is_order_of(event, now) and now.amendments.is_empty()
  has_same_order(was, now) and every amendment: Amendment {
    now.amendments.has(amendment)
      == (was.amendments.has(amendment) or amendment_in(event) == amendment)
  }
}

// How many of each node's events a node has.
pub type Summary = Map<Text, Size>

pub fn Node.summary(self) -> Summary {
  claim every author: Text { (result.get(author) else 0) == @heard_from(author).size }

  Map.of_pairs(@events.map((author, events) => (author, events.size)))
}

// Returns all that a node with this summary is missing, with causes before their effects. So that
// node can merge any first part of the list, no matter what else it has heard in the meantime.
pub fn Node.missing_from(self, summary: Summary) -> List<Event> {
  claim every event in result {
    @heard_from(event.stamp.node).has(event) and is_missing(event, summary)
  }

  claim every _, events in @events {
    every event in events {
      if is_missing(event, summary) { result.has(event) }
    }
  }

  claim every later, b in result {
    every a in result[..later] { a.stamp <= b.stamp }
  }

  var missing = List<Event>()
  for author, events in @events {
    invariant every event in missing {
      @heard_from(event.stamp.node).has(event) and is_missing(event, summary)
    }

    invariant every done, made in @events {
      every event in made {
        if not _rest.has(done) and is_missing(event, summary) { missing.has(event) }
      }
    }

    known = summary.get(author) else 0
    if known < events.size { missing.extend(events[known..]) }
  }

  missing.sort_by(event => event.stamp)
  missing
}

pub spec fn is_missing(event: Event, summary: Summary) -> Bool {
  event.number >= (summary.get(event.stamp.node) else 0)
}

pub fn Node.has(self, event: Event) -> Bool {
  claim result == any heard in @heard_from(event.stamp.node) { heard.number == event.number }

  spec made = @heard_from(event.stamp.node)
  prove if event.number < made.size { made[event.number].number == event.number }
  event.number < @count_from(event.stamp.node)
}

pub data Task { ticket: TicketId, work: Work }

// What this station has to do, starting with the oldest order.
pub fn Node.queue(self) -> List<Task> {
  // No order is forgotten: one that needs cooking is in the responsible station's queue.
  claim every id, ticket in @tickets {
    if cook.needs_cooking(ticket) and cook.responsible(ticket) == @name {
      result.any(task => task.ticket == id)
    }
  }

  // The queue has each ticket's task once, and nothing else.
  claim every id, ticket in @tickets {
    if cook.task(ticket, @name) is some(work) { result.has(Task { ticket: id, work }) }
  }

  claim every task in result {
    @tickets.get(task.ticket) is some(ticket) and cook.task(ticket, @name) == task.work
  }

  claim every later, b in result {
    every a in result[..later] {
      a.ticket != b.ticket and @tickets[a.ticket].placed <= @tickets[b.ticket].placed
    }
  }

  claim never panics

  @queued.keys().sorted_by(id => @tickets[id].placed).map(id => {
    Task { ticket: id, work: cook.task(@tickets[id], @name) else panic("it's queued for a task") }
  })
}

// The dishes that a server can take to their guests, starting with the oldest order.
pub fn Node.ready_to_serve(self) -> List<TicketId> {
  // It has each ready dish once, and nothing else.
  claim every id, ticket in @tickets {
    if ticket.status() == :ready { result.has(id) }
  }

  claim every id in result {
    @tickets.get(id) is some(ticket) and ticket.status() == :ready
  }

  claim every later, b in result {
    every a in result[..later] { a != b and @tickets[a].placed <= @tickets[b].placed }
  }

  @ready.keys().sorted_by(id => @tickets[id].placed)
}
