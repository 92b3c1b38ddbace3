// Says what a list of events adds up to, for the claims about a device's disk. Nothing here is run.
import ./event { Event, TicketId }
import ./node { Node, Role, amendment_in, is_order_of }
import ./ticket { Ticket }

// Whether there's a ticket for each order among the events and no other, and it lists just the
// amendments that they have for it.
pub spec fn are_tickets_of(tickets: Map<TicketId, Ticket>, events: [Event]) -> Bool {
  (every event in events {
    tickets.get(event.ticket) is some(ticket)
      and (event.fact is not :ordered(_) or is_order_of(event, ticket))
      and (amendment_in(event) is not some(amendment) or ticket.amendments.has(amendment))
  })
    and every id, ticket in tickets {
      (any event in events { event.ticket == id and is_order_of(event, ticket) })
        and every amendment in ticket.amendments {
          any event in events { event.ticket == id and amendment_in(event) == amendment }
        }
    }
}

// To a proof, this is none if the merge would panic.
fn merged(take node: Node, event: Event) -> Node? {
  node.merge(event)
  node
}

// The node that's made by merging just these events, in this order.
pub spec fn replayed(name: Text, role: Role, events: [Event]) -> Node? {
  claim if result is some(node) {
    node.name == name and node.role == role and every author: Text {
      identical(node.heard_from(author), events.filter(event => event.stamp.node == author))
    }
  }

  claim if result is some(node) { are_tickets_of(node.tickets, events) }

  last = events.last() else return Node(name, role)
  merged(try replayed(name, role, events[..events.size - 1]), last)
}
