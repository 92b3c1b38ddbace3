// How a node answers what a person asks of it. Each action has a function, and above that the rule
// that it's proved to follow. A rule judges an answer, which is the event, or none for a refusal.
part of node

// Returns the event that would record an action, or fails with a Refusal. `now` may be wrong, or
// even go backward.
pub fn Node.propose(self, action: Action, now: Int) -> Event {
  claim @is_answer_to(action, now, if succeeds { result } else { none })

  // The event is this node's next, and sorts after all that it has heard, whatever its clock says.
  claim if succeeds {
    result.stamp.node == @name
      and result.number == @heard_from(@name).size
      and every _, made in @events {
        every event in made { event.stamp < result.stamp }
      }
  }

  match action {
    :order(order) => @propose_order(order, now)
    :change(id, choices) => @propose_change(id, choices, now)
    :cancel(id) => @propose_cancel(id, now)
    :serve(id) => @propose_serve(id, now)
    :take_back(id) => @propose_return(id, now)
    :work(id, work) => @propose_work(id, work, now)
  }
}

spec fn Node.is_answer_to(self, action: Action, now: Int, answer: Event?) -> Bool {
  match action {
    :order(order) => @order_rule(order, answer)
    :change(id, choices) => @change_rule(id, choices, now, answer)
    :cancel(id) => @cancel_rule(id, now, answer)
    :serve(id) => @serve_rule(id, answer)
    :take_back(id) => @return_rule(id, now, answer)
    :work(id, work) => @work_rule(id, work, answer)
  }
}

// An order is recorded as it was given, and only a server's is.
spec fn Node.order_rule(self, order: Order, answer: Event?) -> Bool {
  if @role != :server { return answer is none }
  answer is some(event) and event.fact == :ordered(order)
}

fn Node.propose_order(self, order: Order, now: Int) -> Event {
  @allow_only(:server)
  @next_event("{@name}-{@orders_taken + 1}", :ordered(order), now)
}

// A change to an open ticket is recorded as it was given, if the dish has the steps that it names.
spec fn Node.change_rule(self, id: TicketId, choices: Choices, now: Int, answer: Event?) -> Bool {
  if not (@can_amend(id) and has_steps(@tickets[id], choices)) { return answer is none }
  answer is some(event) and @is_amendment(event, id, :change(choices), now)
}

fn Node.propose_change(self, id: Str, choices: Choices, now: Int) -> Event {
  check_steps(@open_ticket(id), choices)
  @next_amendment(id, :change(choices), now)
}

// Any open ticket can be cancelled.
spec fn Node.cancel_rule(self, id: TicketId, now: Int, answer: Event?) -> Bool {
  if not @can_amend(id) { return answer is none }
  answer is some(event) and @is_amendment(event, id, :cancel, now)
}

fn Node.propose_cancel(self, id: Str, now: Int) -> Event {
  _ = @open_ticket(id)
  @next_amendment(id, :cancel, now)
}

// Only a ready dish is served, and the guest gets the plate that fills the order, which is right.
spec fn Node.serve_rule(self, id: TicketId, answer: Event?) -> Bool {
  ticket = @tickets.get(id) else return answer is none
  if @role != :server or ticket.status() != :ready { return answer is none }
  answer is some(event)
    and event.ticket == id
    and event.fact is :served(begun)
    and fills_order(ticket, begun)
}

spec fn fills_order(ticket: Ticket, begun: Stamp) -> Bool {
  any at, plate in ticket.plates {
    plate.begun == begun and fate.lead(ticket) == at and is_right(ticket, plate)
  }
}

fn Node.propose_serve(self, id: Str, now: Int) -> Event {
  ticket = @open_ticket(id)
  if ticket.status() != :ready { fail Refusal.not_ready }
  at = fate.lead(ticket) else panic("a ready dish has a plate")
  @next_event(id, :served(ticket.plates[at].begun), now)
}

// A return needs only that the guest has a plate. If any should come back, it names just those,
// and otherwise all that the guest has.
spec fn Node.return_rule(self, id: TicketId, now: Int, answer: Event?) -> Bool {
  ticket = @tickets.get(id) else return answer is none
  if @role != :server or not ticket.plates.any(plate => plate.is_with_guest()) {
    return answer is none
  }

  answer is some(event)
    and event.fact is :amended(:take_back(named), _)
    and @is_amendment(event, id, :take_back(named), now)
    and is_return_for(ticket, named)
}

spec fn is_return_for(ticket: Ticket, named: [Stamp]) -> Bool {
  if any plate in ticket.plates { should_come_back(ticket, plate) } {
    every plate in ticket.plates { named.has(plate.begun) == should_come_back(ticket, plate) }
  } else {
    every plate in ticket.plates { named.has(plate.begun) == plate.is_with_guest() }
  }
}

fn Node.propose_return(self, id: Str, now: Int) -> Event {
  @allow_only(:server)
  plates = to_take_back(@known(id))
  if plates.is_empty() { fail Refusal.nothing_to_return }
  @next_amendment(id, :take_back(plates), now)
}

// The plates that a return would name.
fn to_take_back(ticket: Ticket) -> List<Stamp> {
  claim is_return_for(ticket, result)
  claim result.is_empty() == not ticket.plates.any(plate => plate.is_with_guest())

  if ticket.is_served_wrong() { return ticket.served_wrong().map(plate => plate.begun) }
  ticket.plates.filter(plate => plate.is_with_guest()).map(plate => plate.begun)
}

// A station's work is refused only by the cooking rules, so it can always follow its queue. Every
// cooking step records the version that's on the cook's screen.
spec fn Node.work_rule(self, id: TicketId, work: Work, answer: Event?) -> Bool {
  ticket = @tickets.get(id) else return answer is none
  if @role != :station or cook.refusal(ticket, @name, work) is not none { return answer is none }
  answer is some(event)
    and event.ticket == id
    and event.fact == :worked(cook.recorded_as(ticket, @name, work), ticket.latest)
}

fn Node.propose_work(self, id: Str, work: Work, now: Int) -> Event {
  @allow_only(:station)
  ticket = @known(id)
  if cook.refusal(ticket, @name, work) is some(reason) { fail reason }
  @next_event(id, :worked(cook.recorded_as(ticket, @name, work), ticket.latest), now)
}

// The actions share what follows.

fn Node.allow_only(self, role: Role) {
  if @role != role { fail Refusal.only_for(role) }
}

fn Node.known(self, id: Str) -> read Ticket { @tickets.get(id) else fail Refusal.unknown_ticket }

// A ticket is open while it's neither served nor cancelled. Only a server may ask for one.
fn Node.open_ticket(self, id: Str) -> read Ticket {
  @allow_only(:server)
  ticket = @known(id)
  if ticket.is_cancelled { fail Refusal.cancelled }
  if ticket.status() == :served { fail Refusal.already_served }
  ticket
}

fn check_steps(ticket: Ticket, choices: Choices) {
  for step, _ in choices {
    if not ticket.latest.any(known => known.step == step) { fail Refusal.unknown_step(step) }
  }
}

// The stamp is later than any that this node has seen, so effects always sort after causes.
fn Node.next_event(self, take id: TicketId, take fact: Fact, now: Int) -> Event {
  stamp = Stamp { time: max(now, @latest_time + 1), node: @name }
  Event { stamp, number: @count_from(@name), ticket: id, fact }
}

fn Node.next_amendment(self, id: Str, take request: Request, now: Int) -> Event {
  revision = @tickets[id].next_revision(Stamp { time: now, node: @name })
  @next_event(id, :amended(request, revision), now)
}

// Their rules share what follows.

spec fn Node.can_amend(self, id: TicketId) -> Bool {
  @role == :server
    and @tickets.get(id) is some(ticket)
    and ticket.status() is not :served | :cancelled
}

spec fn has_steps(ticket: Ticket, choices: Choices) -> Bool {
  every step, _ in choices {
    any known in ticket.latest { known.step == step }
  }
}

spec fn Node.is_amendment(self, event: Event, id: TicketId, request: Request, now: Int) -> Bool {
  event.ticket == id
    and @tickets.get(id) is some(ticket)
    and event.fact == :amended(request, ticket.next_revision(Stamp { time: now, node: @name }))
}
