// Puts what nodes know into words.
import unicode
import ./cook
import ./device { Device }
import ./fate { Fate }
import ./plate { Plate }
import ./event { Event, TicketId }
import ./kitchen { Kitchen }
import ./node { Node, Task }
import ./tally
import ./ticket { Amendment, Status, Ticket, should_come_back }
import ./verdict { Verdict }
import ./version { Instruction, Version, choices_text }
import ./wireless { Wireless }

pub fn network(wireless: Wireless) -> Text {
  "Messages: sent {wireless.sent}, lost {wireless.lost}\n"
}

// Shows the stations' queues, remakes, ready dishes, plates served wrong and tallies, each from its
// own copy of the tickets. Stations that have heard the same things share a section.
pub fn stations(kitchen: Kitchen) -> Text {
  var groups = List<List<read Node>>(), down = ""
  for name, device in kitchen.devices {
    if device.role != :station { continue }
    node = device.node else {
      down.add("{name} is down\n")
      continue
    }

    if edit groups.first_where(group => group[0].summary() == node.summary()) is some(group) {
      group.push(node)
    } else {
      groups.push([node])
    }
  }

  groups.map(group => section(group)).join("") + down
}

fn section(group: [read Node]) -> Text {
  var out = "As known at {group.map(node => node.name).join(", ")}\n"
  for node in group {
    out.add(listing("Queue at {node.name}", node.queue().map(task => task_row(node, task))))
  }

  tickets = group[0].tickets
  ids = oldest_first(tickets)
  remakes = ids.filter(id => tickets[id].status() == :remake)
  out.add(listing("Remakes required", remakes.map(id => remake_row(id, tickets[id]))))
  ready = group[0].ready_to_serve()
  out.add(listing("Ready to serve", ready.map(id => ready_row(id, tickets[id]))))
  out.add(listing("Served wrong", ids.flat_map(id => wrong_rows(id, tickets[id]))))

  totals = tally.of_tickets(tickets)
  statuses = Status.all.map(status => "{status.name} {totals.statuses.get(status) else 0}")
  verdicts = Verdict.all.map(kind => "{kind.name} {totals.verdicts.get(kind) else 0}")
  out.add("  Tickets: {statuses.join(", ")}\n")
  out.add("  Changes: {verdicts.join(", ")}\n")
  out.add("  Spare dishes: {by_dish(totals.spare)}\n")
  out.add("  Wasted dishes: {by_dish(totals.wasted)}\n")
  out
}

fn oldest_first(tickets: Map<TicketId, Ticket>) -> List<TicketId> {
  tickets.keys().sorted_by(id => tickets[id].placed)
}

fn listing(title: Str, rows: [List<Text>]) -> Text {
  if rows.is_empty() { return "  {title}: none\n" }
  lines = unicode.format_table(rows, [:left, :left, :left])
  "  {title}:\n" + lines.lines().map(line => "    {line}\n").join("")
}

fn task_row(node: Node, task: Task) -> List<Text> {
  ticket = node.tickets[task.ticket]
  what: Text = match task.work {
    :start => "start {instruction_text(ticket.latest[steps_started(ticket, node.name)])}"
    :finish => "finish"
    :bin => if ticket.status() == :remake and ticket.station == node.name {
      "bin, then remake"
    } else {
      "bin"
    }
    :drop => panic("no cook is asked to drop a plate")
  }

  [task.ticket, ticket.dish, what]
}

fn remake_row(id: TicketId, ticket: Ticket) -> List<Text> {
  [id, ticket.dish, "at {ticket.station}, since {remake_reason(ticket)}"]
}

// The reason is the last drop that left a plate on the floor, or the last amendment to cost a
// plate, whichever came later.
fn remake_reason(ticket: Ticket) -> Text {
  last_drop =
    ticket.plates.filter(plate => plate.is_on_floor()).filter_map(plate => plate.dropped).max()
  if verdict.blames(ticket).filter_map(cause => cause).max() is some(at) {
    amendment = ticket.amendments[at]
    if last_drop is not some(stamp) or stamp < amendment.stamp { return amendment_text(amendment) }
  }

  stamp = last_drop else panic("a plate is only wasted by an amendment or a drop")
  "{stamp.node} dropped it"
}

fn ready_row(id: TicketId, ticket: Ticket) -> List<Text> {
  [id, ticket.dish, "at {cook.responsible(ticket)}"]
}

fn wrong_rows(id: TicketId, ticket: Ticket) -> List<List<Text>> {
  claim result.size == ticket.plates.count(plate => should_come_back(ticket, plate))

  ticket.served_wrong().map(plate => { [id, ticket.dish, wrong_text(ticket, plate)] })
}

fn wrong_text(ticket: Ticket, plate: Plate) -> Text {
  serving = plate.served else panic("a guest's plate has been served")
  if ticket.is_cancelled { return "served by {serving.node}, but cancelled" }
  if plate.follows(ticket.latest) {
    return "served by {serving.node}, but {plate.station} dropped it"
  }

  var out = "served by {serving.node} with"
  for step, wanted in ticket.latest {
    if plate.made(step) != wanted.choice { out.add(" {wanted.step}={plate.made(step)}") }
  }

  out
}

fn by_dish(counts: Map<Text, Int>) -> Text {
  if counts.is_empty() { return "0" }
  parts = counts.keys().sorted().map(dish => "{dish} {counts[dish]}")
  "{counts.values().sum()} ({parts.join(", ")})"
}

// Shows one device's copy of every ticket, with each change's verdict and each plate's fate.
pub fn tickets_at(device: Device) -> Text {
  node = device.node else return "{device.name} is down\n"
  if node.tickets.is_empty() { return "Tickets at {node.name}: none\n" }
  stories = oldest_first(node.tickets).map(id => ticket_text(id, node.tickets[id]))
  "Tickets at {node.name}\n" + stories.join("")
}

fn ticket_text(id: Str, ticket: Ticket) -> Text {
  var out = "  {id}, {ticket.dish} at {ticket.station}, {version_text(ticket.latest)}: "
  out.add("{ticket.status().name}\n")
  for at, judged in verdict.of_amendments(ticket) {
    out.add("    {amendment_text(ticket.amendments[at])}: {judged.name}\n")
  }

  for at, plate_fate in fate.of_plates(ticket) {
    out.add(plate_text(ticket.plates[at], plate_fate))
  }

  out
}

table fate_text(plate_fate: Fate) -> Str {
  :fills_order => "fills the order"
  :cooking     => "cooking"
  :spare       => "spare"
  :wasted      => "wasted"
}

fn plate_text(plate: Plate, plate_fate: Fate) -> Text {
  var out = "    plate at {plate.station}: {fate_text(plate_fate)}\n"
  for step, saw in plate.steps {
    out.add("      started {saw[step].step}, seeing {version_text(saw)}\n")
  }

  if plate.is_finished() { out.add("      finished\n") }
  if plate.served is some(serving) { out.add("      served by {serving.node}\n") }
  if plate.is_returned { out.add("      returned\n") }
  if plate.binned is not none { out.add("      binned\n") }
  if plate.is_dropped() { out.add("      dropped\n") }
  out
}

fn version_text(version: Version) -> Text { version.map(instruction_text).join(" ") }

// Describes an event that the node has just made.
pub fn event_text(node: Node, event: Event) -> Text {
  id = event.ticket
  match event.fact {
    :ordered(order) =>
      "ordered {id}, {order.dish} at {order.station}: {choices_text(order.choices)}"
    :amended(:change(choices), _) => "changed {id}: {choices_text(choices)}"
    :amended(:cancel, _) => "cancelled {id}"
    :amended(:take_back(_), _) => "returned {id}"
    :worked(:start, saw) => {
      step = steps_started(node.tickets[id], node.name) - 1
      "started {id}: {instruction_text(saw[step])}"
    }
    :worked(:finish, _) => "finished {id}"
    :worked(:bin, _) => "binned {id}"
    :worked(:drop, _) => "dropped {id}"
    :served(plate) => "served {id} from {plate.node}"
  }
}

fn steps_started(ticket: Ticket, station: Str) -> Size {
  if ticket.plate_at(station) is some(at) { ticket.plates[at].steps.size } else { 0 }
}

fn instruction_text(instruction: Instruction) -> Text { "{instruction.step}={instruction.choice}" }

fn amendment_text(amendment: Amendment) -> Text {
  match amendment.request {
    :change(choices) => "{amendment.stamp.node} asked for {choices_text(choices)}"
    :cancel => "{amendment.stamp.node} cancelled"
    :take_back(_) => "{amendment.stamp.node} returned it"
  }
}
