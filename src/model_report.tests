// What the reports should say, worked out from the model's tickets. Lines here aren't indented or
// lined up in columns, which report.tests checks.
import ./event { Event }
import ./model { ModelChange, ModelPlate, ModelTicket }

// A station's name, and what it has heard, or none while it's down.
pub data Screen { name: Text, heard: List<Event>? }

fn heard_the_same(one: Screen, other: Screen) -> Bool {
  one.heard is some(ours)
    and other.heard is some(theirs)
    and ours.sorted_by(event => event.stamp) == theirs.sorted_by(event => event.stamp)
}

pub fn stations(screens: [Screen]) -> List<Text> {
  var lines = List<Text>()
  for screen in screens {
    heard = screen.heard else continue
    names = screens.filter(other => heard_the_same(screen, other)).map(other => other.name)
    if names[0] == screen.name { lines.append(section(names, model.tickets(heard))) }
  }

  lines + screens.filter(screen => screen.heard is none).map(screen => "{screen.name} is down")
}

fn section(names: [Text], tickets: [ModelTicket]) -> List<Text> {
  var lines: List<Text> = ["As known at {names.join(", ")}"]
  for name in names {
    lines.append(listing("Queue at {name}", tickets.filter_map(ticket => task(ticket, name))))
  }

  lines.append(listing("Remakes required", tickets.filter_map(remake)))
  lines.append(listing("Ready to serve", tickets.filter_map(ready)))
  lines.append(listing("Served wrong", tickets.flat_map(served_wrong)))
  statuses = tickets.map(ticket => ticket.status())
  verdicts = tickets.flat_map(ticket => ticket.outcomes().map(outcome => Text(outcome.verdict)))
  kinds: List<Text> = ["waiting", "cooking", "ready", "served", "remake", "cancelled"]
  lines.push("Tickets: {counts(kinds, statuses)}")
  lines.push("Changes: {counts(["update", "remake", "waste"], verdicts)}")
  lines.push("Spare dishes: {dishes(tickets, "spare")}")
  lines.push("Wasted dishes: {dishes(tickets, "wasted")}")
  lines
}

fn listing(title: Str, take rows: List<Text>) -> List<Text> {
  if rows.is_empty() { return ["{title}: none"] }
  rows.insert(0, "{title}:")
  rows
}

fn task(ticket: ModelTicket, station: Str) -> Text? {
  var what = try ticket.task(station)
  if what == "start" {
    own = ticket.plates.first_where(plate => plate.station == station and plate.is_on_counter())
    next = own?.made.size else 0
    what.add(" {ticket.steps[next]}={ticket.wanted[next]}")
  } else if ticket.status() == "remake" and station == ticket.station {
    what.add(", then remake")
  }

  "{ticket.id} {ticket.dish} {what}"
}

// The reason that's given is the change that no plate outlasted, or the drop of a plate that's on
// the floor, whichever came last.
fn remake(ticket: ModelTicket) -> Text? {
  if ticket.status() != "remake" { return none }
  on_floor = ticket.plates.filter(plate => plate.is_on_floor())
  var reasons = on_floor.filter_map(plate => (try plate.dropped, "{plate.station} dropped it"))
  if ticket.outcomes().find(:still_to_make) is some(at) {
    reasons.push((ticket.changes[at].stamp, change_text(ticket.changes[at])))
  }

  (_, reason) = reasons.max_by(((stamp, _)) => stamp) else panic("a remake has a reason")
  "{ticket.id} {ticket.dish} at {ticket.station}, since {reason}"
}

fn ready(ticket: ModelTicket) -> Text? {
  if ticket.status() != "ready" { return none }
  "{ticket.id} {ticket.dish} at {ticket.plates[try ticket.chosen()].station}"
}

fn served_wrong(ticket: ModelTicket) -> List<Text> {
  ticket.served_wrong().map(plate => {
    row = "{ticket.id} {ticket.dish} served by {plate.servings[0].node}"
    if ticket.is_cancelled { return "{row}, but cancelled" }
    if plate.made == ticket.wanted { return "{row}, but {plate.station} dropped it" }
    made = pairs(ticket.steps, plate.made)
    wanted = pairs(ticket.steps, ticket.wanted)
    "{row} with {made.words().filter(pair => not wanted.words().has(pair)).join(" ")}"
  })
}

fn change_text(change: ModelChange) -> Text {
  if change.request is :take_back(_) { return "{change.stamp.node} returned it" }
  :change(choices) = change.request else return "{change.stamp.node} cancelled"
  "{change.stamp.node} asked for {pairs(choices.keys(), choices.values())}"
}

fn pairs(steps: [Text], choices: [Text]) -> Text {
  List.filled_by(steps.size, at => "{steps[at]}={choices[at]}").join(" ")
}

fn counts(kinds: [Text], found: [Text]) -> Text {
  kinds.map(kind => "{kind} {found.count(each => each == kind)}").join(", ")
}

fn dishes(tickets: [ModelTicket], fate: Str) -> Text {
  var found = List<Text>()
  for ticket in tickets {
    for at in 0..ticket.plates.size {
      if ticket.fate(at) == fate { found.push(ticket.dish) }
    }
  }

  if found.is_empty() { return "0" }
  "{found.size} ({counts(Set.of(found).keys().sorted(), found)})"
}

// What `tickets NAME` prints for a running device.
pub fn tickets_at(name: Str, heard: [Event]) -> List<Text> {
  tickets = model.tickets(heard)
  var lines: List<Text> = ["Tickets at {name}{if tickets.is_empty() { ": none" } else { "" }}"]
  for ticket in tickets {
    wanted = pairs(ticket.steps, ticket.wanted)
    lines.push("{ticket.id}, {ticket.dish} at {ticket.station}, {wanted}: {ticket.status()}")
    for at, change in ticket.changes {
      lines.push("{change_text(change)}: {ticket.outcome(at).verdict}")
    }

    for at, plate in ticket.plates {
      lines.push("plate at {plate.station}: {ticket.fate(at).replace("_", " the ")}")
      lines.append(progress(ticket, plate))
    }
  }

  lines
}

fn progress(ticket: ModelTicket, plate: ModelPlate) -> List<Text> {
  var lines = List.filled_by(plate.made.size, at => {
    seen = plate.seen[at].map(instruction => instruction.choice)
    "started {ticket.steps[at]}, seeing {pairs(ticket.steps, seen)}"
  })

  if plate.finished is not none { lines.push("finished") }
  if plate.servings.first() is some(serving) { lines.push("served by {serving.node}") }
  if not plate.returns.is_empty() { lines.push("returned") }
  if plate.is_binned { lines.push("binned") }
  if plate.is_dropped() { lines.push("dropped") }
  lines
}
