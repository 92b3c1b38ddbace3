// Compares nodes and their reports with the model, for the tests that draw histories.
import ./device { Device }
import ./event { Event }
import ./fate
import ./helpers { running }
import ./kitchen { Kitchen }
import ./model
import ./model_report { Screen }
import ./node { Node }
import ./report
import ./tally
import ./ticket { Ticket }
import ./verdict

// `disk` has all the events that the node has heard.
pub fn check_against_model(node: Node, disk: [Event]) {
  orders = disk.filter(event => event.fact is :ordered(_)).sorted_by(event => event.stamp)
  expect node.tickets.size == orders.size
  var queue = List<(Text, Text)>(), ready = List<Text>(), fates = List<Text>()
  for order in orders {
    ticket = node.tickets[order.ticket]
    expected = model.replay(disk, order.ticket)
    expected_fates = List.filled_by(expected.plates.size, at => expected.fate(at))
    expect ticket.latest.map(instruction => instruction.choice) == expected.wanted
    expect ticket.status().name == expected.status()
    expect fate.of_plates(ticket).map(found => Text(found.name)) == expected_fates
    expect verdict.blames(ticket) == expected.plates.map(plate => expected.blame(plate))
    expect verdict.of_amendments(ticket).map(found => Text(found.name))
      == expected.outcomes().map(outcome => Text(outcome.verdict))
    expect ticket.served_wrong().map(plate => plate.begun)
      == expected.served_wrong().map(plate => plate.begun)
    check_verdicts(ticket)
    if expected.task(node.name) is some(work) { queue.push((order.ticket, work)) }
    if expected.status() == "ready" { ready.push(order.ticket) }
    fates.append(expected_fates)
  }

  // Each drop that the node has heard of is on one of its plates.
  drops = disk.filter(event => event.fact is :worked(:drop, _)).map(event => event.stamp)
  shown = node.tickets.values().flat_map(ticket => ticket.plates.filter_map(plate => plate.dropped))
  expect shown.sorted() == drops.sorted()

  expect node.queue().map(task => (task.ticket, Text(task.work.name))) == queue
  expect node.ready_to_serve() == ready
  totals = tally.of_tickets(node.tickets)
  expect totals.wasted.values().sum() == fates.count(found => found == "wasted")
  expect totals.spare.values().sum() == fates.count(found => found == "spare")
}

// Every wasted plate is blamed on something unless it's on the floor, and nothing is blamed without
// such a plate.
fn check_verdicts(ticket: Ticket) {
  verdicts = verdict.of_amendments(ticket)
  for at, cause in verdict.blames(ticket) {
    expect (cause is none) == (ticket.can_use(ticket.plates[at]) or ticket.plates[at].is_on_floor())
  }

  wasted = ticket.plates.count(plate => not ticket.can_use(plate) and not plate.is_on_floor())
  expect verdicts.count(found => found != :update) <= wasted
  if ticket.status() == :remake and wasted > 0 { expect verdicts.has(:remake) }
  for at, amendment in ticket.amendments {
    if amendment.request is :cancel { expect verdicts[at] != :remake }
  }
}

// Compares all that `show` and `tickets` would print with what each device's disk adds up to.
pub fn check_reports(kitchen: Kitchen) {
  var screens = List<Screen>()
  for name, device in kitchen.devices {
    heard: List<Event>? = if device.node is none { none } else { device.disk }
    if heard is some(events) {
      expect plain_lines(report.tickets_at(device)) == model_report.tickets_at(name, events)
    }

    if device.role == :station { screens.push(Screen { name, heard }) }
  }

  expect plain_lines(report.stations(kitchen)) == model_report.stations(screens)
}

fn plain_lines(text: Str) -> List<Text> { text.lines().map(line => line.words().list().join(" ")) }

// `run` tells each start with the step that the cook has just begun, as their screen showed it.
pub fn check_start_line(device: Device, event: Event) {
  ticket = model.replay(device.disk, event.ticket)
  own = ticket.plates.last_where(plate => plate.station == device.name) else panic("it has one")
  step = own.made.size - 1
  expect report.event_text(running(device), event)
    == "started {ticket.id}: {ticket.steps[step]}={ticket.wanted[step]}"
}

// The device has just served the plate that filled the order, of a dish that was ready.
pub fn check_serving(device: Device, event: Event) {
  ticket = model.replay(device.disk.filter(other => other != event), event.ticket)
  plate = ticket.plates[ticket.chosen() else panic("a ready dish has a plate")]
  expect ticket.status() == "ready" and event.fact == :served(plate.begun)
  expect report.event_text(running(device), event) == "served {ticket.id} from {plate.station}"
}

// The device has just taken back the plates that it listed as served wrong, or else every plate
// that it knew the guest had, and there was one.
pub fn check_return(device: Device, event: Event) {
  ticket = model.replay(device.disk.filter(other => other != event), event.ticket)
  var plates = ticket.served_wrong()
  if plates.is_empty() {
    plates = ticket.plates.filter(plate => plate.is_with_guest())
  }

  :amended(:take_back(named), _) = event.fact else panic("it's a return")
  expect not plates.is_empty() and named == plates.map(plate => plate.begun)
}

// The device has just confirmed a drop, of the plate that was on its counter.
pub fn check_drop(device: Device, event: Event) {
  ticket = model.replay(device.disk.filter(other => other != event), event.ticket)
  own = ticket.plates.first_where(plate => plate.station == device.name and plate.is_on_counter())
    else panic("only a plate on the counter can be dropped")
  expect report.event_text(running(device), event)
    == "{if ticket.is_good(own) { "dropped" } else { "binned" }} {ticket.id}"
}

// Shows that drawn histories are varied enough. `history` plays one from a seed, and returns the
// cases that it reached. Between them, the first `seeds` histories have to reach all of `cases`.
pub fn check_all_reached<T: Equal + Copy>(cases: [T], seeds: Size, history: fn(u64) -> List<T>) {
  var missed = copy cases
  for seed in 0..seeds {
    reached = history(u64(seed))
    missed.retain(wanted => not reached.has(wanted))
  }

  expect missed == []
}
