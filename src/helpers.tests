// Shorthand that the tests share.
import ./device { Device }
import ./kitchen { Roster }
import ./node { Node, Role }
import ./play
import ./script
import ./stamp { Stamp }
import ./ticket { Amendment, Order, Request, Ticket, Work }
import ./version { Choices }

// Reads choices such as "patty=rare toppings=none".
pub fn choices(text: Str) -> Choices {
  var found = Map<Text, Text>()
  for word in text.words() {
    (step, some(choice)) = word.cut('=') else panic("a choice is STEP=CHOICE")
    found[step] = choice
  }

  found
}

pub fn burger_order() -> Order {
  Order { dish: "burger", station: "grill", choices: choices("patty=medium toppings=onion") }
}

// The ticket for that order, as Ann has just placed it.
pub fn burger() -> Ticket { Ticket(burger_order(), Stamp { time: 0, node: "ann" }) }

fn amend(edit ticket: Ticket, time: Int, request: Request) {
  stamp = Stamp { time, node: "ann" }
  ticket.amend(Amendment { stamp, revision: [stamp], request })
}

pub fn change(edit ticket: Ticket, time: Int, text: Str) {
  amend(edit ticket, time, :change(choices(text)))
}

pub fn cancel(edit ticket: Ticket, time: Int) { amend(edit ticket, time, :cancel) }

// The cook sees the ticket as it is now, and does one thing at each time from `time` on.
pub fn cook(edit ticket: Ticket, time: Int, station: Str, works: [Work]) {
  for at, work in works {
    ticket.record(work, ticket.latest, Stamp { time: time + at, node: station })
  }
}

// Serves the plate at this position.
pub fn serve(edit ticket: Ticket, time: Int, server: Str, plate: Size) {
  ticket.serve(ticket.plates[plate].begun, Stamp { time, node: server })
}

// Returns the plates at these positions.
pub fn take_back(edit ticket: Ticket, time: Int, plates: [Size]) {
  amend(edit ticket, time, :take_back(plates.map(at => ticket.plates[at].begun)))
}

pub const whole_burger: [Work; 3] = [:start, :start, :finish]

// Takes names as a script declares them, such as "ann bo".
pub fn roster_of(servers: Str, stations: Str) -> Roster {
  var roster = Map<Text, Role>()
  for name in servers.words() { roster[name] = :server }
  for name in stations.words() { roster[name] = :station }
  roster
}

pub fn running(device: Device) -> read Node { device.node else panic("the device is running") }

// Returns all that a script prints.
pub fn played(input: Str) -> Text {
  var output = ""
  play.play(script.parse(input), piece => output.add(piece))
  output
}
