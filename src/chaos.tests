// Has two servers and two stations fight over a few tickets while everything fails, and compares
// the nodes and their reports with the model as they go.
import random
import ./checks {
  check_against_model, check_all_reached, check_drop, check_reports, check_return, check_serving,
  check_start_line,
}
import ./event { Event }
import ./helpers { choices, roster_of, running }
import ./kitchen { Incident, Kitchen }
import ./model { ModelTicket }
import ./node { Action }
import ./ticket { Order, Work }
import ./wireless { Faults }

const names: List<Text> = ["ann", "bo", "grill", "oven"]

type Chaos { kitchen: Kitchen, rng: random.Rng, confirmed: List<Event> = [], interrupted: Int = 0 }

fn Chaos.new(seed: u64) -> Chaos {
  roster = roster_of("ann bo", "grill oven")
  var chaos = Chaos { kitchen: Kitchen(roster, seed), rng: random.stream(seed, 1) }
  for server in names[..2] { chaos.order(server) }
  chaos.kitchen.undergo(:sync)
  chaos.kitchen.undergo(:faults(Faults { loss: 30, repeat: 30, delay: 3 }))
  chaos
}

fn Chaos.pick(edit self, words: Str) -> Text {
  @rng.choice(words.words().list()) else panic("there are words")
}

fn Chaos.act(edit self, name: Str, action: Action) {
  match @kitchen.act(name, action) {
    :confirmed(event) => {
      if event.fact is :worked(:start, _) { check_start_line(@kitchen.devices[name], event) }
      if event.fact is :served(_) { check_serving(@kitchen.devices[name], event) }
      if event.fact is :amended(:take_back(_), _) { check_return(@kitchen.devices[name], event) }
      if action is :work(_, :drop) { check_drop(@kitchen.devices[name], event) }
      @confirmed.push(event)
    }
    :interrupted => @interrupted += 1
    :refused(_) | :down => {}
  }
}

fn Chaos.order(edit self, server: Str) {
  station = @pick("grill oven")
  dish = @pick("slider burger")
  @act(server, :order(Order { dish, station, choices: choices("patty=a toppings=a") }))
}

fn Chaos.move(edit self) {
  server = @pick("ann bo")
  station = @pick("grill oven")
  id = @pick("ann-1 ann-1 ann-1 bo-1 bo-1 ann-2")
  match @rng.below(120) {
    0..=1 => @order(server)
    2 => @act(server, :cancel(id))
    3..=14 => {
      text = @pick("patty=a patty=b toppings=a toppings=b toppings=c patty=b,toppings=a")
      @act(server, :change(id, choices(text.replace(",", " "))))
    }
    15..=54 => for work in [Work.bin, :finish, :start] { @act(station, :work(id, work)) }
    55..=79 => @kitchen.undergo(:wait(2))
    80..=87 => @act(server, :serve(id))
    88..=91 => @act(server, :take_back(id))
    92..=99 => @act(station, :work(id, :drop))
    else => @kitchen.undergo(@trouble())
  }
}

fn Chaos.trouble(edit self) -> Incident {
  name = @pick("ann bo grill oven")
  match @rng.below(12) {
    0 => :disconnect([name])
    1 => :disconnect([name, @pick("ann bo grill oven")])
    2..=4 => :connect([name])
    5 => :crash(name)
    6 => :crash_while_saving(name, @rng.below(3))
    7 => :set_clock(name, i32(@rng.between(-60, 60)))
    else => :restart(name)
  }
}

test "every node matches the model throughout, and all agree in the end with nothing lost" (
  seed: u64,
) {
  var chaos = Chaos(seed)
  for _ in 0..120 {
    chaos.move()
    for _, device in chaos.kitchen.devices {
      if device.node is some(node) { check_against_model(node, device.disk) }
    }
  }

  chaos.kitchen.undergo(:connect(names))
  for name in names { chaos.kitchen.undergo(:restart(name)) }
  chaos.kitchen.undergo(:sync)
  for _, device in chaos.kitchen.devices {
    check_against_model(running(device), device.disk)
    expect running(device).tickets == running(chaos.kitchen.devices["ann"]).tickets
    expect chaos.confirmed.all(event => device.disk.count(saved => saved == event) == 1)
    expect device.disk.size <= chaos.confirmed.size + chaos.interrupted
  }
}

test "the reports say what the model does throughout" (seed: u64) {
  var chaos = Chaos(seed)
  for _ in 0..30 {
    for _ in 0..4 { chaos.move() }
    check_reports(chaos.kitchen)
  }
}

// The proof of this leaves out a restart that panics.
test "a restart at any moment gives back the node that was running" (seed: u64) {
  var chaos = Chaos(seed)
  for _ in 0..15 {
    for _ in 0..8 { chaos.move() }
    for _, device in chaos.kitchen.devices {
      var restarted = copy device
      restarted.crash()
      restarted.restart()
      if device.node is some(node) { expect running(restarted) == node }
    }
  }
}

// Cooks and serves one dish again and again in a split kitchen, so that its guest gets several
// plates.
fn Chaos.move_at_table(edit self) {
  server = @pick("ann bo")
  station = @pick("grill oven")
  match @rng.below(100) {
    0 => @act(server, :cancel("ann-1"))
    1..=10 => @act(server, :change("ann-1", choices(@pick("patty=a patty=b toppings=b"))))
    11..=35 => {
      for work in [Work.bin, :start, :start, :finish] { @act(station, :work("ann-1", work)) }
      @kitchen.undergo(:sync)
    }
    36..=60 => @act(server, :serve("ann-1"))
    61..=68 => @act(server, :take_back("ann-1"))
    69..=80 => @act(station, :work("ann-1", :drop))
    81..=84 => @kitchen.undergo(:sync)
    85..=94 => @kitchen.undergo(:disconnect([server, station]))
    else => @kitchen.undergo(:connect(names))
  }
}

// `act` checks each return.
test "every bad plate that a guest has is listed, and taking it back costs no other" (seed: u64) {
  var chaos = Chaos(seed)
  for _ in 0..20 {
    for _ in 0..3 { chaos.move_at_table() }
    check_reports(chaos.kitchen)
  }
}

// What a guest can have under "Served wrong".
type Complaint =
  | wrong_beside_good
  | two_wrong
  | cancelled
  | dropped_beside_good
  | dropped_and_spare
  | dropped_and_wrong

fn has_complaint(ticket: ModelTicket, complaint: Complaint) -> Bool {
  listed = ticket.served_wrong()
  match complaint {
    :wrong_beside_good =>
      ticket.status() == "served" and listed.any(plate => not ticket.is_good(plate))
    :two_wrong => listed.count(plate => plate.made != ticket.wanted) > 1
    :cancelled => ticket.is_cancelled and not listed.is_empty()
    :dropped_beside_good => listed.any(plate => ticket.is_good(plate))
      and ticket.plates.count(plate => plate.is_with_guest()) > listed.size
    :dropped_and_spare => any at, plate in ticket.plates {
      listed.has(plate) and ticket.fate(at) == "spare"
    }
    :dropped_and_wrong => listed.any(plate => plate.is_dropped() and plate.made != ticket.wanted)
  }
}

test "the histories at a table reach every complaint, and a return settles it" {
  check_all_reached(Complaint.all, seeds: 200, history: seed => {
    var chaos = Chaos(seed)
    for _ in 0..60 { chaos.move_at_table() }
    chaos.kitchen.undergo(:connect(names))
    chaos.kitchen.undergo(:sync)
    check_reports(chaos.kitchen)
    ticket = model.replay(chaos.kitchen.devices["ann"].disk, "ann-1")

    chaos.act("ann", :take_back("ann-1"))
    expect not running(chaos.kitchen.devices["ann"]).tickets["ann-1"].is_served_wrong()
    Complaint.all.filter(complaint => has_complaint(ticket, complaint))
  })
}
