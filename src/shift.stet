// Makes up a shift from a seed: orders, changes of mind, cooks and servers who follow their
// screens, returns, dropouts and crashes.
import random
import ./device { Outcome }
import ./event { TicketId }
import ./kitchen { Incident, Kitchen }
import ./node { Action, Node, Role }
import ./script { Script }
import ./ticket { Order }
import ./wireless { Faults }

const servers: List<Text> = ["ann", "bo", "cy"]
const stations: List<Text> = ["grill", "fryer", "salad"]
const everyone: List<Text> = servers + stations

table Dish | station: Str | steps: Str {
  burger   | "grill"      | "patty cheese toppings"
  wings    | "fryer"      | "size sauce"
  fries    | "fryer"      | "size seasoning"
  caesar   | "salad"      | "size dressing toppings"
}

table choices_at(step: Str) -> Str {
  "patty"     => "rare medium well"
  "cheese"    => "cheddar swiss none"
  "size"      => "small large"
  "sauce"     => "hot mild"
  "seasoning" => "salt cajun"
  "dressing"  => "tossed side"
  else        => "onion bacon none"
}

// How often each thing happens at a device, in a thousand ticks.
table Chance   | per_thousand: Int {
  order        | 90
  change       | 35
  cancel       | 6
  serve        | 200
  take_back    | 8
  work         | 650
  help_another | 15
  disconnect   | 10
  reconnect    | 80
  crash        | 2
  restart      | 150
}

// Guests change their minds about this many of the latest orders, and cooks help with the same
// ones. Guests send back one of as many of the latest servings.
const recent_orders = 6

pub type Shift {
  pub readonly kitchen: Kitchen,
  pub readonly script: Script,  // All that has happened, which plays to the same kitchen.
  pub readonly orders: List<TicketId> = [],  // Those that were confirmed.
  servings: List<TicketId> = [],
  rng: random.Rng,
}

pub fn Shift.new(seed: u64, faults: Faults) -> Shift {
  var roster = Map<Text, Role>()
  for name in servers { roster[name] = :server }
  for name in stations { roster[name] = :station }

  // The wireless has its own generator, so that it does the same when the script is played.
  var shift = Shift {
    kitchen: Kitchen(roster, seed),
    script: Script { seed, roster },
    rng: random.stream(seed, 1),
  }

  shift.undergo(:faults(faults))
  shift
}

// Runs until this many orders have been taken, which leaves the kitchen in the middle of its rush.
pub fn Shift.take_orders(edit self, count: Size) {
  while @orders.size < count {
    for name in servers {
      if @orders.size < count { @wait_tables(name) }
    }

    for name in stations { @cook(name) }
    for name in everyone { @make_trouble(name) }
    @undergo(:wait(1))
  }
}

// Brings every device back, and waits until they agree. The wireless is as bad as ever.
pub fn Shift.recover(edit self) {
  @undergo(:connect(everyone))
  for name in everyone { @undergo(:restart(name)) }
  @undergo(:sync)
}

// Recovers, takes back what was served wrong, has the cooks work until every queue is empty, and
// serves the dishes.
pub fn Shift.finish(edit self) {
  @recover()
  server = servers[0]
  tickets = @running(server).tickets
  wrong = tickets.keys().filter(id => tickets[id].is_served_wrong())
  for id in wrong { _ = @act(server, :take_back(id)) }
  @undergo(:sync)

  while stations.any(name => @next_task(name) is not none) {
    for name in stations {
      if @next_task(name) is some(action) { _ = @act(name, action) }
    }

    @undergo(:sync)
  }

  for id in @running(server).ready_to_serve() { _ = @act(server, :serve(id)) }
  @undergo(:sync)
}

fn Shift.act(edit self, name: Str, action: Action) -> Outcome {
  @script.commands.push(:act(name, action))
  @kitchen.act(name, action)
}

fn Shift.undergo(edit self, incident: Incident) {
  @script.commands.push(:incident(incident))
  @kitchen.undergo(incident)
}

fn Shift.happens(edit self, chance: Chance) -> Bool { @rng.below(1000) < chance.per_thousand }

fn Shift.node(self, name: Str) -> read Node? { @kitchen.devices[name].node }

fn Shift.running(self, name: Str) -> read Node { @node(name) else panic("the device is up") }

fn Shift.pick_choice(edit self, step: Str) -> Text {
  @rng.choice(choices_at(step).words().list()) else panic("every step has choices")
}

// Returns none if the device is down, or hasn't heard of the order that was picked.
fn Shift.pick_recent(edit self, name: Str) -> TicketId? {
  id = try @rng.choice(@orders.last_items(recent_orders))
  if (try @node(name)).tickets.has(id) { id } else { none }
}

fn Shift.wait_tables(edit self, name: Str) {
  if @node(name) is none { return }
  if @happens(:order) {
    dish = Dish.all[@rng.below(Dish.all.size)]
    var choices = Map<Text, Text>()
    for step in dish.steps.words() { choices[step] = @pick_choice(step) }
    order = Order { dish: dish.name, station: dish.station, choices }
    if @act(name, :order(order)) is :confirmed(event) { @orders.push(event.ticket) }
  } else if @happens(:change) and @pick_recent(name) is some(id) {
    latest = @running(name).tickets[id].latest
    step = latest[@rng.below(latest.size)].step
    _ = @act(name, :change(id, Map.of_pairs([(step, @pick_choice(step))])))
  } else if @happens(:cancel) and @pick_recent(name) is some(id) {
    _ = @act(name, :cancel(id))
  } else if @happens(:take_back) and @rng.choice(@servings.last_items(recent_orders)) is some(id) {
    _ = @act(name, :take_back(id))
  } else if @happens(:serve) and @running(name).ready_to_serve().first() is some(id) {
    if @act(name, :serve(id)) is :confirmed(_) { @servings.push(id) }
  }
}

fn Shift.next_task(self, name: Str) -> Action? {
  task = try (try @node(name)).queue().first()
  :work(task.ticket, task.work)
}

fn Shift.cook(edit self, name: Str) {
  if @happens(:help_another) and @pick_recent(name) is some(id) {
    _ = @act(name, :work(id, :start))
  } else if @happens(:work) and @next_task(name) is some(action) {
    _ = @act(name, action)
  }
}

fn Shift.make_trouble(edit self, name: Str) {
  if @kitchen.wireless.is_connected(name) {
    if @happens(:disconnect) { @undergo(:disconnect([name])) }
  } else if @happens(:reconnect) {
    @undergo(:connect([name]))
  }

  if @node(name) is none {
    if @happens(:restart) { @undergo(:restart(name)) }
  } else if @happens(:crash) {
    @undergo(
      if @rng.below(2) == 0 { :crash(name) } else { :crash_while_saving(name, @rng.below(3)) }
    )
  }
}
