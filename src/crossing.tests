// Has two servers and three stations work on one dish while they seldom hear each other, so that
// changes, undoings, cancellations, plates and binnings cross far more often than in a shift. With
// guests, so do servings and returns, and with accidents, so do drops.
import random
import ./checks { check_against_model, check_all_reached }
import ./event { Event }
import ./fate
import ./helpers { choices }
import ./model { ModelTicket, Outcome }
import ./node { Action, Node }
import ./stamp { Stamp }
import ./ticket { Order, Work }
import ./version { Choices }
import ./verdict

// An amendment, with its handheld's clock and the others that its handheld had seen.
type Asked { event: Event, clock: Stamp, seen: List<Event> }

type Member { node: Node, heard: List<Event> = [], asked: List<Asked> = [], clock_error: Int = 0 }

fn Member.hear(edit self, event: Event) {
  served = @served_plate()
  @node.merge(event)
  @heard.push(event)
  if served is not none and event.fact is :worked(_, _) { expect @served_plate() == served }
}

// The plate that fills the order, if that's served.
fn Member.served_plate(self) -> Stamp? {
  ticket = try @node.tickets.get("ann-1")
  if ticket.status() != :served { return none }
  ticket.plates[fate.of_plates(ticket).find(:fills_order) else panic("it's served")].begun
}

fn Member.attempt(edit self, action: Action, now: Int) {
  clock = Stamp { time: now + @clock_error, node: @node.name }
  event = @node.propose(action, clock.time) catch _ { return }  // Many drawn actions are refused.
  if event.fact is :amended(_, _) {
    @asked.push(Asked { event, clock, seen: @heard.filter(other => other.fact is :amended(_, _)) })
  }

  @hear(event)
}

// The first two members are the servers.
type Crew {
  members: List<Member>,
  rng: random.Rng,
  moves: List<Move>,  // What's drawn from, with each move as many times as its weight.
  time: Int = 0,
}

// `order_time` is what Ann's clock says when she takes the order.
fn Crew.new(seed: u64, has_guests: Bool, has_accidents: Bool = false, order_time: Int = 0) -> Crew {
  servers = ["ann", "bo"].map(name => Member { node: Node(name, :server) })
  stations = ["grill", "oven", "wok"].map(name => Member { node: Node(name, :station) })
  moves = Move.all.flat_map(move => List.filled(weight(move, has_guests, has_accidents), move))
  var crew = Crew { members: servers + stations, rng: random.new(seed), moves }
  order = Order { dish: "burger", station: "grill", choices: choices("patty=a toppings=a") }
  crew.members[0].attempt(:order(order), order_time)
  for to in 1..5 { crew.tell(0, to) }
  crew
}

fn Crew.tell(edit self, from: Size, to: Size) {
  news = @members[from].node.missing_from(@members[to].node.summary())
  for event in news { @members[to].hear(event) }
}

const changes: List<Text> = [
  "patty=a", "patty=b", "toppings=a", "toppings=b", "toppings=c", "patty=b toppings=a",
  "patty=a toppings=b",
]

type Move =
  | cancel
  | change
  | server_hears_anyone
  | station_hears_anyone
  | cook_a_little
  | cook_a_whole_dish
  | server_hears_a_station
  | serve
  | take_back
  | drop

// How often each move is drawn, against the others. With accidents, about one in ten is a drop.
table weight(move: Move, has_guests: Bool, has_accidents: Bool) -> Size {
  :cancel                 | _     | _    => 2
  :change                 | _     | _    => 20
  :server_hears_anyone    | _     | _    => 15
  :station_hears_anyone   | _     | _    => 25
  :cook_a_little          | _     | _    => 38
  :cook_a_whole_dish      | true  | _    => 30
  :server_hears_a_station | true  | _    => 25
  :serve                  | true  | _    => 30
  :take_back              | true  | _    => 15
  :drop                   | false | true => 11
  :drop                   | true  | true => 22
  _                       | _     | _    => 0
}

// Returns the position of the one member that may have changed.
fn Crew.move(edit self) -> Size {
  @time += 1
  now = @time + @rng.between(-3, 3)  // Clocks are a little wrong, so stamps often tie.
  server = @rng.below(2)
  station = 2 + @rng.below(3)
  move = @moves[@rng.below(@moves.size)]
  match move {
    :cancel => @members[server].attempt(:cancel("ann-1"), now)
    :change => {
      request = choices(changes[@rng.below(changes.size)])
      @members[server].attempt(:change("ann-1", request), now)
    }
    :server_hears_anyone => @tell(@rng.below(5), server)
    :station_hears_anyone => @tell(@rng.below(5), station)
    :cook_a_little => {
      work = [Work.start, :start, :finish, :bin, :bin][@rng.below(5)]
      @members[station].attempt(:work("ann-1", work), now)
    }
    :cook_a_whole_dish => for work in [Work.bin, :start, :start, :finish] {
      @members[station].attempt(:work("ann-1", work), now)
    }
    :server_hears_a_station => @tell(station, server)
    :serve => @members[server].attempt(:serve("ann-1"), now)
    :take_back => @members[server].attempt(:take_back("ann-1"), now)
    :drop => @members[station].attempt(:work("ann-1", :drop), now)
  }

  match move {
    :cancel | :change | :server_hears_anyone | :server_hears_a_station | :serve | :take_back =>
      server
    :station_hears_anyone | :cook_a_little | :cook_a_whole_dish | :drop => station
  }
}

// Has everyone hear everything.
fn Crew.settle(edit self) {
  for from in 1..5 { @tell(from, 0) }
  for to in 1..5 { @tell(0, to) }
}

// Makes this many moves and settles. Returns the model's ticket, once Ann's copy has matched it.
fn play_out(take crew: Crew, moves: Size) -> ModelTicket {
  for _ in 0..moves { _ = crew.move() }
  crew.settle()
  ann = crew.members[0]
  check_against_model(ann.node, ann.heard)
  model.replay(ann.heard, "ann-1")
}

test "every verdict and every blame matches the model, however things cross" (
  seed: u64,
  has_guests: Bool,
) {
  var crew = Crew(seed, has_guests, has_accidents: each(false, true))
  for _ in 0..60 {
    at = crew.move()
    check_against_model(crew.members[at].node, crew.members[at].heard)
  }

  crew.settle()
  for member in crew.members {
    check_against_model(member.node, member.heard)
    expect member.node.tickets == crew.members[0].node.tickets
  }
}

// Whether this member had begun one of a change's steps by the time that the change reached it.
fn Member.had_begun(self, change: Stamp, request: Choices) -> Bool {
  reached = @heard.find_where(event => event.stamp == change) else panic("it has heard everything")
  ticket = model.replay(@heard[..reached], "ann-1")
  ticket.plates.any(plate => {
    plate.station == @node.name and ticket.steps[..plate.made.size].any(step => request.has(step))
  })
}

// The proofs only cover a change while its steps are still unstarted.
test "a change that reached each cook before they began its steps stays an update" (
  seed: u64,
  has_guests: Bool,
) {
  var crew = Crew(seed, has_guests, has_accidents: each(false, true))
  for _ in 0..6 {
    for _ in 0..10 { _ = crew.move() }
    var settled = copy crew
    settled.settle()
    ticket = settled.members[0].node.tickets["ann-1"]
    for at, judged in verdict.of_amendments(ticket) {
      amendment = ticket.amendments[at]
      :change(request) = amendment.request else continue
      if not settled.members.any(member => member.had_begun(amendment.stamp, request)) {
        expect judged == :update
      }
    }
  }
}

test "these histories reach every reason for a verdict" {
  check_all_reached(Outcome.all, seeds: 500, history: seed => {
    play_out(Crew(seed, has_guests: false), moves: 30).outcomes()
  })
}

test "no guest is forgotten, and no cook is asked about a served plate" (seed: u64) {
  var crew = Crew(seed, has_guests: true, has_accidents: each(false, true))
  for _ in 0..12 {
    for _ in 0..5 { _ = crew.move() }
    var settled = copy crew
    settled.settle()
    ann = settled.members[0].node
    ticket = ann.tickets["ann-1"]
    expect ticket.status() is :served | :cancelled
      or ann.ready_to_serve() == ["ann-1"]
      or settled.members.any(member => not member.node.queue().is_empty())

    // Whatever a cook is asked to do, doing it leaves the served plates as they were.
    for edit member in settled.members {
      task = member.node.queue().first() else continue
      member.hear(member.node.propose(:work(task.ticket, task.work), settled.time))
      after = member.node.tickets["ann-1"]
      expect after.plates != ticket.plates
      expect ticket.plates.all(plate => not plate.is_served() or after.plates.has(plate))
    }
  }
}

// The ways in which serving and returning can meet other news.
type ServingCrossing =
  | served_twice
  | two_good_plates
  | served_but_changed
  | served_but_cancelled
  | binned_as_served
  | served_after_return
  | return_is_update
  | return_is_remake
  | return_is_waste

fn has_serving_crossing(ticket: ModelTicket, crossing: ServingCrossing) -> Bool {
  match crossing {
    :served_twice => ticket.plates.any(plate => plate.servings.size > 1)
    :two_good_plates =>
      ticket.plates.count(plate => plate.is_with_guest() and ticket.is_good(plate)) > 1
    :served_but_changed =>
      ticket.status() == "remake" and ticket.plates.any(plate => plate.is_with_guest())
    :served_but_cancelled =>
      ticket.is_cancelled and ticket.plates.any(plate => plate.is_with_guest())
    // A cook who made it and then binned or dropped it saw the dish four times.
    :binned_as_served => ticket.plates.any(plate => {
      not plate.servings.is_empty() and plate.seen.size == 4 and not plate.is_dropped()
    })
    :served_after_return => ticket.plates.any(plate => {
      plate.returns.first() is some(back) and plate.servings.any(serving => back < serving)
    })
    :return_is_update => has_return(ticket, "update")
    :return_is_remake => has_return(ticket, "remake")
    :return_is_waste => has_return(ticket, "waste")
  }
}

fn has_return(ticket: ModelTicket, judged: Str) -> Bool {
  any at, change in ticket.changes {
    change.request is :take_back(_) and ticket.outcome(at).verdict == judged
  }
}

test "the histories with guests reach every way for a serving to cross" {
  check_all_reached(ServingCrossing.all, seeds: 300, history: seed => {
    ticket = play_out(Crew(seed, has_guests: true), moves: 60)
    ServingCrossing.all.filter(crossing => has_serving_crossing(ticket, crossing))
  })
}

// The ways in which a drop can meet other news.
type DropCrossing =
  | dropped_as_served
  | dropped_as_changed
  | dropped_as_cancelled
  | another_takes_over

fn has_drop_crossing(ticket: ModelTicket, crossing: DropCrossing) -> Bool {
  on_floor = ticket.plates.filter(plate => plate.is_on_floor())
  match crossing {
    :dropped_as_served =>
      ticket.plates.any(plate => plate.is_dropped() and not plate.servings.is_empty())
    :dropped_as_changed => on_floor.any(plate => {
      ticket.changes.any(change => {
        plate.dropped is some(stamp)
          and plate.begun < change.stamp < stamp
          and change.wanted[0] != plate.made[0]
      })
    })
    :dropped_as_cancelled => on_floor.any(plate => {
      ticket.changes.any(change => {
        change.request is :cancel and plate.dropped is some(stamp) and change.stamp < stamp
      })
    })
    :another_takes_over => ticket.chosen() is some(at)
      and on_floor.any(plate => plate.dropped is some(stamp) and ticket.plates[at].begun < stamp)
  }
}

test "the histories with accidents reach every way for a drop to cross" {
  check_all_reached(DropCrossing.all, seeds: 300, history: seed => {
    ticket = play_out(Crew(seed, has_guests: true, has_accidents: true), moves: 60)
    DropCrossing.all.filter(crossing => has_drop_crossing(ticket, crossing))
  })
}

// The order in which a member should apply the amendments that it has heard: by their handhelds'
// clocks, except that each waits for those that its handheld had seen. This reads no event's stamp.
fn Crew.by_clocks(self, member: Member) -> List<Event> {
  asked = @members.flat_map(other => other.asked).filter(one => member.heard.has(one.event))
  var applied = List<Event>()
  while applied.size < asked.size {
    ready = asked.filter(one => {
      not applied.has(one.event) and one.seen.all(other => applied.has(other))
    })

    applied.push((ready.min_by(one => one.clock) else panic("nothing has seen itself")).event)
  }

  applied
}

fn Crew.check_order_of_changes(self, member: Member) {
  expected = @by_clocks(member)
  var wanted = choices("patty=a toppings=a")
  for event in expected {
    :amended(:change(request), _) = event.fact else continue
    for step, choice in request { wanted[step] = choice }
  }

  ticket = member.node.tickets["ann-1"]
  expect ticket.latest.map(instruction => instruction.choice) == wanted.values()
  expect ticket.amendments.map(amendment => amendment.stamp) == expected.map(event => event.stamp)
  check_against_model(member.node, member.heard)
}

const clock_errors: List<Int> = [0, 0, -1000, -10, 10, 1000]

test "changes go by their own handhelds' clocks and what those had seen, whatever any clock says" (
  seed: u64,
  has_guests: Bool,
) {
  var rng = random.stream(seed, 1)
  var crew = Crew(seed, has_guests, order_time: clock_errors[rng.below(clock_errors.size)])
  for _ in 0..15 {
    crew.members[rng.below(5)].clock_error = clock_errors[rng.below(clock_errors.size)]
    for _ in 0..4 {
      at = crew.move()
      crew.check_order_of_changes(crew.members[at])
    }
  }

  crew.settle()
  for member in crew.members { crew.check_order_of_changes(member) }
}
