// Has two servers and three stations work on one dish while they seldom hear each other, so that
// changes, undoings, cancellations, plates and binnings cross far more often than in a shift.
import random
import ./checks { check_against_model }
import ./event { Event }
import ./helpers { choices }
import ./model { Outcome }
import ./node { Action, Node }
import ./stamp { Stamp }
import ./ticket { Order, Work }
import ./version { Choices }
import ./verdict

// A change or a cancellation, with its handheld's clock and the others that its handheld had seen.
type Asked { event: Event, clock: Stamp, seen: List<Event> }

type Member { node: Node, heard: List<Event> = [], asked: List<Asked> = [], clock_error: Int = 0 }

fn Member.hear(edit self, event: Event) {
  @node.merge(event)
  @heard.push(event)
}

fn Member.attempt(edit self, action: Action, now: Int) {
  clock = Stamp { time: now + @clock_error, node: @node.name }
  event = @node.propose(action, clock.time) catch _ { return }  // Many drawn actions are refused.
  if event.fact is :amended(_, _) {
    @asked.push(Asked { event, clock, seen: @heard.filter(other => other.fact is :amended(_, _)) })
  }

  @hear(event)
}

// The first two members are the servers.
type Crew { members: List<Member>, rng: random.Rng, time: Int = 0 }

// `order_time` is what Ann's clock says when she takes the order.
fn Crew.new(seed: u64, order_time: Int = 0) -> Crew {
  servers = ["ann", "bo"].map(name => Member { node: Node(name, :server) })
  stations = ["grill", "oven", "wok"].map(name => Member { node: Node(name, :station) })
  var crew = Crew { members: servers + stations, rng: random.new(seed) }
  order = Order { dish: "burger", station: "grill", choices: choices("patty=a toppings=a") }
  crew.members[0].attempt(:order(order), order_time)
  for to in 1..5 { crew.tell(0, to) }
  crew
}

fn Crew.tell(edit self, from: Size, to: Size) {
  news = @members[from].node.missing_from(@members[to].node.summary())
  for event in news { @members[to].hear(event) }
}

const changes: List<Text> = [
  "patty=a", "patty=b", "toppings=a", "toppings=b", "toppings=c", "patty=b toppings=a",
  "patty=a toppings=b",
]

// Returns the position of the one member that may have changed.
fn Crew.move(edit self) -> Size {
  @time += 1
  now = @time + @rng.between(-3, 3)  // Clocks are a little wrong, so stamps often tie.
  server = @rng.below(2)
  station = 2 + @rng.below(3)
  match @rng.below(100) {
    0..=1 => @members[server].attempt(:cancel("ann-1"), now)
    2..=21 => {
      request = choices(changes[@rng.below(changes.size)])
      @members[server].attempt(:change("ann-1", request), now)
    }
    22..=36 => @tell(@rng.below(5), server)
    37..=61 => {
      @tell(@rng.below(5), station)
      return station
    }
    else => {
      work = [Work.start, :start, :finish, :bin, :bin][@rng.below(5)]
      @members[station].attempt(:work("ann-1", work), now)
      return station
    }
  }

  server
}

// Has everyone hear everything.
fn Crew.settle(edit self) {
  for from in 1..5 { @tell(from, 0) }
  for to in 1..5 { @tell(0, to) }
}

test "every verdict and every blame matches the model, however things cross" (seed: u64) {
  var crew = Crew(seed)
  for _ in 0..60 {
    at = crew.move()
    check_against_model(crew.members[at].node, crew.members[at].heard)
  }

  crew.settle()
  for member in crew.members {
    check_against_model(member.node, member.heard)
    expect member.node.tickets == crew.members[0].node.tickets
  }
}

// Whether this member had begun one of a change's steps by the time that the change reached it.
fn Member.had_begun(self, change: Stamp, request: Choices) -> Bool {
  reached = @heard.find_where(event => event.stamp == change) else panic("it has heard everything")
  ticket = model.replay(@heard[..reached], "ann-1")
  ticket.plates.any(plate => {
    plate.station == @node.name and ticket.steps[..plate.made.size].any(step => request.has(step))
  })
}

// The proofs only cover a change while its steps are still unstarted.
test "a change that reached each cook before they began its steps stays an update" (seed: u64) {
  var crew = Crew(seed)
  for _ in 0..6 {
    for _ in 0..10 { _ = crew.move() }
    var settled = copy crew
    settled.settle()
    ticket = settled.members[0].node.tickets["ann-1"]
    for at, judged in verdict.of_amendments(ticket) {
      amendment = ticket.amendments[at]
      :change(request) = amendment.request else continue
      if not settled.members.any(member => member.had_begun(amendment.stamp, request)) {
        expect judged == :update
      }
    }
  }
}

test "these histories reach every reason for a verdict" {
  var reached = Set<Outcome>()
  for seed in 0..500 {
    var crew = Crew(u64(seed))
    for _ in 0..30 { _ = crew.move() }
    crew.settle()
    check_against_model(crew.members[0].node, crew.members[0].heard)
    reached.extend(model.replay(crew.members[0].heard, "ann-1").outcomes())
  }

  expect Outcome.all.filter(outcome => not reached.has(outcome)).is_empty()
}

// The order in which a member should apply the amendments that it has heard: by their handhelds'
// clocks, except that each waits for those that its handheld had seen. This reads no event's stamp.
fn Crew.by_clocks(self, member: Member) -> List<Event> {
  asked = @members.flat_map(other => other.asked).filter(one => member.heard.has(one.event))
  var applied = List<Event>()
  while applied.size < asked.size {
    ready = asked.filter(one => {
      not applied.has(one.event) and one.seen.all(other => applied.has(other))
    })

    applied.push((ready.min_by(one => one.clock) else panic("nothing has seen itself")).event)
  }

  applied
}

fn Crew.check_order_of_changes(self, member: Member) {
  expected = @by_clocks(member)
  var wanted = choices("patty=a toppings=a")
  for event in expected {
    :amended(:change(request), _) = event.fact else continue
    for step, choice in request { wanted[step] = choice }
  }

  ticket = member.node.tickets["ann-1"]
  expect ticket.latest.map(instruction => instruction.choice) == wanted.values()
  expect ticket.amendments.map(amendment => amendment.stamp) == expected.map(event => event.stamp)
  check_against_model(member.node, member.heard)
}

const clock_errors: List<Int> = [0, 0, -1000, -10, 10, 1000]

test "changes go by their own handhelds' clocks and what those had seen, whatever any clock says" (
  seed: u64,
) {
  var rng = random.stream(seed, 1)
  var crew = Crew(seed, order_time: clock_errors[rng.below(clock_errors.size)])
  for _ in 0..15 {
    crew.members[rng.below(5)].clock_error = clock_errors[rng.below(clock_errors.size)]
    for _ in 0..4 {
      at = crew.move()
      crew.check_order_of_changes(crew.members[at])
    }
  }

  crew.settle()
  for member in crew.members { crew.check_order_of_changes(member) }
}
