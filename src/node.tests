import ./helpers { burger_order, choices }

fn change(id: Str, text: Str) -> Action { :change(id, choices(text)) }

fn act(edit node: Node, action: Action, now: Int = 0) -> Event {
  event = node.propose(action, now)
  node.merge(event)
  event
}

test "a station's queue has its own tickets, oldest first, until they're ready or cancelled" {
  var ann = Node("ann", :server), bo = Node("bo", :server)
  var grill = Node("grill", :station), oven = Node("oven", :station)
  ordering = Action.order(burger_order())
  orders = [act(edit ann, ordering, 5), act(edit ann, ordering, 7), act(edit bo, ordering, 6)]
  for order in orders {
    grill.merge(order)
    oven.merge(order)
  }

  expect grill.queue().map(task => task.ticket) == ["ann-1", "bo-1", "ann-2"]
  expect oven.queue().is_empty()
  for work in [Work.start, :start, :finish] { _ = act(edit grill, :work("ann-1", work)) }
  grill.merge(act(edit bo, :cancel("bo-1")))
  expect grill.queue() == [Task { ticket: "ann-2", work: :start }]
}

test "a server with a slow clock can still replace a change that they've seen" {
  var ann = Node("ann", :server), bo = Node("bo", :server)
  bo.merge(act(edit ann, :order(burger_order()), 100))
  bo.merge(act(edit ann, change("ann-1", "patty=rare"), 200))
  ann.merge(act(edit bo, change("ann-1", "patty=well"), -50))
  expect ann.tickets["ann-1"].latest[0].choice == "well"
  expect ann.tickets == bo.tickets
}

test "actions that are refused" {
  var ann = Node("ann", :server), grill = Node("grill", :station)
  expect grill.propose(:work("ann-1", :start), 0) fails :unknown_ticket
  expect ann.propose(:cancel("ann-1"), 0) fails :unknown_ticket
  grill.merge(act(edit ann, :order(burger_order())))
  expect grill.propose(:order(burger_order()), 0) fails :only_for(:server)
  expect grill.propose(:cancel("ann-1"), 0) fails :only_for(:server)
  expect ann.propose(:work("ann-1", :start), 0) fails :only_for(:station)
  expect grill.propose(:work("ann-1", :finish), 0) fails :no_plate
  expect ann.propose(change("ann-1", "patty=rare bun=none"), 0) fails :unknown_step("bun")
  _ = act(edit ann, :cancel("ann-1"))
  expect ann.propose(change("ann-1", "patty=rare"), 0) fails :cancelled
}

test "a dish is served only while it's ready, and is then closed" {
  var ann = Node("ann", :server), grill = Node("grill", :station)
  expect ann.propose(:serve("ann-1"), 0) fails :unknown_ticket
  expect grill.propose(:serve("ann-1"), 0) fails :only_for(:server)
  grill.merge(act(edit ann, :order(burger_order())))
  for work in [Work.start, :start, :finish] {
    expect ann.propose(:serve("ann-1"), 0) fails :not_ready
    ann.merge(act(edit grill, :work("ann-1", work)))
  }

  var cancelling = copy ann
  _ = act(edit cancelling, :cancel("ann-1"))
  expect cancelling.propose(:serve("ann-1"), 0) fails :cancelled

  expect ann.ready_to_serve() == ["ann-1"]
  _ = act(edit ann, :serve("ann-1"))
  expect ann.ready_to_serve().is_empty()
  for action in [Action.serve("ann-1"), :cancel("ann-1"), change("ann-1", "bun=none")] {
    expect ann.propose(action, 0) fails :already_served
  }
}
