import ./helpers { burger_order, running }

// What `from` would answer to a call from `to`.
fn answer(edit from: Device, to: Device) -> Message? { from.receive(try to.call()) }

fn pass(edit from: Device, edit to: Device) {
  if answer(edit from, to) is some(message) { _ = to.receive(message) }
}

test "news passes through a third device, causes first, and a repeat changes nothing" {
  var zoe = Device("zoe", :server), bo = Device("bo", :server), grill = Device("grill", :station)
  _ = bo.act(:order(burger_order()), 1)
  _ = zoe.act(:order(burger_order()), 2)
  pass(edit zoe, edit bo)
  _ = bo.act(:cancel("zoe-1"), 3)
  message = answer(edit bo, grill) else panic("the grill has nothing yet")
  for _ in 0..2 { expect grill.receive(message) is none }
  expect grill.disk == bo.disk
  expect running(grill).tickets["zoe-1"].is_cancelled
  expect answer(edit bo, grill) is none
}

test "a device that's down does nothing, and a restart brings back all that it had" {
  var ann = Device("ann", :server)
  _ = ann.act(:order(burger_order()), 1)
  before = copy ann
  ann.crash()
  expect ann.act(:order(burger_order()), 2) == :down
  expect ann.call() is none and ann.receive(:summary(Map())) is none
  ann.restart()
  expect running(ann).tickets == running(before).tickets
  expect ann.act(:order(burger_order()), 0) is :confirmed(event) and event.ticket == "ann-2"
}

test "an order that's cut off by a crash isn't confirmed, and is there once or not at all" {
  kept = each(0, 1, 2)
  var ann = Device("ann", :server)
  ann.crash_while_saving(kept)
  expect ann.act(:order(burger_order()), 1) == :interrupted
  ann.restart()
  expect running(ann).tickets.size == min(kept, 1)
}

test "a screen that crashes partway through saving news asks for the rest" {
  kept = each(0..=3)
  var ann = Device("ann", :server), grill = Device("grill", :station)
  for action in [Action.order(burger_order()), :cancel("ann-1"), :order(burger_order())] {
    _ = ann.act(action, 1)
  }

  grill.crash_while_saving(kept)
  pass(edit ann, edit grill)
  expect grill.node is none and grill.disk.size == kept
  grill.restart()
  pass(edit ann, edit grill)
  expect grill.disk == ann.disk
  expect running(grill).tickets == running(ann).tickets
}
