import ./helpers { burger, cancel, change, cook, serve, whole_burger }

test "a dish waits, cooks, and is ready once it's finished" {
  var ticket = burger()
  expect ticket.status() == :waiting
  cook(edit ticket, 1, "grill", [:start, :start])
  expect ticket.status() == :cooking
  cook(edit ticket, 3, "grill", [:finish])
  expect ticket.status() == :ready
}

test "new toppings don't spoil a patty, and each step keeps the version that its cook saw" {
  var ticket = burger()
  cook(edit ticket, 1, "grill", [:start])
  change(edit ticket, 2, "toppings=pickles")
  expect ticket.status() == :cooking
  cook(edit ticket, 3, "grill", [:start, :finish])
  expect ticket.status() == :ready
  expect ticket.plates[0].steps == [burger().latest, ticket.latest]
}

test "a dish that was finished without hearing of a change has to be remade" {
  var ticket = burger()
  change(edit ticket, 1, "toppings=pickles")
  for at, work in whole_burger {
    ticket.record(work, burger().latest, Stamp { time: 2 + at, node: "grill" })
  }

  expect ticket.status() == :remake
  cook(edit ticket, 5, "grill", [:bin])
  expect ticket.status() == :remake
  cook(edit ticket, 6, "grill", whole_burger)
  expect ticket.status() == :ready
}

test "undoing a change saves the dish, unless it's in the bin by then" {
  is_binned = each(false, true)
  var ticket = burger()
  cook(edit ticket, 1, "grill", whole_burger)
  change(edit ticket, 4, "patty=rare")
  if is_binned { cook(edit ticket, 5, "grill", [:bin]) }
  change(edit ticket, 6, "patty=medium")
  expect ticket.status() == if is_binned { :remake } else { :ready }
}

test "a cancellation beats a later change and a finished dish" {
  var ticket = burger()
  cancel(edit ticket, 1)
  change(edit ticket, 2, "patty=rare")
  cook(edit ticket, 3, "grill", whole_burger)
  expect ticket.status() == :cancelled
}

test "a bin that crossed a serving counts for nothing, whichever is heard first" {
  var ticket = burger()
  cook(edit ticket, 1, "grill", whole_burger)
  change(edit ticket, 4, "patty=rare")
  var other = copy ticket
  cook(edit ticket, 5, "grill", [:bin, :start])
  serve(edit ticket, 7, "bo", 0)
  serve(edit other, 7, "bo", 0)
  cook(edit other, 5, "grill", [:bin, :start])
  expect ticket == other and ticket.status() == :cooking
  change(edit ticket, 8, "patty=medium")
  expect ticket.status() == :served
}

test "a plate that's served twice counts under the earlier server" {
  var ticket = burger()
  cook(edit ticket, 1, "grill", whole_burger)
  for (time, server) in [(5, "cy"), (5, "bo"), (6, "ann")] { serve(edit ticket, time, server, 0) }
  expect ticket.plates.map(plate => plate.served?.node) == ["bo"]
}

test "a drop that crossed a serving is kept, and wastes nothing, whichever is heard first" {
  served_at = each(4, 7)
  var ticket = burger()
  cook(edit ticket, 1, "grill", whole_burger)
  var other = copy ticket
  cook(edit ticket, 5, "grill", [:drop, :start])
  serve(edit ticket, served_at, "bo", 0)
  serve(edit other, served_at, "bo", 0)
  cook(edit other, 5, "grill", [:drop, :start])
  expect ticket == other and ticket.status() == :served
  expect ticket.served_wrong() == [ticket.plates[0]]
}
