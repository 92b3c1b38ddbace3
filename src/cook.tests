import ./helpers { burger, cancel, change, cook, serve, whole_burger }

fn tasks(ticket: Ticket) -> (Work?, Work?) { (task(ticket, "grill"), task(ticket, "oven")) }

fn refusals(ticket: Ticket, station: Str) -> List<Refusal?> {
  [Work.start, :finish, :bin].map(work => refusal(ticket, station, work))
}

test "a station is led through a dish, and then through its remake" {
  var ticket = burger()
  for time, work in whole_burger {
    expect tasks(ticket) == (work, none)
    cook(edit ticket, 1 + time, "grill", [work])
  }

  expect tasks(ticket) == (none, none)
  change(edit ticket, 4, "patty=rare")
  expect tasks(ticket) == (:bin, none)
  cook(edit ticket, 5, "grill", [:bin])
  expect tasks(ticket) == (:start, none)
}

test "a station that takes on a dish keeps it, but a remake goes back to the order's station" {
  var ticket = burger()
  cook(edit ticket, 1, "oven", [:start])
  expect tasks(ticket) == (none, :start)
  change(edit ticket, 2, "patty=rare")
  expect tasks(ticket) == (:start, :bin)
  cancel(edit ticket, 3)
  expect tasks(ticket) == (none, :bin)
}

test "what a cook may start, finish and bin" {
  var ticket = burger()
  expect refusals(ticket, "grill") == [none, :no_plate, :no_plate]
  cook(edit ticket, 1, "grill", [:start])
  expect refusals(ticket, "grill") == [none, :steps_left, :still_good]
  expect refusals(ticket, "oven") == [none, :no_plate, :no_plate]
  cook(edit ticket, 2, "grill", [:start])
  expect refusals(ticket, "grill") == [:no_step_left, none, :still_good]
  cook(edit ticket, 3, "grill", [:finish])
  expect refusals(ticket, "grill") == [:already_ready, :already_ready, :still_good]
  expect refusals(ticket, "oven") == [:already_ready, :already_ready, :no_plate]
  change(edit ticket, 4, "patty=rare")
  expect refusals(ticket, "grill") == [:spoiled, :spoiled, none]
  cancel(edit ticket, 5)
  expect refusals(ticket, "grill") == [:cancelled, :cancelled, none]
}

test "a served plate has left its station, so a remake needs no bin" {
  var ticket = burger()
  cook(edit ticket, 1, "grill", whole_burger)
  serve(edit ticket, 4, "bo", 0)
  expect tasks(ticket) == (none, none)
  expect refusals(ticket, "grill") == [:already_served, :already_served, :no_plate]
  change(edit ticket, 5, "patty=rare")
  expect tasks(ticket) == (:start, none)
  expect refusals(ticket, "grill") == [none, :no_plate, :no_plate]
}

test "a drop is a bin while the plate is spoiled, by a change or a cancellation" {
  var ticket = burger()
  cook(edit ticket, 1, "grill", [:start])
  expect recorded_as(ticket, "grill", :drop) == :drop
  change(edit ticket, 2, "patty=rare")
  expect recorded_as(ticket, "grill", :drop) == :bin
  change(edit ticket, 3, "patty=medium")
  expect recorded_as(ticket, "grill", :drop) == :drop
  cancel(edit ticket, 4)
  expect recorded_as(ticket, "grill", :drop) == :bin
}
