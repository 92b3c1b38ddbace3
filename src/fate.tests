import ./helpers { burger, cancel, change, cook, serve, take_back, whole_burger }

test "the first to finish fills the order, whoever began first and whoever is heard first" {
  var ticket = burger()
  cook(edit ticket, 1, "grill", [:start, :start])
  cook(edit ticket, 9, "grill", [:finish])
  expect of_plates(ticket) == [:fills_order]
  cook(edit ticket, 3, "oven", whole_burger)
  expect of_plates(ticket) == [:spare, :fills_order]
}

test "two dishes that are finished at the same moment go by their stations' names" {
  var ticket = burger()
  cook(edit ticket, 1, "oven", whole_burger)
  cook(edit ticket, 1, "grill", whole_burger)
  expect ticket.plates.map(plate => plate.station) == ["grill", "oven"]
  expect of_plates(ticket) == [:fills_order, :spare]
}

test "the plate that's further along leads, and a spare takes over if that one is spoiled" {
  var ticket = burger()
  cook(edit ticket, 1, "grill", [:start])
  cook(edit ticket, 2, "oven", [:start, :start])
  expect of_plates(ticket) == [:spare, :cooking]
  change(edit ticket, 4, "toppings=pickles")
  expect of_plates(ticket) == [:cooking, :wasted]
}

test "a dish made to old instructions is waste and not a spare, though it was finished first" {
  var ticket = burger()
  cook(edit ticket, 1, "grill", whole_burger)
  change(edit ticket, 4, "patty=rare")
  cook(edit ticket, 5, "oven", whole_burger)
  expect of_plates(ticket) == [:wasted, :fills_order]
  cancel(edit ticket, 8)
  expect of_plates(ticket) == [:wasted, :wasted]
}

test "the first plate to be served fills the order, even if another was finished first" {
  var ticket = burger()
  cook(edit ticket, 1, "grill", whole_burger)
  cook(edit ticket, 2, "oven", whole_burger)
  serve(edit ticket, 7, "ann", 1)
  expect of_plates(ticket) == [:spare, :fills_order]
  serve(edit ticket, 8, "bo", 0)
  expect of_plates(ticket) == [:spare, :fills_order]
  serve(edit ticket, 6, "cy", 0)
  expect of_plates(ticket) == [:fills_order, :spare]
}

test "a returned plate is wasted for good, and a spare takes over" {
  var ticket = burger()
  cook(edit ticket, 1, "grill", whole_burger)
  cook(edit ticket, 2, "oven", [:start])
  serve(edit ticket, 4, "ann", 0)
  take_back(edit ticket, 5, [0])
  expect of_plates(ticket) == [:wasted, :cooking]
  serve(edit ticket, 6, "bo", 0)
  expect of_plates(ticket) == [:wasted, :cooking]
}
