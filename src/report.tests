import ./helpers { choices, roster_of, whole_burger }
import ./ticket { Order }

// The grill has made ann-1 and started ann-2 and ann-3, and the oven has made ann-2.
fn busy_kitchen() -> Kitchen {
  var kitchen = Kitchen(roster_of("ann", "grill oven"), 1)
  steps = choices("patty=medium toppings=onion")
  for dish in ["burger", "slider", "melt", "burger"] {
    _ = kitchen.act("ann", :order(Order { dish, station: "grill", choices: steps }))
  }

  kitchen.undergo(:sync)
  for work in whole_burger { _ = kitchen.act("grill", :work("ann-1", work)) }
  for id in ["ann-2", "ann-3"] { _ = kitchen.act("grill", :work(id, :start)) }
  for work in whole_burger { _ = kitchen.act("oven", :work("ann-2", work)) }
  _ = kitchen.act("ann", :change("ann-1", choices("toppings=none")))
  _ = kitchen.act("ann", :cancel("ann-3"))
  _ = kitchen.act("ann", :change("ann-4", choices("patty=rare")))
  kitchen
}

test "stations that agree share a section" {
  var kitchen = busy_kitchen()
  kitchen.undergo(:sync)
  expect stations(kitchen) == """
    As known at grill, oven
      Queue at grill:
        ann-1  burger  bin, then remake
        ann-3  melt    bin
        ann-4  burger  start patty=rare
      Queue at oven: none
      Remakes required:
        ann-1  burger  at grill, since ann asked for toppings=none
      Ready to serve:
        ann-2  slider  at oven
      Served wrong: none
      Tickets: waiting 1, cooking 0, ready 1, served 0, remake 1, cancelled 1
      Changes: update 1, remake 1, waste 1
      Spare dishes: 1 (slider 1)
      Wasted dishes: 2 (burger 1, melt 1)

    """
}

test "a station shows only what it has heard, and nothing while it's down" {
  var kitchen = busy_kitchen()
  expect stations(kitchen).lines().filter(line => line.starts_with("As known"))
    == ["As known at grill", "As known at oven"]
  kitchen.undergo(:crash("oven"))
  expect stations(kitchen) == """
    As known at grill
      Queue at grill:
        ann-2  slider  start toppings=onion
        ann-3  melt    start toppings=onion
        ann-4  burger  start patty=medium
      Remakes required: none
      Ready to serve:
        ann-1  burger  at grill
      Served wrong: none
      Tickets: waiting 1, cooking 2, ready 1, served 0, remake 0, cancelled 0
      Changes: update 0, remake 0, waste 0
      Spare dishes: 0
      Wasted dishes: 0
    oven is down

    """
}

test "a device's tickets show each verdict, each fate and what each cook saw" {
  var kitchen = busy_kitchen()
  kitchen.undergo(:sync)
  _ = kitchen.act("grill", :work("ann-3", :bin))
  _ = kitchen.act("grill", :work("ann-4", :start))
  expect tickets_at(kitchen.devices["grill"]) == """
    Tickets at grill
      ann-1, burger at grill, patty=medium toppings=none: remake
        ann asked for toppings=none: remake
        plate at grill: wasted
          started patty, seeing patty=medium toppings=onion
          started toppings, seeing patty=medium toppings=onion
          finished
      ann-2, slider at grill, patty=medium toppings=onion: ready
        plate at grill: spare
          started patty, seeing patty=medium toppings=onion
        plate at oven: fills the order
          started patty, seeing patty=medium toppings=onion
          started toppings, seeing patty=medium toppings=onion
          finished
      ann-3, melt at grill, patty=medium toppings=onion: cancelled
        ann cancelled: waste
        plate at grill: wasted
          started patty, seeing patty=medium toppings=onion
          binned
      ann-4, burger at grill, patty=rare toppings=onion: cooking
        ann asked for patty=rare: update
        plate at grill: cooking
          started patty, seeing patty=rare toppings=onion

    """
  kitchen.undergo(:crash("grill"))
  expect tickets_at(kitchen.devices["grill"]) == "grill is down\n"
  expect tickets_at(Device("bo", :server)) == "Tickets at bo: none\n"
}
