import ./fate
import ./helpers { burger_order, choices, roster_of, running, whole_burger }
import ./ticket { Status, Ticket }

fn kitchen_with_order(seed: u64, faults: Faults) -> Kitchen {
  var kitchen = Kitchen(roster_of("ann bo", "grill oven"), seed)
  kitchen.undergo(:faults(faults))
  kitchen.confirm("ann", :order(burger_order()))
  kitchen.undergo(:sync)
  kitchen
}

fn Kitchen.confirm(edit self, name: Str, action: Action) {
  expect @act(name, action) is :confirmed(_)
}

fn Kitchen.change(edit self, name: Str, text: Str) {
  @confirm(name, :change("ann-1", choices(text)))
}

fn Kitchen.copy_at(self, name: Str) -> Ticket { running(@devices[name]).tickets["ann-1"] }

const bad_wireless = Faults { loss: 60, repeat: 30, delay: 6 }

test "toppings change just as a disconnected cook starts the burger" (seed: u64, is_dressed: Bool) {
  var kitchen = kitchen_with_order(seed, bad_wireless)
  kitchen.undergo(:disconnect(["grill"]))
  kitchen.change("ann", "toppings=pickles")
  kitchen.confirm("grill", :work("ann-1", :start))
  if is_dressed { kitchen.confirm("grill", :work("ann-1", :start)) }
  kitchen.undergo(:sync)
  expect kitchen.copy_at("grill").latest[1].choice == "onion"
  kitchen.undergo(:connect(["grill"]))
  kitchen.undergo(:sync)
  for name, _ in kitchen.devices {
    expect kitchen.copy_at(name).status() == if is_dressed { :remake } else { :cooking }
  }
}

test "two stations make one dish, and all agree on which is spare" (seed: u64) {
  var kitchen = kitchen_with_order(seed, bad_wireless)
  kitchen.undergo(:disconnect(["grill"]))
  for work in whole_burger {
    for station in ["oven", "grill"] { kitchen.confirm(station, :work("ann-1", work)) }
  }

  kitchen.undergo(:crash("oven"))
  kitchen.undergo(:connect(["grill"]))
  kitchen.undergo(:sync)
  expect fate.of_plates(kitchen.copy_at("ann")) == [:fills_order]
  kitchen.undergo(:restart("oven"))
  kitchen.undergo(:sync)
  for name, _ in kitchen.devices {
    expect kitchen.copy_at(name).plates[0].station == "oven"
    expect fate.of_plates(kitchen.copy_at(name)) == [:fills_order, :spare]
  }
}

test "of two changes that cross, the later by its handheld's clock wins" (is_slow: Bool) {
  var kitchen = kitchen_with_order(1, Faults {})
  if is_slow { kitchen.undergo(:set_clock("ann", -100)) }
  for text in ["patty=blue", "patty=rare toppings=none"] { kitchen.change("bo", text) }
  kitchen.change("ann", "patty=well")
  kitchen.undergo(:wait(2))
  expect kitchen.copy_at("grill").latest.map(instruction => instruction.choice)
    == [if is_slow { "rare" } else { "well" }, "none"]
}

test "a screen's wrong clock doesn't decide which of two changes wins" {
  has_heard_screen = each(false, true)
  var kitchen = kitchen_with_order(1, Faults {})
  if not has_heard_screen { kitchen.undergo(:disconnect(["ann"])) }
  kitchen.undergo(:set_clock("grill", 3600))
  kitchen.confirm("grill", :work("ann-1", :start))
  kitchen.undergo(:set_clock("grill", 0))
  kitchen.undergo(:sync)

  kitchen.undergo(:disconnect(["ann"]))
  kitchen.change("bo", "toppings=bacon")
  kitchen.undergo(:wait(100))
  kitchen.change("ann", "toppings=none")
  kitchen.undergo(:connect(["ann"]))
  kitchen.undergo(:sync)
  expect kitchen.copy_at("grill").latest[1].choice == "none"
}
