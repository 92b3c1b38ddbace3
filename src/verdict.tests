import random
import ./cook as rules
import ./helpers { burger, cancel, change, cook, serve, take_back, whole_burger }
import ./stamp { Stamp }
import ./ticket { Work }

fn burger_with_patty_on() -> Ticket {
  var ticket = burger()
  cook(edit ticket, 1, "grill", [:start])
  ticket
}

test "changing or cancelling a dish that nobody has started is an update" {
  var ticket = burger()
  change(edit ticket, 1, "patty=rare")
  cancel(edit ticket, 2)
  expect of_amendments(ticket) == [:update, :update]
}

test "only the first change that spoils a plate is blamed for its remake" {
  var ticket = burger_with_patty_on()
  change(edit ticket, 2, "patty=medium toppings=pickles")
  cook(edit ticket, 3, "grill", [:start])
  change(edit ticket, 4, "toppings=none")
  change(edit ticket, 5, "patty=rare")
  change(edit ticket, 6, "toppings=bacon")
  expect of_amendments(ticket) == [:update, :remake, :update, :update]
}

test "a change that's undone is an update, unless the plate was binned for it" {
  is_binned = each(false, true)
  var ticket = burger_with_patty_on()
  change(edit ticket, 2, "patty=rare")
  if is_binned { cook(edit ticket, 3, "grill", [:bin]) }
  change(edit ticket, 4, "patty=medium")
  expect of_amendments(ticket) == [if is_binned { :remake } else { :update }, :update]
}

test "a change that arrives after a later one has replaced it spoils nothing" {
  var ticket = burger()
  change(edit ticket, 2, "patty=well")
  cook(edit ticket, 3, "grill", whole_burger)
  change(edit ticket, 1, "patty=rare")
  expect of_amendments(ticket) == [:update, :update]
}

test "cancelling a started dish wastes it, once" {
  var ticket = burger_with_patty_on()
  cancel(edit ticket, 2)
  cancel(edit ticket, 3)
  change(edit ticket, 4, "patty=rare")
  expect of_amendments(ticket) == [:waste, :update, :update]
}

test "a remake that's cancelled before it begins is just waste" {
  has_begun = each(false, true)
  var ticket = burger_with_patty_on()
  change(edit ticket, 2, "patty=rare")
  if has_begun { cook(edit ticket, 3, "grill", [:bin, :start]) }
  cancel(edit ticket, 5)
  expected: List<Verdict> = if has_begun { [:remake, :waste] } else { [:waste, :update] }
  expect of_amendments(ticket) == expected
}

test "spoiling one plate is waste and no remake, if another can carry on" {
  var ticket = burger_with_patty_on()
  cook(edit ticket, 2, "oven", whole_burger)
  change(edit ticket, 5, "toppings=pickles")
  expect of_amendments(ticket) == [:waste]
  change(edit ticket, 6, "patty=rare")
  expect of_amendments(ticket) == [:waste, :remake]
}

test "a plate that's binned for one change is blamed on an earlier one that its cook hadn't heard" {
  is_undone = each(false, true)
  var ticket = burger()
  cook(edit ticket, 1, "grill", [:start, :start])
  cook(edit ticket, 3, "oven", [:start])
  change(edit ticket, 5, "toppings=none")
  cook(edit ticket, 6, "grill", [:bin])
  change(edit ticket, 4, "patty=rare")
  if is_undone { change(edit ticket, 7, "patty=medium") }

  // The new patty spoils both plates. Once it's undone, the oven's can carry on.
  expected: List<Verdict> = if is_undone { [:update, :waste, :update] } else { [:remake, :update] }
  expect of_amendments(ticket) == expected
}

test "a stale plate is waste if the right one was begun before it, and a remake if after" {
  is_right_first = each(false, true)
  var ticket = burger()
  change(edit ticket, 1, "patty=rare")
  cook(edit ticket, 3, "grill", whole_burger)
  time = if is_right_first { 4 } else { 2 }
  ticket.record(:start, burger().latest, Stamp { time, node: "oven" })
  expect of_amendments(ticket) == [if is_right_first { :waste } else { :remake }]
}

test "a plate that's never right again doesn't turn a remake into waste" {
  is_remade = each(true, false)
  var ticket = burger_with_patty_on()
  cook(edit ticket, 2, "oven", whole_burger)
  change(edit ticket, 5, "patty=rare")
  cook(edit ticket, 6, "grill", if is_remade { [:bin, :start] } else { [:bin] })
  expect of_amendments(ticket) == [:remake]

  // This puts the oven's patty right, but makes its toppings wrong. It calls for a second remake
  // only if the first was begun.
  change(edit ticket, 8, "patty=medium toppings=none")
  expect of_amendments(ticket) == [:remake, if is_remade { :remake } else { :update }]
}

fn served_burger() -> Ticket {
  var ticket = burger()
  cook(edit ticket, 1, "grill", whole_burger)
  serve(edit ticket, 4, "ann", 0)
  ticket
}

test "a return is a remake, or waste if another plate can carry on" {
  has_spare = each(false, true)
  var ticket = served_burger()
  if has_spare { cook(edit ticket, 2, "oven", [:start]) }
  take_back(edit ticket, 5, [0])
  take_back(edit ticket, 6, [0])
  expect of_amendments(ticket) == [if has_spare { :waste } else { :remake }, :update]
}

test "returning a spoiled plate is an update, until the change that spoiled it is undone" {
  var ticket = served_burger()
  change(edit ticket, 5, "patty=rare")
  take_back(edit ticket, 6, [0])
  expect of_amendments(ticket) == [:remake, :update]
  change(edit ticket, 7, "patty=medium")
  expect of_amendments(ticket) == [:update, :remake, :update]
}

test "a change isn't waste for the sake of a plate that's then dropped" {
  var ticket = burger_with_patty_on()
  cook(edit ticket, 2, "oven", [:start, :start])
  change(edit ticket, 4, "toppings=none")
  expect of_amendments(ticket) == [:waste]
  cook(edit ticket, 5, "grill", [:drop])
  expect of_amendments(ticket) == [:remake]
}

test "a return isn't waste for the sake of a spare that's then dropped" {
  var ticket = burger_with_patty_on()
  cook(edit ticket, 2, "oven", whole_burger)
  serve(edit ticket, 5, "ann", 1)
  take_back(edit ticket, 6, [1])
  expect of_amendments(ticket) == [:waste]
  cook(edit ticket, 7, "grill", [:drop])
  expect of_amendments(ticket) == [:remake]
}

// A change that left no usable plate, and how many plates had been begun by then.
type Loss { at: Size, plates: Size }

// Everyone hears everything at once here, so the test can watch which plates are usable.
test "a change that leaves no usable plate isn't waste, until one of them is usable again" (
  seed: u64,
) {
  has_accidents = each(false, true)
  works = Work.all.filter(work => has_accidents or work != :drop)
  var rng = random.new(seed), ticket = burger(), losses = List<Loss>()
  for time in 1..60 {
    if rng.below(3) == 0 {
      patty = ["", "patty=medium", "patty=rare"][rng.below(3)]
      toppings = ["", "toppings=onion", "toppings=none"][rng.below(3)]
      change(edit ticket, time, "{patty} {toppings}")
      if ticket.status() == :remake {
        losses.push(Loss { at: ticket.amendments.size - 1, plates: ticket.plates.size })
      }
    } else {
      station = ["grill", "oven", "wok"][rng.below(3)]
      work = rules.recorded_as(ticket, station, works[rng.below(works.size)])
      if rules.refusal(ticket, station, work) is none { cook(edit ticket, time, station, [work]) }
    }

    losses.retain(loss => not ticket.plates[..loss.plates].any(plate => ticket.can_use(plate)))
    verdicts = of_amendments(ticket)
    for loss in losses { expect verdicts[loss.at] != :waste }
  }
}
