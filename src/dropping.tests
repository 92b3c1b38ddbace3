// Whole scripts in which plates are dropped. Most tests check all that their script prints, and the
// rest check the lines that they're about.
import ./helpers { played }

test "a dropped dish can't be served, and is remade with no plate to bin" {
  input = """
    servers ann bo
    stations grill oven
    ann: order burger at grill patty=rare toppings=onion
    sync
    grill: start ann-1
    grill: start ann-1
    grill: finish ann-1
    grill: drop ann-1
    sync
    ann: serve ann-1
    show
    grill: start ann-1
    grill: start ann-1
    grill: finish ann-1
    sync
    ann: serve ann-1
    sync
    tickets bo
    """
  expect played(input) == """
    ann: ordered ann-1, burger at grill: patty=rare toppings=onion
    grill: started ann-1: patty=rare
    grill: started ann-1: toppings=onion
    grill: finished ann-1
    grill: dropped ann-1
    ann: refused, because the dish isn't ready
    As known at grill, oven
      Queue at grill:
        ann-1  burger  start patty=rare
      Queue at oven: none
      Remakes required:
        ann-1  burger  at grill, since grill dropped it
      Ready to serve: none
      Served wrong: none
      Tickets: waiting 0, cooking 0, ready 0, served 0, remake 1, cancelled 0
      Changes: update 0, remake 0, waste 0
      Spare dishes: 0
      Wasted dishes: 1 (burger 1)
    grill: started ann-1: patty=rare
    grill: started ann-1: toppings=onion
    grill: finished ann-1
    ann: served ann-1 from grill
    Tickets at bo
      ann-1, burger at grill, patty=rare toppings=onion: served
        plate at grill: wasted
          started patty, seeing patty=rare toppings=onion
          started toppings, seeing patty=rare toppings=onion
          finished
          dropped
        plate at grill: fills the order
          started patty, seeing patty=rare toppings=onion
          started toppings, seeing patty=rare toppings=onion
          finished
          served by ann
    As known at grill, oven
      Queue at grill: none
      Queue at oven: none
      Remakes required: none
      Ready to serve: none
      Served wrong: none
      Tickets: waiting 0, cooking 0, ready 0, served 1, remake 0, cancelled 0
      Changes: update 0, remake 0, waste 0
      Spare dishes: 0
      Wasted dishes: 1 (burger 1)

    """
}

test "only a station that has the plate can drop it" {
  input = """
    servers ann bo
    stations grill oven
    ann: order melt at grill cheese=swiss
    ann: order fries at oven size=large
    sync
    ann: drop ann-1
    grill: drop bo-1
    grill: drop ann-1
    grill: start ann-1
    sync
    oven: drop ann-1
    grill: bin ann-1
    grill: drop ann-1
    grill: drop ann-1
    grill: bin ann-1
    oven: start ann-2
    oven: finish ann-2
    sync
    bo: serve ann-2
    sync
    oven: drop ann-2
    """
  expect played(input) == """
    ann: ordered ann-1, melt at grill: cheese=swiss
    ann: ordered ann-2, fries at oven: size=large
    ann: refused, because only a station can do that
    grill: refused, because this device hasn't heard of that ticket
    grill: refused, because this station has no plate of that dish
    grill: started ann-1: cheese=swiss
    oven: refused, because this station has no plate of that dish
    grill: refused, because the plate can still be used
    grill: dropped ann-1
    grill: refused, because this station has no plate of that dish
    grill: refused, because this station has no plate of that dish
    oven: started ann-2: size=large
    oven: finished ann-2
    bo: served ann-2 from oven
    oven: refused, because this station has no plate of that dish
    As known at grill, oven
      Queue at grill:
        ann-1  melt  start cheese=swiss
      Queue at oven: none
      Remakes required:
        ann-1  melt  at grill, since grill dropped it
      Ready to serve: none
      Served wrong: none
      Tickets: waiting 0, cooking 0, ready 0, served 1, remake 1, cancelled 0
      Changes: update 0, remake 0, waste 0
      Spare dishes: 0
      Wasted dishes: 1 (melt 1)

    """
}

test "a spare takes over from a dropped plate, and the remake names the latest drop" {
  input = """
    servers ann bo
    stations grill oven
    ann: order melt at grill cheese=swiss
    sync
    disconnect oven
    grill: start ann-1
    grill: finish ann-1
    oven: start ann-1
    oven: finish ann-1
    connect oven
    sync
    grill: drop ann-1
    sync
    show
    oven: drop ann-1
    crash oven
    restart oven
    sync
    tickets ann
    """
  expect played(input) == """
    ann: ordered ann-1, melt at grill: cheese=swiss
    grill: started ann-1: cheese=swiss
    grill: finished ann-1
    oven: started ann-1: cheese=swiss
    oven: finished ann-1
    grill: dropped ann-1
    As known at grill, oven
      Queue at grill: none
      Queue at oven: none
      Remakes required: none
      Ready to serve:
        ann-1  melt  at oven
      Served wrong: none
      Tickets: waiting 0, cooking 0, ready 1, served 0, remake 0, cancelled 0
      Changes: update 0, remake 0, waste 0
      Spare dishes: 0
      Wasted dishes: 1 (melt 1)
    oven: dropped ann-1
    Tickets at ann
      ann-1, melt at grill, cheese=swiss: remake
        plate at grill: wasted
          started cheese, seeing cheese=swiss
          finished
          dropped
        plate at oven: wasted
          started cheese, seeing cheese=swiss
          finished
          dropped
    As known at grill, oven
      Queue at grill:
        ann-1  melt  start cheese=swiss
      Queue at oven: none
      Remakes required:
        ann-1  melt  at grill, since oven dropped it
      Ready to serve: none
      Served wrong: none
      Tickets: waiting 0, cooking 0, ready 0, served 0, remake 1, cancelled 0
      Changes: update 0, remake 0, waste 0
      Spare dishes: 0
      Wasted dishes: 2 (melt 2)

    """
}

test "a change or a cancellation that crossed a drop is an update" {
  input = """
    servers ann bo
    stations grill oven
    ann: order burger at grill patty=rare toppings=onion
    ann: order fries at oven size=large
    sync
    grill: start ann-1
    oven: start ann-2
    sync
    disconnect grill oven
    ann: change ann-1 patty=well
    bo: cancel ann-2
    grill: drop ann-1
    oven: drop ann-2
    connect grill oven
    sync
    tickets bo
    """
  expect played(input) == """
    ann: ordered ann-1, burger at grill: patty=rare toppings=onion
    ann: ordered ann-2, fries at oven: size=large
    grill: started ann-1: patty=rare
    oven: started ann-2: size=large
    ann: changed ann-1: patty=well
    bo: cancelled ann-2
    grill: dropped ann-1
    oven: dropped ann-2
    Tickets at bo
      ann-1, burger at grill, patty=well toppings=onion: remake
        ann asked for patty=well: update
        plate at grill: wasted
          started patty, seeing patty=rare toppings=onion
          dropped
      ann-2, fries at oven, size=large: cancelled
        bo cancelled: update
        plate at oven: wasted
          started size, seeing size=large
          dropped
    As known at grill, oven
      Queue at grill:
        ann-1  burger  start patty=well
      Queue at oven: none
      Remakes required:
        ann-1  burger  at grill, since grill dropped it
      Ready to serve: none
      Served wrong: none
      Tickets: waiting 0, cooking 0, ready 0, served 0, remake 1, cancelled 1
      Changes: update 2, remake 0, waste 0
      Spare dishes: 0
      Wasted dishes: 2 (burger 1, fries 1)

    """
}

test "a drop that came after a change is the reason for the remake" {
  input = """
    servers ann bo
    stations grill oven
    ann: order burger at grill patty=rare toppings=onion
    sync
    grill: start ann-1
    sync
    ann: change ann-1 patty=well
    sync
    oven: start ann-1
    oven: drop ann-1
    sync
    show
    ann: change ann-1 patty=rare
    sync
    tickets ann
    """
  expect played(input) == """
    ann: ordered ann-1, burger at grill: patty=rare toppings=onion
    grill: started ann-1: patty=rare
    ann: changed ann-1: patty=well
    oven: started ann-1: patty=well
    oven: dropped ann-1
    As known at grill, oven
      Queue at grill:
        ann-1  burger  bin, then remake
      Queue at oven: none
      Remakes required:
        ann-1  burger  at grill, since oven dropped it
      Ready to serve: none
      Served wrong: none
      Tickets: waiting 0, cooking 0, ready 0, served 0, remake 1, cancelled 0
      Changes: update 0, remake 1, waste 0
      Spare dishes: 0
      Wasted dishes: 2 (burger 2)
    ann: changed ann-1: patty=rare
    Tickets at ann
      ann-1, burger at grill, patty=rare toppings=onion: cooking
        ann asked for patty=well: update
        ann asked for patty=rare: update
        plate at grill: cooking
          started patty, seeing patty=rare toppings=onion
        plate at oven: wasted
          started patty, seeing patty=well toppings=onion
          dropped
    As known at grill, oven
      Queue at grill:
        ann-1  burger  start toppings=onion
      Queue at oven: none
      Remakes required: none
      Ready to serve: none
      Served wrong: none
      Tickets: waiting 0, cooking 1, ready 0, served 0, remake 0, cancelled 0
      Changes: update 2, remake 0, waste 0
      Spare dishes: 0
      Wasted dishes: 1 (burger 1)

    """
}

test "a spare can be dropped after the dish is served" {
  input = """
    servers ann bo
    stations grill oven
    ann: order melt at grill cheese=swiss
    sync
    disconnect oven
    grill: start ann-1
    grill: finish ann-1
    oven: start ann-1
    connect oven
    sync
    ann: serve ann-1
    sync
    show
    oven: drop ann-1
    sync
    tickets ann
    """
  expect played(input) == """
    ann: ordered ann-1, melt at grill: cheese=swiss
    grill: started ann-1: cheese=swiss
    grill: finished ann-1
    oven: started ann-1: cheese=swiss
    ann: served ann-1 from grill
    As known at grill, oven
      Queue at grill: none
      Queue at oven: none
      Remakes required: none
      Ready to serve: none
      Served wrong: none
      Tickets: waiting 0, cooking 0, ready 0, served 1, remake 0, cancelled 0
      Changes: update 0, remake 0, waste 0
      Spare dishes: 1 (melt 1)
      Wasted dishes: 0
    oven: dropped ann-1
    Tickets at ann
      ann-1, melt at grill, cheese=swiss: served
        plate at grill: fills the order
          started cheese, seeing cheese=swiss
          finished
          served by ann
        plate at oven: wasted
          started cheese, seeing cheese=swiss
          dropped
    As known at grill, oven
      Queue at grill: none
      Queue at oven: none
      Remakes required: none
      Ready to serve: none
      Served wrong: none
      Tickets: waiting 0, cooking 0, ready 0, served 1, remake 0, cancelled 0
      Changes: update 0, remake 0, waste 0
      Spare dishes: 0
      Wasted dishes: 1 (melt 1)

    """
}

test "dropping a spoiled plate bins it, and the change is the reason for the remake" {
  input = """
    servers ann bo
    stations grill oven
    ann: order burger at grill patty=rare toppings=onion
    sync
    grill: start ann-1
    grill: drop ann-1
    sync
    ann: change ann-1 patty=well
    sync
    show
    grill: start ann-1
    sync
    bo: change ann-1 patty=rare
    sync
    grill: drop ann-1
    sync
    tickets ann
    """
  expect played(input) == """
    ann: ordered ann-1, burger at grill: patty=rare toppings=onion
    grill: started ann-1: patty=rare
    grill: dropped ann-1
    ann: changed ann-1: patty=well
    As known at grill, oven
      Queue at grill:
        ann-1  burger  start patty=well
      Queue at oven: none
      Remakes required:
        ann-1  burger  at grill, since grill dropped it
      Ready to serve: none
      Served wrong: none
      Tickets: waiting 0, cooking 0, ready 0, served 0, remake 1, cancelled 0
      Changes: update 1, remake 0, waste 0
      Spare dishes: 0
      Wasted dishes: 1 (burger 1)
    grill: started ann-1: patty=well
    bo: changed ann-1: patty=rare
    grill: binned ann-1
    Tickets at ann
      ann-1, burger at grill, patty=rare toppings=onion: remake
        ann asked for patty=well: update
        bo asked for patty=rare: remake
        plate at grill: wasted
          started patty, seeing patty=rare toppings=onion
          dropped
        plate at grill: wasted
          started patty, seeing patty=well toppings=onion
          binned
    As known at grill, oven
      Queue at grill:
        ann-1  burger  start patty=rare
      Queue at oven: none
      Remakes required:
        ann-1  burger  at grill, since bo asked for patty=rare
      Ready to serve: none
      Served wrong: none
      Tickets: waiting 0, cooking 0, ready 0, served 0, remake 1, cancelled 0
      Changes: update 1, remake 1, waste 0
      Spare dishes: 0
      Wasted dishes: 2 (burger 2)

    """
}

test "a drop that crossed a serving wastes nothing once the serving is known, but shows" {
  input = """
    servers ann bo
    stations grill oven
    ann: order melt at grill cheese=swiss
    sync
    grill: start ann-1
    grill: finish ann-1
    sync
    disconnect grill
    grill: drop ann-1
    ann: serve ann-1
    sync
    show
    connect grill
    sync
    tickets bo
    """
  expect played(input) == """
    ann: ordered ann-1, melt at grill: cheese=swiss
    grill: started ann-1: cheese=swiss
    grill: finished ann-1
    grill: dropped ann-1
    ann: served ann-1 from grill
    As known at grill
      Queue at grill:
        ann-1  melt  start cheese=swiss
      Remakes required:
        ann-1  melt  at grill, since grill dropped it
      Ready to serve: none
      Served wrong: none
      Tickets: waiting 0, cooking 0, ready 0, served 0, remake 1, cancelled 0
      Changes: update 0, remake 0, waste 0
      Spare dishes: 0
      Wasted dishes: 1 (melt 1)
    As known at oven
      Queue at oven: none
      Remakes required: none
      Ready to serve: none
      Served wrong: none
      Tickets: waiting 0, cooking 0, ready 0, served 1, remake 0, cancelled 0
      Changes: update 0, remake 0, waste 0
      Spare dishes: 0
      Wasted dishes: 0
    Tickets at bo
      ann-1, melt at grill, cheese=swiss: served
        plate at grill: fills the order
          started cheese, seeing cheese=swiss
          finished
          served by ann
          dropped
    As known at grill, oven
      Queue at grill: none
      Queue at oven: none
      Remakes required: none
      Ready to serve: none
      Served wrong:
        ann-1  melt  served by ann, but grill dropped it
      Tickets: waiting 0, cooking 0, ready 0, served 1, remake 0, cancelled 0
      Changes: update 0, remake 0, waste 0
      Spare dishes: 0
      Wasted dishes: 0

    """
}

test "of a drop and a change that cross, the later by the clocks is the reason for the remake" {
  (error, reason) = each((0, "ann asked for cheese=none"), (100, "oven dropped it"))
  input = """
    servers ann
    stations grill oven
    ann: order melt at grill cheese=swiss
    sync
    grill: start ann-1
    oven: start ann-1
    sync
    clock oven {error}
    oven: drop ann-1
    ann: change ann-1 cheese=none
    sync
    """
  expect played(input).contains("ann-1  melt  at grill, since {reason}\n")
}

test "the latest drop is named, even if its plate was begun first" {
  input = """
    servers ann
    stations grill oven
    ann: order melt at grill cheese=swiss
    sync
    grill: start ann-1
    oven: start ann-1
    oven: drop ann-1
    grill: drop ann-1
    sync
    """
  expect played(input).contains("ann-1  melt  at grill, since grill dropped it\n")
}

test "a dropped plate that was served is listed until it's returned" {
  input = """
    servers ann bo
    stations grill oven
    ann: order soup at grill size=cup
    sync
    grill: start ann-1
    grill: finish ann-1
    sync
    grill: drop ann-1
    ann: serve ann-1
    sync
    tickets ann
    show
    ann: return ann-1
    sync
    tickets ann
    """
  expect played(input) == """
    ann: ordered ann-1, soup at grill: size=cup
    grill: started ann-1: size=cup
    grill: finished ann-1
    grill: dropped ann-1
    ann: served ann-1 from grill
    Tickets at ann
      ann-1, soup at grill, size=cup: served
        plate at grill: fills the order
          started size, seeing size=cup
          finished
          served by ann
          dropped
    As known at grill, oven
      Queue at grill: none
      Queue at oven: none
      Remakes required: none
      Ready to serve: none
      Served wrong:
        ann-1  soup  served by ann, but grill dropped it
      Tickets: waiting 0, cooking 0, ready 0, served 1, remake 0, cancelled 0
      Changes: update 0, remake 0, waste 0
      Spare dishes: 0
      Wasted dishes: 0
    ann: returned ann-1
    Tickets at ann
      ann-1, soup at grill, size=cup: remake
        ann returned it: remake
        plate at grill: wasted
          started size, seeing size=cup
          finished
          served by ann
          returned
          dropped
    As known at grill, oven
      Queue at grill:
        ann-1  soup  start size=cup
      Queue at oven: none
      Remakes required:
        ann-1  soup  at grill, since ann returned it
      Ready to serve: none
      Served wrong: none
      Tickets: waiting 0, cooking 0, ready 0, served 0, remake 1, cancelled 0
      Changes: update 0, remake 1, waste 0
      Spare dishes: 0
      Wasted dishes: 1 (soup 1)

    """
}

test "returning a dropped plate leaves the guest its remake" {
  input = """
    servers ann bo
    stations grill oven
    ann: order soup at grill size=cup
    sync
    grill: start ann-1
    grill: finish ann-1
    sync
    disconnect ann
    grill: drop ann-1
    ann: serve ann-1
    grill: start ann-1
    grill: finish ann-1
    sync
    bo: serve ann-1
    connect ann
    sync
    show
    bo: return ann-1
    sync
    tickets ann
    """
  expect played(input) == """
    ann: ordered ann-1, soup at grill: size=cup
    grill: started ann-1: size=cup
    grill: finished ann-1
    grill: dropped ann-1
    ann: served ann-1 from grill
    grill: started ann-1: size=cup
    grill: finished ann-1
    bo: served ann-1 from grill
    As known at grill, oven
      Queue at grill: none
      Queue at oven: none
      Remakes required: none
      Ready to serve: none
      Served wrong:
        ann-1  soup  served by ann, but grill dropped it
      Tickets: waiting 0, cooking 0, ready 0, served 1, remake 0, cancelled 0
      Changes: update 0, remake 0, waste 0
      Spare dishes: 1 (soup 1)
      Wasted dishes: 0
    bo: returned ann-1
    Tickets at ann
      ann-1, soup at grill, size=cup: served
        bo returned it: waste
        plate at grill: wasted
          started size, seeing size=cup
          finished
          served by ann
          returned
          dropped
        plate at grill: fills the order
          started size, seeing size=cup
          finished
          served by bo
    As known at grill, oven
      Queue at grill: none
      Queue at oven: none
      Remakes required: none
      Ready to serve: none
      Served wrong: none
      Tickets: waiting 0, cooking 0, ready 0, served 1, remake 0, cancelled 0
      Changes: update 0, remake 0, waste 1
      Spare dishes: 0
      Wasted dishes: 1 (soup 1)

    """
}

test "a dropped plate that was served has one row, which names a wrong step first" {
  input = """
    servers ann bo
    stations grill oven
    ann: order soup at grill size=cup
    sync
    oven: start ann-1
    oven: finish ann-1
    sync
    oven: drop ann-1
    bo: change ann-1 size=bowl
    ann: serve ann-1
    sync
    show
    bo: change ann-1 size=cup
    sync
    """
  expect played(input) == """
    ann: ordered ann-1, soup at grill: size=cup
    oven: started ann-1: size=cup
    oven: finished ann-1
    oven: dropped ann-1
    bo: changed ann-1: size=bowl
    ann: served ann-1 from oven
    As known at grill, oven
      Queue at grill:
        ann-1  soup  start size=bowl
      Queue at oven: none
      Remakes required:
        ann-1  soup  at grill, since bo asked for size=bowl
      Ready to serve: none
      Served wrong:
        ann-1  soup  served by ann with size=cup
      Tickets: waiting 0, cooking 0, ready 0, served 0, remake 1, cancelled 0
      Changes: update 0, remake 1, waste 0
      Spare dishes: 0
      Wasted dishes: 1 (soup 1)
    bo: changed ann-1: size=cup
    As known at grill, oven
      Queue at grill: none
      Queue at oven: none
      Remakes required: none
      Ready to serve: none
      Served wrong:
        ann-1  soup  served by ann, but oven dropped it
      Tickets: waiting 0, cooking 0, ready 0, served 1, remake 0, cancelled 0
      Changes: update 2, remake 0, waste 0
      Spare dishes: 0
      Wasted dishes: 0

    """
}

test "a drop that's heard after the serving marks the plate that the cook had, and no earlier one" {
  input = """
    servers ann bo
    stations grill
    ann: order soup at grill size=cup
    sync
    grill: start ann-1
    grill: finish ann-1
    sync
    ann: serve ann-1
    bo: change ann-1 size=bowl
    sync
    grill: start ann-1
    grill: finish ann-1
    sync
    bo: serve ann-1
    grill: drop ann-1
    sync
    tickets bo
    """
  output = played(input)
  expect output.contains("served by ann\n    plate at grill: fills the order\n")
  expect output.contains("served by bo\n      dropped\n")
  expect output.contains("""
      Served wrong:
        ann-1  soup  served by ann with size=cup
        ann-1  soup  served by bo, but grill dropped it
      Tickets:
    """)
}

test "a drop that printed `binned` counts for nothing if it crossed a serving" {
  input = """
    servers ann bo
    stations grill
    ann: order soup at grill size=cup
    sync
    grill: start ann-1
    grill: finish ann-1
    sync
    disconnect ann
    bo: change ann-1 size=bowl
    sync
    grill: drop ann-1
    bo: change ann-1 size=cup
    ann: serve ann-1
    connect ann
    sync
    tickets ann
    """
  output = played(input)
  expect output.contains("grill: binned ann-1\n") and not output.contains("dropped")
  expect output.contains("size=cup: served\n") and output.contains("Served wrong: none\n")
}
