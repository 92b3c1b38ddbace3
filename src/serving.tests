// Whole scripts in which dishes are served and returned. Most tests check all that their script
// prints, and the rest check the lines that they're about.
import ./helpers { played }

test "a change that crossed the serving is remade, with no plate to bin" {
  input = """
    servers ann bo
    stations grill oven
    ann: order burger at grill patty=rare toppings=onion
    sync
    grill: start ann-1
    grill: start ann-1
    grill: finish ann-1
    sync
    disconnect bo
    bo: change ann-1 toppings=none
    ann: serve ann-1
    connect bo
    sync
    show
    grill: start ann-1
    grill: start ann-1
    grill: finish ann-1
    sync
    bo: serve ann-1
    sync
    tickets ann
    """
  expect played(input) == """
    ann: ordered ann-1, burger at grill: patty=rare toppings=onion
    grill: started ann-1: patty=rare
    grill: started ann-1: toppings=onion
    grill: finished ann-1
    bo: changed ann-1: toppings=none
    ann: served ann-1 from grill
    As known at grill, oven
      Queue at grill:
        ann-1  burger  start patty=rare
      Queue at oven: none
      Remakes required:
        ann-1  burger  at grill, since bo asked for toppings=none
      Ready to serve: none
      Served wrong:
        ann-1  burger  served by ann with toppings=onion
      Tickets: waiting 0, cooking 0, ready 0, served 0, remake 1, cancelled 0
      Changes: update 0, remake 1, waste 0
      Spare dishes: 0
      Wasted dishes: 1 (burger 1)
    grill: started ann-1: patty=rare
    grill: started ann-1: toppings=none
    grill: finished ann-1
    bo: served ann-1 from grill
    Tickets at ann
      ann-1, burger at grill, patty=rare toppings=none: served
        bo asked for toppings=none: remake
        plate at grill: wasted
          started patty, seeing patty=rare toppings=onion
          started toppings, seeing patty=rare toppings=onion
          finished
          served by ann
        plate at grill: fills the order
          started patty, seeing patty=rare toppings=none
          started toppings, seeing patty=rare toppings=none
          finished
          served by bo
    As known at grill, oven
      Queue at grill: none
      Queue at oven: none
      Remakes required: none
      Ready to serve: none
      Served wrong:
        ann-1  burger  served by ann with toppings=onion
      Tickets: waiting 0, cooking 0, ready 0, served 1, remake 0, cancelled 0
      Changes: update 0, remake 1, waste 0
      Spare dishes: 0
      Wasted dishes: 1 (burger 1)

    """
}

test "undoing a change makes the ticket served again, though the cook binned the plate" {
  input = """
    servers ann bo
    stations grill oven
    ann: order burger at grill patty=rare toppings=onion
    sync
    grill: start ann-1
    grill: start ann-1
    grill: finish ann-1
    sync
    disconnect ann
    bo: change ann-1 toppings=none
    ann: serve ann-1
    sync
    grill: bin ann-1
    grill: start ann-1
    connect ann
    sync
    show
    ann: change ann-1 toppings=onion
    sync
    tickets bo
    """
  expect played(input) == """
    ann: ordered ann-1, burger at grill: patty=rare toppings=onion
    grill: started ann-1: patty=rare
    grill: started ann-1: toppings=onion
    grill: finished ann-1
    bo: changed ann-1: toppings=none
    ann: served ann-1 from grill
    grill: binned ann-1
    grill: started ann-1: patty=rare
    As known at grill, oven
      Queue at grill:
        ann-1  burger  start toppings=none
      Queue at oven: none
      Remakes required: none
      Ready to serve: none
      Served wrong:
        ann-1  burger  served by ann with toppings=onion
      Tickets: waiting 0, cooking 1, ready 0, served 0, remake 0, cancelled 0
      Changes: update 0, remake 1, waste 0
      Spare dishes: 0
      Wasted dishes: 1 (burger 1)
    ann: changed ann-1: toppings=onion
    Tickets at bo
      ann-1, burger at grill, patty=rare toppings=onion: served
        bo asked for toppings=none: update
        ann asked for toppings=onion: update
        plate at grill: fills the order
          started patty, seeing patty=rare toppings=onion
          started toppings, seeing patty=rare toppings=onion
          finished
          served by ann
        plate at grill: spare
          started patty, seeing patty=rare toppings=none
    As known at grill, oven
      Queue at grill: none
      Queue at oven: none
      Remakes required: none
      Ready to serve: none
      Served wrong: none
      Tickets: waiting 0, cooking 0, ready 0, served 1, remake 0, cancelled 0
      Changes: update 2, remake 0, waste 0
      Spare dishes: 1 (burger 1)
      Wasted dishes: 0

    """
}

test "each wrong plate is listed, oldest first, with every wrong step in cooking order" {
  input = """
    servers ann bo cy
    stations grill oven
    ann: order melt at grill bread=rye cheese=swiss side=none
    sync
    disconnect bo oven
    disconnect cy
    oven: start ann-1
    grill: start ann-1
    grill: start ann-1
    grill: start ann-1
    grill: finish ann-1
    oven: start ann-1
    oven: start ann-1
    oven: finish ann-1
    sync
    ann: serve ann-1
    bo: serve ann-1
    cy: change ann-1 side=slaw bread=white
    connect bo oven cy
    sync
    """
  expect played(input).contains("""
      Served wrong:
        ann-1  melt  served by bo with bread=rye side=none
        ann-1  melt  served by ann with bread=rye side=none
      Tickets:
    """)
}

test "a ready dish is listed until it's served, and is then closed" {
  input = """
    servers ann bo
    stations grill oven
    ann: order burger at grill patty=rare toppings=onion
    bo: order melt at oven cheese=swiss
    bo: serve ann-1
    sync
    ann: serve ann-1
    oven: start bo-1
    oven: finish bo-1
    grill: start ann-1
    grill: start ann-1
    grill: finish ann-1
    sync
    show
    ann: return ann-1
    grill: serve ann-1
    bo: serve ann-1
    crash bo
    restart bo
    sync
    ann: serve ann-1
    ann: change ann-1 toppings=none
    ann: cancel ann-1
    oven: start ann-1
    grill: bin ann-1
    grill: return ann-1
    tickets ann
    """
  expect played(input) == """
    ann: ordered ann-1, burger at grill: patty=rare toppings=onion
    bo: ordered bo-1, melt at oven: cheese=swiss
    bo: refused, because this device hasn't heard of that ticket
    ann: refused, because the dish isn't ready
    oven: started bo-1: cheese=swiss
    oven: finished bo-1
    grill: started ann-1: patty=rare
    grill: started ann-1: toppings=onion
    grill: finished ann-1
    As known at grill, oven
      Queue at grill: none
      Queue at oven: none
      Remakes required: none
      Ready to serve:
        ann-1  burger  at grill
        bo-1   melt    at oven
      Served wrong: none
      Tickets: waiting 0, cooking 0, ready 2, served 0, remake 0, cancelled 0
      Changes: update 0, remake 0, waste 0
      Spare dishes: 0
      Wasted dishes: 0
    ann: refused, because the guest has no plate of that dish
    grill: refused, because only a server can do that
    bo: served ann-1 from grill
    ann: refused, because the dish is already served
    ann: refused, because the dish is already served
    ann: refused, because the dish is already served
    oven: refused, because the dish is already served
    grill: refused, because this station has no plate of that dish
    grill: refused, because only a server can do that
    Tickets at ann
      ann-1, burger at grill, patty=rare toppings=onion: served
        plate at grill: fills the order
          started patty, seeing patty=rare toppings=onion
          started toppings, seeing patty=rare toppings=onion
          finished
          served by bo
      bo-1, melt at oven, cheese=swiss: ready
        plate at oven: fills the order
          started cheese, seeing cheese=swiss
          finished
    As known at grill, oven
      Queue at grill: none
      Queue at oven: none
      Remakes required: none
      Ready to serve:
        bo-1  melt  at oven
      Served wrong: none
      Tickets: waiting 0, cooking 0, ready 1, served 1, remake 0, cancelled 0
      Changes: update 0, remake 0, waste 0
      Spare dishes: 0
      Wasted dishes: 0

    """
}

test "a dish that was served as it was cancelled is listed until it's returned" {
  input = """
    servers ann bo
    stations grill oven
    ann: order melt at grill cheese=swiss
    sync
    grill: start ann-1
    grill: finish ann-1
    sync
    disconnect bo
    ann: serve ann-1
    bo: cancel ann-1
    connect bo
    sync
    show
    ann: serve ann-1
    bo: return ann-1
    bo: return ann-1
    sync
    tickets ann
    """
  expect played(input) == """
    ann: ordered ann-1, melt at grill: cheese=swiss
    grill: started ann-1: cheese=swiss
    grill: finished ann-1
    ann: served ann-1 from grill
    bo: cancelled ann-1
    As known at grill, oven
      Queue at grill: none
      Queue at oven: none
      Remakes required: none
      Ready to serve: none
      Served wrong:
        ann-1  melt  served by ann, but cancelled
      Tickets: waiting 0, cooking 0, ready 0, served 0, remake 0, cancelled 1
      Changes: update 0, remake 0, waste 1
      Spare dishes: 0
      Wasted dishes: 1 (melt 1)
    ann: refused, because the ticket is cancelled
    bo: returned ann-1
    bo: refused, because the guest has no plate of that dish
    Tickets at ann
      ann-1, melt at grill, cheese=swiss: cancelled
        bo cancelled: waste
        bo returned it: update
        plate at grill: wasted
          started cheese, seeing cheese=swiss
          finished
          served by ann
          returned
    As known at grill, oven
      Queue at grill: none
      Queue at oven: none
      Remakes required: none
      Ready to serve: none
      Served wrong: none
      Tickets: waiting 0, cooking 0, ready 0, served 0, remake 0, cancelled 1
      Changes: update 1, remake 0, waste 1
      Spare dishes: 0
      Wasted dishes: 1 (melt 1)

    """
}

test "the served plate fills the order, and a spare takes over when it's returned" {
  input = """
    servers ann bo
    stations grill oven
    ann: order melt at grill cheese=swiss
    sync
    disconnect grill
    grill: start ann-1
    grill: finish ann-1
    oven: start ann-1
    oven: finish ann-1
    sync
    ann: serve ann-1
    connect grill
    sync
    tickets bo
    ann: return ann-1
    sync
    show
    bo: serve ann-1
    tickets bo
    """
  expect played(input) == """
    ann: ordered ann-1, melt at grill: cheese=swiss
    grill: started ann-1: cheese=swiss
    grill: finished ann-1
    oven: started ann-1: cheese=swiss
    oven: finished ann-1
    ann: served ann-1 from oven
    Tickets at bo
      ann-1, melt at grill, cheese=swiss: served
        plate at grill: spare
          started cheese, seeing cheese=swiss
          finished
        plate at oven: fills the order
          started cheese, seeing cheese=swiss
          finished
          served by ann
    ann: returned ann-1
    As known at grill, oven
      Queue at grill: none
      Queue at oven: none
      Remakes required: none
      Ready to serve:
        ann-1  melt  at grill
      Served wrong: none
      Tickets: waiting 0, cooking 0, ready 1, served 0, remake 0, cancelled 0
      Changes: update 0, remake 0, waste 1
      Spare dishes: 0
      Wasted dishes: 1 (melt 1)
    bo: served ann-1 from grill
    Tickets at bo
      ann-1, melt at grill, cheese=swiss: served
        ann returned it: waste
        plate at grill: fills the order
          started cheese, seeing cheese=swiss
          finished
          served by bo
        plate at oven: wasted
          started cheese, seeing cheese=swiss
          finished
          served by ann
          returned
    As known at grill, oven
      Queue at grill: none
      Queue at oven: none
      Remakes required: none
      Ready to serve:
        ann-1  melt  at grill
      Served wrong: none
      Tickets: waiting 0, cooking 0, ready 1, served 0, remake 0, cancelled 0
      Changes: update 0, remake 0, waste 1
      Spare dishes: 0
      Wasted dishes: 1 (melt 1)

    """
}

test "crossing servings and returns of one plate count once" {
  input = """
    servers ann bo
    stations grill oven
    ann: order burger at grill patty=rare toppings=onion
    sync
    grill: start ann-1
    grill: start ann-1
    grill: finish ann-1
    sync
    disconnect bo
    ann: serve ann-1
    ann: return ann-1
    bo: serve ann-1
    bo: return ann-1
    connect bo
    sync
    bo: change ann-1 patty=well
    sync
    tickets grill
    """
  expect played(input) == """
    ann: ordered ann-1, burger at grill: patty=rare toppings=onion
    grill: started ann-1: patty=rare
    grill: started ann-1: toppings=onion
    grill: finished ann-1
    ann: served ann-1 from grill
    ann: returned ann-1
    bo: served ann-1 from grill
    bo: returned ann-1
    bo: changed ann-1: patty=well
    Tickets at grill
      ann-1, burger at grill, patty=well toppings=onion: remake
        ann returned it: remake
        bo returned it: update
        bo asked for patty=well: update
        plate at grill: wasted
          started patty, seeing patty=rare toppings=onion
          started toppings, seeing patty=rare toppings=onion
          finished
          served by ann
          returned
    As known at grill, oven
      Queue at grill:
        ann-1  burger  start patty=well
      Queue at oven: none
      Remakes required:
        ann-1  burger  at grill, since ann returned it
      Ready to serve: none
      Served wrong: none
      Tickets: waiting 0, cooking 0, ready 0, served 0, remake 1, cancelled 0
      Changes: update 2, remake 1, waste 0
      Spare dishes: 0
      Wasted dishes: 1 (burger 1)

    """
}

test "the first served of two good plates fills the order, and a return takes both" {
  input = """
    servers ann bo
    stations grill oven
    ann: order melt at grill cheese=swiss
    sync
    disconnect bo oven
    grill: start ann-1
    grill: finish ann-1
    oven: start ann-1
    oven: finish ann-1
    sync
    bo: serve ann-1
    ann: serve ann-1
    connect bo oven
    sync
    tickets ann
    ann: return ann-1
    sync
    tickets ann
    """
  expect played(input) == """
    ann: ordered ann-1, melt at grill: cheese=swiss
    grill: started ann-1: cheese=swiss
    grill: finished ann-1
    oven: started ann-1: cheese=swiss
    oven: finished ann-1
    bo: served ann-1 from oven
    ann: served ann-1 from grill
    Tickets at ann
      ann-1, melt at grill, cheese=swiss: served
        plate at grill: spare
          started cheese, seeing cheese=swiss
          finished
          served by ann
        plate at oven: fills the order
          started cheese, seeing cheese=swiss
          finished
          served by bo
    ann: returned ann-1
    Tickets at ann
      ann-1, melt at grill, cheese=swiss: remake
        ann returned it: remake
        plate at grill: wasted
          started cheese, seeing cheese=swiss
          finished
          served by ann
          returned
        plate at oven: wasted
          started cheese, seeing cheese=swiss
          finished
          served by bo
          returned
    As known at grill, oven
      Queue at grill:
        ann-1  melt  start cheese=swiss
      Queue at oven: none
      Remakes required:
        ann-1  melt  at grill, since ann returned it
      Ready to serve: none
      Served wrong: none
      Tickets: waiting 0, cooking 0, ready 0, served 0, remake 1, cancelled 0
      Changes: update 0, remake 1, waste 0
      Spare dishes: 0
      Wasted dishes: 2 (melt 2)

    """
}

test "a return spoils only the plates that its handheld knew of" {
  input = """
    servers ann bo
    stations grill oven
    ann: order melt at grill cheese=swiss
    sync
    disconnect bo oven
    grill: start ann-1
    grill: finish ann-1
    oven: start ann-1
    oven: finish ann-1
    sync
    ann: serve ann-1
    bo: serve ann-1
    ann: return ann-1
    connect bo oven
    sync
    tickets ann
    """
  expect played(input) == """
    ann: ordered ann-1, melt at grill: cheese=swiss
    grill: started ann-1: cheese=swiss
    grill: finished ann-1
    oven: started ann-1: cheese=swiss
    oven: finished ann-1
    ann: served ann-1 from grill
    bo: served ann-1 from oven
    ann: returned ann-1
    Tickets at ann
      ann-1, melt at grill, cheese=swiss: served
        ann returned it: waste
        plate at grill: wasted
          started cheese, seeing cheese=swiss
          finished
          served by ann
          returned
        plate at oven: fills the order
          started cheese, seeing cheese=swiss
          finished
          served by bo
    As known at grill, oven
      Queue at grill: none
      Queue at oven: none
      Remakes required: none
      Ready to serve: none
      Served wrong: none
      Tickets: waiting 0, cooking 0, ready 0, served 1, remake 0, cancelled 0
      Changes: update 0, remake 0, waste 1
      Spare dishes: 0
      Wasted dishes: 1 (melt 1)

    """
}

test "a wrong plate stays listed once its remake is served, and is returned by itself" {
  input = """
    servers ann bo
    stations grill oven
    ann: order salad at grill nuts=yes
    sync
    grill: start ann-1
    grill: finish ann-1
    sync
    bo: change ann-1 nuts=none
    ann: serve ann-1
    sync
    grill: start ann-1
    grill: finish ann-1
    sync
    bo: serve ann-1
    sync
    show
    ann: return ann-1
    sync
    tickets bo
    show
    ann: return ann-1
    sync
    """
  expect played(input) == """
    ann: ordered ann-1, salad at grill: nuts=yes
    grill: started ann-1: nuts=yes
    grill: finished ann-1
    bo: changed ann-1: nuts=none
    ann: served ann-1 from grill
    grill: started ann-1: nuts=none
    grill: finished ann-1
    bo: served ann-1 from grill
    As known at grill, oven
      Queue at grill: none
      Queue at oven: none
      Remakes required: none
      Ready to serve: none
      Served wrong:
        ann-1  salad  served by ann with nuts=yes
      Tickets: waiting 0, cooking 0, ready 0, served 1, remake 0, cancelled 0
      Changes: update 0, remake 1, waste 0
      Spare dishes: 0
      Wasted dishes: 1 (salad 1)
    ann: returned ann-1
    Tickets at bo
      ann-1, salad at grill, nuts=none: served
        bo asked for nuts=none: remake
        ann returned it: update
        plate at grill: wasted
          started nuts, seeing nuts=yes
          finished
          served by ann
          returned
        plate at grill: fills the order
          started nuts, seeing nuts=none
          finished
          served by bo
    As known at grill, oven
      Queue at grill: none
      Queue at oven: none
      Remakes required: none
      Ready to serve: none
      Served wrong: none
      Tickets: waiting 0, cooking 0, ready 0, served 1, remake 0, cancelled 0
      Changes: update 1, remake 1, waste 0
      Spare dishes: 0
      Wasted dishes: 1 (salad 1)
    ann: returned ann-1
    As known at grill, oven
      Queue at grill:
        ann-1  salad  start nuts=none
      Queue at oven: none
      Remakes required:
        ann-1  salad  at grill, since ann returned it
      Ready to serve: none
      Served wrong: none
      Tickets: waiting 0, cooking 0, ready 0, served 0, remake 1, cancelled 0
      Changes: update 1, remake 2, waste 0
      Spare dishes: 0
      Wasted dishes: 2 (salad 2)

    """
}
