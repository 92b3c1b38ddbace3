// Whole scripts with crashes, wrong clocks and slow news, with all that they print.
import ./helpers { played }

test "an order that wasn't confirmed may have been saved, and is then cooked" {
  input = """
    servers ann
    stations grill oven
    crash ann saving 0
    ann: order melt at oven cheese=swiss
    ann: cancel ann-1
    restart ann
    tickets ann
    crash ann saving 1
    ann: order soup at grill size=cup
    restart ann
    ann: order soup at grill size=cup
    ann: order melt at oven cheese=swiss
    sync
    crash oven
    tickets oven
    """
  expect played(input) == """
    ann: not confirmed, because the device crashed while saving
    ann: nothing happened, because the device is down
    Tickets at ann: none
    ann: not confirmed, because the device crashed while saving
    ann: ordered ann-2, soup at grill: size=cup
    ann: ordered ann-3, melt at oven: cheese=swiss
    oven is down
    As known at grill
      Queue at grill:
        ann-1  soup  start size=cup
        ann-2  soup  start size=cup
      Remakes required: none
      Ready to serve: none
      Served wrong: none
      Tickets: waiting 3, cooking 0, ready 0, served 0, remake 0, cancelled 0
      Changes: update 0, remake 0, waste 0
      Spare dishes: 0
      Wasted dishes: 0
    oven is down

    """
}

test "a slow handheld's change loses a step that crossed, and wins it once it has heard" {
  input = """
    servers ann bo
    stations grill
    clock ann 0
    clock bo -100
    ann: order burger at grill patty=rare toppings=onion
    sync
    ann: change ann-1 patty=medium
    bo: change ann-1 patty=well toppings=none
    sync
    tickets grill
    bo: change ann-1 patty=well
    bo: change ann-1 bun=none
    sync
    tickets grill
    """
  expect played(input) == """
    ann: ordered ann-1, burger at grill: patty=rare toppings=onion
    ann: changed ann-1: patty=medium
    bo: changed ann-1: patty=well toppings=none
    Tickets at grill
      ann-1, burger at grill, patty=medium toppings=none: waiting
        bo asked for patty=well toppings=none: update
        ann asked for patty=medium: update
    bo: changed ann-1: patty=well
    bo: refused, because the dish has no step named bun
    Tickets at grill
      ann-1, burger at grill, patty=well toppings=none: waiting
        bo asked for patty=well toppings=none: update
        ann asked for patty=medium: update
        bo asked for patty=well: update
    As known at grill
      Queue at grill:
        ann-1  burger  start patty=well
      Remakes required: none
      Ready to serve: none
      Served wrong: none
      Tickets: waiting 1, cooking 0, ready 0, served 0, remake 0, cancelled 0
      Changes: update 3, remake 0, waste 0
      Spare dishes: 0
      Wasted dishes: 0

    """
}

test "with no faults, news takes two ticks" {
  input = """
    servers ann
    stations grill
    ann: order soup at grill size=cup
    wait 1
    grill: start ann-1
    wait 1
    grill: start ann-1
    """
  expect played(input) == """
    ann: ordered ann-1, soup at grill: size=cup
    grill: refused, because this device hasn't heard of that ticket
    grill: started ann-1: size=cup
    As known at grill
      Queue at grill:
        ann-1  soup  finish
      Remakes required: none
      Ready to serve: none
      Served wrong: none
      Tickets: waiting 0, cooking 1, ready 0, served 0, remake 0, cancelled 0
      Changes: update 0, remake 0, waste 0
      Spare dishes: 0
      Wasted dishes: 0

    """
}
