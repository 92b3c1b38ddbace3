// Whole scripts that could be misread, with all that they print.
import ./helpers { played }
import ./script { Mistake }

test "two choices that are joined by a comma are a mistake" {
  input = """
    servers ann bo
    stations grill oven
    ann: order salad at grill dressing=oil nuts=yes
    ann: change ann-1 dressing=none,nuts=none
    sync
    """
  expect played(input) fails Mistake {
    line_number: 4,
    message: "expected NAME=VALUE, and not dressing=none,nuts=none",
  }
}

test "a pasted space parts choices, and a comma doesn't" {
  input = """
    servers ann bo
    stations grill oven
    ann: order salad at grill dressing=oil,lemon\u{3000}nuts=yes
    sync
    grill: start ann-1
    ann: change ann-1 dressing=oil,lemon\u{a0}nuts=none\u{a0}
    sync
    grill: start ann-1
    grill: finish ann-1
    sync
    """
  expect played(input) == """
    ann: ordered ann-1, salad at grill: dressing=oil,lemon nuts=yes
    grill: started ann-1: dressing=oil,lemon
    ann: changed ann-1: dressing=oil,lemon nuts=none
    grill: started ann-1: nuts=none
    grill: finished ann-1
    As known at grill, oven
      Queue at grill: none
      Queue at oven: none
      Remakes required: none
      Ready to serve:
        ann-1  salad  at grill
      Served wrong: none
      Tickets: waiting 0, cooking 0, ready 1, served 0, remake 0, cancelled 0
      Changes: update 1, remake 0, waste 0
      Spare dishes: 0
      Wasted dishes: 0

    """
}

test "a `#` inside a word doesn't cut an order short" {
  input = """
    #lunch
    servers ann bo
    stations grill oven
    ann: order salad#7 at grill dressing=no#2 nuts=none #table 4, a=b=c
    sync\t# both screens hear
    grill: start ann-1\u{a0}# the dressing
    sync
    """
  expect played(input) == """
    ann: ordered ann-1, salad#7 at grill: dressing=no#2 nuts=none
    grill: started ann-1: dressing=no#2
    As known at grill, oven
      Queue at grill:
        ann-1  salad#7  start nuts=none
      Queue at oven: none
      Remakes required: none
      Ready to serve: none
      Served wrong: none
      Tickets: waiting 0, cooking 1, ready 0, served 0, remake 0, cancelled 0
      Changes: update 0, remake 0, waste 0
      Spare dishes: 0
      Wasted dishes: 0

    """
}

test "a comment doesn't swallow a script whose lines end in CR alone" {
  input = "# lunch\rservers ann\rstations grill\rann: order soup at grill size=cup\rsync\r"
  expect played(input) fails Mistake { line_number: 1, message: "it has a control character" }
}

test "an `=` in a dish's name makes no step, and a device is there before it's declared" {
  input = """
    servers ann
    stations grill
    disconnect grill
    ann: order salad,nuts=none at grill dressing=oil
    ann: change ann-1 nuts=yes
    sync
    crash ann
    connect grill
    sync
    grill: start ann-1
    stations oven
    """
  expect played(input) == """
    ann: ordered ann-1, salad,nuts=none at grill: dressing=oil
    ann: refused, because the dish has no step named nuts
    grill: started ann-1: dressing=oil
    As known at grill
      Queue at grill:
        ann-1  salad,nuts=none  finish
      Remakes required: none
      Ready to serve: none
      Served wrong: none
      Tickets: waiting 0, cooking 1, ready 0, served 0, remake 0, cancelled 0
      Changes: update 0, remake 0, waste 0
      Spare dishes: 0
      Wasted dishes: 0
    As known at oven
      Queue at oven: none
      Remakes required: none
      Ready to serve: none
      Served wrong: none
      Tickets: waiting 1, cooking 0, ready 0, served 0, remake 0, cancelled 0
      Changes: update 0, remake 0, waste 0
      Spare dishes: 0
      Wasted dishes: 0

    """
}
