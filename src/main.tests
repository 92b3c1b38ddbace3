// These tests run the real main on a simulated machine.
import server/scenarios { CommandResult, run_command, start_command }

const toppings: [u8] = embed "../examples/toppings.txt"
const spare: [u8] = embed "../examples/spare.txt"

fn with_tool(scene: fn()) {
  scenarios.run(main, autostart: false, files: [("toppings", toppings.utf8_lossy())], scene)
}

test "the spec's story" with scenarios {
  expected = """
    ann: ordered ann-1, burger at grill: patty=medium toppings=onion
    ann: ordered ann-2, burger at grill: patty=rare toppings=onion
    ann: changed ann-1: toppings=pickles
    ann: changed ann-2: toppings=none
    grill: started ann-1: patty=medium
    grill: started ann-1: toppings=onion
    grill: finished ann-1
    grill: started ann-2: patty=rare
    As known at grill
      Queue at grill:
        ann-2  burger  start toppings=onion
      Remakes required: none
      Ready to serve:
        ann-1  burger  at grill
      Served wrong: none
      Tickets: waiting 0, cooking 1, ready 1, served 0, remake 0, cancelled 0
      Changes: update 0, remake 0, waste 0
      Spare dishes: 0
      Wasted dishes: 0
    As known at grill
      Queue at grill:
        ann-1  burger  bin, then remake
        ann-2  burger  start toppings=none
      Remakes required:
        ann-1  burger  at grill, since ann asked for toppings=pickles
      Ready to serve: none
      Served wrong: none
      Tickets: waiting 0, cooking 1, ready 0, served 0, remake 1, cancelled 0
      Changes: update 1, remake 1, waste 0
      Spare dishes: 0
      Wasted dishes: 1 (burger 1)

    """
  with_tool(() => {
    expect run_command("run toppings") == CommandResult { stdout: expected }
  })
}

test "two stations make the same dish" with scenarios {
  expected = """
    ann: ordered ann-1, melt at grill: cheese=swiss
    oven: started ann-1: cheese=swiss
    grill: started ann-1: cheese=swiss
    grill: finished ann-1
    oven: finished ann-1
    Tickets at ann
      ann-1, melt at grill, cheese=swiss: ready
        plate at oven: spare
          started cheese, seeing cheese=swiss
          finished
        plate at grill: fills the order
          started cheese, seeing cheese=swiss
          finished
    As known at grill, oven
      Queue at grill: none
      Queue at oven: none
      Remakes required: none
      Ready to serve:
        ann-1  melt  at grill
      Served wrong: none
      Tickets: waiting 0, cooking 0, ready 1, served 0, remake 0, cancelled 0
      Changes: update 0, remake 0, waste 0
      Spare dishes: 1 (melt 1)
      Wasted dishes: 0

    """
  with_tool(() => {
    expect run_command("run", input: spare.utf8_lossy()) == CommandResult { stdout: expected }
  })
}

test "an action that doesn't go through is told, and the script goes on" with scenarios {
  input = """
    servers ann
    stations grill
    crash ann saving 1
    ann: order soup at grill size=cup
    ann: cancel ann-1
    restart ann
    ann: change ann-1 salt=none
    ann: start ann-1
    grill: start ann-1
    sync
    grill: start ann-1
    grill: bin ann-1
    ann: cancel ann-1
    ann: cancel ann-1
    sync
    grill: bin ann-1
    crash grill
    """
  expected = """
    ann: not confirmed, because the device crashed while saving
    ann: nothing happened, because the device is down
    ann: refused, because the dish has no step named salt
    ann: refused, because only a station can do that
    grill: refused, because this device hasn't heard of that ticket
    grill: started ann-1: size=cup
    grill: refused, because the plate can still be used
    ann: cancelled ann-1
    ann: refused, because the ticket is cancelled
    grill: binned ann-1
    grill is down

    """
  with_tool(() => {
    expect run_command("run", input: input) == CommandResult { stdout: expected }
  })
}

test "each exit code" with scenarios {
  with_tool(() => {
    expect run_command("run", input: "") == CommandResult {}
    expect run_command("run", input: "servers ann\nann: cancel ann-1\ndance")
      == CommandResult { exit_code: 1, stderr: "kitchen: line 3: `dance` isn't a command\n" }
    expect run_command("run x")
      == CommandResult { exit_code: 2, stderr: "kitchen: \"x\": no such file or folder\n" }
    expect run_command("").exit_code == 2
    expect run_command("--help").stdout.contains("usage")
  })
}

test "a reader that goes away ends the tool with 141" with scenarios {
  with_tool(() => {
    process = start_command("run toppings")
    process.close_output()
    expect process.wait_for_exit(1m) == 141
  })
}

test "a simulated shift depends only on its options, and ends with the stations agreeing"
    with scenarios {
  with_tool(() => {
    shift = run_command("simulate --seed 3 --orders 10")
    expect shift.exit_code == 0 and shift.stdout.contains("\nAs known at grill, fryer, salad\n")
    expect run_command("simulate --seed 3 --orders 10") == shift
    expect run_command("simulate --seed 4 --orders 10") != shift
    expect run_command("simulate --orders 10 --finish").stdout
      .contains("waiting 0, cooking 0, ready 0")
    expect run_command("simulate --loss 100").exit_code == 2
  })
}

test "a shift's script plays to the same report" (seed: u64, is_finished: Bool) with scenarios {
  with_tool(() => {
    options = "--seed {seed} --orders 12 --loss 50{if is_finished { " --finish" } else { "" }}"
    (_, some(report)) = run_command("simulate {options}").stdout.cut('\n') else panic("no report")
    played = run_command("run", input: run_command("simulate {options} --script").stdout)
    expect played.exit_code == 0
      and report.starts_with("As known")
      and played.stdout.ends_with(report)
  })
}

test "a script in a file plays through a bad wireless, and its cook is kept to the steps"
    with scenarios {
  lunch = """
    seed 9
    servers ann
    stations grill
    wireless loss=80 repeat=50 delay=4
    ann: order burger at grill patty=rare toppings=onion
    sync
    grill: start ann-1
    grill: finish ann-1
    ann: change ann-1 toppings=none
    sync
    grill: start ann-1
    grill: start ann-1
    grill: finish ann-1
    grill: start ann-1
    sync
    tickets ann

    """
  expected = """
    ann: ordered ann-1, burger at grill: patty=rare toppings=onion
    grill: started ann-1: patty=rare
    grill: refused, because the dish has steps that haven't started
    ann: changed ann-1: toppings=none
    grill: started ann-1: toppings=none
    grill: refused, because every step has started, so finish the dish
    grill: finished ann-1
    grill: refused, because the dish is already ready
    Tickets at ann
      ann-1, burger at grill, patty=rare toppings=none: ready
        ann asked for toppings=none: update
        plate at grill: fills the order
          started patty, seeing patty=rare toppings=onion
          started toppings, seeing patty=rare toppings=none
          finished
    As known at grill
      Queue at grill: none
      Remakes required: none
      Ready to serve:
        ann-1  burger  at grill
      Served wrong: none
      Tickets: waiting 0, cooking 0, ready 1, served 0, remake 0, cancelled 0
      Changes: update 1, remake 0, waste 0
      Spare dishes: 0
      Wasted dishes: 0

    """
  scenarios.run(main, autostart: false, files: [("lunch.txt", lunch)], () => {
    expect run_command("run lunch.txt") == CommandResult { stdout: expected }
  })
}

test "a seed's shift stays the same from one release to the next" with scenarios {
  expected = """
    Messages: sent 5176, lost 2249
    As known at grill, fryer, salad
      Queue at grill:
        cy-13  burger  start patty=well
      Queue at fryer:
        ann-7  wings  start size=large
        cy-14  wings  start size=small
        ann-9  fries  start size=small
      Queue at salad:
        ann-8  caesar  start dressing=tossed
        cy-15  caesar  start size=small
      Remakes required: none
      Ready to serve:
        cy-12  burger  at grill
      Served wrong:
        cy-5  burger  served by bo, but cancelled
      Tickets: waiting 5, cooking 1, ready 1, served 21, remake 0, cancelled 2
      Changes: update 2, remake 1, waste 2
      Spare dishes: 0
      Wasted dishes: 3 (burger 2, fries 1)

    """
  with_tool(() => {
    expect run_command("simulate --seed 7 --orders 30 --loss 40")
      == CommandResult { stdout: expected }
  })
}

test "a missing script is named, and so is the limit that an option passed" with scenarios {
  (command, named) = each(("run missing.txt", "missing.txt"), ("simulate --loss 100", "99"))
  with_tool(() => {
    refused = run_command(command)
    expect refused.exit_code == 2 and refused.stdout == "" and refused.stderr.contains(named)
  })
}
