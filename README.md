# kitchen

Servers' handhelds and kitchen screens each hold a copy of the tickets, and merge order changes with cooking progress. Each change turns out to be an **update** (no food lost), a **remake** (food lost, and made again) or **waste** (food lost, and not needed again). This program runs those nodes on a simulated wireless network, with dropouts and crashes, and shows each station's queue, the remakes required and a tally of wasted dishes.

    stet build                             # writes tmp/main
    tmp/main run examples/toppings.txt     # toppings change while a cook is disconnected
    tmp/main run examples/spare.txt        # two stations make the same dish
    tmp/main simulate --seed 7 --loss 40   # a made-up shift. `simulate --help` lists the options
    tmp/main simulate --orders 5 --script | tmp/main run   # a shift, action by action

The first example ends like this:

    As known at grill
      Queue at grill:
        ann-1  burger  bin, then remake
        ann-2  burger  start toppings=none
      Remakes required:
        ann-1  burger  at grill, since ann asked for toppings=pickles
      Tickets: waiting 0, cooking 1, ready 0, remake 1, cancelled 0
      Changes: update 1, remake 1, waste 0
      Spare dishes: 0
      Wasted dishes: 1 (burger 1)

It exits with 1 for a mistake in a script, 2 for a wrong option or a script that can't be read, and 3 if output was lost. An action that a device refuses is just part of the story.

## Scripts
A script has a command on each line, and `#` begins a comment. Messages only move during `wait` and `sync`.

| Line | What it does |
|-|-|
| `servers ann bo`, `stations grill oven` | Declares handhelds and screens. |
| `ann: order burger at grill patty=rare toppings=onion` | Orders a dish, with a choice for each step, in cooking order. Ann's tickets are ann-1, ann-2 and so on. |
| `bo: change ann-1 toppings=none`, `bo: cancel ann-1` | Changes some steps, or cancels the dish. |
| `grill: start ann-1` | Starts the dish's next step, as that screen shows it. |
| `grill: finish ann-1`, `grill: bin ann-1` | Finishes the dish, or throws away a spoiled plate. |
| `wait 5` | Runs the network for 5 ticks. With no faults, news takes 2. |
| `sync` | Runs it until the devices that can hear each other agree. |
| `wireless loss=30 repeat=10 delay=3` | Loses 30% of messages (99 at most), repeats 10%, and delays each by up to 3 ticks. What's left out is 0. |
| `seed 7` | Chooses which messages those are, for the whole script. |
| `disconnect grill bo`, `connect grill` | Cuts devices off from all but each other, or brings them back. |
| `crash grill`, `restart grill` | Cuts the power, or starts again from the disk. |
| `crash grill saving 2` | Cuts the power during the next save, once at most 2 of its events are on the disk. |
| `clock bo -30` | Makes a clock wrong. Time moves on by 1 at each action and each tick. |
| `show` | Prints the stations' report, which every script also ends with. |
| `tickets ann` | Prints a device's tickets, with each change's verdict and the version that each step saw. |

## How it works
Every action is an event, which a device saves before it shows it or passes it on. Devices call out how many events they have from each node, and answer with what the caller lacks. Readiness, spares and verdicts are worked out from the merged ticket and never sent, so there's no leader and nothing to vote on.

In src/, `version`, `plate`, `ticket`, `fate`, `verdict` and `cook` have the rules for one ticket, `node` and `device` those for one node, and `wireless`, `kitchen` and `shift` the simulation.

## What's proved, and what's tested
Proved, for any one node's copy of a ticket:
- A dish is ready exactly when it isn't cancelled, and a finished plate that isn't in the bin has every step made to the ticket's latest instructions.
- A change to steps that no plate has started leaves the ticket's status as it was, and is judged an update. It spoils no plate that hasn't reached those steps.
- A ready dish has exactly one plate that fills the order. That plate is right, and every other right one is spare.
- A dish that's neither ready nor cancelled gives one station a task, which the cooking rules allow. No second station is asked to cook it.
- Two changes give the same instructions in either order, and repeating one does nothing.

It's also proved that a cooking step records the version on its screen, that a confirmed action is on its device's disk, and that a disk never loses what it has.

Only tested, mostly against a plain model under loss, repeats, reordering, splits, crashes and wrong clocks:
- Every event reaches every node once, and nodes with the same events have the same tickets, and so pick the same plate.
- The queues list the tickets' tasks, and the tallies add up their plates.
- Whether a change that cost food is a remake or waste, and which change is blamed.
- Scripts, reports and exit codes.

That events arrive without gaps, and that a plate is finished only after its last step, is checked at run time. Nodes trust each other, and the disk is a simulated list of whole events.

Nothing is ever forgotten, and a restart replays the whole disk. So a shift of 1,000 orders takes about half a second and 60 MB, but one of 10,000 takes 25 seconds and 600 MB.
