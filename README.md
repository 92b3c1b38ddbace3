# kitchen

A server changes a burger's toppings just as a cook, whose screen has lost its connection, starts making it. This program works out what the kitchen should do then.

It simulates a restaurant's **devices**, which are the servers' handhelds and the cooking stations' screens, on a wireless network with dropouts and crashes. Each device keeps its own copy of the orders, and merges the servers' changes with the cooks' progress as the news arrives. You say what happens in a script, and the program reports each station's queue, the remakes required and a tally of wasted dishes.

## Try it
Run these commands in the project's top folder. The first builds tmp/main, and the second plays the script that follows it.

```sh
stet build
tmp/main run <<'END'
servers ann
stations grill
ann: order burger at grill patty=rare toppings=onion
sync                             # The order reaches the grill.
disconnect grill
ann: change ann-1 toppings=none  # The grill doesn't hear this yet.
grill: start ann-1               # The cook puts the patty on,
grill: start ann-1               # and then the onion.
connect grill
sync
END
```

It prints a line for each thing that a person did, and then a report:

```text
ann: ordered ann-1, burger at grill: patty=rare toppings=onion
ann: changed ann-1: toppings=none
grill: started ann-1: patty=rare
grill: started ann-1: toppings=onion
As known at grill
  Queue at grill:
    ann-1  burger  bin, then remake
  Remakes required:
    ann-1  burger  at grill, since ann asked for toppings=none
  Ready to serve: none
  Served wrong: none
  Tickets: waiting 0, cooking 0, ready 0, served 0, remake 1, cancelled 0
  Changes: update 0, remake 1, waste 0
  Spare dishes: 0
  Wasted dishes: 1 (burger 1)
```

The onion was already on when the change reached the grill, so the cook has to throw that burger away and make another. Without the second `start`, the change would have cost nothing.

You can also play a script from a file, or have the program make up a whole shift:

```sh
tmp/main run examples/toppings.txt     # Two burgers change, and only one needs a remake.
tmp/main run examples/spare.txt        # Two stations make the same dish.
tmp/main simulate --seed 7 --loss 40   # This makes up a shift. `simulate --help` lists the options.
tmp/main simulate --orders 5 --script | tmp/main run   # This shows a shift action by action.
```

The program exits with 1 for a mistake in a script, with 2 for a wrong option or a script that can't be read, and with 3 if output was lost. If a device refuses an action, the program prints the reason and the script goes on.

## The words that it uses
- A **ticket** is an order for one dish. The dish is cooked in **steps**, and the ticket has a choice for each, such as `patty=rare`.
- A **plate** is one station's attempt at the dish, so a ticket can have several.
- A plate is **spoiled** if the ticket is cancelled, or if a step that its cook has started differs from the ticket's latest choice. A dropped plate that nobody has served is **on the floor**.
- A plate is **good** unless it's spoiled, thrown in the bin, on the floor or returned by the guest. A plate that isn't good counts as **wasted**.
- A dish is **ready** once a good plate is finished, and **served** while the guest has one. One of those plates **fills the order**, which means that it's the one meant for the guest. Any other good plate is **spare**.
- Two actions **cross** if each is done on a device that hasn't yet heard of the other, like the change and the cooking above.
- A plate is **served wrong** if the guest has it, and it's spoiled or was dropped. That can happen when a serving crosses a change, a cancellation or a drop.
- Each change gets a **verdict**. It's an **update** if it cost no food, a **remake** if it cost food that has to be made again, and **waste** if it cost food that doesn't.

## Scripts
A script has one command on each line. Messages between devices only move during `wait` and `sync`. [NOTES.md](NOTES.md) has the finer rules, such as which of two changes wins.

| Line | What it does |
|-|-|
| `servers ann bo`, `stations grill oven` | Declares handhelds and screens. Each is there from the script's start, wherever it's declared. |
| `ann: order burger at grill patty=rare toppings=onion` | Orders a dish, with a choice for each step, in cooking order. Ann's tickets are ann-1, ann-2 and so on. |
| `bo: change ann-1 toppings=none`, `bo: cancel ann-1` | Changes some steps, or cancels the dish. |
| `grill: start ann-1` | Starts the dish's next step, as that screen shows it. |
| `grill: finish ann-1`, `grill: bin ann-1` | Finishes the dish, or throws away a spoiled plate. |
| `grill: drop ann-1` | Throws away the plate on that station's counter after an accident, whether or not it's finished or spare. Another good plate takes over, or else the dish is remade. If the screen shows the plate as spoiled, this is just a `bin`. |
| `ann: serve ann-1` | Takes the guest the plate that fills the order, if that handheld shows the dish as ready. A served ticket can't be changed, cancelled, started or finished. |
| `ann: return ann-1` | Takes back the ticket's plates that this handheld lists as served wrong, even after a cancellation. **Beware: if it lists none of that ticket's plates, this takes the guest's good plate,** and any other that it knows the guest has. |
| `wait 5` | Runs the network for 5 ticks. With no faults, news takes 2. |
| `sync` | Runs the network until the devices that can hear each other agree. |
| `wireless loss=30 repeat=10 delay=3` | Loses 30% of messages (99 at most), repeats 10%, and delays each by up to 3 ticks. What's left out is 0. |
| `seed 7` | Chooses which messages those are, for the whole script. |
| `disconnect grill bo`, `connect grill` | Cuts devices off from all but each other, or brings them back. |
| `crash grill`, `restart grill` | Cuts the power, or starts again from the disk. |
| `crash grill saving 2` | Cuts the power during the next save, once at most 2 of its actions are on the disk. A `crash` or a `restart` before then calls it off. |
| `clock bo -30` | Makes a clock wrong. Time moves on by 1 at each action and each tick. |
| `show` | Prints the stations' report, which every script also ends with. |
| `tickets ann` | Prints a device's tickets, with each change's verdict and the choices that the cook saw at each step. |

A script is read exactly as it's written:
- A `#` at the start of a word begins a comment. Elsewhere it's an ordinary character.
- Words are parted by tabs and by any Unicode space separator, such as a no-break space.
- Choices are compared exactly, commas and invisible characters included, so `dressing=oil,lemon` is one choice. A choice with a second `=`, as in `dressing=none,nuts=none`, is a mistake.
- A dish's name may hold an `=`, and that makes no step. So `order salad,nuts=none at grill dressing=oil` has no step for nuts.
- Lines end in LF or CR LF. Any other line break is a mistake, even in a comment: a CR by itself, a vertical tab, a form feed, U+0085, U+2028 or U+2029.

## How it works
Every action becomes an **event**, which a device saves on its disk before it shows it or passes it on. Devices call out how many events they have from each device, and answer with what the caller lacks. Readiness, spares and verdicts are worked out from the merged ticket and never sent, so there's no leader and nothing to vote on.

| Modules in src/ | What they hold |
|-|-|
| `revision`, `version`, `plate`, `ticket`, `fate`, `verdict`, `cook` | The rules for one ticket |
| `stamp`, `event`, `node`, `actions`, `refusals`, `device` | The rules for one device. Its **node** is the part that's in memory |
| `wireless`, `kitchen`, `shift` | The simulation |
| `main`, `script`, `play`, `report`, `tally` | The command, and what it reads and prints |
| `news`, `convergence`, `serving`, `dropping`, `replay` | Proofs, which never run |

Nothing is ever forgotten, and a restart replays the whole disk. So a shift of 1,000 orders takes under a second and 60 MB, but one of 10,000 takes 30 seconds and 650 MB. Each call is answered with all that the caller lacks, so long delays cost too, and nothing limits them: 1,000 orders with `--delay 1000` take 25 seconds and over 2 GB.

## What's proved, and what's only tested
`stet prove` checks the proofs, and `stet test --scripts` runs the tests.

### The three promises
[SPEC.md](SPEC.md) makes three promises. Each is proved for any one device's copy of a ticket, within [the limits below](#where-the-proofs-stop).

1. **A dish counts as ready only if it was made to the latest known instructions.** It's ready or served exactly when it has a finished good plate, and every step of such a plate was made to the latest instructions. It's served exactly when such a plate has been served.
2. **A change that affects only unstarted steps never causes a remake.** A change to steps that no plate has started leaves the ticket's status as it was, and is judged an update while they're unstarted. It spoils no plate that hasn't reached those steps. That it stays an update once they're cooked is only tested.
3. **When two stations make the same dish, exactly one fills the order and the other is spare.** A ready or served dish has exactly one plate that fills the order. That's the first good plate to be served, or else the first to be finished, and every other finished good plate is spare. That all devices end up picking the same plate is only tested.

### Also proved of a ticket
These hold for any one device's copy.

**Changes and verdicts**
- The latest instruction for each step is from the last change that names that step, or else from the order. A cancellation leaves the instructions alone, and the dish is cancelled exactly when the ticket lists one.
- Changes are ordered by their handhelds' clocks, except that each comes after those that its handheld had seen on that ticket.
- The blame for each plate, and the verdict on each change, follow the rules in NOTES.md, which leave out plates on the floor. A change is an update unless it's blamed for a wasted plate. A cancellation is never a remake, and nothing is a remake while the first plate is still good.

**Cooks' tasks**
- A dish that isn't ready, served or cancelled gives one station a task, which the cooking rules allow. No second station is asked to cook it, but any may take it on.
- A cook is told to bin a plate exactly when it's on their counter and isn't good. They're never told to drop one, and have no task for a served plate.

**Servings and returns**
- A serving changes only its own plate, and overrides a bin of that plate, even an earlier one. A plate that's served twice counts under the first serving.
- No news of cooking changes which plate fills a served order.
- The plates that are served wrong are exactly those that the guest has and that are spoiled or were dropped, whatever else was served. The ticket has that many rows for "Served wrong".
- A plate is returned exactly when one of the ticket's returns names it.

**Drops**
- A drop wastes the plate on its station's counter, and leaves its cook nothing to bin. If no other plate is good and the dish isn't cancelled, it's then a remake, with a task at the station that the order names.
- If the plate has been served, the drop only marks it. The drop stays on record, whether it's heard before the serving or after.
- A drop changes no other plate, and nothing that the guest asked for.

**News that crosses**
- Two pieces of news that cross give the same ticket, whichever arrives first. Each may be a change, a cancellation, a serving, a return or any work that the cooking rules allow, so long as they aren't both one station's work.

### Also proved of a device
**Its lists**
- Its queue has each of its tickets' tasks once, oldest order first, and nothing else. So a station's queue has every order that needs cooking and that its own copy makes it responsible for.
- Its list of dishes to serve has each ready dish once, oldest order first, and nothing else.

**What its rules allow**
- A server may serve only a ready dish, with the plate that fills the order. A return takes just the plates that are served wrong, or all that the guest is known to have if none is.
- Nobody may change, cancel, start or finish a served ticket.
- A cook may drop just the plate on their counter. That counts as a bin exactly when their screen asks for one.
- Unless it's down or the power fails, the device confirms every action that its rules allow, and records it as asked, after all that it had heard. A cooking step records the instructions on its screen.

**Its disk and its messages**
- Whatever it confirms is on its disk, and the disk never loses anything.
- While it's running, all that it knows is a replay of its disk, so a restart that finishes gives back what it had.
- It has a ticket for each order on its disk and no other, and each lists just the changes, cancellations and returns that the disk has for it.
- It calls out the counts of what's on its disk, and answers with just the events there that the caller lacks. If it's still up after hearing news, it has saved all of it.

### Also proved of a script
Once an order's or a change's choices are split into words, there are as many steps as words, and no step or choice has an `=` in it, or else they're refused.

### Where the proofs stop
- They stop at one device, and at two pieces of news.
- Apart from those of the queue and of news that crosses, they say nothing of a call that panics, which ends the program.
- The queue's proofs assume claims that Stet's library doesn't prove.
- "First" and "oldest" go by the times that devices put on events. After a wrong clock, that may not be the order in which things really happened.
- Devices trust each other, and the disk is a simulated list of whole events.

### Only tested
Most of these are compared with a slow, plain model, under loss, repeats, reordering, splits, crashes and wrong clocks.

**Devices and the network**
- Every event reaches every device once, after its causes. Devices with the same events have the same tickets, and so pick the same plate and the same station.
- A device applies each start, finish, bin, drop and serving on its disk to its copy of the ticket. All that's proved above about plates relies on this.
- A device refuses the actions that its rules don't allow.
- A save that's cut off by a crash keeps just its first events, and a restart never panics.

**Verdicts**
- Every wasted plate was dropped or is blamed on something.
- A change that reached each cook before they began its steps stays an update once they're cooked.
- A change that leaves no good plate isn't called waste until one of those plates is good again.

**Scripts and reports**
- The tests check how a script is split into lines, comments and words.
- They check which unfinished plate a queue carries on with, where a ready dish is said to be, the reason that's given for a remake, and the tallies. They also check what the rows of "Served wrong" say, and that the report prints them all.
- The words of the stations' report and of a device's tickets are compared with the model line by line. Their columns, whole scripts and exit codes are tested by examples.
- `simulate --finish` leaves every ticket served or cancelled, with nothing served wrong.

### Checked as it runs
The program panics if any of these is broken:
- Each device's events arrive without gaps or repeats.
- An order never replaces a ticket, and a change comes after its order.
- A station's work comes after the plates that it began.
- A plate is finished only after its last step, served only once it's finished, and returned only once it's served.
