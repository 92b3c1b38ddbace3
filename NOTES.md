# Notes
README.md explains the words that are used here, and what each line of a script does.

## Rules that must always hold
### Dishes
1. A dish is shown as ready or served only if exactly one plate fills its order, with every step made to the latest instructions that the device knows, and never returned or dropped. The exception is a plate whose serving crossed its drop, which may fill the order while rule 7 lists it.
2. A change that affects only unstarted steps never causes a remake.
3. When two stations make the same dish, exactly one fills the order and the other is recorded as spare.

### Guests
4. No guest is forgotten: in each device's copy, every ticket is served, cancelled, ready to serve or in a station's queue.
5. No cook is asked to bin or work on a plate that's known to be served, and news of cooking alone never changes which plate fills a served order.
6. A drop never changes what the guest asked for, or loses any plate but that station's. If that was the only good plate, the guest is back in a station's queue, unless a serving of it crossed the drop.
7. Every plate that a guest is known to have, and that's wrong, cancelled or dropped, is under "Served wrong". Taking back such a plate never costs the guest one that isn't listed there, in the copy on the handheld that returns it.

### Devices
8. Nothing that a handheld or a screen has confirmed, shown or passed on is lost or counted twice, whatever the wireless does and whoever crashes.
9. Devices that have heard the same things show the same tickets, lists and waste, in whatever order they heard them.

### Scripts
10. Each STEP=CHOICE outside a comment is read as its own step, or the script is refused.

## Other rules
### Changes and cancellations
- A change can't add or remove a step. Leaving something off is a choice, such as `cheese=none`.
- Changes to different steps are all kept, and of two changes to one step, the later wins. Naming a step changes it, even to the choice that the handheld already shows, so it can override a change that crossed it, and cause a remake.
- A step is unstarted if it hadn't begun when the change reached that cook's screen. So a disconnected cook who puts on the old toppings causes a remake, even if the change came first by the wall clock.
- Undoing a change saves a spoiled plate, unless it has been returned, or was binned or dropped and not served.
- A cancellation is final, and beats any change, cooking or serving that crosses it.

### What counts as later
- A change is later than every change to that ticket which its handheld had seen, even if their clocks were ahead of its own. Otherwise changes go by their handhelds' clocks, and then by name, so of two that cross, one from a slow handheld loses. Screens' clocks and other tickets play no part.
- Orders, cooking, drops and servings go by their devices' clocks too. But once any clock has been fast, those that cross go by how much each device had heard and done, until the other clocks catch up. That can reorder a queue, and decide which plate is spare or whether a change is a remake or waste.

### Cooking and spares
- A new order or a remake is queued at the station that the order names. An order stays with a station that's down or cut off, until another cook takes it on unasked.
- A cook has to bin a spoiled plate before starting again, and one that's on the counter still has to be binned once the ticket is served. A good plate can't be binned.
- Until a good plate is finished, the one with the most steps leads, and then the oldest. The others are spare even if unfinished. They leave their queues, but their cooks may carry on until the dish is ready.
- While two stations can't hear each other, each shows its own dish as ready. Rule 3 holds in every device's copy, and all copies pick the same plate once they've merged.

### Servings
- A served plate has left its station for good, so its cook may start a remake at once. A bin that crossed the serving counts for nothing, and so does a `drop` that printed `binned`.
- A change or a cancellation that crossed a serving applies, and is judged as any other. Undoing the change makes the ticket served again.

### Drops
- A dropped plate is wasted for good, unless a serving crossed the drop. Then the serving stands, and the plate's fate, the ticket's status, the queues, the verdicts, the tallies and the reason for a remake are as if there had been no drop. Only "Served wrong" shows it, and `tickets`, which ends the plate with `dropped`.
- A drop isn't listed or counted as a change.

### Returns
- A return is ordered, judged and counted as a change that spoils just the plates that it takes. Each is wasted for good, even if a crossing serving names it. So returning a plate that an earlier change spoiled is an update, unless that change is later undone.

### Verdicts
- Changes, cancellations and returns are judged as if the plates on the floor had never been made.
- A plate is blamed on the first change that left it wrong for good, or on the cancellation if that came first, whether or not its cook had heard of it. A change that's undone is only blamed if a cook binned a plate for it. Once a change has cost one plate, it also takes the blame for any other that has been wrong ever since, even if at a different step by now.
- A change that's blamed for no plate is an update, even one that a later change has replaced. So is cancelling a dish that nobody has started.
- A change that's blamed is waste if an earlier plate can carry on: one that was begun before the change, or before every plate that it spoiled. It's also waste if the dish is cancelled and no plate outlasted the change.
- Otherwise it's a remake. That includes a stale plate that was begun first and a right one that was begun after the change, even if neither cook knew of the other. A remake counts even if its cook began it without hearing of the cancellation.

### Reports
- Queues and lists have the oldest order first. Verdicts and tallies follow what a device knows now, so late news can revise them.
- A spoiled plate counts as wasted at once, whether or not it's finished or binned. Spares are counted apart, and become waste if they're then spoiled.
- "Remakes required" lists a dish until its new plate is started. Its reason is the last change or return to be blamed for a plate, or the last drop that left one on the floor, whichever came later in the order of the cooking.
- "Served wrong" has one row for each such plate, even on a served ticket, and even if the plate fills the order or is spare. The row stays until the plate is returned, or is right again and was never dropped. It says that the ticket is cancelled, or else names the wrong steps, or else says who dropped it.

### Scripts and made-up shifts
- The message for an unknown action names every action, and a `drop` with the wrong words gets it too.
- An action that's cut off by a crash isn't confirmed, but may have been saved. So `simulate --orders N`, which counts confirmed orders, may end with a few more tickets.
- In `simulate`, servers serve the oldest dish that their handhelds show as ready, and sometimes return one that was served lately. The shift ends by reconnecting and restarting every device, and waiting until they agree. `--finish` also returns all that's served wrong, and serves every dish that isn't cancelled.
