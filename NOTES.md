# Notes

## Rules that must always hold
1. A dish is shown as ready or served only if exactly one plate fills its order, with every step made to the latest instructions that the node knows, and never returned or dropped. The exception is a plate whose serving crossed its drop, which may fill the order while rule 11 lists it.
2. A change that affects only unstarted steps never causes a remake.
3. When two stations make the same dish, exactly one fills the order and the other is recorded as spare.
4. No guest is forgotten: in each node's copy, every ticket is served, cancelled, ready to serve or in a station's queue.
5. Nothing that a handheld or a screen has confirmed, shown or passed on is lost or counted twice, whatever the wireless does and whoever crashes.
6. Nodes that have heard the same things show the same tickets, lists and waste, in whatever order they heard them.
7. No cook is asked to bin or work on a plate that's known to be served, and news of cooking alone never changes which plate fills a served order.
8. A drop never changes what the guest asked for, or loses any plate but that station's.
9. A guest whose only good plate was dropped is back in a station's queue, unless a serving of that plate crossed the drop. Then rule 11 lists it.
10. Each STEP=CHOICE outside a comment is read as its own step, or the script is refused.
11. Every plate that a guest is known to have, and that's wrong, cancelled or dropped, is under "Served wrong".
12. Taking back such a plate never costs the guest one that isn't listed there, in the copy on the handheld that returns it.

## Other rules
The owner has decided these:
- A step is unstarted if it hadn't begun when the change reached that cook's screen. So a disconnected cook who puts on the old toppings causes a remake, even if the change came first by the wall clock.
- While two stations can't hear each other, each shows its own dish as ready. "Exactly one" holds in every node's copy, and all copies pick the same one once they've merged.
- If the right dish was begun before a stale one, the change is waste. If the stale one was begun first, and the right one after the change, it's a remake, even if neither cook knew of the other.
- An order stays with a station that's down or cut off, and is in no other queue. Another cook may take it on, but no screen asks them to.
- Naming a step changes it, even to the choice that the handheld already shows. So it can override a change that crossed it, and cause a remake.
- A wrong clock is trusted. Of two changes that cross, one from a slow handheld loses. Once any clock has been fast, orders, cooking and servings that cross go by how much each device had heard and done, until the other clocks catch up. That can reorder a queue, and decide which plate is spare or whether a change is a remake or waste. It never makes a wrong dish ready.
- A cook may drop the plate on their counter, finished or not, spare or not. It needs no bin, and is wasted for good unless a serving crossed the drop. If the screen shows it as spoiled, the drop is just a bin.
- A serving that crossed a drop stands. The plate's fate, the ticket's status, the queues, the verdicts, the tallies and the reason for a remake are as if there had been no drop. But `tickets` ends the plate with `dropped`, and until it's returned it's under "Served wrong", even if it fills the order or is spare.
- A drop isn't listed or counted as a change. Changes, cancellations and returns are judged as if the dropped plate had never been made, unless it was served.
- "Remakes required" names the latest drop of a plate that wasn't served, unless the change or return that it would otherwise name came later, ordered as cooking is.
- The message for an unknown action names every action, and a `drop` with the wrong words gets it too.
- An action that's cut off by a crash isn't confirmed, but may have been saved, and its message doesn't say so. So `simulate --orders N`, which counts confirmed orders, may end with a few more tickets.
- A delay has no limit, though a long one can take gigabytes.

And the rest:
- Changes to different steps are all kept. Of two changes to one step, one made after seeing the other wins. Otherwise the later by its handheld's clock does, and then the later name. The one exception is that a change counts as later than every change to that ticket which its handheld had seen, even if their clocks were ahead of its own. Screens' clocks and other tickets play no part.
- A change can't add or remove a step. Leaving something off is a choice, such as `cheese=none`.
- A cancellation is final, and beats any change, cooking or serving that crosses it. It spoils every plate, so a cook who has heard of it and drops one has binned it.
- One wrong step spoils the whole plate, and its cook has to bin it before starting again, unless it has been served. A good plate can't be binned.
- Undoing a change saves a spoiled plate, unless it has been returned, or was binned or dropped and not served.
- A spoiled plate counts as wasted at once, whether or not it's finished or binned. Spares are counted apart, and become waste if the dish is then changed or cancelled.
- Any station may take on a dish that isn't ready or served. A new order or a remake is queued at the station that the order names.
- Until the guest has a good plate, the one that was finished first fills the order. Until one is, the one with the most steps leads, and then the oldest. The others are spare even if unfinished. They leave their queues, but their cooks may carry on until the dish is ready.
- A plate is blamed on the first change that left it wrong for good, or on the cancellation if that came first, whether or not its cook had heard of it. A change that's undone is only blamed if a cook binned a plate for it. Once a change has cost one plate, it also takes the blame for any other that has been wrong ever since, even if at a different step by now. Every other change is an update, even one that a later change has replaced.
- A change that spoils a plate is waste and not a remake if an earlier plate can carry on: one that was begun before the change, or before every plate that it spoiled. It's also waste if the dish is cancelled and no plate outlasted the change. A remake counts even if its cook began it without hearing of the cancellation. Cancelling a dish that nobody has started is an update.
- A ticket is served while the guest has a good plate, and then can't be changed, cancelled, started or finished. A spoiled plate at a station still has to be binned.
- Of the good plates with the guest, the first served fills the order. A plate that's served twice counts once, under the earlier server. Crossing servings are ordered as cooking is.
- A served plate has left its station for good, so its cook may start a remake at once. A bin that crossed the serving counts for nothing, and so does a `drop` that printed `binned`.
- A change or a cancellation that crossed a serving applies, and is judged as any other. Undoing the change makes the ticket served again.
- A return takes back the ticket's plates that its handheld's copy has under "Served wrong", even after a cancellation. If there are none, it takes all that it knows the guest has. Each is wasted for good, even if a crossing serving names it.
- A return is ordered, judged and counted as a change that spoils just those plates. So returning a plate that an earlier change spoiled is an update, unless that change is later undone.
- "Served wrong" lists each wrong plate until it's returned or right again, even on a served ticket. A plate has one row, which says that the ticket is cancelled, or else names the wrong steps, or else says who dropped it.
- Verdicts and tallies follow what a node knows now, so late news can revise them.
- "Remakes required" lists a dish until its new plate is started. Queues and lists have the oldest order first.
- `simulate` ends by reconnecting and restarting every device, and waiting until they agree.
- In `simulate`, servers serve the oldest dish that their handhelds show as ready, and sometimes return one that was served lately. `--finish` also returns all that's served wrong, and serves every dish that isn't cancelled.
