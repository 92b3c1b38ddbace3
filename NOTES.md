# Notes

## Open questions about the spec
- **When is a step "unstarted"?** A server may change the toppings before anyone has touched them, and a disconnected cook may then put on the old ones. "Never causes a remake" and "ready only if made to the latest instructions" can't both hold by the wall clock. The guest's dish comes first: a step is unstarted if it hadn't begun when the change reached that cook's screen.
- **Who fills the order while two stations can't hear each other?** Each screen shows its own dish as ready, since it knows of no other. "Exactly one" holds in every node's copy, and all copies pick the same one once they've merged.
- **Is it a remake if the right dish was begun before the wrong one?** One station may make a changed dish right, and a disconnected one may then begin it the old way. Nothing is made again, so the change counts as waste. If the wrong plate was begun first, and the right one after the change, it counts as a remake, even if neither cook knew of the other.
- **Does a ticket ever close?** The spec has no serving, so a ready dish can still be changed or cancelled, and is then remade or wasted.
- **Should an order move on when its station is down or cut off?** It stays with that station, and is in no other queue, even where a cook has a spare plate of it half made. Another cook may take it on, but no screen asks them to. Handing it over after a silence would keep it moving, and make more spares.
- **Does naming a step change it?** Bo, who hasn't heard that Ann made the patty rare, sends `patty=medium toppings=none`. On his handheld only the toppings change, but his is the later word on the patty too, so a rare one is remade. The alternative is to ignore a choice that his handheld already shows.
- **How far should a wrong clock be trusted?** Of two changes that cross, one from a slow handheld loses, even if it was really made later. And once any clock has been fast, orders and cooking that cross are put in order by how much each device had heard and done, until the other clocks catch up. That can reorder a queue, and decide which plate is spare or whether a change is a remake or waste. It never makes a wrong dish ready. Going by each device's own clock there would let a slow handheld's orders jump the queue.

## Rules that must always hold
1. A dish is shown as ready only if every step was made to the latest instructions that the node knows.
2. A change that affects only unstarted steps never causes a remake.
3. When two stations make the same dish, exactly one fills the order and the other is recorded as spare.
4. No order is forgotten: until it's ready or cancelled, each node's copy has it in a station's queue.
5. Nothing that a handheld or a screen has confirmed, shown or passed on is lost or counted twice, whatever the wireless does and whoever crashes.
6. Nodes that have heard the same things show the same tickets, remakes and waste, in whatever order they heard them.

## Other rules
- Changes to different steps are all kept. Of two changes to one step, one made after seeing the other wins. Otherwise the later by its handheld's clock does, and then the later name. The one exception is that a change counts as later than every change to that ticket which its handheld had seen, even if their clocks were ahead of its own. Screens' clocks and other tickets play no part.
- A change can't add or remove a step. Leaving something off is a choice, such as `cheese=none`.
- A cancellation is final, and beats any change or cooking that crosses it.
- One wrong step spoils the whole plate, and its cook has to bin it before starting again. A good plate can't be binned.
- Undoing a change saves a spoiled plate, unless it has been binned.
- A spoiled plate counts as wasted at once, whether or not it's finished or binned. Spares are counted apart, and become waste if the dish is then changed or cancelled.
- Any station may take on a dish that isn't ready. A new order or a remake is queued at the station that the order names.
- The good plate that was finished first fills the order. Until one is, the one with the most steps leads, and then the oldest. The others are spare even if unfinished. They leave their queues, but their cooks may carry on until the dish is ready.
- A plate is blamed on the first change that left it wrong for good, or on the cancellation if that came first, whether or not its cook had heard of it. A change that's undone is only blamed if a cook binned a plate for it. Once a change has cost one plate, it also takes the blame for any other that has been wrong ever since, even if at a different step by now. Every other change is an update, even one that a later change has replaced.
- A change that spoils a plate is waste and not a remake if an earlier plate can carry on: one that was begun before the change, or before every plate that it spoiled. It's also waste if the dish is cancelled and no plate outlasted the change. A remake counts even if its cook began it without hearing of the cancellation. Cancelling a dish that nobody has started is an update.
- Verdicts and tallies follow what a node knows now, so late news can revise them.
- "Remakes required" lists a dish until its new plate is started. Queues and lists have the oldest order first.
- An action that's cut off by a crash isn't confirmed, but may have been saved. So `simulate --orders N`, which counts confirmed orders, may end with a few more tickets.
- `simulate` ends by reconnecting and restarting every device, and waiting until they agree.
