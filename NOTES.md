# Notes

## Open questions about the spec
- **When is a step "unstarted"?** A server may change the toppings before anyone has touched them, and a disconnected cook may then put on the old ones. "Never causes a remake" and "ready only if made to the latest instructions" can't both hold by the wall clock. The guest's dish comes first: a step is unstarted if it hadn't begun when the change reached that cook's screen.
- **Who fills the order while two stations can't hear each other?** Each screen shows its own dish as ready, since it knows of no other. "Exactly one" holds in every node's copy, and all copies pick the same one once they've merged.
- **Does a ticket ever close?** The spec has no serving, so a ready dish can still be changed or cancelled, and is then remade or wasted.

## Rules that must always hold
1. A dish is shown as ready only if every step was made to the latest instructions that the node knows.
2. A change that affects only unstarted steps never causes a remake.
3. When two stations make the same dish, exactly one fills the order and the other is recorded as spare.
4. No order is forgotten: until it's ready or cancelled, it's in a station's queue.
5. Nothing that a handheld or a screen has confirmed is lost or counted twice, whatever the wireless does and whoever crashes.
6. Nodes that have heard the same things show the same tickets, remakes and waste, in whatever order they heard them.
