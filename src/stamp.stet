// Puts everything that happens in the kitchen in one order, which all nodes agree on. Among
// themselves, a ticket's changes, cancellations and returns go by their revisions instead.

// Says when something was done, and by which node. Stamps compare by time, and then by name.
pub data Stamp { time: Int, node: Text }

pub Stamp is Ordered
