// What nodes save and send each other. An event never changes once it's made.
import ./revision { Revision }
import ./stamp { Stamp }
import ./ticket { Order, Request, Work }
import ./version { Version }

// The name of the server who took the order and a count of their orders, as in "ann-3", so that
// disconnected handhelds never pick the same one.
pub type TicketId = Text

pub type Fact =
  | ordered(Order)
  | amended(Request, Revision)
  | worked(Work, saw: Version)
  | served(plate: Stamp)  // A plate is named by when and where it was begun.

pub data Event {
  stamp: Stamp,
  number: Size,  // How many events the same node made before this one.
  ticket: TicketId,
  fact: Fact,
}
