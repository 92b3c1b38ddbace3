// Adds up one node's copy of the tickets.
import ./event { TicketId }
import ./fate { Fate }
import ./ticket { Status, Ticket }
import ./verdict { Verdict }

pub data Tally {
  statuses: Map<Status, Int> = Map(),
  verdicts: Map<Verdict, Int> = Map(),
  spare: Map<Text, Int> = Map(),   // By dish.
  wasted: Map<Text, Int> = Map(),  // By dish.
}

pub fn of_tickets(tickets: Map<TicketId, Ticket>) -> Tally {
  var tally = Tally {}
  for _, ticket in tickets {
    tally.statuses.increment(ticket.status())
    for judged in verdict.of_amendments(ticket) { tally.verdicts.increment(judged) }
    for plate_fate in fate.of_plates(ticket) {
      match plate_fate {
        :spare => tally.spare.increment(ticket.dish)
        :wasted => tally.wasted.increment(ticket.dish)
        :fills_order | :cooking => {}
      }
    }
  }

  tally
}
