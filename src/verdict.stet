// Decides whether each change was an update, a remake or wasted food. Verdicts are worked out from
// the merged ticket and never stored, so that late news corrects them on every node alike.
import ./plate { Plate }
import ./ticket { Amendment, Ticket, is_unstarted }

// `update` cost no food, `remake` cost food that had to be made again, and `waste` cost food that
// didn't, since the order was cancelled or another plate could carry on.
pub type Verdict = update | remake | waste

// Whether an amendment is too late to put a step right, because the cook binned the plate over an
// earlier instruction for that step.
fn is_too_late(amendment: Amendment, plate: Plate, step: Size) -> Bool {
  plate.binned is some(saw)
    and saw[step].choice != plate.made(step)
    and saw[step].since < amendment.stamp
}

// Returns the change from which a started step has been wrong ever since.
fn spoiler_of_step(ticket: Ticket, plate: Plate, step: Size) -> Size? {
  claim if result is some(at) {
    at < ticket.amendments.size
      and ticket.amendments[at].choice_for(ticket.latest[step].step) is not none
  }

  var spoiler: Size? = none
  for at, amendment in ticket.amendments {
    if is_too_late(amendment, plate, step) { break }
    choice = amendment.choice_for(ticket.latest[step].step) else continue
    spoiler = if choice == plate.made(step) { none } else { spoiler else at }
  }

  spoiler
}

// Returns the position of the first amendment that made a plate useless, or none if it's still
// good.
pub fn spoiler(ticket: Ticket, plate: Plate) -> Size? {
  claim if result is some(at) {
    at < ticket.amendments.size and could_spoil(ticket, at, plate)
  }

  var first = ticket.amendments.find_where(amendment => amendment.request is :cancel)
  for step in 0..plate.steps.size {
    invariant if first is some(at) {
      at < ticket.amendments.size and could_spoil(ticket, at, plate)
    }

    at = spoiler_of_step(ticket, plate, step) else continue
    first = min(at, first else at)
  }

  first
}

spec fn could_spoil(ticket: Ticket, at: Int, plate: Plate) -> Bool {
  match ticket.amendments[at].request {
    :change(choices) => not is_unstarted(ticket, choices, plate)
    :cancel => true
  }
}

// Returns a verdict for each of the ticket's amendments.
pub fn of_amendments(ticket: Ticket) -> List<Verdict> {
  claim result.size == ticket.amendments.size

  // A change to steps that no plate has started is always just an update.
  claim every at, verdict in result {
    if every plate in ticket.plates { not could_spoil(ticket, at, plate) } { verdict == :update }
  }

  spoilers = ticket.plates.map(plate => spoiler(ticket, plate))
  List.filled_by(ticket.amendments.size, at => judge(ticket, spoilers, at))
}

fn judge(ticket: Ticket, spoilers: [Size?], at: Size) -> Verdict {
  // Plates are in the order that they were begun, so these are the oldest that it spoiled, and the
  // oldest that outlasted it.
  lost = spoilers.find(at) else return :update
  survivor = spoilers.find_where(spoiler => spoiler is not some(other) or other > at) else {
    return if ticket.is_cancelled { :waste } else { :remake }
  }

  // A cook who hasn't heard of a change can begin a plate after it, and after the right one.
  is_earlier = survivor < lost or ticket.plates[survivor].begun < ticket.amendments[at].stamp
  if is_earlier { :waste } else { :remake }
}
