// Decides what becomes of each plate, when more than one was started for a ticket.
import ./plate { Plate }
import ./stamp { Stamp }
import ./ticket { Ticket, is_right }

pub type Fate = fills_order | cooking | spare | wasted

// Lower is better: the plate that was served first, or else finished first, or else the one that's
// furthest along. This reads only the plate, so every node ranks it alike.
fn rank(plate: Plate) -> (Bool, Bool, Int, Stamp) {
  since = plate.served else plate.finished else plate.begun
  (not plate.is_served(), not plate.is_finished(), -plate.steps.size, since)
}

// Returns the position of the plate that's meant for the guest, if any can be used.
pub fn lead(ticket: Ticket) -> Size? {
  claim (result is none) == not ticket.plates.any(plate => ticket.can_use(plate))
  claim if result is some(at) {
    at < ticket.plates.size and ticket.can_use(ticket.plates[at])
  }

  claim if result is some(at) {
    ticket.plates[at].is_finished() == (ticket.status() is :ready | :served)
      and ticket.plates[at].is_served() == (ticket.status() == :served)
  }

  // Of the good plates that the guest has, it's the first that was served.
  claim every other in ticket.plates {
    if ticket.can_use(other) and other.served is some(theirs) {
      result is some(at)
        and ticket.plates[at].served is some(ours)
        and ours <= theirs
        and (ours < theirs or ticket.plates[at].begun <= other.begun)
    }
  }

  at = try ticket.plates.find_min_by(plate => (not ticket.can_use(plate), rank(plate)))
  if ticket.can_use(ticket.plates[at]) { at } else { none }
}

// Returns the fate of each of the ticket's plates.
pub fn of_plates(ticket: Ticket) -> List<Fate> {
  claim result.size == ticket.plates.size

  // However many stations made the dish right, exactly one fills the order, and the rest are spare.
  claim (ticket.status() is :ready | :served) == result.has(:fills_order)
  claim every one, fate in result {
    every other in 0..one { not (fate == :fills_order and result[other] == :fills_order) }
  }

  claim every at, plate in ticket.plates {
    if is_right(ticket, plate) { result[at] is :fills_order | :spare }
  }

  claim every at, fate in result {
    if fate == :fills_order { lead(ticket) == at }
  }

  // A wrong plate never fills the order, and food that could be used is never written off.
  claim every at, plate in ticket.plates {
    if result[at] == :fills_order { is_right(ticket, plate) }
  }

  claim every at, plate in ticket.plates { (result[at] == :wasted) == not ticket.can_use(plate) }

  // The one that fills the order is the one that was served first, or else finished first.
  claim every at, plate in ticket.plates {
    every other in ticket.plates {
      if result[at] == :fills_order and is_right(ticket, other) { goes_first(plate, other) }
    }
  }

  chosen = lead(ticket)
  List.filled_by(ticket.plates.size, at => fate_of(ticket, ticket.plates[at], chosen == at))
}

fn fate_of(ticket: Ticket, plate: Plate, is_lead: Bool) -> Fate {
  if not ticket.can_use(plate) { return :wasted }
  if not is_lead { return :spare }
  if plate.is_finished() { :fills_order } else { :cooking }
}

spec fn goes_first(plate: Plate, other: Plate) -> Bool {
  if other.served is some(theirs) { return plate.served is some(ours) and ours <= theirs }
  plate.served is not none
    or (plate.finished is some(ours) and other.finished is some(theirs) and ours <= theirs)
}
