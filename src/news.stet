// The three kinds of news that a ticket merges: an amendment, a cook's work and a serving. For
// each, this says when a ticket can take it, and which plates it has afterward. The proofs in
// convergence.stet, serving.stet and dropping.stet build on these. Nothing here is run.
import ./plate { Plate }
import ./revision { original }
import ./stamp { Stamp }
import ./ticket {
  Amendment, Ticket, Work, is_moved_on, is_taken_back, is_taken_out, names_served_plates, plate_for,
}
import ./version { Version }

pub spec fn can_amend(ticket: Ticket, amendment: Amendment) -> Bool {
  ticket.placed < amendment.stamp
    and original < amendment.revision
    and names_served_plates(amendment, ticket.plates)
    and every other in ticket.amendments { other.revision != amendment.revision }
}

pub fn amended(take ticket: Ticket, amendment: Amendment) -> Ticket {
  proved require can_amend(ticket, amendment)
  claim never panics

  ticket.amend(amendment)  // allow(slow-guard): only proofs call this.
  ticket
}

pub proof fn plates_after_amendment(ticket: Ticket, amendment: Amendment) {
  require can_amend(ticket, amendment)

  claim every plate: Plate {
    amended(ticket, amendment).plates.has(plate) == any was in ticket.plates {
      if amendment.takes_back(was) { is_taken_back(was, plate) } else { plate == was }
    }
  }
}

// What a cook did, as `Ticket.record` takes it.
pub data Progress { work: Work, saw: Version, stamp: Stamp }

pub spec fn can_record(ticket: Ticket, progress: Progress) -> Bool {
  if progress.saw.size != ticket.latest.size { return false }
  if any plate in ticket.plates { plate.begun == progress.stamp } { return false }
  if any plate in ticket.plates {
    plate.station == progress.stamp.node and progress.stamp < plate.begun
  } {
    return false
  }

  at = ticket.plate_at(progress.stamp.node)
    else return progress.work == :start
      or (progress.work is :bin | :drop
        and ticket.just_served_from(progress.stamp.node) is not none)

  match progress.work {
    :start => ticket.plates[at].steps.size < ticket.latest.size
    :finish => ticket.plates[at].steps.size == ticket.latest.size
    :bin | :drop => true
  }
}

pub fn worked(take ticket: Ticket, progress: Progress) -> Ticket {
  proved require can_record(ticket, progress)
  claim never panics

  // allow(slow-guard): only proofs call this.
  ticket.record(progress.work, progress.saw, progress.stamp)
  ticket
}

// Whether this is the plate that a cook's work begins or moves on, as it is afterward.
pub spec fn is_result_of_work(ticket: Ticket, progress: Progress, plate: Plate) -> Bool {
  Progress { work, saw, stamp } = progress
  at = plate_for(ticket, work, stamp.node) else return work == :start and plate == Plate(saw, stamp)
  is_moved_on(ticket.plates[at], plate, work, saw, stamp)
}

// Whether this is the plate that a cook's work moves on, as it was before.
pub spec fn is_worked_on(ticket: Ticket, progress: Progress, plate: Plate) -> Bool {
  plate_for(ticket, progress.work, progress.stamp.node) is some(at) and ticket.plates[at] == plate
}

pub proof fn plates_after_work(ticket: Ticket, progress: Progress) {
  require can_record(ticket, progress)

  claim every plate: Plate {
    worked(ticket, progress).plates.has(plate)
      == (is_result_of_work(ticket, progress, plate)
        or (ticket.plates.has(plate) and not is_worked_on(ticket, progress, plate)))
  }
}

pub spec fn is_same_but_for_a_drop(was: Plate, now: Plate, progress: Progress) -> Bool {
  now == was
    or (progress.work == :drop
      and was.station == progress.stamp.node
      and is_moved_on(was, now, :drop, progress.saw, progress.stamp))
}

// A serving, as `Ticket.serve` takes it.
pub data Serving { plate: Stamp, stamp: Stamp }

pub spec fn can_serve(ticket: Ticket, serving: Serving) -> Bool {
  any plate in ticket.plates { plate.begun == serving.plate and plate.is_finished() }
}

pub fn served(take ticket: Ticket, serving: Serving) -> Ticket {
  proved require can_serve(ticket, serving)
  claim never panics

  ticket.serve(serving.plate, serving.stamp)  // allow(slow-guard): only proofs call this.
  ticket
}

pub proof fn plates_after_serving(ticket: Ticket, serving: Serving) {
  require can_serve(ticket, serving)

  claim every plate: Plate {
    served(ticket, serving).plates.has(plate) == any was in ticket.plates {
      if was.begun == serving.plate {
        is_taken_out(was, plate, serving.stamp)
      } else {
        plate == was
      }
    }
  }
}
