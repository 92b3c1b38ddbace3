// What a station's screen asks its cook to do about a ticket, and what it lets them do.
import ./fate
import ./refusals { Refusal }
import ./ticket { Status, Ticket, Work }

// Whether the guest is still waiting for the kitchen to make the dish.
pub spec fn needs_cooking(ticket: Ticket) -> Bool {
  ticket.status() is not :ready | :served | :cancelled
}

table reason_not_to_cook(status: Status) -> Refusal? {
  :waiting or :cooking or :remake => none
  :ready                          => :already_ready
  :served                         => :already_served
  :cancelled                      => :cancelled
}

// Any station may take on a dish that needs cooking, since the one that has it may stay down.
pub fn refusal(ticket: Ticket, station: Str, work: Work) -> Refusal? {
  // Nobody cooks on for a guest who has cancelled or whose dish is done, or bins good food.
  claim if result is none and work is :start | :finish { needs_cooking(ticket) }

  claim if result is none and work is not :drop and ticket.plate_at(station) is some(at) {
    (work == :bin) == not ticket.can_use(ticket.plates[at])
  }

  // An accident can happen to any plate on the counter.
  claim if work is :drop {
    result == if ticket.plate_at(station) is none { :no_plate } else { none }
  }

  // No plate is finished twice.
  claim if result is none and work is :finish {
    ticket.plate_at(station) is some(at) and not ticket.plates[at].is_finished()
  }

  // Any station may take on a dish that needs cooking, and carry on with a good plate, even if it's
  // a spare. It finishes one only after the last step.
  claim if needs_cooking(ticket) and ticket.plate_at(station) is none {
    (result is none) == (work == :start)
  }

  claim if needs_cooking(ticket) and ticket.plate_at(station) is some(at) {
    if ticket.can_use(ticket.plates[at]) and work is :start | :finish {
      (result is none)
        == ((work == :finish) == (ticket.plates[at].steps.size == ticket.latest.size))
    }
  }

  if work is :start | :finish and reason_not_to_cook(ticket.status()) is some(reason) {
    return reason
  }

  at = ticket.plate_at(station) else return if work is :start { none } else { :no_plate }
  plate = ticket.plates[at]
  if not ticket.can_use(plate) {
    return if work is :bin | :drop { none } else { :spoiled }
  }

  has_steps_left = plate.steps.size < ticket.latest.size
  match work {
    :start => if has_steps_left { none } else { :no_step_left }
    :finish => if has_steps_left { :steps_left } else { none }
    :bin => :still_good
    :drop => none
  }
}

// What a cook's work counts as. Dropping a plate that their screen shows as spoiled just bins it.
pub fn recorded_as(ticket: Ticket, station: Str, work: Work) -> Work {
  claim result == if work == :drop and task(ticket, station) == :bin { :bin } else { work }
  claim refusal(ticket, station, result) == refusal(ticket, station, work)

  at = ticket.plate_at(station) else return work
  if work is :drop and not ticket.can_use(ticket.plates[at]) { :bin } else { work }
}

// The station whose plate is meant for the guest, or else the one that the order was sent to.
pub fn responsible(ticket: Ticket) -> Text {
  claim if ticket.status() is :cooking | :ready | :served {
    any plate in ticket.plates { plate.station == result and ticket.can_use(plate) }
  } else {
    result == ticket.station
  }

  if fate.lead(ticket) is some(at) { ticket.plates[at].station } else { ticket.station }
}

// Returns what a station should do next, or none if the ticket isn't in its queue.
pub fn task(ticket: Ticket, station: Str) -> Work? {
  // No order is forgotten, only one station is asked to cook it, and a cook can do as they're
  // asked.
  claim if needs_cooking(ticket) and station == responsible(ticket) { result is not none }

  claim if result is some(:start | :finish) { station == responsible(ticket) }
  claim if result is some(work) { work != :drop and refusal(ticket, station, work) is none }

  // A cook is told to bin every plate on their counter that can't be used, even if the dish is no
  // longer theirs.
  claim (result == :bin)
    == any plate in ticket.plates { plate.is_at(station) and not ticket.can_use(plate) }

  // No task is for a plate that has been served. With no other, a cook can only begin a new one.
  claim if result is some(work) {
    if ticket.plate_at(station) is some(at) {
      ticket.plates[at].served is none
    } else {
      work == :start
    }
  }

  own = ticket.plate_at(station)
  if own is some(at) and not ticket.can_use(ticket.plates[at]) { return :bin }
  if reason_not_to_cook(ticket.status()) is not none or station != responsible(ticket) {
    return none
  }

  if own is some(at) and ticket.plates[at].steps.size == ticket.latest.size { return :finish }
  :start
}
