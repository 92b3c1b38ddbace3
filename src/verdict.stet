// Decides whether each change was an update, a remake or wasted food. Verdicts are worked out from
// the merged ticket and never stored, so that late news corrects them on every node alike. They're
// judged as if no plate on the floor had been made.
import ./plate { Plate }
import ./ticket { Amendment, Ticket, is_unstarted }

// `update` cost no food, `remake` cost food that had to be made again, and `waste` cost food that
// didn't, since the order was cancelled or another plate could carry on.
pub type Verdict = update | remake | waste

// Whether an amendment is too late to put a step right, because the cook binned the plate over an
// earlier instruction for that step.
fn is_too_late(amendment: Amendment, plate: Plate, step: Size) -> Bool {
  plate.binned is some(saw)
    and saw[step].choice != plate.made(step)
    and saw[step].since < amendment.revision
}

// Returns the change from which a started step has been wrong, among the amendments before `end`.
fn spoiler_of_step(ticket: Ticket, plate: Plate, step: Size, end: Size) -> Size? {
  proved require fits(ticket, plate) and step < plate.steps.size and end <= ticket.amendments.size
  claim is_first_to_spoil(ticket, plate, step, result, end)

  var spoiler: Size? = none
  for at, amendment in ticket.amendments[..end] {
    invariant is_first_to_spoil(ticket, plate, step, spoiler, at)

    if is_too_late(amendment, plate, step) { break }
    choice = amendment.choice_for(ticket.latest[step].step) else continue
    spoiler = if choice == plate.made(step) { none } else { spoiler else at }
  }

  spoiler
}

// Whether an amendment makes a plate useless, however it was cooked.
fn writes_off(amendment: Amendment, plate: Plate) -> Bool {
  amendment.request is :cancel or amendment.takes_back(plate)
}

// Returns the position of the first amendment that made a plate useless and wasn't undone, or none
// if it's still good or is on the floor.
fn spoiler(ticket: Ticket, plate: Plate) -> Size? {
  proved require fits(ticket, plate)
  claim if result is some(at) { at < ticket.amendments.size and spoils(ticket, at, plate) }
  claim every at in 0..(result else ticket.amendments.size) { not spoils(ticket, at, plate) }

  if plate.is_on_floor() { return none }
  var first = ticket.amendments.find_where(amendment => writes_off(amendment, plate))
  for step in 0..plate.steps.size {
    invariant if first is some(at) { at < ticket.amendments.size and spoils(ticket, at, plate) }
    invariant every at in 0..(first else ticket.amendments.size) {
      not writes_off(ticket.amendments[at], plate) and every done in 0..step {
        not spoils_step(ticket, at, plate, done, ticket.amendments.size)
      }
    }

    at = spoiler_of_step(ticket, plate, step, ticket.amendments.size) else continue
    first = min(at, first else at)
  }

  first
}

// Whether a plate had a wrong step once the amendment at `at` was made. A step that was cooked to
// that amendment or a later one wasn't wrong, or hadn't started.
fn was_wrong(ticket: Ticket, plate: Plate, at: Size) -> Bool {
  proved require fits(ticket, plate) and at < ticket.amendments.size
  claim result == is_wrong_after(ticket, at, plate)

  for step, saw in plate.steps {
    if saw[step].since < ticket.amendments[at].revision
        and spoiler_of_step(ticket, plate, step, at + 1) is not none {
      return true
    }
  }

  false
}

// Undoing a change doesn't save a plate that another has made wrong in the meantime. So if that
// change cost some other plate, this one was lost with it, and mustn't count as carrying on.
fn blame(ticket: Ticket, spoilers: [Size?], plate: Plate) -> Size? {
  proved require fits(ticket, plate)
  proved require every at in 0..ticket.amendments.size {
    spoilers.has(at) == costs_a_plate(ticket, at)
  }

  claim is_first_to_lose(ticket, plate, result)

  own = try spoiler(ticket, plate)
  var first = own
  for at in reverse 0..own {
    invariant at <= first <= own and (first == own or costs_a_plate(ticket, first))
    invariant every between in at..own { is_wrong_after(ticket, between, plate) }
    invariant every passed in at..first { not costs_a_plate(ticket, passed) }

    if not was_wrong(ticket, plate, at) { break }
    if spoilers.has(at) { first = at }
  }

  first
}

// Returns the position of the amendment that each plate is blamed on, or none if it's still good
// or is on the floor.
pub fn blames(ticket: Ticket) -> List<Size?> {
  claim result.size == ticket.plates.size
  claim every position, plate in ticket.plates { is_first_to_lose(ticket, plate, result[position]) }

  spoilers = ticket.plates.map(plate => spoiler(ticket, plate))
  ticket.plates.map(plate => blame(ticket, spoilers, plate))
}

// Returns a verdict for each of the ticket's amendments.
pub fn of_amendments(ticket: Ticket) -> List<Verdict> {
  claim result.size == ticket.amendments.size

  // A change to steps that no plate has started is always just an update.
  claim every at, verdict in result {
    if every plate in ticket.plates { not could_spoil(ticket, at, plate) } { verdict == :update }
  }

  // Nothing is blamed for plates on the floor.
  claim if every plate in ticket.plates { plate.is_on_floor() } {
    every verdict in result { verdict == :update }
  }

  // Each verdict is the one that the rules in NOTES.md give.
  claim every at, verdict in result {
    (verdict == :update) == every plate in ticket.plates { not is_blamed(ticket, at, plate) }
  }

  claim every at, verdict in result {
    if verdict != :update { (verdict == :waste) == needs_no_remake(ticket, at) }
  }

  // Nobody is blamed while all the food is good. Nothing is called a remake if it's a cancellation,
  // or if the first plate that was begun can still be used.
  claim every at, verdict in result {
    if verdict != :update {
      any plate in ticket.plates { is_blamed(ticket, at, plate) and not ticket.can_use(plate) }
    }
  }

  claim every at, verdict in result {
    if ticket.amendments[at].request is :cancel { verdict != :remake }
  }

  claim if ticket.plates.first() is some(oldest) and ticket.can_use(oldest) {
    not result.has(:remake)
  }

  proof good_plates_are_never_spoiled(ticket)
  blamed = blames(ticket)
  List.filled_by(ticket.amendments.size, at => judge(ticket, blamed, at))
}

fn judge(ticket: Ticket, blamed: [Size?], at: Size) -> Verdict {
  proved require at < ticket.amendments.size and blamed.size == ticket.plates.size
  proved require every position, plate in ticket.plates {
    (blamed[position] == at) == is_blamed(ticket, at, plate)
      and (not plate.is_on_floor() and (blamed[position] is not some(other) or other > at))
        == outlasts(ticket, at, plate)
  }

  claim if result != :update { (result == :waste) == needs_no_remake(ticket, at) }

  // Plates are in the order that they were begun, so this finds the oldest that it spoiled, and
  // then the oldest that outlasted it.
  lost = blamed.find(at) else return :update
  for position, plate in ticket.plates {
    invariant every earlier in ticket.plates[..position] { not outlasts(ticket, at, earlier) }

    if plate.is_on_floor() or (blamed[position] is some(cause) and cause <= at) { continue }

    // A cook who hasn't heard of a change can begin a plate after it, and after the right one.
    is_earlier = position < lost or plate.begun < ticket.amendments[at].stamp
    return if is_earlier { :waste } else { :remake }
  }

  if ticket.is_cancelled { :waste } else { :remake }
}

// The rest of this file is for the claims above.

proof fn good_plates_are_never_spoiled(ticket: Ticket) {
  claim every plate in ticket.plates {
    every at in 0..ticket.amendments.size {
      if ticket.can_use(plate) { not spoils(ticket, at, plate) }
    }
  }
}

spec fn fits(ticket: Ticket, plate: Plate) -> Bool {
  plate.steps.size <= ticket.latest.size
    and (plate.binned is not some(saw) or saw.size == ticket.latest.size)
}

spec fn could_spoil(ticket: Ticket, at: Int, plate: Plate) -> Bool {
  match ticket.amendments[at].request {
    :change(choices) => not is_unstarted(ticket, choices, plate)
    :cancel => true
    :take_back(plates) => plates.has(plate.begun)
  }
}

// Whether an amendment asked for what the cook did at a step. It's none if the amendment doesn't
// name the step, or is later than a different choice that the cook binned the plate for.
spec fn agrees(ticket: Ticket, at: Int, plate: Plate, step: Int) -> Bool? {
  amendment = ticket.amendments[at]
  made = plate.steps[step][step].choice
  if plate.binned is some(saw)
      and saw[step].choice != made
      and amendment.revision > saw[step].since {
    return none
  }

  (try amendment.choice_for(ticket.latest[step].step)) == made
}

// Whether an amendment made a step wrong, and none of those before `end` put it right.
spec fn spoils_step(ticket: Ticket, at: Int, plate: Plate, step: Int, end: Int) -> Bool {
  agrees(ticket, at, plate, step) == false
    and every later in at + 1..end { agrees(ticket, later, plate, step) != true }
}

spec fn is_first_to_spoil(ticket: Ticket, plate: Plate, step: Int, first: Size?, end: Int) -> Bool {
  (first is not some(at) or (at < end and spoils_step(ticket, at, plate, step, end)))
    and every earlier in 0..(first else end) { not spoils_step(ticket, earlier, plate, step, end) }
}

// Whether an amendment left a plate useless for good.
spec fn spoils(ticket: Ticket, at: Int, plate: Plate) -> Bool {
  if plate.is_on_floor() { return false }
  ticket.amendments[at].request is :cancel
    or (ticket.amendments[at].request is :take_back(plates) and plates.has(plate.begun))
    or any step in 0..plate.steps.size {
      spoils_step(ticket, at, plate, step, ticket.amendments.size)
    }
}

// Whether an amendment is the first to spoil some plate.
spec fn costs_a_plate(ticket: Ticket, at: Int) -> Bool {
  any plate in ticket.plates {
    spoils(ticket, at, plate) and every earlier in 0..at { not spoils(ticket, earlier, plate) }
  }
}

spec fn is_wrong_after(ticket: Ticket, at: Int, plate: Plate) -> Bool {
  any step in 0..plate.steps.size {
    plate.steps[step][step].since < ticket.amendments[at].revision
      and any cause in 0..at + 1 { spoils_step(ticket, cause, plate, step, at + 1) }
  }
}

// Whether an amendment spoiled a plate, or cost another and left this one wrong until it was
// spoiled.
spec fn loses(ticket: Ticket, at: Int, plate: Plate) -> Bool {
  spoils(ticket, at, plate)
    or (costs_a_plate(ticket, at) and any end in at + 1..ticket.amendments.size {
      spoils(ticket, end, plate)
        and every between in at..end { is_wrong_after(ticket, between, plate) }
    })
}

spec fn is_first_to_lose(ticket: Ticket, plate: Plate, first: Size?) -> Bool {
  (first is not some(at) or (at < ticket.amendments.size and loses(ticket, at, plate)))
    and every earlier in 0..(first else ticket.amendments.size) {
      not loses(ticket, earlier, plate)
    }
}

spec fn outlasts(ticket: Ticket, at: Int, plate: Plate) -> Bool {
  not plate.is_on_floor() and every earlier in 0..at + 1 { not loses(ticket, earlier, plate) }
}

spec fn is_blamed(ticket: Ticket, at: Int, plate: Plate) -> Bool {
  loses(ticket, at, plate) and outlasts(ticket, at - 1, plate)
}

spec fn needs_no_remake(ticket: Ticket, at: Int) -> Bool {
  if every plate in ticket.plates { not outlasts(ticket, at, plate) } { return ticket.is_cancelled }
  any plate in ticket.plates {
    outlasts(ticket, at, plate) and is_earlier_plate(ticket, at, plate)
  }
}

spec fn is_earlier_plate(ticket: Ticket, at: Int, plate: Plate) -> Bool {
  plate.begun < ticket.amendments[at].stamp or every lost in ticket.plates {
    if is_blamed(ticket, at, lost) { plate.begun < lost.begun }
  }
}
