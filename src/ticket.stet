// One node's copy of a ticket: what was ordered, how that has changed, and what has been cooked and
// served. The result doesn't depend on the order in which different nodes' news is merged into it.
import ./plate { Plate }
import ./revision { Revision, original }
import ./stamp { Stamp }
import ./version { Choices, Instruction, Version }

pub data Order { dish: Text, station: Text, choices: Choices } where not choices.is_empty()

// A return names its plates by when and where they were begun.
pub type Request = change(Choices) | cancel | take_back(plates: List<Stamp>)

// What a server asked for after placing the order. Its revision says where it comes among the other
// amendments, and its stamp where it comes among the cooking.
pub data Amendment { stamp: Stamp, revision: Revision, request: Request }

// Returns none unless it's a change that names this step.
pub fn Amendment.choice_for(self, step: Str) -> Text? {
  claim if @request is :change(choices) { result == choices.get(step) } else { result is none }

  :change(choices) = @request else return none
  choices.get(step)
}

// Whether it's a return that names this plate.
pub fn Amendment.takes_back(self, plate: Plate) -> Bool {
  @request is :take_back(plates) and plates.has(plate.begun)
}

// What a cook can do to a dish.
pub type Work = start | finish | bin | drop

// Amendments are sorted by revision and plates by stamp, so that all nodes have them in one order.
pub type Ticket {
  pub readonly dish: Text,
  pub readonly station: Text,  // Where the dish is made, unless another station takes it on.
  pub readonly placed: Stamp,
  pub readonly ordered: Version,  // The instructions as the order gave them.
  pub readonly latest: Version,
  pub readonly is_cancelled: Bool = false,
  pub readonly amendments: List<Amendment> = [],
  pub readonly plates: List<Plate> = [],
}
  // The latest instructions are what the order and all of the amendments add up to.
  claim @latest.size == @ordered.size
  claim every at, now in @latest { is_in_force(now, @ordered[at], @amendments) }
  claim @is_cancelled == any amendment in @amendments { amendment.request is :cancel }

  // A plate is returned exactly when a return names it, and a return names only served plates.
  claim every plate in @plates {
    plate.is_returned == any amendment in @amendments { amendment.takes_back(plate) }
  }
  claim every amendment in @amendments { names_served_plates(amendment, @plates) }

  // The order comes first, and no amendment is listed twice.
  claim every first in @ordered { first.since == original }
  claim every amendment in @amendments {
    @placed < amendment.stamp and original < amendment.revision
  }
  claim every later, b in @amendments {
    every earlier in 0..later { @amendments[earlier].revision < b.revision }
  }

  claim every later, b in @plates {
    every earlier in 0..later { @plates[earlier].begun < b.begun }
  }

  // A station begins no other plate of a dish until its last is binned, dropped or served.
  claim every later, b in @plates {
    every earlier in 0..later { not @plates[earlier].is_at(b.station) }
  }
  claim every plate in @plates {
    plate.steps.size <= @latest.size
      and (plate.finished is none or plate.steps.size == @latest.size)
      and (plate.binned is not some(saw) or saw.size == @latest.size)
  }

// Whether `now` is from the last amendment that names its step, or from the order if none does.
pub spec fn is_in_force(now: Instruction, first: Instruction, amendments: [Amendment]) -> Bool {
  now.step == first.step
    and (now == first or any amendment in amendments { asked_for(amendment, now) })
    and every amendment in amendments {
      if amendment.choice_for(now.step) is not none { amendment.revision <= now.since }
    }
}

pub spec fn asked_for(amendment: Amendment, instruction: Instruction) -> Bool {
  amendment.revision == instruction.since
    and amendment.choice_for(instruction.step) == instruction.choice
}

pub fn names_served_plates(amendment: Amendment, plates: [Plate]) -> Bool {
  :take_back(named) = amendment.request else return true
  named.all(begun => plates.any(plate => plate.begun == begun and plate.is_served()))
}

pub fn Ticket.new(order: Order, stamp: Stamp) -> Ticket {
  claim result.dish == order.dish and result.station == order.station and result.placed == stamp
  claim result.amendments.is_empty() and result.plates.is_empty()
  claim result.ordered.size == order.choices.size
  claim every at, entry in order.choices.entry_list() {
    result.ordered[at].step == entry.key and result.ordered[at].choice == entry.value
  }

  latest = version.first(order.choices)
  Ticket { dish: order.dish, station: order.station, placed: stamp, ordered: latest, latest }
}

// The revision for an amendment that's made to this copy, on a handheld whose clock says `clock`.
pub fn Ticket.next_revision(self, clock: Stamp) -> Revision {
  claim original < result and every seen in @amendments { seen.revision < result }

  revision.after(@amendments.last()?.revision else original, clock)
}

// Of two amendments, the later by its handheld's clock comes last, unless the other has to wait for
// one that it had seen. Nothing else on either copy matters, such as the cooking or the order's
// time.
pub proof fn the_later_clock_wins(ours: Ticket, clock: Stamp, theirs: Ticket, later: Stamp) {
  require clock < later
  require every seen in ours.amendments { seen.revision < theirs.next_revision(later) }

  claim ours.next_revision(clock) < theirs.next_revision(later)
}

pub fn Ticket.amend(edit self, take amendment: Amendment) {
  require @placed < amendment.stamp and original < amendment.revision
  require @amendments.all(other => other.revision != amendment.revision)
  require names_served_plates(amendment, @plates)

  // The amendment is added to the others, and only a change touches the instructions.
  claim has_same_order(self, old self)
  claim is_permutation(@amendments, old @amendments + [old amendment])
  claim if old amendment.request is not :change(_) { @latest == old @latest }
  claim @is_cancelled == (old @is_cancelled or old amendment.request is :cancel)
  claim if old amendment.request is :change(choices) {
    @latest == version.changed(old @latest, choices, old amendment.revision)
  }

  // A return marks the plates that it names, and nothing else touches a plate.
  claim if old amendment.request is not :take_back(_) { @plates == old @plates }
  claim @plates.size == old @plates.size and every at, was in old @plates {
    if (old amendment).takes_back(was) {
      is_taken_back(was, @plates[at])
    } else {
      @plates[at] == was
    }
  }

  // A change spoils no plate that hasn't reached its steps. If none has, it causes no remake.
  claim if old amendment.request is :change(choices) {
    every plate in @plates {
      if is_unstarted(old self, choices, plate) { @can_use(plate) == (old self).can_use(plate) }
    }
  }

  claim if old amendment.request is :change(choices) {
    if every plate in @plates { is_unstarted(old self, choices, plate) } {
      @status() == (old self).status()
    }
  }

  match amendment.request {
    :change(choices) => @latest = version.changed(@latest, choices, amendment.revision)
    :cancel => @is_cancelled = true
    :take_back(_) => for edit plate in @plates {
      if amendment.takes_back(plate) { plate.take_back() }
    }
  }

  at = @amendments.partition_point(other => other.revision < amendment.revision)
  @amendments.insert(at, amendment)
}

// Returns the position of the plate that's on a station's counter.
pub fn Ticket.plate_at(self, station: Str) -> Size? {
  claim if result is some(at) { at < @plates.size }
  claim every at, plate in @plates { (result == at) == plate.is_at(station) }

  @plates.find_where(plate => plate.is_at(station))
}

// Merges what the cook at `stamp.node` did while looking at the version `saw`. One station's work
// has to be merged in the order that it was done, but another's may have overtaken it.
pub fn Ticket.record(edit self, work: Work, saw: Version, stamp: Stamp) {
  require saw.size == @latest.size
  require @plates.all(plate => plate.begun < stamp or is_begun_later_elsewhere(plate, stamp))

  // Cooking never changes what the guest asked for, and a step keeps the version that its cook saw.
  claim @latest == old @latest and @is_cancelled == old @is_cancelled
  claim has_same_order(self, old self) and identical(@amendments, old @amendments)
  claim if work == :start {
    @plate_at(stamp.node) is some(own) and @plates[own].steps.last() == saw
  }

  // No drop goes unrecorded.
  claim if work == :drop {
    any plate in @plates { plate.station == stamp.node and plate.dropped == stamp }
  }

  // It begins a plate or moves on the one that the cook had, and touches no other. A bin of a plate
  // that has been served does nothing.
  claim if plate_for(old self, work, stamp.node) is some(own) {
    @plates.size == old @plates.size
      and is_moved_on(old @plates[own], @plates[own], work, saw, stamp)
      and every other, was in old @plates { other == own or identical(@plates[other], was) }
  } else if work == :start {
    is_permutation(@plates, old @plates + [Plate(saw, stamp)])
  } else {
    identical(@plates, old @plates)
  }

  on_counter = @plate_at(stamp.node)
  if work is :start and on_counter is none {
    @plates.insert(@plates.partition_point(other => other.begun < stamp), Plate(saw, stamp))
    return
  }

  // The plate may have been served without its cook having heard.
  at = on_counter
    else @just_served_from(stamp.node)
    else panic("a station only finishes, bins or drops a plate that it has")

  match work {
    :start => @plates[at].start_step(saw)
    :finish if @plates[at].steps.size < saw.size => panic("a plate is finished after its last step")
    :finish => @plates[at].finish(stamp)
    :bin => @plates[at].bin(saw)
    :drop => @plates[at].drop(stamp)
  }
}

fn is_begun_later_elsewhere(plate: Plate, stamp: Stamp) -> Bool {
  stamp < plate.begun and plate.station != stamp.node
}

// Returns the position of the last plate that a station began, if that has been served.
pub fn Ticket.just_served_from(self, station: Str) -> Size? {
  claim if result is some(at) { at < @plates.size }
  claim every at, plate in @plates {
    (result == at)
      == (plate.station == station
        and plate.served is not none
        and every later in at + 1..@plates.size { @plates[later].station != station })
  }

  at = try @plates.find_last_where(plate => plate.station == station)
  if @plates[at].is_served() { at } else { none }
}

// Merges a serving of the plate that was begun at `begun`.
pub fn Ticket.serve(edit self, begun: Stamp, stamp: Stamp) {
  require @plates.any(plate => plate.begun == begun and plate.is_finished())

  // Only that plate changes.
  claim identical(self, Ticket { ..old self, plates: @plates }) and @plates.size == old @plates.size
  claim every at, was in old @plates {
    if was.begun == begun { is_taken_out(was, @plates[at], stamp) } else { @plates[at] == was }
  }

  at = @plates.find_where(plate => plate.begun == begun) else panic("it's required above")
  @plates[at].serve(stamp)
}

// Whether a plate could fill the order, once any remaining steps are done. That includes a dropped
// plate that was served, though `served_wrong` lists it.
pub fn Ticket.can_use(self, plate: Plate) -> Bool {
  claim result
    == (not @is_cancelled
      and plate.binned is none
      and not plate.is_on_floor()
      and not plate.is_returned
      and plate.steps.size <= @latest.size
      and every at, saw in plate.steps { saw[at].choice == @latest[at].choice })

  not @is_cancelled
    and plate.binned is none
    and not plate.is_on_floor()
    and not plate.is_returned
    and plate.follows(@latest)
}

// `remake` means that food was started, and none of it can be used.
pub type Status = waiting | cooking | ready | served | remake | cancelled

pub fn Ticket.status(self) -> Status {
  claim (result is :ready | :served) == any plate in @plates { is_right(self, plate) }
  claim (result == :served)
    == any plate in @plates { is_right(self, plate) and plate.served is not none }

  claim (result == :cancelled) == @is_cancelled
  claim (result == :waiting) == (not @is_cancelled and @plates.is_empty())
  claim (result is :cooking | :ready | :served) == any plate in @plates { @can_use(plate) }

  if @is_cancelled { return :cancelled }
  first = @plates.find_where(plate => @can_use(plate))
    else return if @plates.is_empty() { :waiting } else { :remake }

  // This runs on every merge, so it passes over the plates of earlier attempts just once.
  rest = @plates[first..]
  if rest.any(plate => plate.is_served() and @can_use(plate)) { return :served }
  if rest.any(plate => plate.is_finished() and @can_use(plate)) { :ready } else { :cooking }
}

// The plates that the guest has and shouldn't, even if they have a good one too.
pub fn Ticket.served_wrong(self) -> List<Plate> {
  claim every plate: Plate {
    result.has(plate) == (@plates.has(plate) and should_come_back(self, plate))
  }

  @plates.filter(plate => plate.is_with_guest() and (plate.is_dropped() or not @can_use(plate)))
}

pub fn Ticket.is_served_wrong(self) -> Bool {
  claim result == any plate in @plates { should_come_back(self, plate) }

  not @served_wrong().is_empty()
}

// The guest's view of a plate: it's still wanted, it's finished, it's not binned, on the floor or
// returned, and at every step the cook saw the choice that the ticket has now.
pub spec fn is_right(ticket: Ticket, plate: Plate) -> Bool {
  not ticket.is_cancelled
    and plate.finished is not none
    and plate.binned is none
    and not plate.is_on_floor()
    and not plate.is_returned
    and plate.steps.size == ticket.latest.size
    and every at, wanted in ticket.latest { plate.steps[at][at].choice == wanted.choice }
}

// Whether the guest has a plate that they shouldn't eat, whatever else they have.
pub spec fn should_come_back(ticket: Ticket, plate: Plate) -> Bool {
  plate.served is not none
    and not plate.is_returned
    and (plate.dropped is not none or not is_right(ticket, plate))
}

// Whether the plate has yet to start each step that a change names.
pub spec fn is_unstarted(ticket: Ticket, choices: Choices, plate: Plate) -> Bool {
  every at, instruction in ticket.latest {
    if choices.has(instruction.step) { at >= plate.steps.size }
  }
}

pub spec fn has_same_order(one: Ticket, other: Ticket) -> Bool {
  one.dish == other.dish
    and one.station == other.station
    and one.placed == other.placed
    and one.ordered == other.ordered
}

// The plate that a station's work applies to. One that was dropped may have been served meanwhile.
pub spec fn plate_for(ticket: Ticket, work: Work, station: Text) -> Size? {
  if ticket.plate_at(station) is some(at) { return at }
  if work == :drop { ticket.just_served_from(station) } else { none }
}

pub spec fn is_moved_on(was: Plate, now: Plate, work: Work, saw: Version, stamp: Stamp) -> Bool {
  now.station == was.station
    and now.begun == was.begun
    and now.served == was.served
    and now.is_returned == was.is_returned
    and now.steps == (if work == :start { was.steps + [saw] } else { was.steps })
    and (if work == :finish { now.finished == stamp } else { now.finished == was.finished })
    and (if work == :bin { now.binned == saw } else { now.binned == was.binned })
    and (if work == :drop { now.dropped == stamp } else { now.dropped == was.dropped })
}

// A served plate isn't binned, and counts under its earliest serving. Any drop is remembered.
pub spec fn is_taken_out(was: Plate, now: Plate, stamp: Stamp) -> Bool {
  now.station == was.station
    and now.begun == was.begun
    and now.steps == was.steps
    and now.finished == was.finished
    and now.binned is none
    and now.dropped == was.dropped
    and now.is_returned == was.is_returned
    and now.served == (if was.served is some(first) and first < stamp { first } else { stamp })
}

pub spec fn is_taken_back(was: Plate, now: Plate) -> Bool {
  now.station == was.station
    and now.begun == was.begun
    and now.steps == was.steps
    and now.finished == was.finished
    and now.binned == was.binned
    and now.dropped == was.dropped
    and now.served == was.served
    and now.is_returned
}
