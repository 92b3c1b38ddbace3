// Proves that if a ticket could take either of two pieces of news, it can take both, and is the
// same whichever comes first, that cooking leaves a served order alone, and what a drop can cost.
// Nothing here is run.
import ./cook
import ./fate
import ./plate { Plate }
import ./revision { original }
import ./stamp { Stamp }
import ./ticket {
  Amendment, Ticket, Work, is_moved_on, is_taken_back, is_taken_out, names_served_plates, plate_for,
}
import ./version { Version }

spec fn can_amend(ticket: Ticket, amendment: Amendment) -> Bool {
  ticket.placed < amendment.stamp
    and original < amendment.revision
    and names_served_plates(amendment, ticket.plates)
    and every other in ticket.amendments { other.revision != amendment.revision }
}

fn amended(take ticket: Ticket, amendment: Amendment) -> Ticket {
  proved require can_amend(ticket, amendment)
  claim never panics

  ticket.amend(amendment)  // allow(slow-guard): only proofs call this.
  ticket
}

// What a cook did, as `Ticket.record` takes it.
pub data Progress { work: Work, saw: Version, stamp: Stamp }

spec fn can_record(ticket: Ticket, progress: Progress) -> Bool {
  if progress.saw.size != ticket.latest.size { return false }
  if any plate in ticket.plates { plate.begun == progress.stamp } { return false }
  if any plate in ticket.plates {
    plate.station == progress.stamp.node and progress.stamp < plate.begun
  } {
    return false
  }

  at = ticket.plate_at(progress.stamp.node)
    else return progress.work == :start
      or (progress.work is :bin | :drop
        and ticket.just_served_from(progress.stamp.node) is not none)

  match progress.work {
    :start => ticket.plates[at].steps.size < ticket.latest.size
    :finish => ticket.plates[at].steps.size == ticket.latest.size
    :bin | :drop => true
  }
}

fn worked(take ticket: Ticket, progress: Progress) -> Ticket {
  proved require can_record(ticket, progress)
  claim never panics

  // allow(slow-guard): only proofs call this.
  ticket.record(progress.work, progress.saw, progress.stamp)
  ticket
}

// Any two changes, cancellations or returns.
pub proof fn amendments_merge_in_either_order(ticket: Ticket, one: Amendment, other: Amendment) {
  require can_amend(ticket, one) and can_amend(ticket, other) and one.revision != other.revision

  claim amended(amended(ticket, one), other) == amended(amended(ticket, other), one)

  a = amended(amended(ticket, one), other)
  b = amended(amended(ticket, other), one)

  prove is_permutation(a.amendments, ticket.amendments + [one] + [other])
  prove is_permutation(b.amendments, ticket.amendments + [other] + [one])
  same_amendments(a, b)
  if one.request is :change(ours) and other.request is :change(theirs) {
    version.changes_merge_in_either_order(ticket.latest, ours, one.revision, theirs, other.revision)
  }
}

// A change, a cancellation or a return, against a start, a finish, a binning or a drop.
pub proof fn amendment_and_work_merge_in_either_order(
  ticket: Ticket,
  amendment: Amendment,
  progress: Progress,
) {
  require can_amend(ticket, amendment) and can_record(ticket, progress)

  claim worked(amended(ticket, amendment), progress) == amended(worked(ticket, progress), amendment)

  a = worked(amended(ticket, amendment), progress)
  b = amended(worked(ticket, progress), amendment)
  same_amendments(a, b)
  if amendment.request is :take_back(_) {
    returns_leave_the_work_alone(ticket, amendment, progress)
  }
}

proof fn same_amendments(a: Ticket, b: Ticket) {
  require is_permutation(a.amendments, b.amendments)

  claim a.amendments == b.amendments

  // Both are sorted by revision, with no ties.
  same_members_sorted(a.amendments, b.amendments, (x, y) => x.revision < y.revision)
}

proof fn plates_after_amendment(ticket: Ticket, amendment: Amendment) {
  require can_amend(ticket, amendment)

  claim every plate: Plate {
    amended(ticket, amendment).plates.has(plate) == any was in ticket.plates {
      if amendment.takes_back(was) { is_taken_back(was, plate) } else { plate == was }
    }
  }
}

// A return only marks served plates, and work neither reads that mark nor serves a plate.
proof fn returns_leave_the_work_alone(ticket: Ticket, amendment: Amendment, progress: Progress) {
  require can_amend(ticket, amendment) and can_record(ticket, progress)

  claim worked(amended(ticket, amendment), progress).plates
    == amended(worked(ticket, progress), amendment).plates

  returned = amended(ticket, amendment)
  cooked = worked(ticket, progress)
  a = worked(returned, progress)
  b = amended(cooked, amendment)
  prove returned.plate_at(progress.stamp.node) == ticket.plate_at(progress.stamp.node)
  prove returned.just_served_from(progress.stamp.node)
    == ticket.just_served_from(progress.stamp.node)
  if progress.work != :start or ticket.plate_at(progress.stamp.node) is not none {
    // The work begins no plate, so each keeps its position.
    prove every position, plate in a.plates { plate == b.plates[position] }
    return
  }

  prove every plate: Plate {
    if is_left(ticket, progress, plate) { not amendment.takes_back(plate) }
  }

  // Either way, the plates are the old ones, marked if the return names them, and the new one.
  plates_after(ticket, progress)
  plates_after(returned, progress)
  plates_after_amendment(ticket, amendment)
  plates_after_amendment(cooked, amendment)

  // So each ticket has all of the other's.
  prove every plate in a.plates { b.plates.has(plate) }
  prove every plate in b.plates { a.plates.has(plate) } by {
    cases is_left(ticket, progress, plate)
  }

  same_plates(a, b)
}

// One station's work always arrives in order, so only different stations' work can cross.
pub proof fn stations_work_merges_in_either_order(ticket: Ticket, one: Progress, other: Progress) {
  require can_record(ticket, one) and can_record(ticket, other)
  require one.stamp.node != other.stamp.node

  claim worked(worked(ticket, one), other) == worked(worked(ticket, other), one)

  a = worked(worked(ticket, one), other)
  b = worked(worked(ticket, other), one)
  plates_are_in_both(ticket, one, other)
  plates_are_in_both(ticket, other, one)
  same_plates(a, b)
}

proof fn same_plates(a: Ticket, b: Ticket) {
  require every plate in a.plates { b.plates.has(plate) }
  require every plate in b.plates { a.plates.has(plate) }

  claim a.plates == b.plates

  // Both are sorted by when they were begun, with no ties.
  same_members_sorted(a.plates, b.plates, (x, y) => x.begun < y.begun)
}

// The plate that some work begins or moves on, as it leaves it.
spec fn is_left(ticket: Ticket, progress: Progress, plate: Plate) -> Bool {
  Progress { work, saw, stamp } = progress
  at = plate_for(ticket, work, stamp.node) else return work == :start and plate == Plate(saw, stamp)
  is_moved_on(ticket.plates[at], plate, work, saw, stamp)
}

spec fn is_worked_on(ticket: Ticket, progress: Progress, plate: Plate) -> Bool {
  plate_for(ticket, progress.work, progress.stamp.node) is some(at) and ticket.plates[at] == plate
}

proof fn plates_after(ticket: Ticket, progress: Progress) {
  require can_record(ticket, progress)

  claim every plate: Plate {
    worked(ticket, progress).plates.has(plate)
      == (is_left(ticket, progress, plate)
        or (ticket.plates.has(plate) and not is_worked_on(ticket, progress, plate)))
  }
}

proof fn counter_is_left_alone(ticket: Ticket, one: Progress, other: Progress) {
  require can_record(ticket, one) and can_record(ticket, other)
  require one.stamp.node != other.stamp.node

  claim can_record(worked(ticket, one), other)
  claim every plate: Plate {
    is_left(worked(ticket, one), other, plate) == is_left(ticket, other, plate)
      and is_worked_on(worked(ticket, one), other, plate) == is_worked_on(ticket, other, plate)
  }
}

proof fn plates_are_in_both(ticket: Ticket, one: Progress, other: Progress) {
  require can_record(ticket, one) and can_record(ticket, other)
  require one.stamp.node != other.stamp.node

  claim every plate in worked(worked(ticket, one), other).plates {
    worked(worked(ticket, other), one).plates.has(plate)
  }

  counter_is_left_alone(ticket, one, other)
  counter_is_left_alone(ticket, other, one)
  plates_after(ticket, one)
  plates_after(ticket, other)
  plates_after(worked(ticket, one), other)
  plates_after(worked(ticket, other), one)
}

// A serving, as `Ticket.serve` takes it.
pub data Serving { plate: Stamp, stamp: Stamp }

spec fn can_serve(ticket: Ticket, serving: Serving) -> Bool {
  any plate in ticket.plates { plate.begun == serving.plate and plate.is_finished() }
}

fn served(take ticket: Ticket, serving: Serving) -> Ticket {
  proved require can_serve(ticket, serving)
  claim never panics

  ticket.serve(serving.plate, serving.stamp)  // allow(slow-guard): only proofs call this.
  ticket
}

// Of one plate or of two.
pub proof fn servings_merge_in_either_order(ticket: Ticket, one: Serving, other: Serving) {
  require can_serve(ticket, one) and can_serve(ticket, other)

  claim served(served(ticket, one), other) == served(served(ticket, other), one)
}

pub proof fn serving_and_amendment_merge_in_either_order(
  ticket: Ticket,
  serving: Serving,
  amendment: Amendment,
) {
  require can_serve(ticket, serving) and can_amend(ticket, amendment)

  claim amended(served(ticket, serving), amendment) == served(amended(ticket, amendment), serving)

  a = amended(served(ticket, serving), amendment)
  b = served(amended(ticket, amendment), serving)
  same_amendments(a, b)
  prove every at, plate in a.plates { plate == b.plates[at] }
}

// This covers a bin or a drop of the plate that's served. `cook.refusal` lets no plate be finished
// twice.
pub proof fn serving_and_work_merge_in_either_order(
  ticket: Ticket,
  serving: Serving,
  progress: Progress,
) {
  require can_serve(ticket, serving) and can_record(ticket, progress)
  require if progress.work == :finish and ticket.plate_at(progress.stamp.node) is some(at) {
    not ticket.plates[at].is_finished()
  }

  claim worked(served(ticket, serving), progress) == served(worked(ticket, progress), serving)

  a = worked(served(ticket, serving), progress)
  b = served(worked(ticket, progress), serving)
  if ticket.plate_at(progress.stamp.node) is some(at) {
    // If the serving empties the counter, a bin or a drop still finds the same plate.
    prove if ticket.plates[at].begun == serving.plate {
      served(ticket, serving).plate_at(progress.stamp.node) is none
        and served(ticket, serving).just_served_from(progress.stamp.node) == at
    } else {
      served(ticket, serving).plate_at(progress.stamp.node) == at
    }

    // The work begins no plate, so each keeps its position.
    prove every position, plate in a.plates { plate == b.plates[position] } by {
      cases ticket.plates[at].begun == serving.plate
    }
  } else if progress.work == :start {
    prove served(ticket, serving).plate_at(progress.stamp.node) is none
    prove progress.stamp != serving.plate
    plates_after(ticket, progress)
    plates_after(served(ticket, serving), progress)
    plates_after_serving(ticket, serving)
    plates_after_serving(worked(ticket, progress), serving)
    prove every plate in a.plates { b.plates.has(plate) } by { cases plate.begun == progress.stamp }
    prove every plate in b.plates { a.plates.has(plate) } by { cases plate.begun == progress.stamp }
    same_plates(a, b)
  } else {
    // The cook's plate had been served already, so a bin or a drop finds it either way.
    prove served(ticket, serving).plate_at(progress.stamp.node) is none
    prove served(ticket, serving).just_served_from(progress.stamp.node)
      == ticket.just_served_from(progress.stamp.node)
    prove every position, plate in a.plates { plate == b.plates[position] }
  }
}

proof fn plates_after_serving(ticket: Ticket, serving: Serving) {
  require can_serve(ticket, serving)

  claim every plate: Plate {
    served(ticket, serving).plates.has(plate) == any was in ticket.plates {
      if was.begun == serving.plate {
        is_taken_out(was, plate, serving.stamp)
      } else {
        plate == was
      }
    }
  }
}

// However late the news is, and even if it's that the plate was binned or dropped, or that another
// finished first.
pub proof fn cooking_leaves_a_served_order_alone(ticket: Ticket, progress: Progress) {
  require can_record(ticket, progress) and ticket.status() == :served

  claim worked(ticket, progress).status() == :served
  claim fate.lead(ticket) is some(was)
    and fate.lead(worked(ticket, progress)) is some(now)
    and is_same_but_for_a_drop(ticket.plates[was], worked(ticket, progress).plates[now], progress)

  plates_after(ticket, progress)

  // The guest still has a good plate, so some plate leads.
  prove worked(ticket, progress).status() == :served
  prove fate.lead(worked(ticket, progress)) is not none
}

spec fn is_same_but_for_a_drop(was: Plate, now: Plate, progress: Progress) -> Bool {
  now == was
    or (progress.work == :drop
      and was.station == progress.stamp.node
      and is_moved_on(was, now, :drop, progress.saw, progress.stamp))
}

// However late the news is, the guest wants the same dish, and other stations keep their plates.
pub proof fn a_drop_loses_only_its_own_plate(ticket: Ticket, progress: Progress) {
  require can_record(ticket, progress) and progress.work == :drop

  spec after = worked(ticket, progress)
  claim after.latest == ticket.latest and after.is_cancelled == ticket.is_cancelled
  claim after.amendments == ticket.amendments and after.plates.size == ticket.plates.size
  claim every at, plate in ticket.plates {
    if plate.is_at(progress.stamp.node) {
      not after.can_use(after.plates[at]) and after.plates[at].dropped == progress.stamp
    } else {
      (after.plates[at] == plate
          or (plate.is_served() and is_same_but_for_a_drop(plate, after.plates[at], progress)))
        and after.can_use(after.plates[at]) == ticket.can_use(plate)
    }
  }

  // Its cook has nothing to bin.
  claim after.plate_at(progress.stamp.node) is none
}

// `Node.queue` has every ticket that has a task for its station.
pub proof fn a_dropped_dish_is_queued_again(ticket: Ticket, progress: Progress) {
  require can_record(ticket, progress) and progress.work == :drop and not ticket.is_cancelled
  require every plate in ticket.plates {
    if ticket.can_use(plate) { plate.is_at(progress.stamp.node) }
  }

  claim worked(ticket, progress).status() == :remake
  claim cook.task(worked(ticket, progress), ticket.station) is not none
}
