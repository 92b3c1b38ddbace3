// Proves that if a ticket could take either of two pieces of news, it can take both, and is the
// same whichever comes first. Nothing here is run.
import ./news {
  Progress, Serving, amended, can_amend, can_record, can_serve, is_result_of_work, is_worked_on,
  plates_after_amendment, plates_after_serving, plates_after_work, served, worked,
}
import ./plate { Plate }
import ./ticket { Amendment, Ticket }
import ./version

// Any two changes, cancellations or returns.
pub proof fn amendments_merge_in_either_order(ticket: Ticket, one: Amendment, other: Amendment) {
  require can_amend(ticket, one) and can_amend(ticket, other) and one.revision != other.revision

  claim amended(amended(ticket, one), other) == amended(amended(ticket, other), one)

  a = amended(amended(ticket, one), other)
  b = amended(amended(ticket, other), one)

  prove is_permutation(a.amendments, ticket.amendments + [one] + [other])
  prove is_permutation(b.amendments, ticket.amendments + [other] + [one])
  same_amendments(a, b)
  if one.request is :change(ours) and other.request is :change(theirs) {
    version.changes_merge_in_either_order(ticket.latest, ours, one.revision, theirs, other.revision)
  }
}

// A change, a cancellation or a return, against a start, a finish, a binning or a drop.
pub proof fn amendment_and_work_merge_in_either_order(
  ticket: Ticket,
  amendment: Amendment,
  progress: Progress,
) {
  require can_amend(ticket, amendment) and can_record(ticket, progress)

  claim worked(amended(ticket, amendment), progress) == amended(worked(ticket, progress), amendment)

  a = worked(amended(ticket, amendment), progress)
  b = amended(worked(ticket, progress), amendment)
  same_amendments(a, b)
  if amendment.request is :take_back(_) {
    returns_leave_the_work_alone(ticket, amendment, progress)
  }
}

proof fn same_amendments(a: Ticket, b: Ticket) {
  require is_permutation(a.amendments, b.amendments)

  claim a.amendments == b.amendments

  // Both are sorted by revision, with no ties.
  same_members_sorted(a.amendments, b.amendments, (x, y) => x.revision < y.revision)
}

// A return only marks served plates, and work neither reads that mark nor serves a plate.
proof fn returns_leave_the_work_alone(ticket: Ticket, amendment: Amendment, progress: Progress) {
  require can_amend(ticket, amendment) and can_record(ticket, progress)

  claim worked(amended(ticket, amendment), progress).plates
    == amended(worked(ticket, progress), amendment).plates

  returned = amended(ticket, amendment)
  cooked = worked(ticket, progress)
  a = worked(returned, progress)
  b = amended(cooked, amendment)
  prove returned.plate_at(progress.stamp.node) == ticket.plate_at(progress.stamp.node)
  prove returned.just_served_from(progress.stamp.node)
    == ticket.just_served_from(progress.stamp.node)
  if progress.work != :start or ticket.plate_at(progress.stamp.node) is not none {
    // The work begins no plate, so each keeps its position.
    prove every position, plate in a.plates { plate == b.plates[position] }
    return
  }

  prove every plate: Plate {
    if is_result_of_work(ticket, progress, plate) { not amendment.takes_back(plate) }
  }

  // Either way, the plates are the old ones, marked if the return names them, and the new one.
  plates_after_work(ticket, progress)
  plates_after_work(returned, progress)
  plates_after_amendment(ticket, amendment)
  plates_after_amendment(cooked, amendment)

  // So each ticket has all of the other's.
  prove every plate in a.plates { b.plates.has(plate) }
  prove every plate in b.plates { a.plates.has(plate) } by {
    cases is_result_of_work(ticket, progress, plate)
  }

  same_plates(a, b)
}

// One station's work always arrives in order, so only different stations' work can cross.
pub proof fn stations_work_merges_in_either_order(ticket: Ticket, one: Progress, other: Progress) {
  require can_record(ticket, one) and can_record(ticket, other)
  require one.stamp.node != other.stamp.node

  claim worked(worked(ticket, one), other) == worked(worked(ticket, other), one)

  a = worked(worked(ticket, one), other)
  b = worked(worked(ticket, other), one)
  plates_are_in_both(ticket, one, other)
  plates_are_in_both(ticket, other, one)
  same_plates(a, b)
}

proof fn same_plates(a: Ticket, b: Ticket) {
  require every plate in a.plates { b.plates.has(plate) }
  require every plate in b.plates { a.plates.has(plate) }

  claim a.plates == b.plates

  // Both are sorted by when they were begun, with no ties.
  same_members_sorted(a.plates, b.plates, (x, y) => x.begun < y.begun)
}

proof fn counter_is_left_alone(ticket: Ticket, one: Progress, other: Progress) {
  require can_record(ticket, one) and can_record(ticket, other)
  require one.stamp.node != other.stamp.node

  claim can_record(worked(ticket, one), other)
  claim every plate: Plate {
    is_result_of_work(worked(ticket, one), other, plate) == is_result_of_work(ticket, other, plate)
      and is_worked_on(worked(ticket, one), other, plate) == is_worked_on(ticket, other, plate)
  }
}

proof fn plates_are_in_both(ticket: Ticket, one: Progress, other: Progress) {
  require can_record(ticket, one) and can_record(ticket, other)
  require one.stamp.node != other.stamp.node

  claim every plate in worked(worked(ticket, one), other).plates {
    worked(worked(ticket, other), one).plates.has(plate)
  }

  counter_is_left_alone(ticket, one, other)
  counter_is_left_alone(ticket, other, one)
  plates_after_work(ticket, one)
  plates_after_work(ticket, other)
  plates_after_work(worked(ticket, one), other)
  plates_after_work(worked(ticket, other), one)
}

// Of one plate or of two.
pub proof fn servings_merge_in_either_order(ticket: Ticket, one: Serving, other: Serving) {
  require can_serve(ticket, one) and can_serve(ticket, other)

  claim served(served(ticket, one), other) == served(served(ticket, other), one)
}

pub proof fn serving_and_amendment_merge_in_either_order(
  ticket: Ticket,
  serving: Serving,
  amendment: Amendment,
) {
  require can_serve(ticket, serving) and can_amend(ticket, amendment)

  claim amended(served(ticket, serving), amendment) == served(amended(ticket, amendment), serving)

  a = amended(served(ticket, serving), amendment)
  b = served(amended(ticket, amendment), serving)
  same_amendments(a, b)
  prove every at, plate in a.plates { plate == b.plates[at] }
}

// This covers a bin or a drop of the plate that's served. `cook.refusal` lets no plate be finished
// twice.
pub proof fn serving_and_work_merge_in_either_order(
  ticket: Ticket,
  serving: Serving,
  progress: Progress,
) {
  require can_serve(ticket, serving) and can_record(ticket, progress)
  require if progress.work == :finish and ticket.plate_at(progress.stamp.node) is some(at) {
    not ticket.plates[at].is_finished()
  }

  claim worked(served(ticket, serving), progress) == served(worked(ticket, progress), serving)

  a = worked(served(ticket, serving), progress)
  b = served(worked(ticket, progress), serving)
  if ticket.plate_at(progress.stamp.node) is some(at) {
    // If the serving empties the counter, a bin or a drop still finds the same plate.
    prove if ticket.plates[at].begun == serving.plate {
      served(ticket, serving).plate_at(progress.stamp.node) is none
        and served(ticket, serving).just_served_from(progress.stamp.node) == at
    } else {
      served(ticket, serving).plate_at(progress.stamp.node) == at
    }

    // The work begins no plate, so each keeps its position.
    prove every position, plate in a.plates { plate == b.plates[position] } by {
      cases ticket.plates[at].begun == serving.plate
    }
  } else if progress.work == :start {
    prove served(ticket, serving).plate_at(progress.stamp.node) is none
    prove progress.stamp != serving.plate
    plates_after_work(ticket, progress)
    plates_after_work(served(ticket, serving), progress)
    plates_after_serving(ticket, serving)
    plates_after_serving(worked(ticket, progress), serving)
    prove every plate in a.plates { b.plates.has(plate) } by { cases plate.begun == progress.stamp }
    prove every plate in b.plates { a.plates.has(plate) } by { cases plate.begun == progress.stamp }
    same_plates(a, b)
  } else {
    // The cook's plate had been served already, so a bin or a drop finds it either way.
    prove served(ticket, serving).plate_at(progress.stamp.node) is none
    prove served(ticket, serving).just_served_from(progress.stamp.node)
      == ticket.just_served_from(progress.stamp.node)
    prove every position, plate in a.plates { plate == b.plates[position] }
  }
}
