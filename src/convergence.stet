// Proves that if a ticket could take either of two pieces of news, it can take both, and is the
// same whichever comes first. Nothing here is run.
import ./plate { Plate }
import ./revision { original }
import ./stamp { Stamp }
import ./ticket { Amendment, Ticket, Work, is_moved_on }
import ./version { Version }

spec fn can_amend(ticket: Ticket, amendment: Amendment) -> Bool {
  ticket.placed < amendment.stamp
    and original < amendment.revision
    and every other in ticket.amendments { other.revision != amendment.revision }
}

fn amended(take ticket: Ticket, amendment: Amendment) -> Ticket {
  proved require can_amend(ticket, amendment)
  claim never panics

  ticket.amend(amendment)  // allow(slow-guard): only proofs call this.
  ticket
}

// What a cook did, as `Ticket.record` takes it.
pub data Progress { work: Work, saw: Version, stamp: Stamp }

spec fn can_record(ticket: Ticket, progress: Progress) -> Bool {
  if progress.saw.size != ticket.latest.size { return false }
  if any plate in ticket.plates { plate.begun == progress.stamp } { return false }
  at = ticket.plate_at(progress.stamp.node) else return progress.work == :start
  match progress.work {
    :start => ticket.plates[at].steps.size < ticket.latest.size
    :finish => ticket.plates[at].steps.size == ticket.latest.size
    :bin => true
  }
}

fn worked(take ticket: Ticket, progress: Progress) -> Ticket {
  proved require can_record(ticket, progress)
  claim never panics

  // allow(slow-guard): only proofs call this.
  ticket.record(progress.work, progress.saw, progress.stamp)
  ticket
}

// Two changes, two cancellations, or one of each.
pub proof fn amendments_merge_in_either_order(ticket: Ticket, one: Amendment, other: Amendment) {
  require can_amend(ticket, one) and can_amend(ticket, other) and one.revision != other.revision

  claim amended(amended(ticket, one), other) == amended(amended(ticket, other), one)

  a = amended(amended(ticket, one), other)
  b = amended(amended(ticket, other), one)

  // Both have the same amendments, sorted by revision, with no ties.
  prove is_permutation(a.amendments, ticket.amendments + [one] + [other])
  prove is_permutation(b.amendments, ticket.amendments + [other] + [one])
  prove is_permutation(a.amendments, b.amendments)
  same_members_sorted(a.amendments, b.amendments, (x, y) => x.revision < y.revision)
  if one.request is :change(ours) and other.request is :change(theirs) {
    version.changes_merge_in_either_order(ticket.latest, ours, one.revision, theirs, other.revision)
  }
}

// A change or a cancellation, against a start, a finish or a binning.
pub proof fn amendment_and_work_merge_in_either_order(
  ticket: Ticket,
  amendment: Amendment,
  progress: Progress,
) {
  require can_amend(ticket, amendment) and can_record(ticket, progress)

  claim worked(amended(ticket, amendment), progress) == amended(worked(ticket, progress), amendment)
}

// One station's work always arrives in order, so only different stations' work can cross.
pub proof fn stations_work_merges_in_either_order(ticket: Ticket, one: Progress, other: Progress) {
  require can_record(ticket, one) and can_record(ticket, other)
  require one.stamp.node != other.stamp.node

  claim worked(worked(ticket, one), other) == worked(worked(ticket, other), one)

  a = worked(worked(ticket, one), other)
  b = worked(worked(ticket, other), one)
  plates_are_in_both(ticket, one, other)
  plates_are_in_both(ticket, other, one)
  same_plates(a, b)
}

proof fn same_plates(a: Ticket, b: Ticket) {
  require every plate in a.plates { b.plates.has(plate) }
  require every plate in b.plates { a.plates.has(plate) }

  claim a.plates == b.plates

  // Both are sorted by when they were begun, with no ties.
  same_members_sorted(a.plates, b.plates, (x, y) => x.begun < y.begun)
}

// The plate that some work leaves on its station's counter or in its bin.
spec fn is_left(ticket: Ticket, progress: Progress, plate: Plate) -> Bool {
  Progress { work, saw, stamp } = progress
  at = ticket.plate_at(stamp.node) else return plate == Plate(saw, stamp)
  is_moved_on(ticket.plates[at], plate, work, saw, stamp)
}

proof fn plates_after(ticket: Ticket, progress: Progress) {
  require can_record(ticket, progress)

  claim every plate: Plate {
    worked(ticket, progress).plates.has(plate)
      == (is_left(ticket, progress, plate)
        or (ticket.plates.has(plate)
          and (plate.station != progress.stamp.node or plate.binned is not none)))
  }
}

proof fn counter_is_left_alone(ticket: Ticket, one: Progress, other: Progress) {
  require can_record(ticket, one) and can_record(ticket, other)
  require one.stamp.node != other.stamp.node

  claim can_record(worked(ticket, one), other)
  claim every plate: Plate {
    is_left(worked(ticket, one), other, plate) == is_left(ticket, other, plate)
  }
}

proof fn plates_are_in_both(ticket: Ticket, one: Progress, other: Progress) {
  require can_record(ticket, one) and can_record(ticket, other)
  require one.stamp.node != other.stamp.node

  claim every plate in worked(worked(ticket, one), other).plates {
    worked(worked(ticket, other), one).plates.has(plate)
  }

  counter_is_left_alone(ticket, one, other)
  counter_is_left_alone(ticket, other, one)
  plates_after(ticket, one)
  plates_after(ticket, other)
  plates_after(worked(ticket, one), other)
  plates_after(worked(ticket, other), one)
}
