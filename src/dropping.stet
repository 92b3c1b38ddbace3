// Proves what a drop can cost, and that its guest isn't forgotten. Nothing here is run.
import ./cook
import ./news { Progress, can_record, is_same_but_for_a_drop, worked }
import ./ticket { Ticket }

// However late the news is, the guest wants the same dish, and other stations keep their plates.
pub proof fn a_drop_loses_only_its_own_plate(ticket: Ticket, progress: Progress) {
  require can_record(ticket, progress) and progress.work == :drop

  spec after = worked(ticket, progress)
  claim after.latest == ticket.latest and after.is_cancelled == ticket.is_cancelled
  claim after.amendments == ticket.amendments and after.plates.size == ticket.plates.size
  claim every at, plate in ticket.plates {
    if plate.is_at(progress.stamp.node) {
      not after.can_use(after.plates[at]) and after.plates[at].dropped == progress.stamp
    } else {
      (after.plates[at] == plate
          or (plate.is_served() and is_same_but_for_a_drop(plate, after.plates[at], progress)))
        and after.can_use(after.plates[at]) == ticket.can_use(plate)
    }
  }

  // Its cook has nothing to bin.
  claim after.plate_at(progress.stamp.node) is none
}

// A guest whose only good plate is now on the floor is back in a queue, since `Node.queue` has
// every ticket that has a task for its station.
pub proof fn a_dropped_dish_is_queued_again(ticket: Ticket, progress: Progress) {
  require can_record(ticket, progress) and progress.work == :drop and not ticket.is_cancelled
  require every plate in ticket.plates {
    if ticket.can_use(plate) { plate.is_at(progress.stamp.node) }
  }

  claim worked(ticket, progress).status() == :remake
  claim cook.task(worked(ticket, progress), ticket.station) is not none
}
