// Proves that news of cooking never takes a served order from its guest. Nothing here is run.
import ./fate
import ./news { Progress, can_record, is_same_but_for_a_drop, plates_after_work, worked }
import ./ticket { Ticket }

// However late the news is, and even if it's that the plate was binned or dropped, or that another
// finished first.
pub proof fn cooking_leaves_a_served_order_alone(ticket: Ticket, progress: Progress) {
  require can_record(ticket, progress) and ticket.status() == :served

  claim worked(ticket, progress).status() == :served
  claim fate.lead(ticket) is some(was)
    and fate.lead(worked(ticket, progress)) is some(now)
    and is_same_but_for_a_drop(ticket.plates[was], worked(ticket, progress).plates[now], progress)

  plates_after_work(ticket, progress)

  // The guest still has a good plate, so some plate leads.
  prove worked(ticket, progress).status() == :served
  prove fate.lead(worked(ticket, progress)) is not none
}
