// Puts one dish's changes, cancellations and returns in order: by their handhelds' clocks, except
// that each comes after those that its handheld had seen. An event's stamp can't do that, since
// it's pushed past all that its node has heard, so one fast clock would override everyone else's.
import ./stamp { Stamp }

// Clock readings, which compare as the parts of a version number do. The last is the change's own,
// and any before it are from changes that it had seen, whose clocks were ahead of it. So after a
// change at [90], one that's made at 12 is [90, 12], and one that's made at 95 is just [95].
pub type Revision = List<Stamp>

// The dish as it was ordered, which comes before every change.
pub const original: Revision = []

// The revision of a change whose handheld's clock says `clock`, and has seen none later than
// `seen`.
pub fn after(seen: Revision, clock: Stamp) -> Revision {
  claim seen < result

  // It keeps the readings up to the first that the clock has passed, and ends with the clock's.
  claim 1 <= result.size <= seen.size + 1 and result[result.size - 1] == clock
  claim every at in 0..result.size - 1 { result[at] == seen[at] and clock <= seen[at] }
  claim result.size > seen.size or seen[result.size - 1] < clock

  ahead = seen.find_where(other => other < clock) else seen.size
  seen[..ahead] + [clock]
}
