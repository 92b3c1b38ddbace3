// A slow, plain model of the spec, which works from a pile of events in any order and calls none of
// the code's rules.
import ./event { Event }
import ./revision { Revision }
import ./stamp { Stamp }
import ./ticket { Request }
import ./version { Version }

pub data ModelPlate {
  station: Text,
  begun: Stamp,
  made: List<Text> = [],
  finished: Stamp? = none,
  is_binned: Bool = false,
  dropped: Stamp? = none,      // This is kept even if the plate is served.
  servings: List<Stamp> = [],  // The earliest is first.
  returns: List<Stamp> = [],
  seen: List<Version> = [],  // What the cook saw each time that they did something.
}

pub fn ModelPlate.is_dropped(self) -> Bool { @dropped is not none }

pub fn ModelPlate.is_on_counter(self) -> Bool {
  not @is_binned and not @is_dropped() and @servings.is_empty()
}

pub fn ModelPlate.is_on_floor(self) -> Bool { @is_dropped() and @servings.is_empty() }

pub fn ModelPlate.is_with_guest(self) -> Bool { not @servings.is_empty() and @returns.is_empty() }

// A change, a cancellation or a return, and what the guest wanted after it.
pub data ModelChange { stamp: Stamp, revision: Revision, request: Request, wanted: List<Text> }

pub data ModelTicket {
  id: Text,
  dish: Text,
  station: Text,
  steps: List<Text>,
  wanted: List<Text>,  // The choice at each step.
  is_cancelled: Bool,
  changes: List<ModelChange>,
  plates: List<ModelPlate>,
}

// Tells a ticket's story from the start, as if there had been just one screen.
pub fn replay(events: [Event], id: Str) -> ModelTicket {
  story = events.filter(event => event.ticket == id).sorted_by(event => event.stamp)
  :ordered(order) = story[0].fact else panic("a ticket begins with its order")
  var changes = List<ModelChange>(), plates = List<ModelPlate>()
  for event in story[1..] {
    stamp = event.stamp
    match event.fact {
      :ordered(_) => panic("two orders have one id")
      :amended(request, revision) => {
        changes.push(ModelChange { stamp, revision, request, wanted: [] })
        :take_back(named) = request else continue
        for edit plate in plates {
          if named.has(plate.begun) { plate.returns.push(stamp) }
        }
      }
      :worked(work, saw) => {
        station = stamp.node
        is_under_way = plates.any(plate => {
          plate.station == station and plate.is_on_counter() and plate.finished is none
        })

        if work is :start and not is_under_way { plates.push(ModelPlate { station, begun: stamp }) }

        edit plate = plates.last_where(other => other.station == station) else panic("it has one")
        plate.seen.push(saw)
        match work {
          :start => plate.made.push(saw[plate.made.size].choice)
          :finish => plate.finished = stamp
          :bin => plate.is_binned = true
          :drop => plate.dropped = stamp
        }
      }
      :served(begun) => {
        edit plate = plates.first_where(other => other.begun == begun) else panic("it was cooked")
        plate.servings.push(stamp)
      }
    }
  }

  // A bin that crossed a serving counts for nothing.
  for edit plate in plates {
    if not plate.servings.is_empty() { plate.is_binned = false }
  }

  // crossing.tests checks that revisions are in the order that the handhelds' clocks call for.
  changes.sort_by(change => change.revision)
  var wanted = copy order.choices
  for edit change in changes {
    if change.request is :change(choices) {
      for step, choice in choices { wanted[step] = choice }
    }

    change.wanted = wanted.values()
  }

  is_cancelled = changes.any(change => change.request is :cancel)
  ModelTicket {
    id,
    dish: order.dish,
    station: order.station,
    steps: order.choices.keys(),
    wanted: wanted.values(),
    is_cancelled,
    changes,
    plates,
  }
}

// Every ticket, starting with the oldest order.
pub fn tickets(events: [Event]) -> List<ModelTicket> {
  orders = events.filter(event => event.fact is :ordered(_)).sorted_by(event => event.stamp)
  orders.map(order => replay(events, order.ticket))
}

pub fn ModelTicket.is_good(self, plate: ModelPlate) -> Bool {
  not @is_cancelled
    and not plate.is_binned
    and not plate.is_on_floor()
    and plate.returns.is_empty()
    and plate.made == @wanted.first_items(plate.made.size)
}

// The plates on the guest's table that are wrong, cancelled or dropped.
pub fn ModelTicket.served_wrong(self) -> List<ModelPlate> {
  @plates.filter(plate => {
    plate.is_with_guest() and (@is_cancelled or plate.made != @wanted or plate.is_dropped())
  })
}

// The good plate that was served first, or else finished first, or else the oldest of those with
// the most steps.
pub fn ModelTicket.chosen(self) -> Size? {
  good = List.filled_by(@plates.size, at => at).filter(at => @is_good(@plates[at]))
  if good.flat_map(at => @plates[at].servings).min() is some(first) {
    return @plates.find_where(plate => plate.servings.has(first))
  }

  if good.filter_map(at => @plates[at].finished).min() is some(first) {
    return @plates.find_where(plate => plate.finished == first)
  }

  most = try good.map(at => @plates[at].made.size).max()
  Size(try good.first_where(at => @plates[at].made.size == most))
}

pub fn ModelTicket.status(self) -> Text {
  if @is_cancelled { return "cancelled" }
  at = @chosen() else return if @plates.is_empty() { "waiting" } else { "remake" }
  if not @plates[at].servings.is_empty() { return "served" }
  if @plates[at].finished is none { "cooking" } else { "ready" }
}

pub fn ModelTicket.fate(self, at: Size) -> Text {
  if not @is_good(@plates[at]) { return "wasted" }
  if @chosen() != at { return "spare" }
  if @status() == "cooking" { "cooking" } else { "fills_order" }
}

pub fn ModelTicket.task(self, station: Str) -> Text? {
  if @plates.any(
    plate => plate.station == station and plate.is_on_counter() and not @is_good(plate)
  ) {
    return "bin"
  }

  if @is_cancelled { return none }
  at = @chosen() else return if station == @station { "start" } else { none }
  plate = @plates[at]
  if plate.station != station or plate.finished is not none { return none }
  if plate.made == @wanted { "finish" } else { "start" }
}

// Whether the guest wanted something else at a step after this change and after every later one.
// If the cook binned the plate over that step, the story ends at the change that they'd seen.
fn ModelTicket.stays_wrong(self, plate: ModelPlate, step: Size, from: Size) -> Bool {
  var story = copy @changes[from..]
  last_seen = plate.seen[plate.seen.size - 1][step]
  if plate.is_binned and last_seen.choice != plate.made[step] {
    story.retain(change => change.revision <= last_seen.since)
  }

  not story.is_empty() and story.all(change => change.wanted[step] != plate.made[step])
}

// The position of the first change that spoiled a plate and wasn't undone.
fn ModelTicket.spoiler(self, plate: ModelPlate) -> Size? {
  for at, change in @changes {
    if change.request is :cancel
        or plate.returns.has(change.stamp)
        or any step in 0..plate.made.size { @stays_wrong(plate, step, at) } {
      return at
    }
  }

  none
}

// Whether the guest wanted something else after this change, at a step that was cooked to an
// earlier one. A step that the plate was binned over stays wrong.
fn ModelTicket.is_wrong_at(self, plate: ModelPlate, change: ModelChange) -> Bool {
  any step in 0..plate.made.size {
    last_seen = plate.seen[plate.seen.size - 1][step]
    is_binned_for = plate.is_binned and last_seen.choice != plate.made[step]
    plate.seen[step][step].since < change.revision
      and (change.wanted[step] != plate.made[step]
        or (is_binned_for and last_seen.since <= change.revision))
  }
}

// Changes are judged as if these were the only plates that had been made.
fn ModelTicket.judged_plates(self) -> List<ModelPlate> {
  @plates.filter(plate => not plate.is_on_floor())
}

// The position of the change that a plate is blamed on: its spoiler, or an earlier change that's
// another plate's spoiler, if this one was wrong all the way from there.
pub fn ModelTicket.blame(self, plate: ModelPlate) -> Size? {
  if plate.is_on_floor() { return none }
  own = try @spoiler(plate)
  causes = @judged_plates().filter_map(other => @spoiler(other)).filter(at => at <= own)
  causes.filter(at => @changes[at..own].all(change => @is_wrong_at(plate, change))).min()
}

// Why a change got its verdict.
pub table Outcome        | verdict: Str {
  cost_nothing           | "update"
  older_plate_goes_on    | "waste"
  stale_plate_came_later | "waste"
  no_longer_wanted       | "waste"
  made_again             | "remake"
  still_to_make          | "remake"
}

pub fn ModelTicket.outcome(self, at: Size) -> Outcome {
  lost = @judged_plates().filter(plate => @blame(plate) == at)
  left = @judged_plates().filter(plate => (@blame(plate) else @changes.size) > at)
  if lost.is_empty() { return :cost_nothing }
  if left.any(plate => plate.begun < @changes[at].stamp) { return :older_plate_goes_on }
  if left.any(plate => lost.all(stale => plate.begun < stale.begun)) {
    return :stale_plate_came_later
  }

  if not left.is_empty() { return :made_again }
  if @is_cancelled { :no_longer_wanted } else { :still_to_make }
}

pub fn ModelTicket.outcomes(self) -> List<Outcome> {
  List.filled_by(@changes.size, at => @outcome(at))
}
