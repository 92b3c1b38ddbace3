// A slow, plain model of the spec, which works from a pile of events in any order and calls none of
// the code's rules.
import ./event { Event }
import ./stamp { Stamp }

pub data ModelPlate {
  station: Text,
  made: List<Text> = [],
  finished: Stamp? = none,
  is_binned: Bool = false,
}

pub data ModelTicket {
  station: Text,
  wanted: List<Text>,  // The choice at each step.
  is_cancelled: Bool,
  plates: List<ModelPlate>,
}

// Tells a ticket's story from the start, as if there had been just one screen.
pub fn replay(events: [Event], id: Str) -> ModelTicket {
  story = events.filter(event => event.ticket == id).sorted_by(event => event.stamp)
  :ordered(order) = story[0].fact else panic("a ticket begins with its order")
  var wanted = copy order.choices, is_cancelled = false, plates = List<ModelPlate>()
  for event in story[1..] {
    match event.fact {
      :ordered(_) => panic("two orders have one id")
      :amended(:change(choices)) => for step, choice in choices { wanted[step] = choice }
      :amended(:cancel) => is_cancelled = true
      :worked(work, saw) => {
        station = event.stamp.node
        if not plates.any(plate => plate.station == station and not plate.is_binned) {
          plates.push(ModelPlate { station })
        }

        edit plate = plates.last_where(other => other.station == station) else panic("it has one")
        match work {
          :start => plate.made.push(saw[plate.made.size].choice)
          :finish => plate.finished = event.stamp
          :bin => plate.is_binned = true
        }
      }
    }
  }

  ModelTicket { station: order.station, wanted: wanted.values(), is_cancelled, plates }
}

pub fn ModelTicket.is_good(self, plate: ModelPlate) -> Bool {
  not @is_cancelled and not plate.is_binned and plate.made == @wanted.first_items(plate.made.size)
}

// The good plate that was finished first, or else the oldest of those with the most steps.
pub fn ModelTicket.chosen(self) -> Size? {
  good = List.filled_by(@plates.size, at => at).filter(at => @is_good(@plates[at]))
  if good.filter_map(at => @plates[at].finished).min() is some(first) {
    return @plates.find_where(plate => plate.finished == first)
  }

  most = try good.map(at => @plates[at].made.size).max()
  Size(try good.first_where(at => @plates[at].made.size == most))
}

pub fn ModelTicket.status(self) -> Text {
  if @is_cancelled { return "cancelled" }
  at = @chosen() else return if @plates.is_empty() { "waiting" } else { "remake" }
  if @plates[at].finished is none { "cooking" } else { "ready" }
}

pub fn ModelTicket.fate(self, at: Size) -> Text {
  if not @is_good(@plates[at]) { return "wasted" }
  if @chosen() != at { return "spare" }
  if @status() == "ready" { "fills_order" } else { "cooking" }
}

pub fn ModelTicket.task(self, station: Str) -> Text? {
  if @plates.any(
    plate => plate.station == station and not plate.is_binned and not @is_good(plate)
  ) {
    return "bin"
  }

  if @is_cancelled { return none }
  at = @chosen() else return if station == @station { "start" } else { none }
  plate = @plates[at]
  if plate.station != station or plate.finished is not none { return none }
  if plate.made == @wanted { "finish" } else { "start" }
}
