// One station's attempt at a dish.
import ./stamp { Stamp }
import ./version { Version }

pub type Plate {
  pub readonly station: Text,
  pub readonly begun: Stamp,
  pub readonly steps: List<Version>,  // For each step that has started, the version the cook saw.
  pub readonly finished: Stamp? = none,
  pub readonly binned: Version? = none,  // The version that the cook threw it away for.
  pub readonly dropped: Stamp? = none,   // This is kept even if the plate is served.
  pub readonly served: Stamp? = none,    // The first time that a server took it to the guest.
  pub readonly is_returned: Bool = false,
}
  claim every at, saw in @steps { at < saw.size }
  claim if @served is not none { @finished is not none and @binned is none }
  claim if @is_returned { @served is not none }

// A plate begins with its first step.
pub fn Plate.new(saw: Version, stamp: Stamp) -> Plate {
  Plate { station: stamp.node, begun: stamp, steps: [saw] }
}

pub fn Plate.start_step(edit self, saw: Version) {
  require @steps.size < saw.size

  @steps.push(saw)
}

pub fn Plate.finish(edit self, stamp: Stamp) {
  require not @is_served()

  @finished = stamp
}

// A bin that crossed a serving counts for nothing.
pub fn Plate.bin(edit self, saw: Version) {
  if not @is_served() { @binned = saw }
}

pub fn Plate.drop(edit self, stamp: Stamp) { @dropped = stamp }

// A cook can only have binned it without hearing of the serving, and that counts for nothing.
pub fn Plate.serve(edit self, stamp: Stamp) {
  require @is_finished()

  if @served is not some(first) or stamp < first { @served = stamp }
  @binned = none
}

pub fn Plate.take_back(edit self) {
  require @is_served()

  @is_returned = true
}

pub fn Plate.is_finished(self) -> Bool { @finished is not none }

pub fn Plate.is_dropped(self) -> Bool { @dropped is not none }

pub fn Plate.is_served(self) -> Bool { @served is not none }

// Whether a drop has wasted it. A serving that crossed the drop stands.
pub fn Plate.is_on_floor(self) -> Bool {
  claim result == (@dropped is not none and @served is none)

  @is_dropped() and not @is_served()
}

pub fn Plate.is_with_guest(self) -> Bool {
  claim result == (@served is not none and not @is_returned)

  @is_served() and not @is_returned
}

// Whether it's on this station's counter.
pub fn Plate.is_at(self, station: Str) -> Bool {
  claim result == (@station == station and @binned is none and @dropped is none and @served is none)

  @station == station and @binned is none and not @is_dropped() and not @is_served()
}

// What the cook did at a step that has started.
pub fn Plate.made(self, step: Size) -> Str { @steps[step][step].choice }

// Compares choices and not revisions, so that a change which is undone in time spoils nothing.
pub fn Plate.follows(self, version: Version) -> Bool {
  @steps.size <= version.size
    and every step in 0..@steps.size { @made(step) == version[step].choice }
}
