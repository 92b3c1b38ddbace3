// One station's attempt at a dish.
import ./stamp { Stamp }
import ./version { Version }

pub type Plate {
  pub readonly station: Text,
  pub readonly begun: Stamp,
  pub readonly steps: List<Version>,  // For each step that has started, the version the cook saw.
  pub readonly finished: Stamp? = none,
  pub readonly binned: Version? = none,  // The version that the cook threw it away for.
}
  claim every at, saw in @steps { at < saw.size }

// A plate begins with its first step.
pub fn Plate.new(saw: Version, stamp: Stamp) -> Plate {
  Plate { station: stamp.node, begun: stamp, steps: [saw] }
}

pub fn Plate.start_step(edit self, saw: Version) {
  require @steps.size < saw.size

  @steps.push(saw)
}

pub fn Plate.finish(edit self, stamp: Stamp) { @finished = stamp }

pub fn Plate.bin(edit self, saw: Version) { @binned = saw }

pub fn Plate.is_finished(self) -> Bool { @finished is not none }

// What the cook did at a step that has started.
pub fn Plate.made(self, step: Size) -> Str { @steps[step][step].choice }

// Compares choices and not stamps, so that a change which is undone in time spoils nothing.
pub fn Plate.follows(self, version: Version) -> Bool {
  @steps.size <= version.size
    and every step in 0..@steps.size { @made(step) == version[step].choice }
}
