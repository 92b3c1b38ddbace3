// The simulation: some devices, their clocks, and the wireless between them.
import random
import ./device { Device, Outcome }
import ./node { Action, Role }
import ./wireless { Faults, Packet, Wireless }

// The name and role of each device.
pub type Roster = Map<Text, Role>

// Something that happens to the kitchen, apart from what its people do.
pub type Incident =
  | wait(ticks: Size)
  | sync  // Waits until the devices that can hear each other have nothing left to tell.
  | faults(Faults)
  | disconnect(List<Text>)
  | connect(List<Text>)
  | crash(Text)
  | crash_while_saving(Text, kept: Size)
  | restart(Text)
  | set_clock(Text, error: i32)

pub type Kitchen {
  pub readonly devices: Map<Text, Device>,
  pub readonly wireless: Wireless,
  time: Int = 0,  // Moves on at each action and each tick.
  clock_errors: Map<Text, i32> = Map(),
}

pub fn Kitchen.new(roster: Roster, seed: u64) -> Kitchen {
  devices = Map.of_pairs(roster.map((name, role) => (name, Device(name, role))))
  Kitchen { devices, wireless: Wireless(random.new(seed)) }
}

pub fn Kitchen.act(edit self, name: Str, action: Action) -> Outcome {
  @time += 1
  @devices[name].act(action, @time + (@clock_errors.get(name) else 0))
}

pub fn Kitchen.undergo(edit self, incident: Incident) {
  match incident {
    :wait(ticks) => for _ in 0..ticks { @tick() }
    :sync => while not @is_settled() { @tick() }
    :faults(faults) => @wireless.faults = faults
    :disconnect(names) => @wireless.disconnect(names)
    :connect(names) => @wireless.connect(names)
    :crash(name) => @devices[name].crash()
    :crash_while_saving(name, kept) => @devices[name].crash_while_saving(kept)
    :restart(name) => @devices[name].restart()
    :set_clock(name, error) => @clock_errors[name] = error
  }
}

fn Kitchen.tick(edit self) {
  @time += 1
  for from, device in @devices {
    message = device.call() else continue
    for to, _ in @devices {
      if to != from { @wireless.send(Packet { from, to, message: copy message }) }
    }
  }

  for packet in @wireless.tick() {
    message = @devices[packet.to].receive(packet.message) else continue
    @wireless.send(Packet { from: packet.to, to: packet.from, message })
  }
}

fn Kitchen.is_settled(self) -> Bool {
  summaries = @devices.filter_map((name, device) => (name, (try device.node).summary()))
  summaries.all(((one, ours)) => {
    summaries.all(((other, theirs)) => ours == theirs or not @wireless.can_reach(one, other))
  })
}
