fn packet(from: Str, to: Str) -> Packet { Packet { from, to, message: :events([]) } }

// Sends 1,000 packets at once, and counts those that arrive at each of the next four ticks.
fn arrivals(faults: Faults) -> List<Size> {
  var wireless = Wireless(random.new(1)), counts = List<Size>()
  wireless.faults = faults
  for _ in 0..1000 { wireless.send(packet("ann", "grill")) }
  for _ in 0..4 { counts.push(wireless.tick().size) }
  expect wireless.sent == wireless.lost + counts.sum()
  counts
}

test "messages are lost, repeated and delayed at the rates that were asked for" {
  expect arrivals(Faults {}) == [1000, 0, 0, 0]
  expect arrivals(Faults { repeat: 100 }) == [2000, 0, 0, 0]
  expect 650 < arrivals(Faults { loss: 30 })[0] < 750
  delayed = arrivals(Faults { delay: 2 })
  expect delayed[..3].all(count => 280 < count < 390) and delayed[3] == 0
}

test "devices that are disconnected together hear only each other" {
  var wireless = Wireless(random.new(1))
  wireless.send(packet("ann", "grill"))
  wireless.disconnect(["grill", "bo"])
  wireless.disconnect(["oven"])
  for from in ["ann", "bo", "oven"] { wireless.send(packet(from, "grill")) }
  expect wireless.tick() == [packet("bo", "grill")]
  wireless.connect(["grill"])
  for from in ["ann", "bo", "oven"] { wireless.send(packet(from, "grill")) }
  expect wireless.tick() == [packet("ann", "grill")]
}
