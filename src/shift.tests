import ./checks { check_reports }
import ./tally

const bad_wireless = Faults { loss: 40, repeat: 20, delay: 5 }

test "once the cooks have followed their queues, every order is ready or cancelled" (seed: u64) {
  var shift = Shift(seed, bad_wireless)
  shift.take_orders(12)
  shift.finish()
  expect shift.orders.size == 12
  for name in everyone {
    node = shift.node(name) else panic("every device has recovered")
    expect shift.orders.all(id => node.tickets.has(id))
    expect node.tickets.all((_, ticket) => ticket.status() is :ready | :cancelled)
  }
}

test "a shift has every kind of trouble, and every verdict" {
  var shift = Shift(1, bad_wireless)
  shift.take_orders(150)
  shift.recover()
  totals = tally.of_tickets((shift.node("ann") else panic("it has recovered")).tickets)
  expect totals.verdicts.size == 3 and not totals.spare.is_empty()
  commands = shift.script.commands
  expect commands.any(command => command is :incident(:disconnect(_)))
  expect commands.any(command => command is :incident(:crash(_)))
  expect commands.any(command => command is :incident(:crash_while_saving(_, _)))
}

test "a shift's reports say what the model does, during the rush and after it" (seed: u64) {
  var shift = Shift(seed, bad_wireless)
  for count in [4, 8, 12] {
    shift.take_orders(count)
    check_reports(shift.kitchen)
  }

  shift.recover()
  check_reports(shift.kitchen)
}
