import ./checks { check_reports }
import ./model
import ./tally

const bad_wireless = Faults { loss: 40, repeat: 20, delay: 5 }

test "a finished shift has every order served or cancelled, and nothing served wrong" (seed: u64) {
  var shift = Shift(seed, bad_wireless)
  shift.take_orders(12)
  shift.finish()
  expect shift.orders.size == 12
  for name in everyone {
    node = shift.running(name)
    expect shift.orders.all(id => node.tickets.has(id))
    expect node.tickets.all((_, ticket) => ticket.status() is :served | :cancelled)
    expect not node.tickets.any((_, ticket) => ticket.is_served_wrong())
    expect node.queue().is_empty()
  }

  check_reports(shift.kitchen)
}

// Few shifts end with a dish served wrong, so this looks for some that do.
test "finishing takes back what was served wrong, and nothing else" {
  var found = 0
  for seed in 0..40 {
    var shift = Shift(u64(seed), bad_wireless)
    shift.take_orders(12)
    var recovered = copy shift
    recovered.recover()
    shift.finish()
    for ticket in model.tickets(recovered.kitchen.devices["bo"].disk) {
      for plate in ticket.plates {
        if not plate.is_with_guest() { continue }
        is_wrong = ticket.served_wrong().has(plate)
        if is_wrong { found += 1 }
        plates = shift.running("bo").tickets[ticket.id].plates
        expect plates.any(other => other.begun == plate.begun and other.is_returned == is_wrong)
      }
    }
  }

  expect found > 0
}

test "a shift has every kind of trouble, and every verdict" {
  var shift = Shift(1, bad_wireless)
  shift.take_orders(150)
  shift.recover()
  tickets = shift.running("ann").tickets
  totals = tally.of_tickets(tickets)
  expect totals.verdicts.size == 3 and not totals.spare.is_empty()
  expect tickets.any((_, ticket) => ticket.status() == :served)
  expect tickets.any((_, ticket) => ticket.plates.any(plate => plate.is_returned))
  commands = shift.script.commands
  expect commands.any(command => command is :incident(:disconnect(_)))
  expect commands.any(command => command is :incident(:crash(_)))
  expect commands.any(command => command is :incident(:crash_while_saving(_, _)))
}

test "a shift's reports say what the model does, during the rush and after it" (seed: u64) {
  var shift = Shift(seed, bad_wireless)
  for count in [4, 8, 12] {
    shift.take_orders(count)
    check_reports(shift.kitchen)
  }

  shift.recover()
  check_reports(shift.kitchen)
}
