// The command. It exits with 1 for a mistake in a script, with 2 for a wrong option or a script
// that can't be read, and with 3 if output was lost.
import cli
import io
import system
import ./play
import ./report
import ./script
import ./shift { Shift }
import ./wireless { Faults, Loss, Percent }

// Simulates handhelds and kitchen screens that merge order changes with cooking progress.
type Command =
  | run(script: cli.File?)  // play a script, from standard input if there's no file
  | simulate(Simulation)    // make up a shift, with dropouts and crashes

data Simulation {
  seed: u64 = 1,        // the same seed gives the same shift
  orders: Size = 40,    // how many orders the servers take
  loss: Loss = 20,      // the percentage of messages that are lost
  repeat: Percent = 5,  // the percentage of messages that are sent twice
  delay: Size = 3,      // how many ticks a message may be late
  finish: Bool,         // go on after the last order, until every dish is served or cancelled
  script: Bool,         // print the shift as a script for `run`, in place of the report
}

Command is cli.Cli
Simulation is cli.Cli

fn print(fill: fn(fn([u8]) fails io.Error) fails io.Error) -> u8 {
  io.with_stdout(fill) catch e {
    return io.report(3, "kitchen: the output is incomplete: {e}")
  }

  0
}

fn run(file: cli.File?) -> u8 {
  bytes = io.reader_or_stdin(file?.path()).read_all() catch e {
    return io.report(2, "kitchen: {e}")
  }

  text = bytes.utf8() else return io.report(2, "kitchen: the script isn't UTF-8")
  parsed = script.parse(text) catch e {
    return io.report(1, "kitchen: line {e.line_number}: {system.unquoted_line(e.message)}")
  }

  print(add => play.play(parsed, piece => add(piece)))
}

fn simulate_shift(options: Simulation) -> u8 {
  faults = Faults { loss: options.loss, repeat: options.repeat, delay: options.delay }
  var shift = Shift(options.seed, faults)
  shift.take_orders(options.orders)
  if options.finish { shift.finish() } else { shift.recover() }

  if options.script { return print(add => add(script.write(shift.script))) }
  print(add => add(report.network(shift.kitchen.wireless) + report.stations(shift.kitchen)))
}

fn main() -> u8 {
  command = cli.read<Command>("kitchen") catch e { return cli.report(e) }
  match command {
    :run(file) => run(file)
    :simulate(options) => simulate_shift(options)
  }
}
