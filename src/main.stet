// The command. It exits with 1 for a mistake in a script, with 2 for a wrong option or a script
// that can't be read, and with 3 if output was lost.
import cli
import io
import system
import ./play
import ./script

// Simulates handhelds and kitchen screens that merge order changes with cooking progress.
type Command =
  | run(script: cli.File?)  // play a script, from standard input if there's no file

Command is cli.Cli

fn run(file: cli.File?) -> u8 {
  bytes = io.reader_or_stdin(file?.path()).read_all() catch e {
    return io.report(2, "kitchen: {e}")
  }

  text = bytes.utf8() else return io.report(2, "kitchen: the script isn't UTF-8")
  parsed = script.parse(text) catch e {
    return io.report(1, "kitchen: line {e.line_number}: {system.unquoted_line(e.message)}")
  }

  io.with_stdout(add => play.play(parsed, piece => add(piece))) catch e {
    return io.report(3, "kitchen: the output is incomplete: {e}")
  }

  0
}

fn main() -> u8 {
  command = cli.read<Command>("kitchen") catch e { return cli.report(e) }
  match command {
    :run(file) => run(file)
  }
}
