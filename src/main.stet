import cli
import io
import system
import ./audit
import ./cluster { ServerCount }
import ./script

// Runs a simulated cluster of mill servers, which store reel quality records on a majority.
type Command =
  | play(Play)  // play a script of calls, deliveries and faults

data Play {
  file: cli.File?,           // the script, or else standard input
  servers: ServerCount = 3,  // how many servers there are
  messages: Bool,            // print what becomes of each message
}

Command is cli.Cli
Play is cli.Cli { file as "SCRIPT" }

fn play(options: Play) -> u8 {
  bytes = io.reader_or_stdin(options.file?.path()).read_all() catch e {
    return io.report(2, "reels: {e}")
  }

  text = bytes.utf8() else return io.report(2, "reels: the script isn't UTF-8")
  played = script.play(
    text,
    options.servers,
    options.messages,
    line => Console.print(line),
  ) catch e {
    return io.report(2, "reels: line {e.line_number}: {system.unquoted_line(e.problem)}")
  }

  audit.check(played.history) catch violation {
    return io.report(1, "reels: a rule was broken: {system.unquoted_line("{violation}")}")
  }

  0
}

fn main() -> u8 {
  command = cli.read<Command>("reels") catch e { return cli.report(e) }
  match command {
    :play(options) => play(options)
  }
}
