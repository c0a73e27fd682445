// The command line: it reads the targets, and turns each kind of failure into an exit code.
import cli
import io
import system
import ./contradictions
import ./targets { Targets }
import ./targets_file

// Invents players whose game events add up to stated retention, funnel and spending figures.
type Command =
  | check(targets: cli.File)  // say whether the targets can be met

Command is cli.Cli

fn describe(stated: Targets) -> Text {
  players = stated.players().with_noun("player", "players")
  cents = stated.cents().with_noun("cent", "cents")
  "{players} and {cents}"
}

fn check(file: Path) {
  stated = targets_file.parse(io.read_text(file))
  contradictions.refuse_any(stated)
  Console.print("The targets can be met, with {describe(stated)}.")
}

fn report(exit_code: u8, message: Str) -> u8 {
  io.report(exit_code, "invent-players: {system.unquoted_line(message)}")
}

fn report_contradictions(messages: [Text]) -> u8 {
  for message in messages { Log.line(system.unquoted_line(message)) }
  report(1, "the targets have {messages.size.with_noun("contradiction", "contradictions")}")
}

fn main() -> u8 {
  command = cli.read<Command>("invent-players") catch e { return cli.report(e) }
  run(command) catch failure {
    return match failure {
      contradictions.Contradictory(e) => report_contradictions(e.messages)
      io.Error(e) => report(2, "{e}")
      targets_file.Malformed(e) => report(2, e.message)
    }
  }

  0
}

fn run(command: Command) {
  match command {
    :check(file) => check(file.path())
  }
}
