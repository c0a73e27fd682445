// The command line: it reads the targets, and turns each kind of failure into an exit code.
import cli
import error
import io
import system
import ./contradictions
import ./dataset
import ./output
import ./sizes
import ./targets { Targets }
import ./targets_file

// Invents players whose game events add up to stated retention, funnel and spending figures.
type Command =
  | check(targets: cli.File)               // say whether the targets can be met
  | generate(targets: cli.File, Generate)  // write the event files and the expected tables

data Generate {
  out: cli.File,  // the folder to write, which has to be new or empty
}

Command is cli.Cli
Generate is cli.Cli { out as "-o --out FOLDER" }

// Whichever command writes, it's for the targets in the text that it saves, and they passed the
// check.
claim before output.save(_, source, stated, _) {
  (any targets_file.parse(text) returned parsed { text == source and parsed == stated })
    and contradictions.refuse_any(stated) returned _
}

// Whichever command invents events, the targets are within the limit.
claim before dataset.invent(stated) { sizes.size_of(stated) <= sizes.default_limit }

claim never uses files except [files.read, output.save]

fn describe(stated: Targets) -> Text {
  players = stated.players().with_noun("player", "players")
  cents = stated.cents().with_noun("cent", "cents")
  "{players} and {cents}"
}

fn check(file: Path) {
  stated = targets_file.parse(io.read_text(file))
  contradictions.refuse_any(stated)
  Console.print("The targets can be met, with {describe(stated)}.")
}

fn generate(file: Path, folder: Path) {
  source = io.read_text(file)
  stated = targets_file.parse(source)
  made = dataset.invent(stated)
  output.save(folder, source, stated, made)
  lines = made.delivered.size.with_noun("line", "lines")
  Console.print("Wrote {describe(stated)}, in {lines} of events.")
}

fn run(command: Command) {
  match command {
    :check(file) => check(file.path())
    :generate(file, options) => generate(file.path(), options.out.path())
  }
}

fn report(exit_code: u8, message: Str) -> u8 {
  io.report(exit_code, "invent-players: {system.unquoted_line(message)}")
}

fn report_contradictions(messages: [Text]) -> u8 {
  for message in messages { Log.line(system.unquoted_line(message)) }
  report(1, "the targets have {messages.size.with_noun("contradiction", "contradictions")}")
}

fn main() -> u8 {
  command = cli.read<Command>("invent-players") catch e { return cli.report(e) }
  run(command) catch failure {
    return match failure {
      contradictions.Contradictory(e) => report_contradictions(e.messages)
      io.Error(e) => report(2, "{e}")
      targets_file.Malformed(e) => report(2, e.message)
      error.Error(e) => report(3, "can't write the output: {e.detail()}")
    }
  }

  0
}
