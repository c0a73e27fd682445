// The command line: it reads the targets, and turns each kind of failure into an exit code.
import cli
import io
import system
import time
import ./compare/comparison
import ./compare/export_file
import ./compare/loading
import ./compare/wording
import ./contradictions
import ./dataset
import ./generate/output
import ./generate/stopping
import ./layouts { Layout }
import ./sizes { Limit }
import ./targets { Targets }
import ./targets_file

// Invents players whose game events add up to stated retention, funnel and spending figures.
data Options {
  max_size: Limit = sizes.default_limit,  // refuse targets that need more lines of events
  command: Command,
}

type Command =
  | check(targets: cli.File)               // say whether the targets can be met
  | generate(targets: cli.File, Generate)  // write the event files and the expected tables
  // say where a dashboard's export of one table differs, and why
  | compare(targets: cli.File, table: Layout, export: cli.File, Compare)

data Generate {
  out: cli.File,  // the folder to write, which has to be new or empty
}

data Compare {
  as_of: time.Date?,  // count only the event files up to and including this date
}

Options is cli.Cli { max_size as "--max-size N", command as "COMMAND" }
Generate is cli.Cli { out as "-o --out FOLDER" }
Compare is cli.Cli { as_of as "--as-of DATE" }

// Whichever command writes, it's for the targets in the text that it saves, and they passed the
// check.
claim before output.save(_, source, stated, _) {
  (any targets_file.parse(text) returned parsed { text == source and parsed == stated })
    and contradictions.refuse_any(stated) returned _
}

// Whichever command invents events, the targets are within the command line's limit.
claim before dataset.invent(stated) {
  any cli.read<Options>(_, _, _, _, _) returned options {
    sizes.size_of(stated) <= options.max_size.size
  }
}

// Whichever command compares, it has loaded some events, unless the targets have none.
claim before comparison.compare(_, loaded) {
  any targets_file.parse(_) returned stated { loaded.lines.size > 0 or sizes.size_of(stated) == 0 }
}

claim never uses files except [files.read, output.save]

fn describe(stated: Targets) -> Text {
  players = stated.players().with_noun("player", "players")
  cents = stated.cents().with_noun("cent", "cents")
  "{players} and {cents}"
}

// Contradictions are reported whatever the size, so they come first.
fn accept(source: Str, limit: Limit) -> Targets {
  stated = targets_file.parse(source)
  contradictions.refuse_any(stated)
  sizes.refuse_over(stated, limit)
  stated
}

fn check(file: Path, limit: Limit) {
  stated = accept(io.read_text(file), limit)
  Console.print("The targets can be met, with {describe(stated)}.")
}

fn generate(file: Path, folder: Path, limit: Limit) {
  source = io.read_text(file)
  stated = accept(source, limit)
  made = dataset.invent(stated)
  output.save(folder, source, stated, made)
  lines = made.delivered.size.with_noun("line", "lines")
  Console.print("Wrote {describe(stated)}, in {lines} of events.")
}

// Returns the exit code. The export is read first, since inventing can take a while.
fn compare(file: Path, layout: Layout, export_path: Path, as_of: time.Date?, limit: Limit) -> u8 {
  claim never uses files except [files.read]

  stated = accept(io.read_text(file), limit)
  export = export_file.parse(io.read(export_path), layout, stated.step_names)
  delivered = dataset.invent(stated).delivered
  loaded = loading.load(delivered, as_of?.day_number())
  found = comparison.compare(export, loaded)

  // A name or a figure may hold a line break. `unquoted_line` escapes that and other control
  // characters, which is all that keeps each line of the report whole.
  for line in wording.lines(found, export, stated.step_names) {
    Console.line(system.unquoted_line(line))
  }

  if found.differs() { 5 } else { 0 }
}

// No folder can be made under a name such as `run/.`. A Path drops a `/.` only if a slash follows
// it, so adding one turns that name into `run/`.
fn folder_path(name: system.Setting) -> Path {
  if name.ends_with("/.") { "{name}/" } else { "{name}" }
}

// Returns the exit code.
fn run(command: Command, limit: Limit) -> u8 {
  // No command refuses targets for their size unless they can be met and are over the limit.
  claim if fails sizes.TooBig(_) {
    any targets_file.parse(_) returned stated {
      contradictions.can_be_met(stated) and sizes.size_of(stated) > limit.size
    }
  }

  // Only `generate` writes anything.
  claim if command is not :generate(_, _) { output.save never called }

  match command {
    :check(file) => check(file.path(), limit)
    :generate(file, options) => generate(file.path(), folder_path(options.out.setting()), limit)
    :compare(file, layout, export, options) =>
      return compare(file.path(), layout, export.path(), options.as_of, limit)
  }

  0
}

// Each failure words itself, so only its exit code is chosen here.
fn report<T: Shown>(exit_code: u8, failure: T) -> u8 {
  io.report(exit_code, "invent-players: {system.unquoted_line("{failure}")}")
}

fn main() -> u8 {
  options = cli.read<Options>("invent-players") catch e { return cli.report(e) }
  run(options.command, options.max_size) catch failure {
    match failure {
      contradictions.Contradictory(e) => {
        for message in e.messages { Log.line(system.unquoted_line(message)) }
        report(1, e)
      }
      io.Error(e) => report(2, e)
      targets_file.Malformed(e) => report(2, e)
      export_file.Unreadable(e) => report(2, e)
      loading.TooEarly(e) => report(2, e)
      output.Unwritable(e) => report(3, e)
      sizes.TooBig(e) => report(4, e)
      stopping.Stopped(e) => {
        Signals.exit_with_signal(e.signal)
        e.signal.exit_code()
      }
    }
  }
}
