// Writes the output folder, which appears whole or not at all, and never replaces any file.
import error
import file_details
import file_trees
import io
import system
import ../dataset { Dataset }
import ../events { date_of, day_of }
import ../targets { Targets }
import ./event_lines
import ./stopping
import ./tables

pub data Unwritable { cause: error.Error }

pub Unwritable is Shown {
  fn text(self) -> Text { "can't write the output: {@cause.detail()}" }
}

// `source` is the text of the targets, which is kept so that the folder can be made again.
pub fn save(folder: Path, source: Str, stated: Targets, made: Dataset) {
  proved require dataset.is_right(made, stated)

  write_folder(folder, source, stated, made) catch error.Error(cause) { fail Unwritable { cause } }
}

fn write_folder(folder: Path, source: Str, stated: Targets, made: Dataset) {
  target = destination(folder) catch io.Error(e) { fail error.other("{e}") }
  expected_tables = tables.all(stated, made.counted)
  options = system.TreeOptions {
    max_total_bytes: Size.largest(),
    max_entries: Size.largest(),
    mode: 0o666,
    allow_empty_target: true,
  }

  stopping.at_signal(() => file_trees.save_tree_with(target, options, tree => {
    tree.add_file("targets.json", fill: add => add(source))
    for expected in expected_tables {
      tree.add_file("expected/{expected.name}.csv", fill: add => add(expected.text))
    }

    tree.add_folder("events")
    for arrivals in made.delivered.chunks_by(delivery => day_of(delivery.received)) {
      tree.add_file("events/{date_of(day_of(arrivals[0].received))}.jsonl", fill: add => {
        for delivery in arrivals { add(event_lines.line(delivery, stated.step_names)) }
      })
    }
  }))
}

// The finished folder takes an empty one's place. So a link has to be followed first, and the
// current folder won't do, as whoever is working there would be left in the one that's gone.
fn destination(folder: Path) -> Path {
  // Someone who may not look at the current folder can still write elsewhere.
  is_current = io.is_same_file(folder, ".") catch io.Error { reason: :denied, .. } { false }
  if is_current {
    fail error.other("it can't be the current folder, so name a new one inside it")
  }

  file_details.resolve_link(folder)
}
