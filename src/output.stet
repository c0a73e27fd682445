// Writes the output folder, which appears whole or not at all, and never replaces any file.
import file_trees
import system
import ./dataset { Dataset }
import ./event_lines
import ./events { date_of, day_of }
import ./tables
import ./targets { Targets }

// `source` is the text of the targets, which is kept so that the folder can be made again.
pub fn save(folder: Path, source: Str, stated: Targets, made: Dataset) {
  proved require dataset.is_right(made, stated)

  expected_tables = tables.all(stated, made.counted)
  options = system.TreeOptions {
    max_total_bytes: Size.largest(),
    max_entries: Size.largest(),
    mode: 0o666,
    allow_empty_target: true,
  }

  file_trees.save_tree_with(folder, options, tree => {
    tree.add_file("targets.json", fill: add => add(source))
    for expected in expected_tables {
      tree.add_file("expected/{expected.name}.csv", fill: add => add(expected.text))
    }

    tree.add_folder("events")
    for arrivals in made.delivered.chunks_by(delivery => day_of(delivery.received)) {
      tree.add_file("events/{date_of(day_of(arrivals[0].received))}.jsonl", fill: add => {
        for delivery in arrivals { add(event_lines.line(delivery, stated.step_names)) }
      })
    }
  })
}
