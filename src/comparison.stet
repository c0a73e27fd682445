// Finds where an export differs from the events, and which mistakes would explain that.
import ./export_file { Export }
import ./figures { Figures }
import ./layouts { Column, RowKey }
import ./mistakes { Method, pairs, singles }
import ./tally { Loaded }

// `got` is as the export has it, and is blank for a missing row.
pub data Difference { key: RowKey, column: Column, expected: i128?, got: Text }

// What's found in one column. `fits` has every mistake that fits it, single or paired.
pub data Verdict { column: Column, differences: List<Difference>, fits: List<Method> }

pub data Comparison { verdicts: List<Verdict> }

pub fn Comparison.differs(self) -> Bool { @verdicts.any(verdict => verdict.differences.size > 0) }

// A pair of mistakes is only named if no single one fits.
pub fn Verdict.named(self) -> List<Method> {
  alone = singles.filter(mistake => @fits.has(mistake))
  if alone.is_empty() { pairs.filter(mistake => @fits.has(mistake)) } else { alone }
}

// The mistakes that a dashboard could be making, although its export matches.
pub fn Comparison.not_ruled_out(self) -> List<Method> {
  if @differs() { return [] }
  singles.filter(mistake => @verdicts.all(verdict => verdict.fits.has(mistake)))
}

pub fn compare(export: Export, loaded: Loaded) -> Comparison {
  right = figures.count(loaded, export.layout, :right)
  var verdicts = List<Verdict>()
  for at, column in export.columns {
    verdicts.push(Verdict { column, differences: differences(export, at, right), fits: [] })
  }

  for mistake in singles + pairs {
    mistaken = figures.count(loaded, export.layout, mistake)
    for at in 0..verdicts.size {
      if differences(export, at, mistaken).is_empty() { verdicts[at].fits.push(mistake) }
    }
  }

  Comparison { verdicts }
}

// `at` is a position in the export's `columns`.
fn differences(export: Export, at: Int, right: Figures) -> List<Difference> {
  column = export.columns[at]
  var found = List<Difference>()
  for key, row in export.rows {
    expected = right.get(key, column)
    if row[at].units != (expected else 0) {
      found.push(Difference { key, column, expected, got: row[at].text })
    }
  }

  // A missing row that no event falls in is all zeros, or else may be left out.
  for key, _ in right.rows {
    if export.rows.has(key) or right.may_leave_out(key) { continue }
    expected = right.get(key, column)
    if (expected else 0) != 0 { found.push(Difference { key, column, expected, got: "" }) }
  }

  found
}
