// Finds where an export differs from the events, and which mistakes would explain that.
import ../layouts { Column, RowKey }
import ./export_file { Export }
import ./loading { Loaded }
import ./mistakes { Method, pairs, singles }
import ./row_figures { Figures }

// `got` is as the export has it, and is blank for a missing row.
pub data Difference { key: RowKey, column: Column, expected: i128?, got: Text }

// What's found in one column. `fits` has every mistake that fits it, single or paired.
pub data Verdict { column: Column, differences: List<Difference>, fits: List<Method> }

pub data Comparison { verdicts: List<Verdict> }

// Whether the export differs in this row, which neither side need have. `at` is a position in the
// export's `columns`, and `figures` are either the right ones or those that a mistake would give.
spec fn differs_in(export: Export, at: Int, figures: Figures, key: RowKey) -> Bool {
  expected = figures.get(key, export.columns[at]) else 0
  match export.rows.get(key) {
    some(row) => row[at].units != expected
    none => expected != 0 and not match export.layout {
      :retention => figures.get(key, :players) == 0
      :spending => figures.get(key, :payers) == 0
      :daily | :funnel | :cohorts => false
    }
  }
}

spec fn matches(export: Export, at: Int, figures: Figures) -> Bool {
  every key: RowKey { not differs_in(export, at, figures, key) }
}

// Each row that differs is listed once, and no other.
spec fn lists_differences(found: [Difference], export: Export, at: Int, figures: Figures) -> Bool {
  every key: RowKey {
    found.count(each => each.key == key) == Int(differs_in(export, at, figures, key))
  }
}

pub fn Comparison.differs(self) -> Bool { @verdicts.any(verdict => verdict.differences.size > 0) }

// A pair of mistakes is only named if no single one fits.
pub fn Verdict.named(self) -> List<Method> {
  claim every mistake in result { @fits.has(mistake) }
  claim every mistake in singles { result.has(mistake) == @fits.has(mistake) }
  claim every pair in pairs {
    result.has(pair) == (@fits.has(pair) and every single in singles { not @fits.has(single) })
  }

  alone = singles.filter(mistake => @fits.has(mistake))
  if alone.is_empty() { pairs.filter(mistake => @fits.has(mistake)) } else { alone }
}

// The mistakes that a dashboard could be making, although its export matches.
pub fn Comparison.not_ruled_out(self) -> List<Method> {
  claim every mistake: Method {
    result.has(mistake)
      == (singles.has(mistake) and every verdict in @verdicts {
        verdict.differences.is_empty() and verdict.fits.has(mistake)
      })
  }

  if @differs() { return [] }
  singles.filter(mistake => @verdicts.all(verdict => verdict.fits.has(mistake)))
}

pub fn compare(export: Export, loaded: Loaded) -> Comparison {
  claim result.verdicts.map(verdict => verdict.column) == export.columns
  claim every at, verdict in result.verdicts {
    lists_differences(
      verdict.differences,
      export,
      at,
      row_figures.count(loaded, export.layout, :right),
    )
  }

  claim every at, verdict in result.verdicts {
    verdict.differences.is_empty()
      == matches(export, at, row_figures.count(loaded, export.layout, :right))
  }

  claim every at, verdict in result.verdicts {
    every mistake: Method {
      verdict.fits.has(mistake)
        == (mistake is not :right
          and matches(export, at, row_figures.count(loaded, export.layout, mistake)))
    }
  }

  right = row_figures.count(loaded, export.layout, :right)
  var verdicts = List<Verdict>()
  for at, column in export.columns {
    verdicts.push(Verdict { column, differences: differences(export, at, right), fits: [] })
  }

  spec before = verdicts
  tried = singles + pairs
  for n, mistake in tried {
    invariant verdicts.size == before.size and every at, verdict in verdicts {
      verdict.column == before[at].column and identical(verdict.differences, before[at].differences)
    }

    invariant every at, verdict in verdicts {
      every each: Method {
        verdict.fits.has(each)
          == (tried[..n].has(each)
            and matches(export, at, row_figures.count(loaded, export.layout, each)))
      }
    }

    add_where_it_fits(
      edit verdicts,
      export,
      mistake,
      row_figures.count(loaded, export.layout, mistake),
    )
  }

  Comparison { verdicts }
}

fn add_where_it_fits(edit verdicts: [Verdict], export: Export, mistake: Method, mistaken: Figures) {
  proved require verdicts.size == export.columns.size and mistaken.layout == export.layout
  claim every at, verdict in verdicts {
    verdict.column == (old verdicts)[at].column
      and identical(verdict.differences, (old verdicts)[at].differences)
  }

  claim every at, verdict in verdicts {
    every each: Method {
      verdict.fits.has(each)
        == ((old verdicts)[at].fits.has(each)
          or (each == mistake and matches(export, at, mistaken)))
    }
  }

  for at in 0..verdicts.size {
    if differences(export, at, mistaken).is_empty() { verdicts[at].fits.push(mistake) }
  }
}

fn differences(export: Export, at: Int, figures: Figures) -> List<Difference> {
  proved require 0 <= at < export.columns.size and figures.layout == export.layout
  claim lists_differences(result, export, at, figures)
  claim result.is_empty() == matches(export, at, figures)

  column = export.columns[at]
  var found = List<Difference>()
  for key, row in export.rows {
    invariant every other: RowKey {
      found.count(each => each.key == other) == Int(
        export.rows.has(other) and not _rest.has(other) and differs_in(export, at, figures, other)
      )
    }

    expected = figures.get(key, column)
    if row[at].units != (expected else 0) {
      found.push(Difference { key, column, expected, got: row[at].text })
    }
  }

  // A missing row that no event falls in is all zeros, or else may be left out.
  for key, _ in figures.rows {
    invariant every other: RowKey {
      found.count(each => each.key == other) == Int(
        (export.rows.has(other) or (figures.rows.has(other) and not _rest.has(other)))
          and differs_in(export, at, figures, other)
      )
    }

    if export.rows.has(key) or figures.may_leave_out(key) { continue }
    expected = figures.get(key, column)
    if (expected else 0) != 0 { found.push(Difference { key, column, expected, got: "" }) }
  }

  found
}
