// Runs of samples along parallel lines. They're a small way to keep an area, and to search it.
//
// A list of runs is *tidy* if it's in order, by line and then along it, and its runs don't touch.
// Every list that this module gives is tidy. Every list that it takes has to be, except for
// `tidied`.

import ./bitmap { square_size }
import ./squares { Squares }

// `line` is a row for a run along x, or a column for one along y. It has both `first` and `last`.
pub data Run { line: i16, first: i16, last: i16 }

// Whether each of the runs is all or part of one of the others.
pub spec fn are_within(runs: [Run], others: [Run]) -> Bool {
  every run in runs {
    any other in others {
      other.line == run.line and other.first <= run.first and run.last <= other.last
    }
  }
}

// Reads runs out of squares. This holds scratch space: the columns to look at in a row of squares.
pub type Reader { columns: List<Size> = [] }

pub fn Reader.new() -> Reader { Reader {} }

// Adds the runs of every `step`th line, from `first`. If a square has fewer words than it has
// lines, each word stands for an equal share of them.
pub inline fn Reader.add_runs<n>(
  edit self,
  area: Squares<n>,
  first: Size,
  step: Size,
  edit out: List<Run>,
) {
  require first < step

  for row in 0..area.rows {
    slots = area.row(row)[1..]
    @columns.clear()
    for column, slot in slots {
      // The square after the last of a stretch ends any runs that reach it.
      if slot != squares.empty or (column > 0 and slots[column - 1] != squares.empty) {
        @columns.push(column)
      }
    }

    if @columns.is_empty() { continue }
    front = row * square_size
    for offset in (first - front).floor_mod(step)..square_size by step {
      var line = LineReader { line: front + offset }
      for column in @columns {
        line.add_word(edit out, column, area.words[slots[column]][offset * n / square_size])
      }
    }
  }
}

// Goes along a line a word at a time. An empty word that comes after another may be skipped.
type LineReader { line: Int, first: Int = 0, before: u64 = 0 }

// Adds the runs that end before the word's last sample.
inline fn LineReader.add_word(edit self, edit out: List<Run>, at: Int, samples: u64) {
  var changes = samples ^ ((samples <<% 1) | (@before >> 63))
  while changes != 0 {
    bit = changes.trailing_zeros()
    if (samples >> bit) & 1 == 1 {
      @first = at * square_size + bit
    } else {
      out.push(Run { line: i16(@line), first: i16(@first), last: i16(at * square_size + bit - 1) })
    }

    changes &= changes - 1
  }

  @before = samples
}

// Puts any runs in order, and joins those that touch.
pub fn tidied(runs: [Run]) -> List<Run> { union(runs.sorted_by(run => (run.line, run.first)), []) }

pub fn union(a: [Run], b: [Run]) -> List<Run> {
  var out = List<Run>(), i = 0, j = 0
  while i < a.size or j < b.size {
    is_from_a = j == b.size or (i < a.size and (a[i].line, a[i].first) < (b[j].line, b[j].first))
    next = if is_from_a { a[i] } else { b[j] }
    if is_from_a { i += 1 } else { j += 1 }
    if out.last() is some(run) and run.line == next.line and next.first <= run.last + 1 {
      out[out.size - 1].last = max(run.last, next.last)
    } else {
      out.push(next)
    }
  }

  out
}

pub fn intersection(a: [Run], b: [Run]) -> List<Run> {
  claim are_within(result, b)

  var out = List<Run>(), i = 0, j = 0
  while i < a.size and j < b.size {
    (first, last) = (max(a[i].first, b[j].first), min(a[i].last, b[j].last))
    if a[i].line == b[j].line and first <= last { out.push(Run { line: a[i].line, first, last }) }
    if (a[i].line, a[i].last) < (b[j].line, b[j].last) { i += 1 } else { j += 1 }
  }

  out
}

// Whether any line from `low` to `high` has a sample from `first` to `last`.
pub fn has_any(runs: [Run], low: Int, high: Int, first: Int, last: Int) -> Bool {
  claim if result {
    any run in runs {
      low <= run.line <= high and run.first <= last and first <= run.last
    }
  }

  var line = low
  while line <= high {
    invariant line >= low

    at = runs.partition_point(run => run.line < line or (run.line == line and run.last < first))
    next = runs.get(at) else return false
    if next.line == line and next.first <= last { return true }
    line = max(line + 1, next.line)
  }

  false
}

// Whether any line from `low` to `high` has all the samples from `first` to `last`.
pub fn has_all(runs: [Run], low: Int, high: Int, first: Int, last: Int) -> Bool {
  // Such a run ends no sooner than `last`, and starts no later than `first`.
  has_any(runs, low, high, last, first)
}
