// A survey's readings. Nothing is ever erased from it.
import server/store
import ./site { Line }

pub const max_readings = 1_000

pub type Millimeters = Int where 1 <= it <= 100_000
pub data Length { line: Line, mm: Millimeters }

pub type Standing = current | replaced | struck_out
pub data Reading { length: Length, at: Moment, standing: Standing }

pub type Notebook { pub readonly readings: List<Reading> = [] }
  // Only a line's latest reading can be current.
  // allow(slow-guard): the routes keep a notebook to `max_readings`
  claim every later in 0..@readings.size {
    every earlier in 0..later {
      if @readings[earlier].standing is :current {
        @readings[earlier].length.line != @readings[later].length.line
      }
    }
  }

pub Notebook is store.Row

pub fn Notebook.new() -> Notebook { Notebook {} }

pub fn Notebook.is_full(self) -> Bool { @readings.size >= max_readings }

// The lengths that shape the outline.
pub fn Notebook.current(self) -> List<Length> {
  claim every length in result {
    any reading in @readings { reading.standing is :current and reading.length == length }
  }

  claim every reading in @readings {
    if reading.standing is :current { result.has(reading.length) }
  }

  @readings.filter(reading => reading.standing is :current).map(reading => reading.length)
}

// Whether a line's last two readings agree.
pub fn Notebook.is_repeated(self, line: Line, tolerance: Int) -> Bool {
  readings = @readings.filter(reading => reading.length.line == line)
  [earlier, latest] = readings.last_items(2) else return false
  (earlier.length.mm - latest.length.mm).abs() <= tolerance
}

// The lines that have been read again since the last change. A reading is a change if it's its
// line's first, follows one that was struck out, or is more than `within` from the one before.
pub fn Notebook.repeated_since_last_change(self, within: Int) -> Set<Line> {
  var latest = Map<Line, Reading>(), repeated = Set<Line>()
  for reading in @readings {
    line = reading.length.line
    if latest.get(line) is some(before)
        and before.standing is :replaced
        and (before.length.mm - reading.length.mm).abs() <= within {
      repeated.add(line)
    } else {
      repeated = Set()
    }

    latest[line] = reading
  }

  repeated
}

pub fn Notebook.reading_count(self, line: Line) -> Int {
  @readings.count(reading => reading.length.line == line)
}

pub fn Notebook.strike_count(self, line: Line) -> Int {
  @readings.count(reading => reading.length.line == line and reading.standing is :struck_out)
}

// Whether every earlier reading is still in its place. A current one may have been replaced or
// struck out since, but that's never undone.
pub fn Notebook.keeps(self, earlier: Notebook) -> Bool {
  earlier.readings.size <= @readings.size and every i, was in earlier.readings {
    @readings[i].length == was.length
      and @readings[i].at == was.at
      and (was.standing is :current or @readings[i].standing == was.standing)
  }
}

// Adds a reading, which replaces any that its line already has.
pub fn Notebook.record(edit self, length: Length, at: Moment) {
  claim @keeps(old self)
  claim @readings.size == (old @readings).size + 1
  claim @readings.last() == Reading { length, at, standing: :current }
  claim every i, before in old @readings {
    is_replaced = before.standing is :current and before.length.line == length.line
    @readings[i] == if is_replaced { Reading { ..before, standing: :replaced } } else { before }
  }

  for edit reading in @readings {
    if reading.standing is :current and reading.length.line == length.line {
      reading.standing = :replaced
    }
  }

  @readings.push(Reading { length, at, standing: :current })
}

// Leaves a reading's line with no length. Returns false if that reading isn't current.
pub fn Notebook.strike_out(edit self, index: Size) -> Bool {
  require index < @readings.size
  claim result == ((old @readings)[index].standing is :current)
  claim @readings.size == (old @readings).size
  claim every i, before in old @readings {
    @readings[i]
      == if result and i == index { Reading { ..before, standing: :struck_out } } else { before }
  }

  if @readings[index].standing is not :current { return false }
  @readings[index].standing = :struck_out
  true
}
