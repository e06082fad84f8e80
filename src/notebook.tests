type Few = Int where 0 <= it <= 3
type Step = measure(Few, Millimeters) | strike(Few)

test "the current lengths are each line's latest, and every reading is kept" (steps: List<Step>) {
  var notebook = Notebook(), written = List<Length>(), latest = Map<Line, Int>()
  for step in steps {
    match step {
      :measure(to, mm) => {
        length = Length { line: Line.between(0, to + 1), mm }
        notebook.record(length, Moment.epoch())
        latest[length.line] = written.size
        written.push(length)
      }
      :strike(index) => if written.get(index) is some(length) {
        is_latest = latest.get(length.line) == index
        expect notebook.strike_out(index) == is_latest
        if is_latest { _ = latest.swap_remove(length.line) }
      }
    }
  }

  expect notebook.readings.map(reading => reading.length) == written
  expect notebook.current() == latest.values().sorted().map(index => written[index])
}

test "a round of repeats starts over when any line's length changes" {
  (a, b) = (Line.between(0, 1), Line.between(1, 2))
  var notebook = Notebook()
  for line in [a, b, a] { notebook.record(Length { line, mm: 900 }, Moment.epoch()) }
  expect notebook.repeated_since_last_change(within: 1) == Set.of([a])

  (is_struck, mm) = (each(false, true), each(900, 901, 902))
  if is_struck { _ = notebook.strike_out(1) }
  notebook.record(Length { line: b, mm }, Moment.epoch())
  expect notebook.repeated_since_last_change(within: 1).size
    == if is_struck or mm == 902 { 0 } else { 2 }
}
