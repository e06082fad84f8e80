type Few = Int where 0 <= it <= 3
type Step = measure(Few, Millimeters) | strike(Few)

test "the current lengths are each line's latest, and every reading is kept" (steps: List<Step>) {
  var notebook = Notebook(), written = List<Length>(), latest = Map<Line, Int>()
  for step in steps {
    match step {
      :measure(to, mm) => {
        length = Length { line: Line.between(0, to + 1), mm }
        notebook.record(length, Moment.epoch())
        latest[length.line] = written.size
        written.push(length)
      }
      :strike(index) => if written.get(index) is some(length) {
        is_latest = latest.get(length.line) == index
        expect notebook.strike_out(index) == is_latest
        if is_latest { _ = latest.swap_remove(length.line) }
      }
    }
  }

  expect notebook.readings.map(reading => reading.length) == written
  expect notebook.current() == latest.values().sorted().map(index => written[index])
}
