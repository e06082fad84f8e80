// How much the service may ask of the installer. A request that's followed adds a reading, a block
// or a mark, or strikes a reading out. Each of those has a limit here, so the requests have to end.
import ./site { Line }
import ./survey { Survey }

// A line that never reads the same twice isn't asked for again after this many readings.
const max_readings_of_line = 6

fn may_repeat(survey: Survey, line: Line) -> Bool {
  not survey.site.blocked.has(line) and survey.notebook.reading_count(line) < max_readings_of_line
}

// A blunder seldom repeats itself, so these are the lines whose last two readings don't agree yet.
pub fn unrepeated(survey: Survey, lines: [Line]) -> List<Line> {
  lines.filter(
    line => may_repeat(survey, line) and not survey.notebook.is_repeated(line, survey.tolerance)
  )
}

// Two readings can agree and both be a few millimeters out, or one slip can be made twice.
pub fn short_of_three(survey: Survey, lines: [Line]) -> List<Line> {
  lines.filter(line => may_repeat(survey, line) and survey.notebook.reading_count(line) < 3)
}
