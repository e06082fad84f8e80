// How much the service may ask of the installer. A request that's followed adds a reading, a block
// or a mark, or strikes a reading out. Each of those has a limit, so the requests have to end.
// The limits on lines are here, and those on marks are in marks.stet.
import ./dispute { Dispute }
import ./site { Line }
import ./survey { Survey }

// A line that never reads the same twice isn't asked for again after this many readings.
const max_readings_of_line = 6

pub const max_strikes = 2

// The lines that are never asked for again, though the installer may still enter them.
pub fn given_up(survey: Survey) -> List<Line> {
  claim every line in site.all_lines(survey.site.point_count()) {
    result.has(line) or survey.notebook.strike_count(line) < 2
  }

  site.all_lines(survey.site.point_count())
    .filter(line => survey.notebook.strike_count(line) >= max_strikes)
}

fn may_repeat(survey: Survey, line: Line) -> Bool {
  not survey.site.blocked.has(line)
    and survey.notebook.strike_count(line) < max_strikes
    and survey.notebook.reading_count(line) < max_readings_of_line
}

// A blunder seldom repeats itself, so these are the lines whose last two readings don't agree yet.
pub fn unrepeated(survey: Survey, lines: [Line]) -> List<Line> {
  claim every line in result { may_repeat(survey, line) }

  lines.filter(
    line => may_repeat(survey, line) and not survey.notebook.is_repeated(line, survey.tolerance)
  )
}

// Whether a line has had all its readings, and the last two still differ by more than scatter.
pub fn is_erratic(survey: Survey, line: Line) -> Bool {
  survey.notebook.reading_count(line) >= max_readings_of_line
    and not survey.notebook.is_repeated(line, 2 * survey.tolerance)
}

// Two readings can agree and both be a few millimeters out, or one slip can be made twice.
pub fn short_of_three(survey: Survey, lines: [Line]) -> List<Line> {
  claim every line in result { may_repeat(survey, line) }

  lines.filter(line => may_repeat(survey, line) and survey.notebook.reading_count(line) < 3)
}

// A few millimeters count as a change only where they could settle the dispute.
fn done_this_round(survey: Survey, dispute: Dispute) -> Set<Line> {
  survey.notebook.repeated_since_last_change(
    within: if dispute.is_slight { 0 } else { survey.tolerance }
  )
}

// The service gives up only once a whole round of readings has changed nothing. These are the lines
// that the round still lacks, with the least read first.
pub fn last_round(survey: Survey, dispute: Dispute) -> List<Line> {
  claim every line in result { may_repeat(survey, line) }

  done = done_this_round(survey, dispute)
  dispute.all
    .filter(line => may_repeat(survey, line) and not done.has(line))
    .sorted_by(line => survey.notebook.reading_count(line))
}

// Lines that were read too often to take part in that round. Striking one out lets it be measured
// afresh, which may be done once.
pub fn worn_out(survey: Survey, dispute: Dispute) -> List<Line> {
  claim every line in result { survey.notebook.strike_count(line) == 0 }

  done = done_this_round(survey, dispute)
  dispute.foremost.filter(line => {
    is_worn = survey.notebook.reading_count(line) >= max_readings_of_line and not done.has(line)
    is_worn and survey.notebook.strike_count(line) == 0 and not survey.site.blocked.has(line)
  })
}
