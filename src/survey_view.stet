// A survey as its installer sees it.
import json { Json }
import ./notebook { Standing }
import ./site { Direction, Ends }
import ./survey { Survey }

pub data SurveyView is Json {
  id: Text,
  name: Text,
  corners: List<Text>,
  direction: Direction,
  walls: List<Ends>,
  marks: List<Text>,
  blocked: List<Ends>,
  tolerance_mm: Int,
  inset_mm: Int,
  readings: List<ReadingView>,
  order: Text?,
}

pub fn of(id: Str, survey: Survey) -> SurveyView {
  // Every reading is listed, whether or not it still counts.
  claim result.readings.size == survey.notebook.readings.size
  claim every i, entry in survey.notebook.readings {
    shown = result.readings[i]
    (shown.number, shown.mm, shown.status) == (i + 1, entry.length.mm, entry.standing)
      and shown.from == survey.site.name(entry.length.line.from)
      and shown.to == survey.site.name(entry.length.line.to)
  }

  site = survey.site
  SurveyView {
    id,
    name: survey.name,
    corners: site.corners.map(name => Text(name)),
    direction: site.direction,
    walls: site.walls.map(wall => site.ends(wall)),
    marks: site.marks.map(name => Text(name)),
    blocked: site.blocked.map(line => site.ends(line)),
    tolerance_mm: survey.tolerance,
    inset_mm: survey.inset,
    readings: List.filled_by(survey.notebook.readings.size, index => reading(survey, index)),
    order: survey.sent?.order,
  }
}

// Readings are numbered from 1.
pub data ReadingView is Json {
  number: Int,
  from: Text,
  to: Text,
  mm: Int,
  at: Moment,
  status: Standing,
}

pub fn reading(survey: Survey, index: Size) -> ReadingView {
  entry = survey.notebook.readings[index]
  Ends { from, to } = survey.site.ends(entry.length.line)
  ReadingView {
    number: index + 1,
    from,
    to,
    mm: entry.length.mm,
    at: entry.at,
    status: entry.standing,
  }
}
