// Asking for a chalk mark: what to ask for, how not to ask for it twice, and when to stop asking.
// The planner comes here once no line would do enough good, and tripods.stet does the geometry.
import ./inspection { Inspection }
import ./shape { Shapes }
import ./site { Line, Point, max_marks }
import ./survey { Survey }
import ./tripods { Tripod }
import ./worksheet { Anchor, Choice, Worksheet }

// What to ask for.

// A mark anywhere that these points can be reached from, for when no spot can be worked out.
pub fn to_reach(sheet: Worksheet, take points: List<Point>) -> Choice {
  claim result is :mark(_)

  next = sheet.network.point_count
  if earlier_mark_to_name(sheet, next, points) is some(earlier) { points.push_unique(earlier) }
  :mark(points.map(point => Anchor { point }))
}

// A mark that tells the other shapes from the first, on whose floor it's placed.
pub fn to_tell_apart(sheet: Worksheet, shapes: Shapes) -> Choice {
  claim sheet.allows(result)

  placed = site.all_lines(sheet.network.point_count).filter(line => shapes.has_placed(line))
  unsure = placed.filter(line => shapes.spread(line) > sheet.network.tolerance)
  near = unsure.min_by(line => sheet.path(line)) else placed[0]
  propose(sheet, shapes, near, tripod => tripod.telling(shapes)).choice
}

// A mark that firms up the sides and angles that are in doubt.
pub fn to_check(sheet: Worksheet, shapes: Shapes, inspection: Inspection) -> Proposal {
  claim sheet.allows(result.choice)

  near = inspection.doubts.first()?.side else site.sides(sheet.network.corner_count)[0]
  propose(sheet, shapes, near, tripod => tripod.gain(inspection))
}

// `worth` is how much good a new mark would do. It's none unless the choice says where one goes.
pub data Proposal { choice: Choice, worth: F64? = none }

// Asks for a mark where it's worth the most, or for the lines of the one that was just chalked. If
// no spot can be worked out, the mark goes anywhere that `near` can be reached from.
fn propose(sheet: Worksheet, shapes: Shapes, near: Line, worth: fn(Tripod) -> F64) -> Proposal {
  claim sheet.allows(result.choice)

  // An unfinished mark doesn't count as chalked, so the search finds what it's for.
  pending = unfinished(sheet, shapes)
  latest = sheet.marks().filter(mark => pending != mark).last()
  best = tripods.best_offer(shapes, near, worth, it => was_chalked(sheet, shapes, it, latest))
  if pending is some(mark) {
    return Proposal { choice: :lines(lines_to(sheet, shapes, mark, best?.tripod, near, worth)) }
  }

  offer = best else return Proposal { choice: to_reach(sheet, reachable_ends(shapes, near)) }
  anchors = offer.tripod.points.map(point => Anchor {
    point,
    about_mm: offer.tripod.about_mm(shapes.best(), point),
  })

  Proposal { choice: :mark(anchors), worth: offer.worth }
}

// No spot need see both ends of a line that leaves the floor.
fn reachable_ends(shapes: Shapes, line: Line) -> List<Point> {
  if shapes.stays_on_floor(shapes.best(), line) { [line.from, line.to] } else { [line.from] }
}

// A mark that isn't part of the shape yet, but has enough open lines to become so.
pub fn unfinished(sheet: Worksheet, shapes: Shapes) -> Point? {
  for mark in sheet.marks().filter(it => not shapes.placed.has(it)) {
    open = sheet.ties(mark, shapes.placed).size
    if open > 0 and sheet.tie_count(mark, shapes.placed) + open >= 3 { return mark }
  }

  none
}

// The open lines to an unfinished mark. Those that it was `asked` for come first, or the best that
// can stand in for them, and then the ones that end closest to `near`.
fn lines_to(
  sheet: Worksheet,
  shapes: Shapes,
  mark: Point,
  asked: Tripod?,
  near: Line,
  worth: fn(Tripod) -> F64,
) -> List<Line> {
  claim every line in result { sheet.open.has(line) }

  var lines = List<Line>()
  if asked is some(wanted) {
    possible = tripods.at_spot(shapes, wanted.spot)
      .filter(it => sheet.ties(mark, it.points).size + sheet.tie_count(mark, it.points) == 3)
    if possible.max_by(it => (it.points == wanted.points, worth(it))) is some(tripod) {
      lines = sheet.ties(mark, tripod.points)
    }
  }

  others = sheet.ties(mark, shapes.placed)
  for line in others.sorted_by(it => sheet.path_to(it.other_end(mark), near)) {
    _ = lines.push_unique(line)
  }

  lines
}

// Not asking twice. Requests aren't stored, so all of this goes by the marks that there are.

// Whether a mark has some reading, and its line to one of these points is measured or blocked.
fn was_tried_from(sheet: Worksheet, mark: Point, points: [Point]) -> Bool {
  is_measured =
    sheet.network.lengths.any(length => length.line.from == mark or length.line.to == mark)
  is_measured and (sheet.tie_count(mark, points) > 0 or sheet.is_blocked_from(mark, points))
}

// A request with distances isn't made if some mark is where it leads, or if the `latest` mark may
// have been chalked for it, however far that is from where it meant.
fn was_chalked(sheet: Worksheet, shapes: Shapes, tripod: Tripod, latest: Point?) -> Bool {
  fit = shapes.fits[0]
  if shapes.placed.any(it => it >= shapes.corner_count and tripod.leads_to(it, fit)) { return true }

  mark = latest else return false
  if not shapes.placed.has(mark) { return was_tried_from(sheet, mark, tripod.points) }

  ties = sheet.tie_count(mark, tripod.points)
  ties == tripod.points.size or (ties > 0 and sheet.is_blocked_from(mark, tripod.points))
}

// A request with no distances names the mark before it too, if that was tried from its points.
// Otherwise it could be the very request that the earlier mark was chalked for.
fn earlier_mark_to_name(sheet: Worksheet, mark: Point, points: [Point]) -> Point? {
  if mark <= sheet.network.corner_count { return none }
  if was_tried_from(sheet, mark - 1, points) { mark - 1 } else { none }
}

// The lines from one mark to the next that requests to reach these points have named in that way.
pub fn named_links(sheet: Worksheet, points: [Point]) -> List<Line> {
  sheet.marks().filter_map(it => Line.between(try earlier_mark_to_name(sheet, it, points), it))
}

// When to stop asking.

// If a point couldn't be reached from this many marks in a row, another is unlikely to do better.
const max_blocked_marks = 4

// Why another mark isn't asked for.
pub type NoMark = no_room | last_marks_blocked

// Returns none if a mark with clear lines to these points may be asked for.
pub fn refusal(survey: Survey, anchors: [Point]) -> NoMark? {
  claim if result == :no_room { survey.site.marks.size >= max_marks }
  claim if result == :last_marks_blocked { not survey.site.blocked.is_empty() }

  if survey.site.marks.size >= max_marks { return :no_room }
  if survey.site.marks.size < max_blocked_marks { return none }

  latest = List.filled_by(max_blocked_marks, i => Point(survey.site.point_count() - 1 - i))
  is_cut_off = anchors.any(anchor => {
    latest.all(mark => mark != anchor and survey.site.blocked.has(Line.between(anchor, mark)))
  })

  if not is_cut_off or latest.any(mark => serves_elsewhere(survey, mark, anchors)) { return none }
  :last_marks_blocked
}

// A mark that's tied to the shape, but was never tried from all these points, was chalked for some
// other purpose. So its blocked lines say nothing about a new one.
fn serves_elsewhere(survey: Survey, mark: Point, anchors: [Point]) -> Bool {
  ties = survey.notebook.current()
    .map(length => length.line)
    .filter(line => line.from == mark or line.to == mark)
  wanted = anchors.filter(anchor => anchor != mark).map(anchor => Line.between(anchor, mark))
  ties.size >= 3 and wanted.any(line => not ties.has(line) and not survey.site.blocked.has(line))
}

const max_marks_for_dispute = 3

// Whether enough marks have failed to settle a doubt about these lines. The doubt dates from when
// the last of them was first read again, since that's always asked for before a mark.
pub fn has_had_its_marks(survey: Survey, lines: [Line]) -> Bool {
  var earlier = Map<Line, Int>(), marks = Set<Point>(), marks_before = 0
  for reading in survey.notebook.readings {
    line = reading.length.line
    if lines.has(line) and (earlier.get(line) else 0) < 2 { marks_before = marks.size }
    if line.to >= survey.site.corners.size { marks.add(line.to) }
    earlier.increment(line)
  }

  marks.size - marks_before >= max_marks_for_dispute
}
