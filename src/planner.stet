// Chooses which line to measure next. Each choice is a list of lines that aren't measured, blocked
// or given up, with the most useful first and its alternatives after it.
import ./fit { Fit }
import ./inspection { Inspection, least_gain }
import ./pairs { Pair }
import ./precision { Precision }
import ./shape { Shapes }
import ./sharpness
import ./site { Line, Point }
import ./suspects { Suspect }
import ./tripods { Offer, Tripod }
import ./worksheet { Anchor, Choice, Worksheet }

// A request with no distances names the latest mark too, if that was tried from its points.
// Otherwise it could be the very request that the mark was chalked for.
fn lines_or_mark(sheet: Worksheet, take lines: List<Line>, take points: List<Point>) -> Choice {
  claim if result is :lines(chosen) { chosen == old lines }

  if not lines.is_empty() { return :lines(lines) }
  if sheet.marks().last() is some(latest) and was_tried_from(sheet, latest, points) {
    points.push_unique(latest)
  }

  :mark(points.map(point => Anchor { point }))
}

// Whether a mark has some reading, and its line to one of these points is measured or blocked.
fn was_tried_from(sheet: Worksheet, mark: Point, points: [Point]) -> Bool {
  is_measured =
    sheet.network.lengths.any(length => length.line.from == mark or length.line.to == mark)
  is_measured and (sheet.tie_count(mark, points) > 0 or sheet.is_blocked_from(mark, points))
}

// Lines that tie another point to those that are placed. Short ones are the least often blocked.
pub fn to_complete(sheet: Worksheet) -> Choice {
  claim sheet.allows(result)

  placed = sheet.network.placing_order()
  frontier = site.sides(sheet.network.corner_count)
    .filter(side => placed.has(side.from) != placed.has(side.to))
  bridge = frontier.min_by(side => sheet.path(side)) else return to_start(sheet)
  last = if placed.has(bridge.from) { bridge.from } else { bridge.to }
  var ranked = List<((Int, Bool, F64), Line)>()
  for point in 0..sheet.network.point_count {
    invariant every entry in ranked { sheet.open.has(entry.1) }

    if placed.has(point) { continue }

    (needed, ties) = (2 - sheet.tie_count(point, placed), sheet.ties(point, placed))
    if ties.size < needed { continue }

    is_mark = point >= sheet.network.corner_count
    for line in ties {
      reach = if is_mark {
        sheet.path_between(last, line.other_end(point))
      } else {
        sheet.path(line)
      }

      ranked.push(((needed, is_mark, reach), line))
    }
  }

  // A mark that sees two placed points and the next corner carries the shape on to that corner.
  behind = placed.filter(point => point != last).min_by(point => sheet.path_between(last, point))
    else panic("a line has two ends")
  lines = ranked.sorted_by(((rank, _)) => rank).map(((_, line)) => line)
  lines_or_mark(sheet, lines, [last, behind, bridge.other_end(last)])
}

// For when no line from a corner has been measured.
fn to_start(sheet: Worksheet) -> Choice {
  claim sheet.allows(result)

  lines_or_mark(sheet, sheet.open.filter(line => line.from < sheet.network.corner_count), [0, 1])
}

// A mark that isn't part of the shape yet, but has enough open lines to become so.
fn new_mark(sheet: Worksheet, placed: [Point]) -> Point? {
  for mark in sheet.network.corner_count..sheet.network.point_count {
    ties = sheet.ties(mark, placed).size
    if not placed.has(mark) and ties > 0 and sheet.tie_count(mark, placed) + ties >= 3 {
      return mark
    }
  }

  none
}

// Lines whose length tells rival shapes apart. If the installer is shown the first of them, a mark
// goes by that one.
pub fn to_decide(sheet: Worksheet, rivals: Shapes, is_shown: Bool = false) -> Choice {
  claim sheet.allows(result)

  shapes = Shapes { ..rivals, fits: rivals.fits.sorted_by(fit => oddities(sheet, rivals, fit)) }
  gap = 4.0 * sheet.network.tolerance
  telling = sheet.open.filter(line => shapes.has_placed(line) and shapes.spread(line) > gap)
  lines =
    telling.sorted_by(line => (not shapes.stays_on_floor(shapes.fits[0], line), sheet.path(line)))
  if not lines.is_empty() { return :lines(lines) }

  by_telling_mark(sheet, if is_shown { rivals } else { shapes })
}

// For lengths that fit several shapes. If they still do after a mark, a blunder may be why, and
// would put the next mark in the wrong place too. So open lines that nothing checks come before
// that.
pub fn to_fix(sheet: Worksheet, rivals: Shapes) -> Choice {
  claim sheet.allows(result)

  choice = to_decide(sheet, rivals)
  if choice is :lines(_) or sheet.marks().is_empty() { return choice }

  precision = Precision(rivals.best(), rivals.lengths)
  unchecked = sheet.open.filter(line => {
    rivals.has_placed(line)
      and not inspection.is_checked(precision, line)
      and rivals.fits.any(fit => rivals.stays_on_floor(fit, line))
  })

  if unchecked.is_empty() { choice } else { :lines(unchecked.sorted_by(line => sheet.path(line))) }
}

// A mark that tells the other shapes from the first, on whose floor it's placed.
fn by_telling_mark(sheet: Worksheet, shapes: Shapes) -> Choice {
  claim sheet.allows(result)

  covered = site.all_lines(sheet.network.point_count).filter(line => shapes.has_placed(line))
  unsure = covered.filter(line => shapes.spread(line) > sheet.network.tolerance)
  near = unsure.min_by(line => sheet.path(line)) else covered[0]
  best = best_offer(sheet, shapes, near, tripod => tripod.telling(shapes))
  by_mark(sheet, shapes, near, best, tripod => tripod.telling(shapes))
}

// Counts the measured lines that would be off this fit's floor, and the blocked ones that would be
// on it. That only guides where to look next, and never rules a shape out.
fn oddities(sheet: Worksheet, shapes: Shapes, fit: Fit) -> Int {
  sides = site.sides(shapes.corner_count)
  shapes.lengths.count(it => not sides.has(it.line) and not shapes.stays_on_floor(fit, it.line))
    + sheet.blocked.count(
      it => shapes.has_placed(it) and not sides.has(it) and shapes.stays_on_floor(fit, it)
    )
}

// Spare lines, ranked by how much they'd firm up the sides and angles that are in doubt.
pub fn to_check(sheet: Worksheet, shapes: Shapes, inspection: Inspection) -> Choice {
  claim sheet.allows(result)

  if inspection.rival is some(rival) {
    return to_decide(sheet, Shapes { ..shapes, fits: [shapes.best(), rival] }, is_shown: true)
  }

  usable = sheet.open.filter(
    line => shapes.has_placed(line) and shapes.stays_on_floor(shapes.fits[0], line)
  )
  gains = usable.map(line => (line, inspection.line_gain(line)))
  near = inspection.doubts.first()?.side else site.sides(sheet.network.corner_count)[0]
  is_chalked = new_mark(sheet, shapes.placed) is not none
  useful = gaining(gains, least_gain)
  if not is_chalked and not useful.is_empty() { return :lines(useful) }

  best = best_offer(sheet, shapes, near, tripod => tripod.gain(inspection))
  is_close = inspection.doubts.all(doubt => doubt.variance <= 2.0 * doubt.goal)
  if not is_chalked and is_close and best is some(offer) {
    cheaper = gaining(gains, max(offer.worth / lines_per_mark, slightest_gain))
    if not cheaper.is_empty() { return :lines(cheaper) }
  }

  by_mark(sheet, shapes, near, best, tripod => tripod.gain(inspection))
}

// A mark takes three readings and the chalking, and there's only room for so many. So once the
// doubts are nearly settled, a line comes first unless the mark is worth this many of it. Any
// earlier, that would only draw out a survey that may be too thin to finish.
const lines_per_mark = 4.0

// Less than this is nothing, even if no mark would do better.
const slightest_gain = 0.002

// The lines that gain at least this much, the best first.
fn gaining(gains: [(Line, F64)], least: F64) -> List<Line> {
  claim every line in result {
    any entry in gains { entry.0 == line }
  }

  gains
    .filter(((_, gain)) => gain >= least)
    .sorted_by(((_, gain)) => -gain)
    .map(((line, _)) => line)
}

// Lines that could show that a crossed outline is a sound one after all.
pub fn to_firm_up(sheet: Worksheet, crossed: Shapes) -> List<Line> {
  claim every line in result { sheet.open.has(line) }

  loose = sharpness.loose_angles(crossed, sheet.network.tolerance) else return []
  sheet.open
    .filter(line => crossed.has_placed(line) and loose.gain(line) >= least_gain)
    .sorted_by(line => -loose.gain(line))
}

// The best mark that hasn't been chalked and measured. Requests aren't stored, so that goes by the
// marks that there are. One that's still being measured doesn't count, so this gives what it's for.
fn best_offer(sheet: Worksheet, shapes: Shapes, near: Line, worth: fn(Tripod) -> F64) -> Offer? {
  chalked = new_mark(sheet, shapes.placed)
  latest = sheet.marks().filter(mark => chalked != mark).last()
  (fit, placed) = (shapes.best(), sheet.marks().filter(mark => shapes.placed.has(mark)))
  tripods.best_offer(shapes, near, worth, tripod => {
    placed.any(mark => tripod.leads_to(mark, fit))
      or (latest is some(mark) and may_be_answer(sheet, mark, tripod.points, placed.has(mark)))
  })
}

// Whether a mark may have been chalked for a request that named these points, however far it is
// from where that meant.
fn may_be_answer(sheet: Worksheet, mark: Point, points: [Point], is_placed: Bool) -> Bool {
  if not is_placed { return was_tried_from(sheet, mark, points) }

  ties = sheet.tie_count(mark, points)
  ties == points.size or (ties > 0 and sheet.is_blocked_from(mark, points))
}

// Asks for a mark where it's worth the most, or for the lines of the one that was just chalked. If
// no spot can be worked out, the mark goes anywhere that `near` can be reached from.
fn by_mark(
  sheet: Worksheet,
  shapes: Shapes,
  near: Line,
  best: Offer?,
  worth: fn(Tripod) -> F64,
) -> Choice {
  claim sheet.allows(result)

  mark = new_mark(sheet, shapes.placed) else {
    tripod = best?.tripod else return lines_or_mark(sheet, [], reachable_ends(shapes, near))
    return :mark(tripod.points.map(point => Anchor {
      point,
      about_mm: tripod.about_mm(shapes.best(), point),
    }))
  }

  var lines = List<Line>()
  if best?.tripod is some(asked) {
    possible = tripods.at_spot(shapes, asked.spot).filter(
      tripod => sheet.ties(mark, tripod.points).size + sheet.tie_count(mark, tripod.points) == 3
    )
    if possible.max_by(tripod => (tripod.points == asked.points, worth(tripod))) is some(tripod) {
      lines = sheet.ties(mark, tripod.points)
    }
  }

  for line in sheet.ties(mark, shapes.placed)
      .sorted_by(line => sheet.path_to(line.other_end(mark), near)) {
    _ = lines.push_unique(line)
  }

  :lines(lines)
}

// No spot need see both ends of a line that leaves the floor.
fn reachable_ends(shapes: Shapes, line: Line) -> List<Point> {
  if shapes.stays_on_floor(shapes.best(), line) { [line.from, line.to] } else { [line.from] }
}

// Each suspect, if it's the blunder, leaves a different shape, so those are rivals to tell apart.
// There has to be a suspect.
pub fn to_single_out(sheet: Worksheet, ranked: [Suspect]) -> Choice {
  claim sheet.allows(result)

  to_tell_apart(
    sheet,
    ranked.filter_map(suspect => suspect.shape),
    ranked.map(suspect => suspect.length.line),
  )
}

// The same for pairs, and for the one suspect that explains as much alone, if there is one.
pub fn to_rule_out(sheet: Worksheet, single: Suspect?, found: [Pair], suspected: [Line]) -> Choice {
  claim sheet.allows(result)

  if found.is_empty() { return to_surround(sheet, suspected) }

  var rivals = found.map(pair => pair.rest)
  if single is some(suspect) and suspect.shape is some(shapes) { rivals.insert(0, shapes) }
  rivals.retain(rival => rival.is_complete())
  if rivals.is_empty() { to_complete(sheet) } else { to_tell_apart(sheet, rivals, suspected) }
}

fn to_tell_apart(sheet: Worksheet, rivals: [Shapes], suspected: [Line]) -> Choice {
  claim sheet.allows(result)

  if rivals.size < 2 or not rivals.all(rival => rival.is_complete()) {
    return to_surround(sheet, suspected)
  }

  placed = rivals[0].placed.filter(point => rivals.all(rival => rival.placed.has(point)))
  lengths = rivals[0].lengths.filter(length => rivals.all(rival => rival.has_placed(length.line)))
  to_decide(sheet, Shapes { ..rivals[0], placed, lengths, fits: rivals.map(rival => rival.best()) })
}

// Lines that reach the ends of these by other ways, for when there's no whole shape to go by.
fn to_surround(sheet: Worksheet, suspected: [Line]) -> Choice {
  claim sheet.allows(result)

  near = suspected[0]
  ends = suspected.flat_map(line => [line.from, line.to])
  lines = sheet.open.filter(line => {
    if ends.has(line.from) {
      return ends.has(line.to) or line.to >= sheet.network.corner_count
    }

    // The request for a mark named the one before it.
    line.from >= sheet.network.corner_count
      and line.to == line.from + 1
      and was_tried_from(sheet, line.from, [near.from, near.to])
  })

  ranked = lines.sorted_by(line => (line.to, sheet.path_to(line.from, near)))
  lines_or_mark(sheet, ranked, [near.from, near.to])
}
