// Chooses which line to measure next. Each choice is a list of lines that aren't measured, blocked
// or given up, with the most useful first and its alternatives after it. If no line would do enough
// good, marks.stet chooses a mark.
import ./fit { Fit }
import ./inspection { Inspection, least_gain }
import ./marks
import ./pairs { Pair }
import ./precision { Precision }
import ./shape { Shapes }
import ./sharpness
import ./site { Line }
import ./suspects { Suspect }
import ./worksheet { Choice, Worksheet }

// Lines that tie another point to those that are placed. Short ones are the least often blocked.
pub fn to_complete(sheet: Worksheet) -> Choice {
  claim sheet.allows(result)

  placed = sheet.network.placing_order()
  frontier = site.sides(sheet.network.corner_count)
    .filter(side => placed.has(side.from) != placed.has(side.to))
  bridge = frontier.min_by(side => sheet.path(side)) else return to_start(sheet)
  last = if placed.has(bridge.from) { bridge.from } else { bridge.to }
  var ranked = List<((Int, Bool, F64), Line)>()
  for point in 0..sheet.network.point_count {
    invariant every entry in ranked { sheet.open.has(entry.1) }

    if placed.has(point) { continue }

    (needed, ties) = (2 - sheet.tie_count(point, placed), sheet.ties(point, placed))
    if ties.size < needed { continue }

    is_mark = point >= sheet.network.corner_count
    for line in ties {
      reach = if is_mark {
        sheet.path_between(last, line.other_end(point))
      } else {
        sheet.path(line)
      }

      ranked.push(((needed, is_mark, reach), line))
    }
  }

  // A mark that sees two placed points and the next corner carries the shape on to that corner.
  behind = placed.filter(point => point != last).min_by(point => sheet.path_between(last, point))
    else panic("a line has two ends")
  lines = ranked.sorted_by(((rank, _)) => rank).map(((_, line)) => line)
  any_of(lines) else marks.to_reach(sheet, [last, behind, bridge.other_end(last)])
}

// For when no line from a corner has been measured.
fn to_start(sheet: Worksheet) -> Choice {
  claim sheet.allows(result)

  any_of(sheet.open.filter(line => line.from < sheet.network.corner_count))
    else marks.to_reach(sheet, [0, 1])
}

fn any_of(take lines: List<Line>) -> Choice? {
  if lines.is_empty() { none } else { Choice.lines(lines) }
}

// Tells rival shapes apart, when the installer is shown none of them.
pub fn to_decide(sheet: Worksheet, rivals: Shapes) -> Choice {
  claim sheet.allows(result)

  shapes = likeliest_first(sheet, rivals)
  any_of(telling_lines(sheet, shapes)) else marks.to_tell_apart(sheet, shapes)
}

// Lines whose length tells these shapes apart. Those on the first one's floor come first.
fn telling_lines(sheet: Worksheet, shapes: Shapes) -> List<Line> {
  claim every line in result { sheet.open.has(line) }

  gap = 4.0 * sheet.network.tolerance
  sheet.open
    .filter(line => shapes.has_placed(line) and shapes.spread(line) > gap)
    .sorted_by(line => (not shapes.stays_on_floor(shapes.fits[0], line), sheet.path(line)))
}

fn likeliest_first(sheet: Worksheet, rivals: Shapes) -> Shapes {
  Shapes { ..rivals, fits: rivals.fits.sorted_by(fit => oddities(sheet, rivals, fit)) }
}

// Counts the measured lines that would be off this fit's floor, and the blocked ones that would be
// on it. That only guides where to look next, and never rules a shape out.
fn oddities(sheet: Worksheet, shapes: Shapes, fit: Fit) -> Int {
  sides = site.sides(shapes.corner_count)
  shapes.lengths.count(it => not sides.has(it.line) and not shapes.stays_on_floor(fit, it.line))
    + sheet.blocked.count(
      it => shapes.has_placed(it) and not sides.has(it) and shapes.stays_on_floor(fit, it)
    )
}

// For lengths that fit several shapes. If they still do after a mark, a blunder may be why, and
// would put the next mark in the wrong place too. So open lines that nothing checks come before
// that.
pub fn to_fix(sheet: Worksheet, rivals: Shapes) -> Choice {
  claim sheet.allows(result)

  choice = to_decide(sheet, rivals)
  if choice is :lines(_) or sheet.marks().is_empty() { return choice }

  precision = Precision(rivals.best(), rivals.lengths)
  unchecked = sheet.open.filter(line => {
    rivals.has_placed(line)
      and not inspection.is_checked(precision, line)
      and rivals.fits.any(fit => rivals.stays_on_floor(fit, line))
  })

  if unchecked.is_empty() { choice } else { :lines(unchecked.sorted_by(line => sheet.path(line))) }
}

// Spare lines, ranked by how much they'd firm up the sides and angles that are in doubt.
pub fn to_check(sheet: Worksheet, shapes: Shapes, inspection: Inspection) -> Choice {
  claim sheet.allows(result)

  if inspection.rival is some(rival) {
    // A mark goes by the outline that the installer is shown, even if its rival is likelier.
    rivals = Shapes { ..shapes, fits: [shapes.best(), rival] }
    return any_of(telling_lines(sheet, likeliest_first(sheet, rivals)))
      else marks.to_tell_apart(sheet, rivals)
  }

  usable = sheet.open.filter(
    line => shapes.has_placed(line) and shapes.stays_on_floor(shapes.fits[0], line)
  )
  gains = usable.map(line => (line, inspection.line_gain(line)))
  useful = gaining(gains, least_gain)
  if not useful.is_empty() and marks.unfinished(sheet, shapes) is none { return :lines(useful) }

  mark = marks.to_check(sheet, shapes, inspection)
  is_close = inspection.doubts.all(doubt => doubt.variance <= 2.0 * doubt.goal)
  if is_close and mark.worth is some(worth) {
    return any_of(gaining(gains, max(worth / lines_per_mark, slightest_gain))) else mark.choice
  }

  mark.choice
}

// A mark takes three readings and the chalking, and there's only room for so many. So once the
// doubts are nearly settled, a line comes first unless the mark is worth this many of it. Any
// earlier, that would only draw out a survey that may be too thin to finish.
const lines_per_mark = 4.0

// Less than this is nothing, even if no mark would do better.
const slightest_gain = 0.002

// The lines that gain at least this much, the best first.
fn gaining(gains: [(Line, F64)], least: F64) -> List<Line> {
  claim every line in result {
    any entry in gains { entry.0 == line }
  }

  gains
    .filter(((_, gain)) => gain >= least)
    .sorted_by(((_, gain)) => -gain)
    .map(((line, _)) => line)
}

// Lines that could show that a crossed outline is a sound one after all, if there are any.
pub fn to_firm_up(sheet: Worksheet, crossed: Shapes) -> Choice? {
  claim if result is some(choice) { sheet.allows(choice) }

  loose = try sharpness.loose_angles(crossed, sheet.network.tolerance)
  lines = sheet.open.filter(line => crossed.has_placed(line) and loose.gain(line) >= least_gain)
  any_of(lines.sorted_by(line => -loose.gain(line)))
}

// Each suspect, if it's the blunder, leaves a different shape, so those are rivals to tell apart.
// There has to be a suspect.
pub fn to_single_out(sheet: Worksheet, ranked: [Suspect]) -> Choice {
  claim sheet.allows(result)

  to_tell_apart(
    sheet,
    ranked.filter_map(suspect => suspect.shape),
    ranked.map(suspect => suspect.length.line),
  )
}

// The same for pairs, and for the one suspect that explains as much alone, if there is one.
pub fn to_rule_out(sheet: Worksheet, single: Suspect?, found: [Pair], suspected: [Line]) -> Choice {
  claim sheet.allows(result)

  if found.is_empty() { return to_surround(sheet, suspected) }

  var rivals = found.map(pair => pair.rest)
  if single is some(suspect) and suspect.shape is some(shapes) { rivals.insert(0, shapes) }
  rivals.retain(rival => rival.is_complete())
  if rivals.is_empty() { to_complete(sheet) } else { to_tell_apart(sheet, rivals, suspected) }
}

fn to_tell_apart(sheet: Worksheet, rivals: [Shapes], suspected: [Line]) -> Choice {
  claim sheet.allows(result)

  if rivals.size < 2 or not rivals.all(rival => rival.is_complete()) {
    return to_surround(sheet, suspected)
  }

  placed = rivals[0].placed.filter(point => rivals.all(rival => rival.placed.has(point)))
  lengths = rivals[0].lengths.filter(length => rivals.all(rival => rival.has_placed(length.line)))
  to_decide(sheet, Shapes { ..rivals[0], placed, lengths, fits: rivals.map(rival => rival.best()) })
}

// Lines that reach the ends of these by other ways, for when there's no whole shape to go by.
fn to_surround(sheet: Worksheet, suspected: [Line]) -> Choice {
  claim sheet.allows(result)

  near = suspected[0]
  ends = suspected.flat_map(line => [line.from, line.to])
  links = marks.named_links(sheet, [near.from, near.to])
  lines = sheet.open.filter(line => {
    is_to_mark = line.to >= sheet.network.corner_count
    links.has(line) or (ends.has(line.from) and (is_to_mark or ends.has(line.to)))
  })

  any_of(lines.sorted_by(line => (line.to, sheet.path_to(line.from, near))))
    else marks.to_reach(sheet, [near.from, near.to])
}
