// Chooses which line to measure next. Each choice is a list of lines that aren't measured, blocked
// or given up, with the most useful first and its alternatives after it.
import ./fit { Fit }
import ./inspection { Inspection, least_gain }
import ./network { Network }
import ./pairs { Pair }
import ./precision { Precision }
import ./shape { Shapes }
import ./sharpness
import ./site { Line, Point }
import ./suspects { Suspect }
import ./marks { Offer, Tripod }

// A point that the tape should reach from a new mark, and about how far away, if that matters.
pub data Anchor { point: Point, about_mm: Int? = none }

// A mark is asked for only when no line would do enough good.
pub type Choice = lines(List<Line>) | mark(List<Anchor>)

// `paths[a][b]` is the shortest way from a to b along measured lines. It stands in for a distance
// while the shape isn't known.
pub type Planner {
  network: Network,
  blocked: List<Line>,
  pub readonly open: List<Line>,
  paths: List<List<F64>>,
}

pub fn Planner.new(network: Network, blocked: [Line], given_up: [Line] = []) -> Planner {
  claim every line in result.open {
    not blocked.has(line) and not given_up.has(line) and not network.has(line)
  }

  claim every line in result.open { site.all_lines(network.point_count).has(line) }

  closed = Set.of(blocked + given_up + network.lengths.map(length => length.line))
  open = site.all_lines(network.point_count).filter(line => not closed.has(line))
  Planner { network, blocked: copy blocked, open, paths: network.shortest_paths() }
}

pub spec fn Planner.allows(self, choice: Choice) -> Bool {
  if choice is :lines(lines) {
    every line in lines { @open.has(line) }
  } else {
    true
  }
}

fn Planner.path(self, line: Line) -> F64 { @paths[line.from][line.to] }

pub fn Planner.open_sides(self) -> List<Line> {
  claim every line in result { @open.has(line) }

  site.sides(@network.corner_count).filter(side => @open.has(side))
}

// The open lines from a point to any of these others.
fn Planner.ties(self, point: Point, others: [Point]) -> List<Line> {
  claim every line in result { @open.has(line) }

  others
    .filter(other => other != point)
    .map(other => Line.between(point, other))
    .filter(line => @open.has(line))
}

fn Planner.tie_count(self, point: Point, others: [Point]) -> Int {
  others.count(other => other != point and @network.has(Line.between(point, other)))
}

// A request with no distances names the latest mark too, if that was tried from its points.
// Otherwise it could be the very request that the mark was chalked for.
fn Planner.lines_or_mark(self, take lines: List<Line>, take points: List<Point>) -> Choice {
  claim if result is :lines(chosen) { chosen == old lines }

  if not lines.is_empty() { return :lines(lines) }
  if @marks().last() is some(latest) and @was_tried_from(latest, points) {
    points.push_unique(latest)
  }

  :mark(points.map(point => Anchor { point }))
}

// Whether a mark has some reading, and its line to one of these points is measured or blocked.
fn Planner.was_tried_from(self, mark: Point, points: [Point]) -> Bool {
  is_measured = @network.lengths.any(length => length.line.from == mark or length.line.to == mark)
  is_measured and (@tie_count(mark, points) > 0 or @is_blocked_from(mark, points))
}

fn Planner.is_blocked_from(self, mark: Point, points: [Point]) -> Bool {
  points.any(point => point != mark and @blocked.has(Line.between(point, mark)))
}

fn Planner.marks(self) -> List<Point> {
  List.filled_by(
    @network.point_count - @network.corner_count,
    i => Point(@network.corner_count + i),
  )
}

// Lines that tie another point to those that are placed. Short ones are the least often blocked.
pub fn Planner.to_complete(self) -> Choice {
  claim @allows(result)

  placed = @network.placing_order()
  frontier =
    site.sides(@network.corner_count).filter(side => placed.has(side.from) != placed.has(side.to))
  bridge = frontier.min_by(side => @path(side)) else return @to_start()
  last = if placed.has(bridge.from) { bridge.from } else { bridge.to }
  var ranked = List<((Int, Bool, F64), Line)>()
  for point in 0..@network.point_count {
    invariant every entry in ranked { @open.has(entry.1) }

    if placed.has(point) { continue }

    (needed, ties) = (2 - @tie_count(point, placed), @ties(point, placed))
    if ties.size < needed { continue }

    is_mark = point >= @network.corner_count
    for line in ties {
      reach = if is_mark { @paths[last][line.other_end(point)] } else { @path(line) }
      ranked.push(((needed, is_mark, reach), line))
    }
  }

  // A mark that sees two placed points and the next corner carries the shape on to that corner.
  behind = placed.filter(point => point != last).min_by(point => @paths[last][point])
    else panic("a line has two ends")
  lines = ranked.sorted_by(((rank, _)) => rank).map(((_, line)) => line)
  @lines_or_mark(lines, [last, behind, bridge.other_end(last)])
}

// For when no line from a corner has been measured.
fn Planner.to_start(self) -> Choice {
  claim @allows(result)

  @lines_or_mark(@open.filter(line => line.from < @network.corner_count), [0, 1])
}

fn Planner.path_to(self, point: Point, line: Line) -> F64 {
  @paths[point][line.from] + @paths[point][line.to]
}

// A mark that isn't part of the shape yet, but has enough open lines to become so.
fn Planner.new_mark(self, placed: [Point]) -> Point? {
  for mark in @network.corner_count..@network.point_count {
    ties = @ties(mark, placed).size
    if not placed.has(mark) and ties > 0 and @tie_count(mark, placed) + ties >= 3 { return mark }
  }

  none
}

// Lines whose length tells rival shapes apart. If the installer is shown the first of them, a mark
// goes by that one.
pub fn Planner.to_decide(self, rivals: Shapes, is_shown: Bool = false) -> Choice {
  claim @allows(result)

  shapes = Shapes { ..rivals, fits: rivals.fits.sorted_by(fit => @oddities(rivals, fit)) }
  gap = 4.0 * @network.tolerance
  telling = @open.filter(line => shapes.has_placed(line) and shapes.spread(line) > gap)
  lines = telling.sorted_by(line => (not shapes.stays_on_floor(shapes.fits[0], line), @path(line)))
  if not lines.is_empty() { return :lines(lines) }

  @by_telling_mark(if is_shown { rivals } else { shapes })
}

// For lengths that fit several shapes. If they still do after a mark, a blunder may be why, and
// would put the next mark in the wrong place too. So open lines that nothing checks come before
// that.
pub fn Planner.to_fix(self, rivals: Shapes) -> Choice {
  claim @allows(result)

  choice = @to_decide(rivals)
  if choice is :lines(_) or @marks().is_empty() { return choice }

  precision = Precision(rivals.best(), rivals.lengths)
  unchecked = @open.filter(line => {
    rivals.has_placed(line)
      and not inspection.is_checked(precision, line)
      and rivals.fits.any(fit => rivals.stays_on_floor(fit, line))
  })

  if unchecked.is_empty() { choice } else { :lines(unchecked.sorted_by(line => @path(line))) }
}

// A mark that tells the other shapes from the first, on whose floor it's placed.
fn Planner.by_telling_mark(self, shapes: Shapes) -> Choice {
  claim @allows(result)

  covered = site.all_lines(@network.point_count).filter(line => shapes.has_placed(line))
  unsure = covered.filter(line => shapes.spread(line) > @network.tolerance)
  near = unsure.min_by(line => @path(line)) else covered[0]
  best = @best_offer(shapes, near, tripod => tripod.telling(shapes))
  @by_mark(shapes, near, best, tripod => tripod.telling(shapes))
}

// Counts the measured lines that would be off this fit's floor, and the blocked ones that would be
// on it. That only guides where to look next, and never rules a shape out.
fn Planner.oddities(self, shapes: Shapes, fit: Fit) -> Int {
  sides = site.sides(shapes.corner_count)
  shapes.lengths.count(it => not sides.has(it.line) and not shapes.stays_on_floor(fit, it.line))
    + @blocked.count(
      it => shapes.has_placed(it) and not sides.has(it) and shapes.stays_on_floor(fit, it)
    )
}

// Spare lines, ranked by how much they'd firm up the sides and angles that are in doubt.
pub fn Planner.to_check(self, shapes: Shapes, inspection: Inspection) -> Choice {
  claim @allows(result)

  if inspection.rival is some(rival) {
    return @to_decide(Shapes { ..shapes, fits: [shapes.best(), rival] }, is_shown: true)
  }

  usable =
    @open.filter(line => shapes.has_placed(line) and shapes.stays_on_floor(shapes.fits[0], line))
  gains = usable.map(line => (line, inspection.line_gain(line)))
  near = inspection.doubts.first()?.side else site.sides(@network.corner_count)[0]
  is_chalked = @new_mark(shapes.placed) is not none
  useful = gaining(gains, least_gain)
  if not is_chalked and not useful.is_empty() { return :lines(useful) }

  best = @best_offer(shapes, near, tripod => tripod.gain(inspection))
  is_close = inspection.doubts.all(doubt => doubt.variance <= 2.0 * doubt.goal)
  if not is_chalked and is_close and best is some(offer) {
    cheaper = gaining(gains, max(offer.worth / lines_per_mark, slightest_gain))
    if not cheaper.is_empty() { return :lines(cheaper) }
  }

  @by_mark(shapes, near, best, tripod => tripod.gain(inspection))
}

// A mark takes three readings and the chalking, and there's only room for so many. So once the
// doubts are nearly settled, a line comes first unless the mark is worth this many of it. Any
// earlier, that would only draw out a survey that may be too thin to finish.
const lines_per_mark = 4.0

// Less than this is nothing, even if no mark would do better.
const slightest_gain = 0.002

// The lines that gain at least this much, the best first.
fn gaining(gains: [(Line, F64)], least: F64) -> List<Line> {
  claim every line in result {
    any entry in gains { entry.0 == line }
  }

  gains
    .filter(((_, gain)) => gain >= least)
    .sorted_by(((_, gain)) => -gain)
    .map(((line, _)) => line)
}

// Lines that could show that a crossed outline is a sound one after all.
pub fn Planner.to_firm_up(self, crossed: Shapes) -> List<Line> {
  claim every line in result { @open.has(line) }

  loose = sharpness.loose_angles(crossed, @network.tolerance) else return []
  @open
    .filter(line => crossed.has_placed(line) and loose.gain(line) >= least_gain)
    .sorted_by(line => -loose.gain(line))
}

// The best mark that hasn't been chalked and measured. Requests aren't stored, so that goes by the
// marks that there are. One that's still being measured doesn't count, so this gives what it's for.
fn Planner.best_offer(self, shapes: Shapes, near: Line, worth: fn(Tripod) -> F64) -> Offer? {
  chalked = @new_mark(shapes.placed)
  latest = @marks().filter(mark => chalked != mark).last()
  (fit, placed) = (shapes.best(), @marks().filter(mark => shapes.placed.has(mark)))
  marks.best_offer(shapes, near, worth, tripod => {
    placed.any(mark => tripod.leads_to(mark, fit))
      or (latest is some(mark) and @may_be_answer(mark, tripod.points, placed.has(mark)))
  })
}

// Whether a mark may have been chalked for a request that named these points, however far it is
// from where that meant.
fn Planner.may_be_answer(self, mark: Point, points: [Point], is_placed: Bool) -> Bool {
  if not is_placed { return @was_tried_from(mark, points) }

  ties = @tie_count(mark, points)
  ties == points.size or (ties > 0 and @is_blocked_from(mark, points))
}

// Asks for a mark where it's worth the most, or for the lines of the one that was just chalked. If
// no spot can be worked out, the mark goes anywhere that `near` can be reached from.
fn Planner.by_mark(
  self,
  shapes: Shapes,
  near: Line,
  best: Offer?,
  worth: fn(Tripod) -> F64,
) -> Choice {
  claim @allows(result)

  mark = @new_mark(shapes.placed) else {
    tripod = best?.tripod else return @lines_or_mark([], reachable_ends(shapes, near))
    return :mark(tripod.points.map(point => Anchor {
      point,
      about_mm: tripod.about_mm(shapes.best(), point),
    }))
  }

  var lines = List<Line>()
  if best?.tripod is some(asked) {
    possible = marks.tripods(shapes, asked.spot)
      .filter(tripod => @ties(mark, tripod.points).size + @tie_count(mark, tripod.points) == 3)
    if possible.max_by(tripod => (tripod.points == asked.points, worth(tripod))) is some(tripod) {
      lines = @ties(mark, tripod.points)
    }
  }

  for line in @ties(mark, shapes.placed).sorted_by(line => @path_to(line.other_end(mark), near)) {
    _ = lines.push_unique(line)
  }

  :lines(lines)
}

// No spot need see both ends of a line that leaves the floor.
fn reachable_ends(shapes: Shapes, line: Line) -> List<Point> {
  if shapes.stays_on_floor(shapes.best(), line) { [line.from, line.to] } else { [line.from] }
}

// Each suspect, if it's the blunder, leaves a different shape, so those are rivals to tell apart.
// There has to be a suspect.
pub fn Planner.to_single_out(self, ranked: [Suspect]) -> Choice {
  claim @allows(result)

  @to_tell_apart(
    ranked.filter_map(suspect => suspect.shape),
    ranked.map(suspect => suspect.length.line),
  )
}

// The same for pairs, and for the one suspect that explains as much alone, if there is one.
pub fn Planner.to_rule_out(self, single: Suspect?, found: [Pair], suspected: [Line]) -> Choice {
  claim @allows(result)

  if found.is_empty() { return @to_surround(suspected) }

  var rivals = found.map(pair => pair.rest)
  if single is some(suspect) and suspect.shape is some(shapes) { rivals.insert(0, shapes) }
  rivals.retain(rival => rival.is_complete())
  if rivals.is_empty() { @to_complete() } else { @to_tell_apart(rivals, suspected) }
}

fn Planner.to_tell_apart(self, rivals: [Shapes], suspected: [Line]) -> Choice {
  claim @allows(result)

  if rivals.size < 2 or not rivals.all(rival => rival.is_complete()) {
    return @to_surround(suspected)
  }

  placed = rivals[0].placed.filter(point => rivals.all(rival => rival.placed.has(point)))
  lengths = rivals[0].lengths.filter(length => rivals.all(rival => rival.has_placed(length.line)))
  @to_decide(Shapes { ..rivals[0], placed, lengths, fits: rivals.map(rival => rival.best()) })
}

// Lines that reach the ends of these by other ways, for when there's no whole shape to go by.
fn Planner.to_surround(self, suspected: [Line]) -> Choice {
  claim @allows(result)

  near = suspected[0]
  ends = suspected.flat_map(line => [line.from, line.to])
  lines = @open.filter(line => {
    if ends.has(line.from) { return ends.has(line.to) or line.to >= @network.corner_count }

    // The request for a mark named the one before it.
    line.from >= @network.corner_count
      and line.to == line.from + 1
      and @was_tried_from(line.from, [near.from, near.to])
  })

  ranked = lines.sorted_by(line => (line.to, @path_to(line.from, near)))
  @lines_or_mark(ranked, [near.from, near.to])
}
