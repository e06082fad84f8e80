// A balcony as the installer describes it: its named points, and the lines between them.
import json { Json }
import unicode

pub const max_corners = 24
pub const max_marks = 24

pub type PointName = Text
  where 1 <= it.char_count() <= 24 and not unicode.trim(it).is_empty(),
    "must have 1 to 24 characters"

// A point's number. The corners come first, in their order around the outline, and then the marks.
pub type Point = Size

// A straight line between two points. It's the same line from either end.
pub data Line { from: Point, to: Point } where from < to

pub fn Line.between(a: Point, b: Point) -> Line {
  require a != b

  Line { from: min(a, b), to: max(a, b) }
}

pub fn Line.other_end(self, end: Point) -> Point {
  if end == @from { @to } else { @from }
}

// Returns the sides of an outline. Side i goes from corner i to the next one.
pub fn sides(corner_count: Size) -> List<Line> {
  require corner_count >= 3

  List.filled_by(corner_count, i => Line.between(i, (i + 1) % corner_count))
}

pub fn all_lines(point_count: Size) -> List<Line> {
  var lines = List<Line>()
  for to in 0..point_count {
    for from in 0..to { lines.push(Line { from, to }) }
  }

  lines
}

// Which way the corners were named, as seen from above. Lengths can't tell a balcony from its
// mirror image, so this has no default.
pub type Direction = clockwise | counterclockwise

// A line as a client names it.
pub data Ends is Json { from: PointName, to: PointName }

pub type Corners = List<PointName> where 3 <= it.size <= max_corners, "must list 3 to 24 corners"

pub data Site {
  corners: Corners,
  direction: Direction,
  walls: List<Line> = [],       // the sides that get no railing
  marks: List<PointName> = [],  // spots on the floor to measure from, which aren't on the outline
  blocked: List<Line> = [],     // lines that the tape can't follow
}

pub type SiteError =
  | name_taken
  | unknown_point
  | same_point
  | not_a_side
  | no_railing
  | too_many_marks

pub fn Site.new(take corners: Corners, direction: Direction, walls: [Ends]) -> Site {
  if Set.of(corners.map(name => unicode.name_key(name))).size < corners.size {
    fail SiteError.name_taken
  }

  var site = Site { corners, direction }
  for ends in walls {
    wall = site.line(ends)
    if not site.sides().has(wall) { fail SiteError.not_a_side }
    _ = site.walls.push_unique(wall)
  }

  if site.walls.size == site.corners.size { fail SiteError.no_railing }
  site
}

pub fn Site.sides(self) -> List<Line> { sides(@corners.size) }

pub fn Site.point_count(self) -> Size { @corners.size + @marks.size }

pub fn Site.name(self, point: Point) -> Str {
  if point < @corners.size { @corners[point] } else { @marks[point - @corners.size] }
}

fn Site.find(self, name: Str) -> Point? {
  key = unicode.name_key(name)
  (@corners + @marks).find_where(each => unicode.name_key(each) == key)
}

pub fn Site.add_mark(edit self, take name: PointName) {
  if @find(name) is not none { fail SiteError.name_taken }
  if @marks.size >= max_marks { fail SiteError.too_many_marks }
  @marks.push(name)
}

pub fn Site.set_blocked(edit self, line: Line, is_blocked: Bool) {
  @blocked.retain(other => other != line)
  if is_blocked { @blocked.push(line) }
}

pub fn Site.line(self, ends: Ends) -> Line {
  from = @find(ends.from) else fail SiteError.unknown_point
  to = @find(ends.to) else fail SiteError.unknown_point
  if from == to { fail SiteError.same_point }
  Line.between(from, to)
}

pub fn Site.ends(self, line: Line) -> Ends { Ends { from: @name(line.from), to: @name(line.to) } }
