// Which of a survey's lines are measured, which are blocked, and which are open to be asked for.
import ./network { Network }
import ./site { Line, Point }

// `paths[a][b]` is the shortest way from a to b along measured lines. It stands in for a distance
// while the shape isn't known.
pub type Worksheet {
  pub readonly network: Network,
  pub readonly blocked: List<Line>,
  pub readonly open: List<Line>,
  paths: List<List<F64>>,
}

pub fn Worksheet.new(network: Network, blocked: [Line], given_up: [Line] = []) -> Worksheet {
  claim every line in result.open {
    not blocked.has(line) and not given_up.has(line) and not network.has(line)
  }

  claim every line in result.open { site.all_lines(network.point_count).has(line) }

  closed = Set.of(blocked + given_up + network.lengths.map(length => length.line))
  open = site.all_lines(network.point_count).filter(line => not closed.has(line))
  Worksheet { network, blocked: copy blocked, open, paths: network.shortest_paths() }
}

// A mark is asked for only when no line would do enough good.
pub type Choice = lines(List<Line>) | mark(List<Anchor>)

// A point that the tape should reach from a new mark, and about how far away, if that matters.
pub data Anchor { point: Point, about_mm: Int? = none }

pub spec fn Worksheet.allows(self, choice: Choice) -> Bool {
  if choice is :lines(lines) {
    every line in lines { @open.has(line) }
  } else {
    true
  }
}

pub fn Worksheet.open_sides(self) -> List<Line> {
  claim every line in result { @open.has(line) }

  site.sides(@network.corner_count).filter(side => @open.has(side))
}

pub fn Worksheet.marks(self) -> List<Point> {
  List.filled_by(
    @network.point_count - @network.corner_count,
    i => Point(@network.corner_count + i),
  )
}

// The open lines from a point to any of these others.
pub fn Worksheet.ties(self, point: Point, others: [Point]) -> List<Line> {
  claim every line in result { @open.has(line) }

  others
    .filter(other => other != point)
    .map(other => Line.between(point, other))
    .filter(line => @open.has(line))
}

// How many of these others a point is measured from.
pub fn Worksheet.tie_count(self, point: Point, others: [Point]) -> Int {
  others.count(other => other != point and @network.has(Line.between(point, other)))
}

pub fn Worksheet.is_blocked_from(self, mark: Point, points: [Point]) -> Bool {
  points.any(point => point != mark and @blocked.has(Line.between(point, mark)))
}

pub fn Worksheet.path_between(self, a: Point, b: Point) -> F64 { @paths[a][b] }

pub fn Worksheet.path(self, line: Line) -> F64 { @paths[line.from][line.to] }

pub fn Worksheet.path_to(self, point: Point, line: Line) -> F64 {
  @paths[point][line.from] + @paths[point][line.to]
}
