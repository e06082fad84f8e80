// The current lengths of a survey, seen as a graph. This is all that the geometry gets to know.
import ./notebook { Length }
import ./site { Line, Point }

// Points below `corner_count` are corners, and the rest are marks on the floor.
pub data Network { corner_count: Size, point_count: Size, lengths: List<Length>, tolerance: F64 }

pub fn Network.has(self, line: Line) -> Bool { @lengths.any(length => length.line == line) }

pub fn Network.without(self, line: Line) -> Network {
  claim every length in result.lengths { length.line != line }

  Network { ..self, lengths: @lengths.filter(length => length.line != line) }
}

// For each point, the other end and the length of each line that's measured from it.
pub fn Network.neighbors(self) -> List<List<(Point, F64)>> {
  var lists = List.filled(@point_count, List<(Point, F64)>())
  for Length { line, mm } in @lengths {
    lists[line.from].push((line.to, F64(mm)))
    lists[line.to].push((line.from, F64(mm)))
  }

  lists
}

// The shortest way between each two points along measured lines. It's infinite if there's none.
pub fn Network.shortest_paths(self) -> List<List<F64>> {
  var paths = List.filled(@point_count, List.filled(@point_count, F64.infinity()))
  for point, ties in @neighbors() {
    paths[point][point] = 0.0
    for (other, mm) in ties { paths[point][other] = mm }
  }

  for via in 0..@point_count {
    for a in 0..@point_count {
      for b in 0..@point_count {
        paths[a][b] = min(paths[a][b], paths[a][via] + paths[via][b])
      }
    }
  }

  paths
}

// Two lengths only locate a mark. It takes a third before the mark says anything about the outline.
pub fn Network.without_idle_marks(self) -> Network {
  claim result.corner_count == @corner_count
  claim every length in result.lengths { @lengths.has(length) }
  claim every length in @lengths {
    length.line.to >= @corner_count or result.lengths.has(length)
  }

  var network = copy self
  loop {
    neighbors = network.neighbors()
    is_idle =
      List.filled_by(@point_count, point => point >= @corner_count and neighbors[point].size < 3)
    count = network.lengths.size
    network.lengths.retain(length => not (is_idle[length.line.from] or is_idle[length.line.to]))
    if network.lengths.size == count { return network }
  }
}

// Returns an order of points that starts with a measured line, and in which each later point is
// measured from at least two earlier ones. It has as many corners as any such order.
pub fn Network.placing_order(self) -> List<Point> {
  neighbors = @neighbors()
  var best = List<Point>()
  for Length { line, .. } in @lengths {
    if best.has(line.from) and best.has(line.to) { continue }

    order = grow(neighbors, line)
    if @reach(order) > @reach(best) { best = order }
  }

  best
}

fn Network.reach(self, order: [Point]) -> (Int, Int) {
  (order.count(point => point < @corner_count), order.size)
}

// The best-tied point goes next, so that wrong folds are ruled out as early as they can be.
fn grow(neighbors: [List<(Point, F64)>], seed: Line) -> List<Point> {
  var order = List<Point>(), ties = List.filled(neighbors.size, 0)
  var waiting = List.filled_by(neighbors.size, point => Point(point)), next = seed.from
  loop {
    order.push(next)
    waiting.retain(point => point != next)
    for (other, _) in neighbors[next] { ties[other] += 1 }

    if order.size == 1 {
      next = seed.to
    } else {
      next = waiting.max_by(point => (ties[point], neighbors[point].size)) else return order
      if ties[next] < 2 { return order }
    }
  }
}
