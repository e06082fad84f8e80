// Balconies whose true shapes are known. Their points are called A, B, C and so on.
import vectors { vec2 }
import ./fit { Position }
import ./network { Network }
import ./notebook { Length }
import ./railing { Limits }
import ./order { Order }
import ./outline { Corner, Extent, Outline, Side }
import ./polygon
import ./site { Line, Site }
import ./survey { Survey }
import ./workshop { Workshop }

pub const usual = Limits {
  max_post_spacing_mm: 1200,
  max_gap_mm: 99,
  post_width_mm: 40,
  bar_width_mm: 12,
  post_length_mm: 1100,
  bar_length_mm: 950,
}

pub fn at(points: [(Int, Int)]) -> List<Position> { points.map(((x, y)) => vec2(F64(x), F64(y))) }

pub fn skewed() -> List<Position> { at([(0, 0), (3200, 0), (3130, 1480), (40, 1530)]) }

pub fn l_shaped() -> List<Position> {
  at([(0, 0), (5000, 0), (5000, 1400), (1500, 1400), (1500, 4000), (0, 4000)])
}

// An L whose inner corner is D.
pub fn small_l() -> List<Position> {
  at([(0, 0), (4000, 0), (4000, 1500), (1500, 1500), (1500, 3500), (0, 3500)])
}

// A curved front, made of many short sides.
pub fn curved(corner_count: Size) -> List<Position> {
  List.filled_by(corner_count, i => {
    angle = 3.0 * F64(i) / F64(corner_count - 1)
    vec2(4000.0 * angle.cos(), 2500.0 * angle.sin())
  })
}

pub fn network(corner_count: Size, take lengths: List<Length>, mark_count: Size = 0) -> Network {
  Network { corner_count, point_count: corner_count + mark_count, lengths, tolerance: 5.0 }
}

// Its corners are named P0, P1 and so on, and its marks go on from there with M.
pub fn survey_with(corner_count: Size, lengths: [Length], mark_count: Size = 0) -> Survey {
  corners = List.filled_by(corner_count, i => site.PointName("P{i}"))
  marks = List.filled_by(mark_count, i => site.PointName("M{corner_count + i}"))
  plan = Site { corners, direction: :counterclockwise, marks }
  var survey = Survey { name: "Balcony", site: plan, tolerance: 5 }
  for each_length in lengths { survey.notebook.record(each_length, Moment.epoch()) }
  survey
}

pub fn line(name: Str) -> Line { Line.between(Int(name[0] - 'A'), Int(name[1] - 'A')) }

pub fn true_mm(points: [Position], of: Line) -> Int {
  (points[of.to] - points[of.from]).length().round().to_int() else panic("not a length")
}

// Exact readings of some lines, such as "AB BC AC".
pub fn measured(points: [Position], names: Str) -> List<Length> {
  names.words().map(name => Length { line: line(name), mm: true_mm(points, line(name)) })
}

// Exact readings between every two points, even two that are on one spot.
pub fn every_line(points: [Position]) -> List<Length> {
  site.all_lines(points.size).map(it => Length { line: it, mm: max(true_mm(points, it), 1) })
}

pub fn length(name: Str, mm: Int) -> Length { Length { line: line(name), mm } }

pub fn is_near(value: F64, expected: F64, within: F64) -> Bool {
  (value - expected).abs() <= within
}

// An outline whose sides were each measured and checked at just these lengths.
fn confirmed(take corners: List<Corner>, lengths: [Extent], tolerance: Int = 5) -> Outline {
  sides = lengths.map(mm => Side { length_mm: mm, measured_mm: mm, check_mm: mm })
  Outline.if_confirmed(corners, sides, tolerance) else panic("its checks agree")
}

// The outline that exact readings give for a floor whose first side starts the x axis.
pub fn outline_of(floor: [Position]) -> Outline {
  corners = List.filled_by(floor.size, i => Corner {
    x_mm: floor[i].x.round().to_int() else panic("it's finite"),
    y_mm: floor[i].y.round().to_int() else panic("it's finite"),
    angle: polygon.shown_angle(floor, i),
  })

  confirmed(corners, site.sides(floor.size).map(side => Extent(true_mm(floor, side))))
}

// Whether each side is one of some walls, such as "AB DA".
pub fn wall_list(corner_count: Size, walls: Str) -> List<Bool> {
  site.sides(corner_count).map(side => walls.words().any(name => line(name) == side))
}

pub const forge = Workshop { code: "code", name: "Forge", max_tolerance: 5, limits: usual }

// An order for sides of these lengths. Its angles mean nothing.
pub fn order_for(lengths: [Extent], walls: Str, tolerance: Int = 5) -> Order {
  corners = List.filled_by(lengths.size, i => site.PointName("P{i}"))
  plan = Site { corners, direction: :clockwise, walls: walls.words().map(name => line(name)) }
  outline = confirmed(lengths.map(_ => Corner { x_mm: 0, y_mm: 0, angle: 90 }), lengths, tolerance)
  Order(Survey { name: "Porch", site: plan, tolerance }, "ann", outline, forge)
}
