// The readings that a disagreement rests on. The suspects aren't enough to go by: with ordinary
// scatter in the other readings, leaving the wrong one out may not make them agree, and leaving a
// right one out may.
import ./polygon
import ./precision { Precision }
import ./shape { Shapes }
import ./site { Line }

// `all` has the worst-fitting line first, and `foremost` has those that fit at least half as badly
// as that one. `is_slight` says that a few millimeters on several lines could be all there is to
// it.
// `is_crossed` says that the lengths agree, or nearly, on an outline that counts as crossed.
pub data Dispute { all: List<Line>, foremost: List<Line>, is_slight: Bool, is_crossed: Bool }

pub fn Dispute.new(shapes: Shapes, tolerance: Int) -> Dispute {
  precision = Precision(shapes.best(), shapes.lengths)
  rows = precision.worst_first()
  worst = precision.surprise(rows[0])
  foremost = rows.filter(row => precision.surprise(row) >= worst / 2.0)
  is_close = worst <= F64(tolerance)
  crosses = shapes.is_complete() and polygon.counts_as_crossed(shapes.floor())
  is_crossed = shapes.verdict is :crossed or (is_close and crosses)
  Dispute {
    all: rows.map(row => row.length.line),
    foremost: foremost.map(row => row.length.line),
    is_slight: is_close and not is_crossed,
    is_crossed,
  }
}
