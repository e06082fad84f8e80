// Two wrong readings can agree with each other, and make a right one look like the blunder. So
// before one is struck out, this looks for pairs that would explain the disagreement too.
import ./network { Network }
import ./precision { Precision }
import ./shape { Shapes }
import ./site { Line }

// Two lines without which all the others agree, and the shapes that those then make.
pub data Pair { lines: [Line; 2], rest: Shapes }

// `is_all` is false if the search stopped early, so that some other pair could be to blame.
pub data Pairs { found: List<Pair> = [], is_all: Bool = true }

// Each try rebuilds the whole shape, so only this many of the worst-fitting readings are tried as
// the first of a pair, and as the second for each of those. It can't be just a few, since all the
// readings that share one spare length fit equally badly.
const max_tried = 24

// Where many corners have few spare lengths, each try has many folds to go through, and all the
// tries would take longer than a request may. This is about 5 seconds of `Shapes.work`.
const work_limit = 5e9

// `single` is the line that explains the disagreement alone, if one does. It's in no pair, and a
// pair has to leave about as good a fit as it does.
pub fn find(
  network: Network,
  disputed: Shapes,
  single: Line?,
  max_work: F64 = work_limit,
) -> Pairs {
  max_cost = match single {
    some(line) =>
      shape.reconstruct(network.without(line)).best().cost + network.tolerance.powi(2) / 2.0
    none => F64.infinity()
  }

  var pairs = List<Pair>(), work = 0.0
  for first in misfits(disputed, single, least_share: 0.0).first_items(max_tried) {
    if work > max_work { return Pairs { found: pairs, is_all: false } }

    others = network.without(first)
    remaining = shape.reconstruct(others)
    work += remaining.work
    if not remaining.is_disputed() { continue }

    for second in misfits(remaining, single, least_share: 0.5).first_items(max_tried) {
      if pairs.any(pair => pair.lines == [second, first]) { continue }
      if work > max_work { return Pairs { found: pairs, is_all: false } }

      // The rest are judged leniently, so that their ordinary scatter can't hide the true pair.
      lenient = Network { ..others.without(second), tolerance: 2.0 * network.tolerance }
      rest = shape.reconstruct(lenient)
      work += rest.work
      if rest.is_disputed() or rest.fits.all(fit => fit.cost > max_cost) { continue }

      pair = Pair { lines: [first, second], rest }
      if not pair.is_harmless(network) { pairs.push(pair) }
    }
  }

  Pairs { found: pairs }
}

// The lines that account for at least this share of the misfit, the worst first.
fn misfits(disputed: Shapes, skipped: Line?, least_share: F64) -> List<Line> {
  precision = Precision(disputed.best(), disputed.lengths)
  precision.worst_first()
    .filter(row => precision.surprise(row).powi(2) >= least_share * precision.fit.cost)
    .map(row => row.length.line)
    .filter(line => skipped != line)
}

// Scatter alone can always be put down to some pair. An error of up to this many tolerances is one
// that could pass in a single reading, so it isn't worth new lines.
const harmless_error = 6.0

fn Pair.is_harmless(self, network: Network) -> Bool {
  limit = harmless_error * network.tolerance
  network.lengths.filter(length => @lines.has(length.line)).all(length => {
    @rest.has_placed(length.line) and @rest.fits.any(fit => fit.residual(length).abs() <= limit)
  })
}

pub fn Pairs.could_be_to_blame(self) -> Bool { not @found.is_empty() or not @is_all }

// The lines that are wrong whichever pair is to blame.
pub fn Pairs.in_all(self) -> List<Line> {
  if not @is_all { return [] }

  first = @found.first() else return []
  first.lines.filter(line => @found.all(pair => pair.lines.has(line)))
}

// These lines, and then the others that are in some pair.
pub fn Pairs.along_with(self, take lines: List<Line>) -> List<Line> {
  for pair in @found {
    for line in pair.lines { _ = lines.push_unique(line) }
  }

  lines
}
