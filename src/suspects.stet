// Finds the likeliest blunder among lengths that disagree. Each reading is left out in turn. If the
// rest then agree, they say what it should have been, and it's more suspect if a common slip of the
// finger turns that into what was typed. With one spare length, that's all there is to go on.
import math { tau }
import ./cholesky { dot }
import ./fit { Fit }
import ./network { Network }
import ./notebook { Length }
import ./outline { Extent, extent }
import ./precision { Precision, Row }
import ./shape { Shapes }
import ./slips { Slip }

// `explains_all` says that all the other readings agree without this one. `expected_mm` is what
// those around it give, if they can say, and `shape` is the one that they then make.
pub data Suspect {
  length: Length,
  explains_all: Bool = false,
  expected_mm: Extent? = none,
  slip: Slip? = none,
  shape: Shapes? = none,
}

// `weight` is the logarithm of a likelihood.
data Theory { suspect: Suspect, weight: F64 }

// Each try rebuilds the whole shape, so only this many of the worst-fitting readings are tried.
const max_tried = 24

// Returns at least one suspect, the likeliest first.
pub fn rank(network: Network, disputed: Shapes) -> List<Suspect> {
  worst = Precision(disputed.best(), disputed.lengths).worst_first()
  tried = worst.first_items(max_tried)
  whole = explanations(network, disputed, tried)
  if not whole.is_empty() {
    return whole.map(suspect => Suspect { ..suspect, explains_all: true })
  }

  // There may be a second blunder elsewhere, so look only at the part that was found to disagree.
  if disputed.lengths.size < network.lengths.size {
    local = explanations(Network { ..network, lengths: disputed.lengths }, disputed, tried)
    if not local.is_empty() { return local }
  }

  tried.map(row => Suspect { length: row.length })
}

// Returns those of these readings without which the rest agree, the likeliest first.
fn explanations(network: Network, disputed: Shapes, tried: [Row]) -> List<Suspect> {
  var theories = List<Theory>()
  for row in tried {
    rest = shape.reconstruct(network.without(row.length.line))
    if rest.is_disputed() { continue }

    if disputed.placed.all(point => rest.placed.has(point)) {
      theories.push(best_theory(rest, row.length, network.tolerance))
    } else if row.residual.abs() > 0.01 {
      // A reading that fits exactly takes no part in the conflict, and leaving it out only hid
      // that.
      theories.push(blind_theory(network, row.length))
    }
  }

  theories.sorted_by(theory => -theory.weight).map(theory => theory.suspect)
}

fn best_theory(rest: Shapes, length: Length, tolerance: F64) -> Theory {
  theories = rest.fits.map(fit => (fit, theory(fit, rest.lengths, length, tolerance)))
  (fit, best) = theories.max_by(((_, it)) => it.weight) else panic("a reconstruction has a fit")
  Theory { ..best, suspect: Suspect { ..best.suspect, shape: Shapes { ..rest, fits: [fit] } } }
}

// Weighs the theory that `length` is the blunder, and that `fit` is the true shape.
fn theory(fit: Fit, others: [Length], length: Length, tolerance: F64) -> Theory {
  scatter = tolerance / 4.0  // of an honest reading
  expected = fit.distance(length.line)
  quantity = Precision(fit, others).quantity(fit.stretch(length.line))
  spread = scatter * dot(quantity, quantity).sqrt()

  // A quarter of all blunders are put down to the tape, with small ones likelier than large ones.
  error = (expected - F64(length.mm)).abs()
  by_tape = min(0.016 * spread * tau.sqrt() / (error + tolerance), 0.25)

  var total = by_tape, strongest = by_tape, slip: Slip? = none
  for meant, kind in slips.meanings(length.mm) {
    chance = kind.chance * (-((F64(meant) - expected) / spread).powi(2) / 2.0).exp()
    total += chance
    if chance > strongest { (strongest, slip) = (chance, some(kind)) }
  }

  Theory {
    suspect: Suspect { length, expected_mm: extent(expected), slip },
    weight: total.ln() - fit.cost / (2.0 * scatter * scatter),
  }
}

// For a reading that the others can't predict, as in a triangle that doesn't close. It's weighed by
// the slips that would close its triangles, and ranks below a reading with a good prediction.
fn blind_theory(network: Network, length: Length) -> Theory {
  neighbors = network.neighbors()
  var shortest = 0.0, longest = F64.infinity()
  for (apex, a) in neighbors[length.line.from] {
    (_, b) = neighbors[length.line.to].first_where(((other, _)) => other == apex) else continue
    (shortest, longest) = (max(shortest, (a - b).abs()), min(longest, a + b))
  }

  var total = 0.01
  for meant, slip in slips.meanings(length.mm) {
    if shortest <= F64(meant) <= longest { total += slip.chance }
  }

  Theory { suspect: Suspect { length }, weight: (total / 1_000.0).ln() }
}
