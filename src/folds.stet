// A reading can be wrong and still agree with all the others, if it happens to match the outline
// with some part folded over. That's far from rare where a fold is shallow, so this looks for
// readings that alone decide a fold.
import ./fit { Fit }
import ./network { Network }
import ./notebook { Length }
import ./precision { Precision }
import ./shape { Shapes }
import ./slips

// Each try rebuilds the whole shape, so only this many of the least checked readings are tried.
const max_tried = 48

// Any error up to this many millimeters is taken to be an easy one to make.
const easy_error = 300.0

// Returns another outline that one mistake could be hiding: one that fits every reading but crosses
// itself, or one that fits all but a reading that's an easy mistake away from fitting too. `fitted`
// has just the lengths that `shapes` used.
pub fn find_rival(shapes: Shapes, fitted: Network) -> Fit? {
  best = shapes.best()

  // No balcony crosses itself, but the true outline does if its corners were named out of order.
  for fit in shapes.crossed {
    if shapes.outline_gap(fit, best) > fitted.tolerance { return fit }
  }

  rows = Precision(best, shapes.lengths).rows.sorted_by(row => row.redundancy)
  for row in rows.first_items(max_tried) {
    rest = shape.search(fitted.without(row.length.line))
    if rest.verdict is not :ambiguous or rest.placed.size < shapes.placed.size { continue }

    // The same fold settles a little differently without the reading, so compare with that.
    same = rest.fits.min_by(fit => rest.outline_gap(fit, best)) else panic("a search gives a fit")
    for fit in rest.fits {
      is_other = rest.outline_gap(fit, same) > fitted.tolerance
      if is_other and is_easy_mistake(row.length, fit, fitted.tolerance) { return fit }
    }
  }

  none
}

fn is_easy_mistake(length: Length, truth: Fit, tolerance: F64) -> Bool {
  true_mm = truth.distance(length.line)
  (true_mm - F64(length.mm)).abs() <= easy_error
    or slips.meanings(length.mm).any((meant, _) => (true_mm - F64(meant)).abs() <= tolerance)
}
