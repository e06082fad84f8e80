// Decides whether a survey is ready for the workshop. Every order rests on this, and none of it
// depends on which requests led to the readings.
import ./inspection
import ./network { Network }
import ./outline { Outline }
import ./shape
import ./site { Direction }
import ./survey { Survey }

// Returns none unless the survey is ready for the workshop.
pub fn confirmed_outline(survey: Survey) -> Outline? {
  claim if result is some(outline) {
    outline.sides.size == survey.site.corners.size and outline.tolerance == survey.tolerance
  }

  claim if result is some(outline) { outline.holds_together(survey.site.direction) }

  // No two railings lie almost on top of each other.
  claim if result is some(outline) {
    every corner in outline.corners { 10 <= corner.angle <= 350 }
  }

  // A side that has a current reading is held to that one.
  claim if result is some(outline) {
    every i, line in survey.site.sides() {
      every length in survey.notebook.current() {
        if length.line == line { outline.sides[i].measured_mm == length.mm }
      }
    }
  }

  // No side is confirmed by its own reading.
  claim if result is some(outline) {
    found = shape.reconstruct(survey.network())
    every i, line in survey.site.sides() {
      inspection.is_independent(outline.sides[i], line, found.best(), found.lengths)
    }
  }

  outline_of(survey.network(), survey.site.direction, survey.tolerance)
}

fn outline_of(network: Network, direction: Direction, tolerance: Int) -> Outline? {
  claim if result is some(outline) { outline.holds_together(direction) }
  claim if result is some(outline) {
    every corner in outline.corners { 10 <= corner.angle <= 350 }
  }

  claim if result is some(outline) {
    found = shape.reconstruct(network)
    every i, line in site.sides(network.corner_count) {
      inspection.is_independent(outline.sides[i], line, found.best(), found.lengths)
    }
  }

  shapes = shape.reconstruct(network)
  if shapes.verdict is not :fixed { return none }
  inspection.inspect(shapes, network, tolerance).outline(direction, tolerance)
}

// Whatever was replaced or struck out along the way, the same current readings give the same
// outline.
pub proof fn only_current_readings_count(a: Survey, b: Survey) {
  require a.site == b.site, a.tolerance == b.tolerance
  require a.notebook.current() == b.notebook.current()
  claim confirmed_outline(a) == confirmed_outline(b)
}

// A survey, and its outline if it's confirmed. No other survey's outline can be put with it.
pub type Checked { pub readonly survey: Survey, pub readonly outline: Outline? }
  claim @outline == confirmed_outline(@survey)

pub fn Checked.new(survey: Survey) -> Checked {
  Checked { survey, outline: confirmed_outline(survey) }
}
