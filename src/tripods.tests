import ./samples { at, measured, network }

test "a request isn't made if its distances fit a spot in each arm of a walkway" {
  points = at([(0, 0), (4000, 0), (4000, 800), (800, 800), (800, 4000), (0, 4000), (300, 300)])
  lengths = measured(points, "AB BC CD DE EF FA AC BD DF AE AD AG BG DG FG")
  shapes = shape.Shapes {
    ..shape.reconstruct(network(6, lengths, mark_count: 1)),
    fits: [Fit(points, lengths)],
  }

  (third, is_made) = each((6, false), (1, true))
  offer = Offer { tripod: Tripod { spot: vec2(1542.0, 195.0), points: [3, 0, third] }, worth: 1.0 }
  expect (offer.as_worded(shapes, 0.0, _ => 1.0) is not none) == is_made
}
