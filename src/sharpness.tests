import ./samples { at, line, measured, network }

test "a sharp corner is believed if its lines fix it well" {
  wedge = at([(0, 0), (5000, 0), (5000, 703), (2500, 300)])
  crossed = shape.reconstruct(network(4, measured(wedge, "AB BC CD DA BD")))
  expect crossed.verdict == :crossed and loose_angles(crossed, 5.0) is none
}

test "a sharp corner beside flat triangles isn't, and takes a line that would bend them" {
  curve = at([(0, 0), (300, -70), (600, -115), (900, -135), (1200, -130), (1500, 0)])
  crossed = shape.reconstruct(network(6, measured(curve, "AB BC CD DE EF FA AC BD CE")))
  expect crossed.verdict == :crossed
  loose = loose_angles(crossed, 5.0) else panic("its triangles are flat")
  expect loose.gain(line("CF")) > 1.0 and loose.gain(line("AB")) < 0.01
}
