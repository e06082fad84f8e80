import ./samples { usual }

expect fill(99, usual) == Panel { length_mm: 99, bars: 0, gaps_mm: [99] }
expect fill(100, usual) == Panel { length_mm: 100, bars: 1, gaps_mm: [44, 44] }
expect fill(321, usual) == Panel { length_mm: 321, bars: 2, gaps_mm: [99, 99, 99] }
expect fill(322, usual) == Panel { length_mm: 322, bars: 3, gaps_mm: [72, 72, 71, 71] }
expect fill(60, Limits { ..usual, bar_width_mm: 100, max_gap_mm: 20 }) is none

expect lay_out(0, 2400, usual)?.posts_mm == [0, 1200, 2400]
expect lay_out(0, 2401, usual)?.posts_mm == [0, 801, 1601, 2401]
expect lay_out(-100, 1900, usual)?.posts_mm == [-100, 900, 1900]
expect lay_out(20, 60, usual) is none

type Short = Int where 0 <= it <= 20_000

test "a tape run along the pieces ends at the last post" (length: Short, limits: Limits) {
  run = lay_out(0, length, limits) else return
  var reached = 0
  for i, panel in run.panels {
    reached += limits.post_width_mm + panel.gaps_mm[0]
    for gap in panel.gaps_mm[1..] { reached += limits.bar_width_mm + gap }
    expect reached == run.posts_mm[i + 1]
    expect panel.gaps_mm.all(gap => (gap - panel.gaps_mm[0]).abs() <= 1)
  }

  expect reached == length
}
