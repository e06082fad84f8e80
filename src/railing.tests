import ./samples { usual }

test "a panel has the fewest bars, however its gaps are shared" {
  sharing = each(Sharing.all)
  expect fill(99, usual, sharing) == Panel { length_mm: 99, bars: 0, gaps_mm: [99] }
  expect fill(100, usual, sharing) == Panel { length_mm: 100, bars: 1, gaps_mm: [44, 44] }
  expect fill(321, usual, sharing) == Panel { length_mm: 321, bars: 2, gaps_mm: [99, 99, 99] }
  expect fill(60, Limits { ..usual, bar_width_mm: 100, max_gap_mm: 20 }, sharing) is none
}

expect fill(322, usual, :first_gaps) == Panel { length_mm: 322, bars: 3, gaps_mm: [72, 72, 71, 71] }
expect fill(322, usual, :one_spacer) == Panel { length_mm: 322, bars: 3, gaps_mm: [72, 71, 71, 72] }

test "the spacer is rounded up only if an end gap would be too wide" {
  expect fill(430, usual, :one_spacer)?.gaps_mm == [99, 98, 98, 99]
  expect fill(431, usual, :one_spacer)?.gaps_mm == [99, 99, 99, 98]
  expect fill(1091, usual, :one_spacer)?.gaps_mm == [96] + List.filled(8, 99) + [95]
}

test "a panel that no one spacer can set has gaps of two sizes" {
  slats = Limits { ..usual, bar_width_mm: 20, max_gap_mm: 10 }
  expect fill(620, slats, :one_spacer)?.gaps_mm == [10] + List.filled(20, 9) + [10]
  expect fill(621, slats, :one_spacer)?.gaps_mm == [10, 10, 10] + List.filled(19, 9)
  expect fill(622, slats, :one_spacer)?.gaps_mm == [1] + List.filled(20, 10) + [1]
}

expect lay_out(0, 2400, usual, :one_spacer)?.posts_mm == [0, 1200, 2400]
expect lay_out(0, 2401, usual, :one_spacer)?.posts_mm == [0, 801, 1601, 2401]
expect lay_out(-100, 1900, usual, :one_spacer)?.posts_mm == [-100, 900, 1900]
expect lay_out(20, 60, usual, :one_spacer) is none

type Short = Int where 0 <= it <= 20_000

test "a tape run along the pieces ends at the last post" (
  length: Short,
  limits: Limits,
  sharing: Sharing,
) {
  run = lay_out(0, length, limits, sharing) else return
  var reached = 0
  for i, panel in run.panels {
    reached += limits.post_width_mm + panel.gaps_mm[0]
    for gap in panel.gaps_mm[1..] { reached += limits.bar_width_mm + gap }
    expect reached == run.posts_mm[i + 1]
    if sharing is :first_gaps {
      expect panel.gaps_mm.all(gap => (gap - panel.gaps_mm[0]).abs() <= 1)
    }
  }

  expect reached == length
}

// A slow model, which tries every spacer, starting with the equal share. It takes a panel with its
// spare millimeters in the first gaps, and hands them out to the two ends in turn.
fn reset_by_hand(panel: Panel, limits: Limits) -> Panel {
  if panel.bars < 2 { return panel }

  free = panel.length_mm - panel.bars * limits.bar_width_mm
  wanted = free / panel.gaps_mm.size
  for spacer in List.filled_by(limits.max_gap_mm, i => i + 1).sorted_by(mm => (mm - wanted).abs()) {
    var gaps = [0] + List.filled(panel.bars - 1, spacer) + [0]
    for mm in 0..(free - gaps.sum()) {
      gaps[if mm % 2 == 0 { 0 } else { panel.bars }] += 1
    }

    if gaps.all(gap => 1 <= gap <= limits.max_gap_mm) { return Panel { ..panel, gaps_mm: gaps } }
  }

  panel
}

test "every length of panel is set as it would be by hand" {
  (bar_width_mm, max_gap_mm) = each((12, 99), (140, 40), (20, 10), (140, 10), (5, 6), (5, 5))
  limits = Limits { ..usual, bar_width_mm, max_gap_mm }
  for length in 0..=2_000 {
    expect fill(length, limits, :one_spacer)
      == fill(length, limits, :first_gaps).map(panel => reset_by_hand(panel, limits))
  }
}

test "one spacer changes a side's gaps, and nothing else" (length: Short, limits: Limits) {
  expect lay_out(0, length, limits, :one_spacer)
    == lay_out(0, length, limits, :first_gaps)
      .map(run => Run { ..run, panels: run.panels.map(panel => reset_by_hand(panel, limits)) })
}
