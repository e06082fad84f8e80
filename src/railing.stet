// Lays out the posts and bars along one side, in whole millimeters.
import json { Json }
import ./outline { Extent }

pub type Width = Int where 5 <= it <= 500
pub type Span = Int where 100 <= it <= 10_000

// A workshop's limits and stock. Post spacing is from center to center, and a gap is the clear
// space beside a bar.
pub data Limits is Json {
  max_post_spacing_mm: Span,
  max_gap_mm: Width,
  post_width_mm: Width,
  bar_width_mm: Width,
  post_length_mm: Span,
  bar_length_mm: Span,
} where 2 * post_width_mm < max_post_spacing_mm, "posts must be under half as wide as their spacing"

// Which gaps get a panel's spare millimeters. `first_gaps` gives one each to the first few.
// `one_spacer` leaves the gaps between bars alike, wherever the limits let it.
pub type Sharing = first_gaps | one_spacer

// What fills the clear space between two posts: a gap, and then a bar and a gap for each bar.
pub data Panel is Json { length_mm: Int, bars: Size, gaps_mm: List<Int> }

// `posts_mm` has each post's center, measured along the edge from the side's first corner.
pub data Run { posts_mm: List<Int>, panels: List<Panel> }

spec fn is_sound(panel: Panel, limits: Limits) -> Bool {
  panel.gaps_mm.size == panel.bars + 1
    and panel.bars * limits.bar_width_mm + panel.gaps_mm.sum() == panel.length_mm
    and every gap in panel.gaps_mm { 1 <= gap <= limits.max_gap_mm }
}

// What's left for the two end gaps, if this spacer goes between the bars.
spec fn left_for_ends(panel: Panel, spacer: Int, limits: Limits) -> Int {
  panel.length_mm - panel.bars * limits.bar_width_mm - (panel.bars - 1) * spacer
}

spec fn could_use(panel: Panel, spacer: Int, limits: Limits) -> Bool {
  1 <= spacer <= limits.max_gap_mm
    and 2 <= left_for_ends(panel, spacer, limits) <= 2 * limits.max_gap_mm
}

spec fn uses_spacer(panel: Panel, spacer: Int) -> Bool {
  every i in 1..panel.gaps_mm.size - 1 { panel.gaps_mm[i] == spacer }
}

// The spacer is an equal share, rounded down if that will do, and otherwise up. The first gap has
// the odd millimeter.
spec fn is_spaced(panel: Panel, limits: Limits) -> Bool {
  share = (panel.length_mm - panel.bars * limits.bar_width_mm) / (panel.bars + 1)
  spacer = if could_use(panel, share, limits) { share } else { share + 1 }
  panel.gaps_mm.size == panel.bars + 1
    and 0 <= panel.gaps_mm[0] - panel.gaps_mm[panel.bars] <= 1
    and if could_use(panel, spacer, limits) { uses_spacer(panel, spacer) }
}

// The welder never has to change blocks if any one block could do the panel, and one always can if
// bars are narrower than the widest gap.
spec fn spares_a_second_block(panel: Panel, limits: Limits) -> Bool {
  panel.gaps_mm.size < 4
    or uses_spacer(panel, panel.gaps_mm[1])
    or (limits.bar_width_mm >= limits.max_gap_mm
      and every spacer: Int { not could_use(panel, spacer, limits) })
}

// All that `one_spacer` promises of a panel.
pub spec fn keeps_spacer_rules(panel: Panel, limits: Limits) -> Bool {
  is_spaced(panel, limits) and spares_a_second_block(panel, limits)
}

// Splits a total into whole parts that differ by at most 1, with the larger ones first.
fn shares(total: Extent, count: Extent) -> List<Int> {
  require count >= 1
  claim result.size == count and result.sum() == total
  claim every part in result { total / count <= part <= total.ceil_div(count) }
  claim every i, part in result {
    part == total / count + if i < total % count { 1 } else { 0 }
  }

  var parts = List<Int>()
  for i in 0..count {
    invariant parts.size == i and parts.sum() == i * (total / count) + min(i, total % count)

    parts.push(total / count + if i < total % count { 1 } else { 0 })
  }

  parts
}

// Puts one spacer between the bars, and halves the rest between the end gaps. The spacer is an
// equal share of the free length, rounded down, or up if that would leave an end gap too wide.
// Returns none if rounding up leaves no room for the end gaps, since then no spacer will do.
fn spaced(free: Extent, bars: Extent, max_gap: Width) -> List<Int>? {
  require bars >= 1

  var spacer = free / (bars + 1)
  if free - (bars - 1) * spacer > 2 * max_gap { spacer += 1 }

  ends = free - (bars - 1) * spacer
  if ends < 2 { return none }

  var gaps = List.filled(bars + 1, spacer)
  gaps[0] = ends.ceil_div(2)
  gaps[bars] = ends / 2
  gaps
}

// Returns none if bars this wide can't leave a gap on each side of them.
pub fn fill(length: Extent, limits: Limits, sharing: Sharing) -> Panel? {
  claim if result is some(panel) { panel.length_mm == length and is_sound(panel, limits) }

  // One bar fewer would leave a gap too wide.
  claim if result is some(panel) and panel.bars > 0 {
    (panel.bars - 1) * limits.bar_width_mm + panel.bars * limits.max_gap_mm < length
  }

  claim if length >= 1 and limits.bar_width_mm < limits.max_gap_mm { result is not none }
  claim if sharing is :one_spacer and result is some(panel) { is_spaced(panel, limits) }
  claim if sharing is :one_spacer and result is some(panel) { spares_a_second_block(panel, limits) }

  bars = max(length - limits.max_gap_mm, 0).ceil_div(limits.bar_width_mm + limits.max_gap_mm)
  free = length - bars * limits.bar_width_mm
  if free < bars + 1 { return none }

  by_spacer = if sharing is :one_spacer and bars > 0 {
    spaced(free, bars, limits.max_gap_mm)
  } else {
    none
  }

  Panel { length_mm: length, bars, gaps_mm: by_spacer else shares(free, bars + 1) }
}

// A post at a corner of the railing is centered on it. One at a wall stands half its width back.
pub fn setback(is_at_wall: Bool, limits: Limits) -> Int {
  claim if is_at_wall { 0 <= 2 * result - limits.post_width_mm <= 1 } else { result == 0 }

  if is_at_wall { limits.post_width_mm.ceil_div(2) } else { 0 }
}

// The posts go from `first` to `last`, and the posts and panels fill that span exactly.
pub spec fn is_laid_out(run: Run, first: Int, last: Int, limits: Limits) -> Bool {
  run.panels.size >= 1
    and run.posts_mm.size == run.panels.size + 1
    and run.posts_mm[0] == first
    and run.posts_mm[run.panels.size] == last
    and every i, panel in run.panels {
      is_sound(panel, limits)
        and run.posts_mm[i + 1] - run.posts_mm[i] == panel.length_mm + limits.post_width_mm
        and run.posts_mm[i + 1] - run.posts_mm[i] <= limits.max_post_spacing_mm
    }
}

// Uses as few posts as the spacing allows, evenly spread. Returns none if the side is too short for
// them, or `fill` can't fill a panel.
pub fn lay_out(first: Int, last: Int, limits: Limits, sharing: Sharing) -> Run? {
  require last - first <= 100_000_000
  claim if result is some(run) { is_laid_out(run, first, last, limits) }
  claim if result is some(run) {
    every post in run.posts_mm { first <= post <= last }
  }

  claim if result is some(run) {
    (run.panels.size - 1) * limits.max_post_spacing_mm < last - first
  }

  claim if last > first + limits.post_width_mm and limits.bar_width_mm < limits.max_gap_mm {
    result is not none
  }

  claim if sharing is :one_spacer and result is some(run) {
    every panel in run.panels { keeps_spacer_rules(panel, limits) }
  }

  // The posts depend on the span and the spacing alone, so `sharing` moves none.
  claim if result is some(run) {
    count = (last - first).ceil_div(limits.max_post_spacing_mm)
    run.panels.size == count and every i in 0..count {
      run.posts_mm[i + 1] - run.posts_mm[i]
        == (last - first) / count + if i < (last - first) % count { 1 } else { 0 }
    }
  }

  if last <= first + limits.post_width_mm { return none }

  spacings = shares(last - first, (last - first).ceil_div(limits.max_post_spacing_mm))
  var run = Run { posts_mm: [first], panels: [] }
  for i, spacing in spacings {
    // What's been laid so far is a run of its own, which ends where its spacings do.
    invariant run.panels.size == i and run.posts_mm.size == i + 1
    invariant run.posts_mm[0] == first and run.posts_mm[i] == first + spacings[..i].sum()
    invariant every post in run.posts_mm { first <= post <= run.posts_mm[i] }
    invariant every j, panel in run.panels {
      is_sound(panel, limits)
        and panel.length_mm + limits.post_width_mm == spacings[j]
        and run.posts_mm[j + 1] - run.posts_mm[j] == spacings[j]
    }

    invariant if sharing is :one_spacer {
      every panel in run.panels { keeps_spacer_rules(panel, limits) }
    }

    run.panels.push(try fill(try Extent.of(spacing - limits.post_width_mm), limits, sharing))
    run.posts_mm.push(run.posts_mm[i] + spacing)
  }

  run
}
