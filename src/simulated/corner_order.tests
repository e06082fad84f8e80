// Corners that are named out of order.
import /src/assessment { Status, assess }
import /src/confirmation { confirmed_outline }
import /src/samples { at, every_line, line, measured, skewed, survey_with }
import /src/site
import ./balconies { Plan }
import ./installers { Installer, doubts_the_order }

test "corners that were named out of order come to an end, and never to an order" {
  var installer = Installer(:quadrilateral, each(0..3))
  installer.balcony.points.swap(2, 3)
  installer.tape.scatter = each(1, 3)

  // The floor isn't what the corners' order says, so nothing's off it.
  installer.obstacles.blocks_nothing = true
  installer.follow_to_end(max_requests: 100)
  ending = assess(installer.survey)
  expect ending.status == :crossed and ending.task is :unsettled(_)
}

test "on any balcony, two corners that trade names never give an outline with a part folded over" {
  set_time_limit(10m)
  var installer = Installer(each(Plan.all), each(0..2))
  installer.balcony.swap_names(installer.rng.below(installer.balcony.corner_count))
  installer.tape.scatter = 3
  installer.follow_to_end()
  installer.expect_no_false_outline()
}

test "corners that trade names along a straight front aren't confirmed" {
  // The front runs from A through C to B, so the outline as named goes back over itself.
  off_line = each(-2, 0, 2)
  points = at([(0, 0), (4000, 0), (2000, off_line), (4000, 1600), (0, 1600), (1500, 900)])
  survey = survey_with(5, every_line(points), mark_count: 1)
  expect confirmed_outline(survey) is none and assess(survey).status == :crossed
}

test "readings that also fit a crossed outline aren't ready, since names may be out of order" {
  // F and G traded names. Folding E, F and the mark J over the line from D to G uncrosses it.
  var installer = Installer(:column, 0)
  for mark in ["I", "J", "K"] { installer.survey.site.add_mark(mark) }
  installer.enter("AB 1343, BC 228, CD 422, DE 259, EF 2671, FG 1897, GH 4076, AH 1893, AC 1331")
  installer.enter("CH 2071, DH 2383, DG 1897, EG 1889, BH 2273, DF 2487, DI 802, AI 1799, GI 2351")
  installer.enter("CI 756, HI 1726, GJ 262, FJ 1712, EJ 1723, BK 1296, HK 1843, IK 1731")
  expect confirmed_outline(installer.survey) is none
  expect assess(installer.survey).task is :measure(lines) and lines.has(line("FH"))

  (entry, status) = each(("FH 3592", Status.crossed), ("FH 4837", Status.ready))
  installer.enter(entry)
  expect assess(installer.survey).status == status
}

fn floor_with_step(step: Int) -> List<(Int, Int)> {
  [(0, 0), (4000, 0), (4000, 1600), (2000, 1600), (2000, 1600 + step), (0, 1600 + step)]
}

test "names that are traded beside a step are doubted before a fourth mark, and at the end" {
  (step, swapped, entered) = each(
    (
      120,
      4,
      "AB 4000, BC 1600, CD 2000, DE 2004, EF 2000, AF 2638, AC 4308, BD 2561, DF 120, AD 2561, CE blocked, BF blocked",
    ),
    (60, 5, ""),
  )

  var installer = Installer.exact(floor_with_step(step))
  installer.enter(entered)
  installer.balcony.swap_names(swapped)
  expect installer.follow_until((it, shown) => doubts_the_order(it.survey, shown))
  expect installer.survey.site.marks.size <= 3

  installer.follow_to_end()
  ending = assess(installer.survey)
  expect ending.task != :send and doubts_the_order(installer.survey, ending)
}

test "a small step is confirmed if its names are in order" {
  var installer = Installer.exact(floor_with_step(each(120, 30)), seed: each(0..3))
  installer.finish()
  installer.expect_true_outline()
}

test "the order isn't doubted over the first two marks, which a narrow balcony needs anyway" {
  var installer = Installer(:narrow, each(0..3))
  expect installer.follow_until((it, _) => it.diary.chalked.size == 2)
  expect not installer.diary.has_doubted_order
}

test "being told to clear a line comes with a doubt about the order, however many marks there are" {
  var survey =
    survey_with(4, measured(skewed(), "AB BC CD DA"), mark_count: each(4, site.max_marks))
  survey.site.blocked = site.all_lines(survey.site.point_count())
  ending = assess(survey)
  expect ending.task is :clear_a_line(_) and doubts_the_order(survey, ending)
}
