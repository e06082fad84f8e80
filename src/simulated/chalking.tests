// Where marks are asked for, and that none is asked for twice.
import random { Rng }
import /src/assessment { Task, assess }
import /src/samples { line }
import /src/worksheet { Anchor }
import ./installers { Installer, MeasuredMark, Tape }

test "an L doesn't fill one arm with marks" {
  floor = [(1253, 4576), (-23, 4576), (8, -11), (5707, -12), (5749, 1265), (1215, 1205)]
  var installer = Installer.exact(floor, seed: each(0..3))
  installer.enter("AB 1278, BC 4589, CD 5700, DE 1278, EF 4536, AF 3371")
  installer.enter("BF 3594, AC 4751, DF 4658, CE 5879, CF 1709")
  installer.add_marks([(820, 531)])
  installer.enter("FG 783, CG 979, BG 4132, CF 1712, BG 4132, FG 783, CG 975, DG 4915, DG 4914")
  installer.enter("BD blocked")
  installer.expect_ready_soon()
}

test "a long gallery with one end blocked gets its marks at that end" {
  floor = [(0, 0), (42_352, 0), (42_352, 1257), (0, 1257)]
  var installer = Installer.exact(floor, seed: each(0..3))
  installer.enter("AB 42352, BC 1256, CD 42351, AD blocked, AC 42371, BD 42370")
  installer.add_marks([(621, 623), (1735, 385), (41_021, 647)])

  installer.enter("AE 879, DE 888, BE 41735, CE 41737, AF 1776, DF 1941, BF 40619, EF 1140")
  installer.enter("CF 40628, DG 41024, AG 41026, CG 1463, BG 1479, FG 39288")
  installer.expect_ready_soon()
}

test "however long a gallery is, a few marks make up for a blocked side" {
  set_time_limit(5m)
  var rng = random.new(each(0..24))
  (long, deep) = (rng.between(10_000, 90_000), rng.between(600, 2_000))
  var installer = Installer.exact([(0, 0), (long, 0), (long, deep), (0, deep)], seed: rng.below(99))
  installer.survey.site.set_blocked(line(each("BC", "DA")), true)
  installer.finish()
  installer.expect_true_outline()
  expect installer.survey.site.marks.size <= 8
}

const step_in_wall = [(0, 0), (0, 2450), (1000, 2450), (1000, 2400), (3700, 2400), (3700, 0)]

test "a mark beside a step can see the points that its request names" {
  var installer = Installer.exact(step_in_wall)
  installer.enter("CE blocked, BE blocked, CF blocked")
  installer.enter("AB 2450, BC 1000, CD 50, DE 2700, EF 2400, AF 3700, AC 2646, BD 1001, DF 3612")
  installer.enter("AD 2600, AE 4410, BF 4438")
  installer.survey.site.direction = :clockwise
  installer.finish()
  expect installer.diary.chalked.size <= 3
  balcony = installer.balcony
  for i, anchors in installer.diary.chalked {
    for anchor in anchors {
      expect balcony.is_clear(balcony.points[6 + i], balcony.points[anchor])
    }
  }
}

// A floor whose back wall has a step or a pier, from 30 mm deep to most of the way across.
fn jagged_floor(edit rng: Rng) -> List<(Int, Int)> {
  (long, deep) = (rng.between(2_500, 6_000), rng.between(1_800, 3_000))
  jut = deep - if rng.chance(0.7) { rng.between(30, 120) } else { rng.between(120, 900) }
  left = rng.between(500, long - 900)
  right = left + rng.between(50, 400)
  wall: List<(Int, Int)> = if rng.chance(0.5) {
    [(long, jut), (left, jut)]
  } else {
    [(long, deep), (right, deep), (right, jut), (left, jut)]
  }

  [(0, 0), (long, 0)] + wall + [(left, deep), (0, deep)]
}

test "once there's an outline, every spot that fits a request can see each point that it names" {
  set_time_limit(5m)
  var rng = random.new(each(0..40))
  var installer = Installer.exact(jagged_floor(edit rng), seed: rng.below(99))
  installer.follow_watching((it, shown) => {
    if shown.task is :add_mark(anchors) and not shown.corners.is_empty() {
      spots = it.balcony.spots_for(anchors)
      expect not spots.is_empty()
      for spot in spots {
        expect anchors.all(anchor => it.balcony.is_clear(spot, it.balcony.points[anchor.point]))
      }
    }
  })

  expect assess(installer.survey).task == :send
}

const walkway = [(0, 0), (10_000, 0), (10_000, 800), (800, 800), (800, 10_000), (0, 10_000)]

// The last was asked for at 950 from D, 1250 from the first and 1550 from A, which are in a line.
const walkway_marks: List<MeasuredMark> = [
  ((299, 314), [0, 1, 2, 3, 4, 5]),
  ((9590, 289), [0, 1, 2, 3]),
  ((227, 9523), [0, 3, 4, 5]),
  ((8884, 251), [0, 2, 3]),
  ((252, 8987), [0, 3, 4]),
  ((813, 317), [0, 6, 10]),
  ((221, 930), [3, 10, 11]),
  ((1542, 195), [0, 3, 6]),
]

test "no mark is asked for twice on a walkway, where a request could fit either arm" {
  set_time_limit(10m)
  var installer = Installer.exact(walkway), requests = List<Task>()
  installer.chalk.slip = each(0.0, 20.0)
  if each(false, true) {
    installer.enter("AB 10000, BC 800, CD 9200, DE 9200, EF 800, AF 10000, AC 10032, BD 9235")
    installer.enter("DF 9235, AE 10032, AD 1131")
    installer.add_measured_marks(walkway_marks)
    done = [(3, 950), (6, 1250), (0, 1550)]
    requests.push(:add_mark(done.map(((point, mm)) => Anchor { point, about_mm: mm })))
  }

  installer.follow_without_repeats(requests)
  expect assess(installer.survey).task == :send
  installer.expect_true_outline(slack: 5)
}

test "the marks that are to single out a bent line are each asked for in new words" {
  floor = [(0, 100), (100, 0), (3900, 0), (4000, 100), (4000, 1500), (0, 1500)]
  var installer = Installer.exact(floor, seed: each(0..3))
  installer.tape = Tape { bent: [line("BF")], blocks_bent: false }
  installer.follow_without_repeats()
}
