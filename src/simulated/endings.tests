// That the requests end, and that a survey is given up only if it can't be finished.
import /src/assessment { assess }
import /src/progress_view
import /src/site
import ./balconies { Plan }
import ./installers { Installer, MeasuredMark, Trouble }

test "whatever the tape does, the requests come to an end" {
  set_time_limit(20m)
  var installer = Installer.troubled(each(Plan.all), each(Trouble.all), each(0..2))
  installer.follow_to_end()
}

test "when no mark can be reached, the installer is told so, and can go on by clearing a line" {
  var installer = Installer(:narrow, 0)
  installer.obstacles.blocks_marks = true
  installer.follow_to_end(max_requests: 30)
  expect assess(installer.survey).task == :clear_a_line(:last_marks_blocked)
  expect installer.survey.site.marks.size == 4

  installer.set_marks_blocked(false)
  installer.survey.site.blocked = []
  installer.finish()
}

test "whoever is told that no open line would help can't finish by entering them all" {
  set_time_limit(10m)
  var installer = Installer(each(:quadrilateral, :narrow, :bay, :l_shape, :column), each(0..24))
  (installer.obstacles.rate, installer.tape.typo_rate) = (0.2, 0.08)
  usable_marks = installer.rng.below(6)
  _ = installer.follow_until(
    (it, shown) => it.diary.chalked.size >= usable_marks and shown.task is :add_mark(_)
  )

  installer.set_marks_blocked(true)
  installer.follow_to_end()
  if assess(installer.survey).task is :clear_a_line(_) {
    installer.read_every_open_line()
    installer.follow_to_end()
    expect assess(installer.survey).task != :send
  }
}

test "a floor that's too thin to confirm is called so, and nobody is sent to clear a line" {
  set_time_limit(10m)
  var installer = Installer.exact([(0, 0), (3000, 0), (6000, 0), (6000, 100), (0, 100)])
  installer.chalk.slip = 0.0

  // The same three corners rightly serve for marks all along the strip.
  installer.diary.max_marks_per_anchors = site.max_marks
  installer.follow_without_repeats()
  expect installer.survey.notebook.readings.size <= 200
  next = progress_view.of(installer.survey, assess(installer.survey)).next
  expect next.action == :unsettled and next.say.contains("too thin")
  expect not next.say.lower_ascii().contains("clear")
}

const shallow_bay = [(0, 0), (1667, -356), (3333, -356), (5000, 0)]

test "a shallow bay gets ready, though its marks are chalked up to 20 mm off" {
  set_time_limit(10m)
  (slip, seed) = each((0.0, 0), (20.0, 1), (20.0, 2))
  var installer = Installer.exact(shallow_bay, seed)
  installer.chalk.slip = slip
  installer.finish()
  installer.expect_true_outline(slack: 5)
}

const bay_marks: List<MeasuredMark> = [
  ((2902, -21), [0, 1, 2, 3]),
  ((2378, -19), [0, 1, 2, 3, 4]),
  ((1176, -236), [0, 1, 2, 3, 4, 5]),
  ((3766, -229), [0, 1, 2, 3, 4, 6]),
  ((1692, -5), [0, 1, 2, 3, 6, 7]),
  ((3517, -268), [1, 2, 3, 8]),
  ((1629, -263), [0, 1, 2, 3, 4, 8]),
  ((654, -63), [0, 1, 2, 3, 10]),
  ((741, -133), [0, 1, 2, 3, 9, 10]),
  ((3948, -137), [0, 1, 2, 3, 8, 10]),
  ((3403, -271), [1, 2, 3, 5, 8]),
  ((494, -95), [0, 1, 2, 3, 8, 10]),
  ((4548, -42), [0, 1, 2, 3, 10, 11, 13]),
  ((4365, -112), [2, 3, 14]),
  ((2676, -16), [0, 1, 2, 3, 8]),
  ((1827, -322), [8, 12, 18]),
  ((4044, -26), [2, 7, 17]),
  ((4201, -7), [3, 9, 16]),
  ((1131, -37), [1, 6, 8]),
  ((2508, -84), [1, 2, 8]),
  ((4700, -31), [3, 7, 16]),
  ((1037, -186), [1, 6, 15]),
  ((2270, -99), [1, 4, 18]),
  ((2455, -255), [1, 4, 26]),
]

test "a shallow bay that has used up its marks gets ready by its open lines" {
  var installer = Installer.exact(shallow_bay)
  installer.enter("AB 1705, BC 1666, CD 1705, AD 5000, AC 3352, BD 3352")
  installer.add_measured_marks(bay_marks)
  expect installer.survey.notebook.readings.size == 113
  installer.finish(max_requests: 10)
  installer.expect_true_outline(slack: 5)
}

test "with no room for a mark, a line is only to be cleared if that could finish the survey" {
  var bay = Installer.exact(shallow_bay)
  bay.enter("AB 1705, BC 1666, CD 1705, AD 5000, AC 3352, BD 3352")
  bay.add_measured_marks(bay_marks)
  bay.survey.site.blocked = bay.unmeasured()
  expect assess(bay.survey).task == :clear_a_line(:no_room)

  // Here it's the building that blocks them.
  var ledge = Installer.exact([(0, 0), (8000, 0), (8000, 250), (250, 250), (250, 8000), (0, 8000)])
  for i in 0..12 {
    (along, across) = (100 + 650 * i, 40 + 170 * (i % 2))
    ledge.add_marks([(along + 50, across), (across, along)])
  }

  ledge.read_every_open_line()
  expect not ledge.survey.site.blocked.is_empty() and assess(ledge.survey).task == :too_thin
}
