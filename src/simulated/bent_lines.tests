// Lines that read long every time, as when something bends the tape.
import /src/assessment { assess }
import /src/samples { line }
import /src/site { Line }
import ./balconies { Plan }
import ./installers { Installer, Tape }

test "a line that reads wrong every time is singled out and struck" {
  var installer = Installer(:quadrilateral, each(0..3))
  installer.tape.bent = [line(each("AB", "BC", "AC"))]
  installer.finish()
  installer.expect_true_outline()
  expect installer.survey.notebook.current().all(it => not installer.tape.bent.has(it.line))
}

test "a bent tape that nobody notices is left out, and its readings stay listed" {
  var installer = Installer.exact([(0, 0), (3200, 0), (3130, -1480), (40, -1530)], seed: each(0..5))
  bent = line(each("AC", "AB"))
  installer.tape = Tape { bent: [bent], blocks_bent: false }
  installer.expect_ready_soon()

  listed = installer.survey.notebook.readings.filter(it => it.length.line == bent)
  expect listed.size >= 2 and listed.all(it => it.standing is not :current)
}

test "a line that was struck out twice isn't asked for, but counts if it's entered" {
  var installer = Installer.exact([(0, 0), (3200, 0), (3130, 1480), (40, 1530)])
  installer.add_marks([(1200, 600)])
  installer.enter("BC 1482, CD 3090, DA 1531, AC 3462, BD 3511, AE 1342, BE 2088, CE 2121, DE 1487")
  for _ in 0..2 {
    installer.enter("AB 3260")
    installer.strike_out(line("AB"))
  }

  expect assess(installer.survey).task is :add_mark(_)

  // The others are read again before the service gives up, but not this one.
  installer.enter("AB 3260")
  installer.follow_to_end(max_requests: 30)
  expect assess(installer.survey).task is :unsettled(lines) and lines[0] == line("AB")

  installer.enter("AB 3200")
  expect assess(installer.survey).task == :send
}

test "a mark goes where it tells the suspects apart, so that three are enough" {
  var installer = Installer.troubled(each(:triangle, :narrow, :bay), :bent_line, each(0..10))
  (installer.tape.scatter, installer.chalk.roam) = (0, 3000)
  installer.finish()
  installer.expect_true_outline()
}

// Two long lines are likeliest to agree with each other where they start from one corner.
fn with_two_bent_lines(plan: Plan, scatter: Int, seed: Int) -> Installer {
  var installer = Installer(plan, seed)
  (installer.tape, installer.chalk.roam) = (Tape { scatter, blocks_bent: false }, 1500)
  count = installer.balcony.corner_count
  from = installer.rng.below(count)
  while installer.tape.bent.size < 2 {
    step = installer.rng.choice([1, 2, count - 1, count - 2]) else panic("it has four")
    _ = installer.tape.bent.push_unique(Line.between(from, (from + step) % count))
  }

  installer
}

// In each of these, right lines were once struck out until a side that was 60 mm out was confirmed.
const misled: List<(Plan, Int, Int)> = [
  (:column, 0, 7),
  (:bay, 3, 66),
  (:straight_corner, 3, 67),
  (:narrow, 1, 119),
  (:straight_corner, 2, 130),
  (:bay, 3, 174),
  (:bay, 3, 210),
  (:narrow, 3, 245),
  (:bay, 0, 255),
]

test "right readings aren't struck out to make two long lines agree" {
  set_time_limit(10m)
  (plan, scatter, seed) = each(misled)
  var installer = with_two_bent_lines(plan, scatter, seed)
  installer.follow_to_end()
  installer.expect_no_false_outline()
}

test "on any balcony, two lines that always read long come to an end, and to no false outline" {
  set_time_limit(10m)
  var installer = with_two_bent_lines(each(Plan.all), scatter: 1, seed: each(0..2))
  installer.follow_to_end()
  installer.expect_no_false_outline()
  expect installer.diary.struck.all(it => installer.tape.bent.has(it))
}

test "two lines that always read long are both left out" {
  set_time_limit(5m)
  var installer = with_two_bent_lines(:bay, scatter: 1, seed: each(2..6))
  installer.finish()
  installer.expect_true_outline()
  expect installer.survey.notebook.current().all(it => not installer.tape.bent.has(it.line))
}
