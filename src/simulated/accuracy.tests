// How true an outline comes out, and how large a mistake can pass.
import /src/assessment { assess }
import /src/confirmation { confirmed_outline }
import /src/notebook { Length }
import /src/samples { true_mm }
import ./balconies { Plan }
import ./installers { Installer, Tape }

test "an ordinary balcony takes four sides and two diagonals" {
  var installer = Installer(:quadrilateral, 1)
  installer.finish()
  expect installer.diary.request_count == 6
}

test "every kind of balcony comes out true, despite obstacles and typos" {
  set_time_limit(5m)
  var installer = Installer(each(Plan.all), each(0..4))
  (installer.obstacles.rate, installer.tape.typo_rate) = (each(0.0, 0.15), each(0.0, 0.08))
  installer.finish()
  installer.expect_true_outline()
}

test "once the tape reads true and the lines are open, the end is a true outline" {
  set_time_limit(10m)
  var installer =
    Installer.troubled(each(Plan.all), each(:typos, :bent_line, :wild_tape), each(2..4))
  troubled_requests = installer.balcony.corner_count * installer.rng.between(2, 5)
  _ = installer.follow_until((it, _) => it.diary.request_count == troubled_requests)

  installer.tape = Tape {}
  installer.finish()
  installer.expect_true_outline()
}

test "six readings that can't show a side to be 19 mm out are ready" {
  var installer = Installer(:quadrilateral, 0)
  installer.enter("AB 1247, BC 2648, CD 1229, AD 2629, AC 2909, BD 2918")
  expect assess(installer.survey).status == :ready
}

test "where the other readings are exact, a side that's 10 mm out never passes" {
  var installer = Installer(each(Plan.all), 0)
  installer.tape.scatter = 0
  installer.finish()
  for side in installer.survey.site.sides() {
    for error in [-10, 10] {
      var survey = copy installer.survey
      mm = true_mm(installer.balcony.points, side) + error
      survey.notebook.record(Length { line: side, mm }, Moment.epoch())
      expect confirmed_outline(survey) is none
    }
  }
}
