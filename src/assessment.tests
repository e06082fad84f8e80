// The tests that follow the requests, one after another, are in simulated/.
import ./confirmation { confirmed_outline }
import ./notebook { Length }
import ./samples { length, line, measured, skewed, survey_with }

test "the same length twice is no check" {
  survey = survey_with(4, measured(skewed(), "AB BC CD DA AC AB BC CD DA AC"))
  expect assess(survey).task == :measure([line("BD")]) and confirmed_outline(survey) is none
}

test "replaced readings change nothing" (wrong: [notebook.Millimeters; 6]) {
  right = measured(skewed(), "AB BC CD DA AC BD")
  replaced = List.filled_by(6, i => Length { ..right[i], mm: wrong[i] })
  expect assess(survey_with(4, replaced + right)) == assess(survey_with(4, right))
  expect confirmed_outline(survey_with(4, replaced + right))
    == confirmed_outline(survey_with(4, right))
}

test "a suspect that reads the same again, or is blocked, gives way to the next" {
  var survey = survey_with(4, measured(skewed(), "BC CD DA AC BD") + [length("AB", 3020)])
  expect assess(survey).task is :measure_again(lines) and lines[0] == line("AB")

  if each(true, false) {
    survey.notebook.record(length("AB", 3021), Moment.epoch())
  } else {
    survey.site.set_blocked(line("AB"), true)
  }

  expect assess(survey).task is :measure_again(lines) and not lines.has(line("AB"))
}

test "an innocent side isn't blamed when a triangle stays open" {
  lengths = measured(skewed(), "AB BC CD AC") + [length("BD", 10_542)]
  var survey = survey_with(4, lengths + lengths)
  survey.site.set_blocked(line("DA"), true)
  expect assess(survey).task is :add_mark(_)
}

test "a survey that's full isn't asked for a reading that it would refuse" {
  (spare, names) = (each(0, 1), each("AB BC", "AB BC CD DA AC", "AB BC CD DA AC BD"))
  lengths = measured(skewed(), names)
  filler = List.filled(notebook.max_readings - spare - lengths.size, lengths[0])
  task = assess(survey_with(4, filler + lengths)).task
  if lengths.size == 6 {
    expect task == :send
  } else if spare == 1 {
    expect task is :measure(_)
  } else {
    expect task == :unsettled(site.sides(4))
  }
}

// Zero leaves a line unmeasured, and a number that's divisible by 7 blocks it.
type AnyReading = Int where 0 <= it <= 100_000

test "any numbers at all get an answer" (numbers: [AnyReading; 15], corner_count: Size) {
  count = 3 + corner_count % 4
  var survey = survey_with(count, [], mark_count: 6 - count)
  for i, each_line in site.all_lines(6) {
    if numbers[i] > 0 {
      survey.notebook.record(Length { line: each_line, mm: numbers[i] }, Moment.epoch())
    }

    survey.site.set_blocked(each_line, numbers[i] % 7 == 0)
  }

  expect (assess(survey).status == :ready) == (confirmed_outline(survey) is not none)
}
