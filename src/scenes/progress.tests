// What the installer is asked to do next.
import server/scenarios { Reply, TestClient }
import ./steps {
  add_mark, add_measured_mark, enter, expect_refusal, inset_balcony, measure, open_workshop,
  progress, readings, send, set_blocked, sign_up, start_survey, strike_out, with_server,
}

with scenarios

test "the service asks for each length, and tracks down a typo" {
  with_server(() => {
    ann = sign_up("ann")
    survey = start_survey(ann)
    for i, (from, to, mm) in readings {
      asked = progress(ann, survey)
      expect asked.text_at("status") == if i < 5 { "measuring" } else { "checking" }
      expect asked.text_at("next.say") == "Measure from {from} to {to}."
      _ = measure(ann, survey, from, to, if mm == 1482 { 1842 } else { mm })
    }

    disputed = progress(ann, survey)
    expect disputed.text_at("status") == "disagreeing" and disputed.int_at("sides.size") == 0
    expect disputed.text_at("next.say") == "Measure from B to C again."
    expect disputed.int_at("suspects.0.reading") == 2
      and disputed.text_at("suspects.0.slip") == "swapped_digits"

    _ = measure(ann, survey, "B", "C", 1482)
    done = progress(ann, survey)
    expect done.text_at("status") == "ready" and done.int_at("sides.1.length_mm") == 1482
    expect done.json_at("corners.1.angle").to_float() is some(angle) and 87.26 < angle < 87.32
  })
}

test "a missing, an extra or a wrong digit is named as the slip" {
  with_server(() => {
    (typed, slip) = each((309, "missing_digit"), (30_900, "extra_digit"), (3890, "wrong_digit"))
    ann = sign_up("ann")
    survey = start_survey(ann, inset_balcony)
    enter(ann, survey, "AB 3200, BC 1482, CD {typed}, AD 1531, AC 3462, BD 3511")
    shown = progress(ann, survey)
    expect shown.text_at("status") == "disagreeing"
    expect shown.text_at("next.say") == "Measure from C to D again."
    expect shown.int_at("suspects.0.reading") == 3 and shown.int_at("suspects.0.mm") == typed
    expect shown.int_at("suspects.0.expected_mm") == 3090
    expect shown.text_at("suspects.0.slip") == slip
  })
}

test "a blocked diagonal gives way to the other, and then to a mark" {
  with_server(() => {
    ann = sign_up("ann")
    survey = start_survey(ann)
    for (from, to, mm) in readings[..4] { _ = measure(ann, survey, from, to, mm) }
    expect progress(ann, survey).json_at("next.alternatives") == `[{"from":"A","to":"C"}]`

    _ = set_blocked(ann, survey, "B", "D", true)
    expect progress(ann, survey).text_at("next.say") == "Measure from A to C."

    _ = measure(ann, survey, "A", "C", 3462)
    asked = progress(ann, survey)
    expect asked.text_at("next.action") == "add_mark" and asked.int_at("next.anchors.size") == 3

    _ = add_mark(ann, survey, "M")
    expect progress(ann, survey).text_at("next.to") == "M"
  })
}

test "a request for a mark says about how far it is from three points" {
  with_server(() => {
    ann = sign_up("ann")
    survey = start_survey(ann, inset_balcony)
    for (from, to, mm) in readings[..5] { _ = measure(ann, survey, from, to, mm) }
    _ = set_blocked(ann, survey, "B", "D", true)
    shown = progress(ann, survey)
    expect shown.text_at("status") == "checking"
    expect shown.text_at("next.say")
      == "Chalk a mark on the floor, with a clear line to B (about 350 mm away), C (about 1300 mm away), D (about 3200 mm away)."
    expect shown.json_at("next.anchors")
      == `[{"point":"B","about_mm":350},{"point":"C","about_mm":1300},{"point":"D","about_mm":3200}]`

    expect shown.int_at("sides.size") == 4 and not shown.contains("check_mm")
    for side in 0..4 { expect shown.json_at("sides.{side}.confirmed") == "false" }
  })
}

// The flat's four sides and this many marks, with every other line blocked.
fn blocked_survey(installer: TestClient, mark_count: Size) -> Text {
  survey = start_survey(installer, inset_balcony)
  for (from, to, mm) in readings[..4] { _ = measure(installer, survey, from, to, mm) }
  for (from, to, _) in readings[4..] { _ = set_blocked(installer, survey, from, to, true) }

  var points: List<Text> = ["A", "B", "C", "D"]
  for number in 1..=mark_count {
    mark = "M{number}"
    _ = add_mark(installer, survey, mark)
    for point in points { _ = set_blocked(installer, survey, point, mark, true) }
    points.push(mark)
  }

  survey
}

test "a line is to be cleared if no line to the last four marks was open" {
  with_server(() => {
    ann = sign_up("ann")
    shown = progress(ann, blocked_survey(ann, mark_count: 4))
    expect shown.text_at("status") == "measuring" and shown.text_at("next.action") == "clear_a_line"
    expect shown.text_at("next.say")
      == "The survey can't be finished as it stands. No open line would help, and the lines to the last few marks were blocked. Clear a blocked line, or start a new survey. But the corners may be out of order, so check their order first."
  })
}

test "a line is to be cleared if there's no room for another mark" {
  with_server(() => {
    ann = sign_up("ann")
    survey = blocked_survey(ann, mark_count: 24)
    shown = progress(ann, survey)
    expect shown.text_at("next.action") == "clear_a_line"
    expect shown.text_at("next.say")
      == "No open line would help, and there's no room for another mark. Clear a blocked line, or start a new survey. But the corners may be out of order, so check their order first."

    expect_refusal(add_mark(ann, survey, "M25"), 409, "too_many")
    expect_refusal(add_mark(ann, survey, "m1"), 400, "name_taken")
  })
}

test "a line that keeps reading long is struck out, once the lines around it have been repeated" {
  with_server(() => {
    ann = sign_up("ann")
    survey = start_survey(ann, inset_balcony)
    enter(ann, survey, "AB 3200, BC 1482, CD 3090, AD 1531, AC 3522, BD 3511")
    add_measured_mark(ann, survey, "M", "AM 1342, BM 2088, CM 2121, DM 1487")
    add_measured_mark(ann, survey, "N", "AN 2563, BN 1204, CN 932, DN 2443, MN 1237")
    repeats = "AC 3522, BC 1482, AD 1531, BD 3511, CD 3090, AB 3200, BM 2088, CM 2121, AM 1342"
    for entry in repeats.split_text(", ") {
      asked = progress(ann, survey)
      expect asked.text_at("next.action") == "measure_again"
      expect asked.text_at("next.from") + asked.text_at("next.to") == entry[..2]
      enter(ann, survey, entry)
    }

    shown = progress(ann, survey)
    expect shown.text_at("next.action") == "strike_out" and shown.int_at("next.reading") == 16
    expect shown.text_at("next.say")
      == "Strike out the reading from A to C, and block that line if the tape can't run straight."

    _ = strike_out(ann, survey, 16)
    _ = set_blocked(ann, survey, "A", "C", true)
    expect progress(ann, survey).text_at("next.say") == "Every side is confirmed."
  })
}

test "a needle of a corner is named, and isn't sent" {
  with_server(() => {
    ann = sign_up("ann")
    survey = start_survey(
      ann,
      `{"name":"Bow","corners":["A","B","C","D","E"],"direction":"counterclockwise"}`,
    )

    // B and C traded names, on a front that's bowed by 20 mm.
    _ = add_mark(ann, survey, "M")
    enter(ann, survey, "AB 4000, AC 2000, AD 4308, AE 1600, AM 1749, BC 2000, BD 1600, BE 4308")
    enter(ann, survey, "BM 2657, CD 2549, CE 2549, CM 1012, DE 4000, DM 2596, EM 1655")
    shown = progress(ann, survey)
    expect shown.text_at("status") == "crossed"
    expect shown.text_at("next.say").contains("too sharp at B (")
    expect shown.text_at("next.say").contains("the corners may be out of order")

    expect_refusal(send(ann, survey, open_workshop(ann).text_at("code")), 409, "not_confirmed")
  })
}

// Does what's asked, except that A to C always reads 60 mm long and every line to a mark is
// blocked. Returns the first answer that isn't a request.
fn follow_with_bent_tape(installer: TestClient, survey: Str) -> Reply {
  for step in 0..=50 {
    asked = progress(installer, survey)
    match asked.text_at("next.action") {
      "add_mark" => _ = add_mark(installer, survey, "M{step}")
      "strike_out" => _ = strike_out(installer, survey, asked.int_at("next.reading"))
      "measure" | "measure_again" => {
        (from, to) = (asked.text_at("next.from"), asked.text_at("next.to"))
        _ = match readings.first_where(((a, b, _)) => a == from and b == to) {
          some((_, _, mm)) =>
            measure(installer, survey, from, to, if mm == 3462 { 3522 } else { mm })
          none => set_blocked(installer, survey, from, to, true)
        }
      }
      else => return asked
    }
  }

  panic("the requests never ended")
}

test "a disagreement that nothing can settle is left unsettled, until the readings change" {
  with_server(() => {
    ann = sign_up("ann")
    (survey, code) = (start_survey(ann), open_workshop(ann).text_at("code"))
    stopped = follow_with_bent_tape(ann, survey)
    expect stopped.text_at("next.action") == "unsettled"
    expect readings.all(((from, to, _)) => stopped.text_at("next.say").contains("{from} to {to}"))

    expect_refusal(send(ann, survey, code), 409, "not_confirmed")

    for (from, to, mm) in readings { _ = measure(ann, survey, from, to, mm) }
    expect progress(ann, survey).text_at("status") == "ready"
    expect send(ann, survey, code).status() == 201
  })
}
