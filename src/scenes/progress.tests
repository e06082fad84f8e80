// What the installer is asked to do next.
import server/scenarios { Reply, TestClient }
import ./steps {
  add_mark, enter, expect_refusal, measure, open_workshop, progress, readings, send, set_blocked,
  sign_up, start_survey, strike_out, with_server,
}

with scenarios

test "the service asks for each length, and tracks down a typo" {
  with_server(() => {
    ann = sign_up("ann")
    survey = start_survey(ann)
    for i, (from, to, mm) in readings {
      asked = progress(ann, survey)
      expect asked.text_at("status") == if i < 5 { "measuring" } else { "checking" }
      expect asked.text_at("next.say") == "Measure from {from} to {to}."
      _ = measure(ann, survey, from, to, if mm == 1482 { 1842 } else { mm })
    }

    clash = progress(ann, survey)
    expect clash.text_at("status") == "disagreeing" and clash.int_at("sides.size") == 0
    expect clash.text_at("next.say") == "Measure from B to C again."
    expect clash.int_at("suspects.0.reading") == 2
      and clash.text_at("suspects.0.slip") == "swapped_digits"

    _ = measure(ann, survey, "B", "C", 1482)
    done = progress(ann, survey)
    expect done.text_at("status") == "ready" and done.int_at("sides.1.length_mm") == 1482
    expect done.json_at("corners.1.angle").to_float() is some(angle) and 87.26 < angle < 87.32
  })
}

test "a blocked diagonal gives way to the other, and then to a mark" {
  with_server(() => {
    ann = sign_up("ann")
    survey = start_survey(ann)
    for (from, to, mm) in readings[..4] { _ = measure(ann, survey, from, to, mm) }
    expect progress(ann, survey).json_at("next.alternatives") == `[{"from":"A","to":"C"}]`

    _ = set_blocked(ann, survey, "B", "D", true)
    expect progress(ann, survey).text_at("next.say") == "Measure from A to C."

    _ = measure(ann, survey, "A", "C", 3462)
    asked = progress(ann, survey)
    expect asked.text_at("next.action") == "add_mark" and asked.int_at("next.anchors.size") == 3

    _ = add_mark(ann, survey, "M")
    expect progress(ann, survey).text_at("next.to") == "M"
  })
}

test "a needle of a corner is named, and isn't sent" {
  with_server(() => {
    ann = sign_up("ann")
    survey = start_survey(
      ann,
      `{"name":"Bow","corners":["A","B","C","D","E"],"direction":"counterclockwise"}`,
    )

    // B and C traded names, on a front that's bowed by 20 mm.
    _ = add_mark(ann, survey, "M")
    enter(ann, survey, "AB 4000, AC 2000, AD 4308, AE 1600, AM 1749, BC 2000, BD 1600, BE 4308")
    enter(ann, survey, "BM 2657, CD 2549, CE 2549, CM 1012, DE 4000, DM 2596, EM 1655")
    shown = progress(ann, survey)
    expect shown.text_at("status") == "crossed"
    expect shown.text_at("next.say").contains("too sharp at B (")
    expect shown.text_at("next.say").contains("the corners may be out of order")

    expect_refusal(send(ann, survey, open_workshop(ann).text_at("code")), 409, "not_confirmed")
  })
}

// Does what's asked, except that A to C always reads 60 mm long and every line to a mark is
// blocked. Returns the first answer that isn't a request.
fn follow_with_bent_tape(installer: TestClient, survey: Str) -> Reply {
  for step in 0..=50 {
    asked = progress(installer, survey)
    match asked.text_at("next.action") {
      "add_mark" => _ = add_mark(installer, survey, "M{step}")
      "strike_out" => _ = strike_out(installer, survey, asked.int_at("next.reading"))
      "measure" | "measure_again" => {
        (from, to) = (asked.text_at("next.from"), asked.text_at("next.to"))
        _ = match readings.first_where(((a, b, _)) => a == from and b == to) {
          some((_, _, mm)) =>
            measure(installer, survey, from, to, if mm == 3462 { 3522 } else { mm })
          none => set_blocked(installer, survey, from, to, true)
        }
      }
      else => return asked
    }
  }

  panic("the requests never ended")
}

test "a disagreement that nothing can settle is left unsettled, until the readings change" {
  with_server(() => {
    ann = sign_up("ann")
    (survey, code) = (start_survey(ann), open_workshop(ann).text_at("code"))
    stopped = follow_with_bent_tape(ann, survey)
    expect stopped.text_at("next.action") == "unsettled"
    expect readings.all(((from, to, _)) => stopped.text_at("next.say").contains("{from} to {to}"))

    expect_refusal(send(ann, survey, code), 409, "not_confirmed")

    for (from, to, mm) in readings { _ = measure(ann, survey, from, to, mm) }
    expect progress(ann, survey).text_at("status") == "ready"
    expect send(ann, survey, code).status() == 201
  })
}
