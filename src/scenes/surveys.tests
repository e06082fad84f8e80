// Starting a survey, and entering its readings, marks and blocked lines.
import tasks
import server/scenarios { Reply, TestClient, anonymous }
import ./steps {
  add_mark, balcony, expect_refusal, measure, restart, set_blocked, sign_up, start_survey,
  strike_out, with_server,
}

with scenarios

test "a survey needs three corners, a direction and walls that are sides" {
  with_server(() => {
    ann = sign_up("ann")
    expect ann.post("/surveys", balcony).status() == 201
    expect anonymous().post("/surveys", balcony).status() == 401
    expect ann.post("/surveys", balcony.replace(`"B","C",`, "")).text_at("field") == "corners"
    expect ann.post("/surveys", balcony.replace(`"direction":"clockwise",`, "")).status() == 400

    diagonal_wall = balcony.replace(`"from":"D"`, `"from":"C"`)
    expect_refusal(ann.post("/surveys", diagonal_wall), 400, "not_a_side")
  })
}

test "a survey needs a side that isn't a wall" {
  with_server(() => {
    walled = `{"name":"Shaft","corners":["A","B","C"],"direction":"clockwise","walls":[{"from":"A","to":"B"},{"from":"B","to":"C"},{"from":"C","to":"A"}]}`
    expect_refusal(sign_up("ann").post("/surveys", walled), 400, "no_railing")
  })
}

test "surveys are listed newest first, and can be changed and deleted" {
  with_server(() => {
    ann = sign_up("ann")
    survey = start_survey(ann)
    _ = start_survey(ann, balcony.replace("Flat 4", "Flat 5"))
    first_page = ann.get("/surveys?limit=1")
    expect first_page.text_at("surveys.0.name") == "Flat 5"
    expect ann.get("/surveys?from={first_page.text_at("next")}").text_at("surveys.0.name")
      == "Flat 4"

    expect ann.get(survey).int_at("tolerance_mm") == 5
    expect ann.put("{survey}/tolerance", `{"tolerance_mm":3}`).status() == 204
    expect ann.put("{survey}/tolerance", `{"tolerance_mm":26}`).status() == 400
    expect ann.get(survey).int_at("tolerance_mm") == 3

    expect sign_up("bo").get(survey).status() == 404
    expect ann.delete(survey).status() == 204
    expect ann.get(survey).status() == 404
  })
}

test "replaced and struck-out readings stay visible, even after a crash" {
  with_server(() => {
    ann = sign_up("ann")
    survey = start_survey(ann)
    expect measure(ann, survey, "A", "B", 4230).int_at("number") == 1
    expect measure(ann, survey, "B", "A", 4320).int_at("number") == 2
    expect measure(ann, survey, "B", "C", 1500).int_at("number") == 3
    expect strike_out(ann, survey, 3).text_at("status") == "struck_out"
    expect_refusal(strike_out(ann, survey, 1), 409, "not_current")
    for number in [0, 4] { expect strike_out(ann, survey, number).status() == 404 }

    restart()
    shown = ann.get(survey)
    for i, (mm, status) in [(4230, "replaced"), (4320, "current"), (1500, "struck_out")] {
      expect shown.int_at("readings.{i}.mm") == mm
        and shown.text_at("readings.{i}.status") == status
    }
  })
}

test "a reading is a whole number of millimeters between two of the survey's points" {
  with_server(() => {
    ann = sign_up("ann")
    survey = start_survey(ann)
    for mm in [-1, 0, 100_001] {
      expect measure(ann, survey, "A", "B", mm).text_at("field") == "mm"
    }

    expect ann.post("{survey}/readings", `{"from":"A","to":"B","mm":4.32}`).status() == 400
    expect_refusal(measure(ann, survey, "A", "X", 900), 400, "unknown_point")
    expect_refusal(measure(ann, survey, "A", "A", 900), 400, "same_point")
    expect ann.get(survey).int_at("readings.size") == 0
  })
}

test "a line is blocked until it's cleared or measured" {
  with_server(() => {
    ann = sign_up("ann")
    survey = start_survey(ann)
    expect add_mark(ann, survey, "M").status() == 201
    expect_refusal(add_mark(ann, survey, "m"), 400, "name_taken")
    for to in ["C", "C", "D", "M"] {
      expect set_blocked(ann, survey, "A", to, true).status() == 204
    }

    expect ann.get(survey).int_at("blocked.size") == 3

    expect set_blocked(ann, survey, "D", "A", false).status() == 204
    expect measure(ann, survey, "M", "A", 900).status() == 201
    expect ann.get(survey).json_at("blocked") == `[{"from":"A","to":"C"}]`
  })
}

fn measure_once(installer: TestClient, survey: Str, i: Int) -> Reply {
  measure(installer.with_header("idempotency-key", "key-{i}"), survey, "A", "B", 4000 + i)
}

test "whatever fails, readings sent at once are each kept once, and one is current" {
  with_server(() => {
    ann = sign_up("ann")
    survey = start_survey(ann)
    replies = simulate(() => tasks.map_index(3, i => measure_once(ann, survey, i)))
    saved = ann.get(survey)
    for i, reply in replies {
      if reply.end is :status(201) {
        expect saved.int_at("readings.{reply.int_at("number") - 1}.mm") == 4000 + i
      }
    }

    // A client that got no reply can't tell if its reading was saved, so it tries again.
    expect tasks.map_index(3, i => measure_once(ann, survey, i)).all(reply => reply.status() == 201)
    shown = ann.get(survey)
    expect shown.int_at("readings.size") == 3
    for i, status in ["replaced", "replaced", "current"] {
      expect shown.text_at("readings.{i}.status") == status
    }
  })
}
