// The tests in this folder run the real server on a simulated network, disk and clock. These are
// the steps that they share.
import json { Json }
import server/scenarios { Reply, TestClient, anonymous, as_user, kill, start }
import /src/fit { Position }
import /src/main
import /src/railing { Limits }
import /src/samples { true_mm, usual }
import /src/site { Ends }

pub fn with_server(scenario: fn()) { scenarios.run(main.main, scenario) }

pub fn restart() {
  kill()
  start([])
}

pub fn expect_refusal(reply: Reply, status: Int, code: Str) {
  expect reply.status() == status and reply.text_at("error") == code
}

pub fn sign_up(name: Str) -> TestClient {
  as_user(name).with_login(anonymous().post("/join", "name={name}&password={name}+password", :form))
}

pub fn log_in(name: Str) -> TestClient {
  as_user(name)
    .with_login(anonymous().post("/login", "name={name}&password={name}+password", :form))
}

// Surveys.

// The flat that most tests measure.
pub const balcony = `{"name":"Flat 4","corners":["A","B","C","D"],"direction":"clockwise","walls":[{"from":"D","to":"A"}]}`

pub const inset_balcony = balcony.replace(`"direction"`, `"inset_mm":80,"direction"`)

// Its true lengths, in the order that they're asked for.
pub const readings = [
  ("A", "B", 3200),
  ("B", "C", 1482),
  ("C", "D", 3090),
  ("A", "D", 1531),
  ("A", "C", 3462),
  ("B", "D", 3511),
]

// Returns the path of the new survey.
pub fn start_survey(installer: TestClient, body: Str = balcony) -> Text {
  "/surveys/{installer.post("/surveys", body).text_at("id")}"
}

pub fn measure(installer: TestClient, survey: Str, from: Str, to: Str, mm: Int) -> Reply {
  installer.post(
    "{survey}/readings",
    json.object().put("from", from).put("to", to).put("mm", mm).finish(),
  )
}

// Enters readings such as "AB 4000, AC 2000".
pub fn enter(installer: TestClient, survey: Str, entries: Str) {
  for entry in entries.split(',') {
    [ends, mm] = entry.words().list() else panic("it has a line and a length")
    reply = measure(installer, survey, ends[..1], ends[1..], mm.to_int() else panic("it's whole"))
    expect reply.status() == 201
  }
}

pub fn strike_out(installer: TestClient, survey: Str, number: Int) -> Reply {
  installer.post("{survey}/readings/{number}/strike-out", "")
}

pub fn add_mark(installer: TestClient, survey: Str, name: Str) -> Reply {
  installer.post("{survey}/marks", json.object().put("name", name).finish())
}

pub fn add_measured_mark(installer: TestClient, survey: Str, name: Str, entries: Str) {
  _ = add_mark(installer, survey, name)
  enter(installer, survey, entries)
}

pub fn set_blocked(installer: TestClient, survey: Str, from: Str, to: Str, blocked: Bool) -> Reply {
  body = json.object().put("from", from).put("to", to).put("blocked", blocked).finish()
  installer.put("{survey}/blocked", body)
}

pub fn set_inset(installer: TestClient, survey: Str, mm: Int) -> Reply {
  installer.put("{survey}/inset", json.object().put("inset_mm", mm).finish())
}

pub fn progress(installer: TestClient, survey: Str) -> Reply { installer.get("{survey}/progress") }

pub fn finished_survey(installer: TestClient, body: Str = balcony) -> Text {
  survey = start_survey(installer, body)
  for (from, to, mm) in readings { _ = measure(installer, survey, from, to, mm) }
  survey
}

// Surveys a counterclockwise floor, with a reading between every two corners.
pub fn survey_floor(installer: TestClient, floor: [Position], walls: Str, inset: Int) -> Text {
  names = List.filled_by(floor.size, i => Text("ABCDEFGH"[i..i + 1]))
  plan = json.object()
    .put("name", "Floor")
    .put("corners", names)
    .put("direction", "counterclockwise")
    .put("walls", walls.words().map(wall => Ends { from: wall[..1], to: wall[1..] }))
    .put("inset_mm", inset)
  survey = start_survey(installer, plan.finish())
  for line in site.all_lines(floor.size) {
    _ = measure(installer, survey, names[line.from], names[line.to], true_mm(floor, line))
  }

  survey
}

// Workshops and orders.

// These bars are so wide that they fill no side of the flat.
pub const slabs = Limits { ..usual, bar_width_mm: 400, max_gap_mm: 5 }

data WorkshopBody is Json { name: Text, limits: Limits, max_tolerance_mm: Int?, min_inset_mm: Int? }

// A setting that's none is left out of the request.
pub fn open_workshop(
  owner: TestClient,
  name: Str = "Forge",
  limits: Limits = usual,
  max_tolerance_mm: Int? = none,
  min_inset_mm: Int? = none,
) -> Reply {
  owner.put("/workshop", json.encode(WorkshopBody { name, limits, max_tolerance_mm, min_inset_mm }))
}

pub fn preview(installer: TestClient, survey: Str, code: Str) -> Reply {
  installer.post("{survey}/preview", json.object().put("workshop", code).finish())
}

pub fn send(installer: TestClient, survey: Str, code: Str) -> Reply {
  installer.post("{survey}/send", json.object().put("workshop", code).finish())
}

pub fn withdraw(installer: TestClient, survey: Str) -> Reply {
  installer.post("{survey}/withdraw", "")
}

// Sends a survey to its installer's own workshop, and returns the order.
pub fn own_order(installer: TestClient, survey: Str, limits: railing.Limits = usual) -> Reply {
  code = open_workshop(installer, limits: limits).text_at("code")
  installer.get("/orders/{send(installer, survey, code).text_at("order")}")
}

// Each railing of an order, as in "AB 0 to 3200 [20,1080,2140,3200]".
pub fn railings(order: Reply) -> List<Text> {
  List.filled_by(order.int_at("railings.size"), i => {
    side = order.text_at("railings.{i}.from") + order.text_at("railings.{i}.to")
    (first, last) = (order.int_at("railings.{i}.start_mm"), order.int_at("railings.{i}.end_mm"))
    expect order.int_at("railings.{i}.length_mm") == last - first
    "{side} {first} to {last} {order.json_at("railings.{i}.posts_mm")}"
  })
}

// An order's cutting list, as in "9 post 1100, 2 rail 992".
pub fn cuts(order: Reply) -> Text {
  List
    .filled_by(order.int_at("cutting_list.size"), i => {
      cut = "cutting_list.{i}"
      "{order.int_at("{cut}.count")} {order.text_at("{cut}.part")} {order.int_at("{cut}.length_mm")}"
    })
    .join(", ")
}

// What `inset_balcony` gets with the usual limits.
pub const inset_railings: List<Text> = [
  "AB 2 to 3116 [22,1054,2085,3116]",
  "BC 84 to 1407 [84,746,1407]",
  "CD 75 to 3091 [75,1074,2073,3071]",
]

pub const inset_cuts =
  "9 post 1100, 2 rail 992, 4 rail 991, 4 rail 959, 2 rail 958, 2 rail 622, 2 rail 621, 61 bar 950"
