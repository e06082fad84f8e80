// Takes the largest survey that the limits allow through the built server, under load and through a
// crash. The program's path is in PROGRAM, and its address in URL.
import exec
import json { Json }
import math { tau }
import settings
import tasks
import web

data Joined is Json { token: Text }
data Made is Json { id: Text }
data Workshop is Json { code: Text }
data Numbered is Json { number: Int }
data Next { action: Text, from: Text? }
data Suspect { reading: Int }
data Progress is Json { status: Text, next: Next, suspects: List<Suspect> }
data Receipt is Json { order: Text }
data Panel { length_mm: Int, bars: Int, gaps_mm: List<Int> }
data Railing { length_mm: Int, posts_mm: List<Int>, panels: List<Panel> }
data Order is Json { railings: List<Railing> }

const finest = `{"name":"Forge","limits":{"max_post_spacing_mm":100,"max_gap_mm":6,"post_width_mm":5,"bar_width_mm":5,"post_length_mm":1100,"bar_length_mm":950}}`

fn start() -> exec.Child {
  program = settings.program("PROGRAM") else panic("PROGRAM isn't set")
  options = exec.Start { output: :pipe, overrides: exec.any_environment() }
  :started(server) = exec.start(program, options) else panic("the server didn't start")
  if Exec.stream(server, :output)?.next() is none { panic("the server didn't start") }
  server
}

// 24 corners on a circle that's 98 m across, and then 24 marks on a spiral inside it.
fn position(point: Int) -> (F64, F64) {
  (radius, angle) = if point < 24 {
    (49_000.0, tau * F64(point) / 24.0)
  } else {
    (700.0 * F64(point), 2.4 * F64(point))
  }

  (radius * angle.cos(), radius * angle.sin())
}

fn measure(api: web.Client, id: Str, from: Int, to: Int, error: Int = 0) -> Int {
  ((x0, y0), (x1, y1)) = (position(from), position(to))
  mm = (x1 - x0).hypot(y1 - y0).round().to_int() else panic("it's finite")
  enter(api, id, from, to, mm + error)
}

fn enter(api: web.Client, id: Str, from: Int, to: Int, mm: Int) -> Int {
  body = json.object().put("from", "P{from}").put("to", "P{to}").put("mm", mm).finish()
  api.post_json<Numbered>("/surveys/{id}/readings", body).number
}

fn join(name: Str) -> web.Client {
  url = settings.url("URL") else panic("URL isn't set")
  var api = web.Client { site: web.site(url), timeout: 60s }
  account = json.object().put("name", name).put("password", "a long password").finish()
  token = api.post_json<Joined>("/join", account).token
  api.auth = web.bearer_from_secret(copy token, url)
  api
}

fn start_survey(api: web.Client, corner_count: Size = 24) -> Text {
  corners = List.filled_by(corner_count, point => "P{point}")
  plan = json.object().put("name", "Roof").put("corners", corners).put("direction", "clockwise")
  api.post_json<Made>("/surveys", plan.finish()).id
}

// While one member keeps 100 requests about the largest survey going, another still gets answers.
fn expect_no_crowding_out(greedy: web.Client, largest: Str) {
  api = join("bo")
  id = start_survey(api)
  for to in 0..24 {
    for from in 0..to { _ = measure(api, id, from, to) }
  }

  _ = tasks.map_index(101, i => {
    if i < 100 {
      while not tasks.is_canceled() {
        _ = greedy.send("/surveys/{largest}/progress", web.Request {})
        _ = tasks.sleep(200ms)
      }

      return
    }

    for _ in 0..10 {
      _ = tasks.sleep(500ms)
      if api.get_json<Progress>("/surveys/{id}/progress").status != "ready" { panic("it's ready") }
    }

    tasks.cancel_siblings()
  })
}

// What an installer had entered on a terrace with 21 corners, by doing as he was asked. Two lines
// always read 60 mm long. Each reading is from-to-mm.
const terrace = """
  0-1-1582 1-2-2255 2-3-1610 3-4-2233 4-5-1668 5-6-2371 6-7-1941 7-8-2586 8-9-1417 9-10-1994
  10-11-1619 11-12-2146 12-13-1986 13-14-2238 14-15-2179 15-16-2419 16-17-1642 17-18-1714
  18-19-3411 19-20-2775 0-20-2363 0-2-3715 1-3-3394 1-4-5616 3-5-3900 4-6-4038 5-7-3450 6-8-4495
  3-20-6870 0-3-4526 0-19-5112 4-7-4893 18-20-3791 5-8-5358 5-9-6738 0-18-5066 8-10-3019
  7-10-5550 9-11-3610 8-11-4552 8-12-6683 1-18-6588 11-13-4055 12-14-4148 10-13-5670 13-15-4387
  15-18-5466 16-18-3128 14-16-3975 12-14-4149 12-13-1987 13-15-4386 14-16-3975 14-15-2179
  13-14-2238 10-13-5670 15-16-2419 16-18-3127 8-11-4551 15-18-5465 11-12-2147 8-12-6683
  14-17-5568 14-17-5567 16-17-1642 17-18-1714 8-13-8491 8-13-8489 1-4-5616
  """

fn expect_an_answer_in_time(api: web.Client) {
  id = start_survey(api, corner_count: 21)
  for reading in terrace.words() {
    [from, to, mm] = reading.split('-').filter_map(it => it.to_int()) else panic("it has three")
    _ = enter(api, id, from, to, mm)
  }

  asked = web.Client { ..api, timeout: 20s }.get_json<Progress>("/surveys/{id}/progress")
  if asked.next.action != "measure" { panic("it takes a new line to tell which are wrong") }
}

fn expect_railings(order: Order, length_mm: Int) {
  if order.railings.size != 24 { panic("a side has no railing") }
  for railing in order.railings {
    if (railing.length_mm - length_mm).abs() > 1 { panic("a side has the wrong length") }

    pieces = railing.panels.sum(panel => 5 + 5 * panel.bars + panel.gaps_mm.sum())
    if pieces != railing.length_mm { panic("the pieces don't add up") }

    for panel in railing.panels {
      gaps = panel.gaps_mm
      if gaps.any(gap => gap < 1 or gap > 6) { panic("a gap is outside the workshop's limits") }
      if gaps[1..panel.bars].any(gap => gap != gaps[1]) { panic("a panel needs two spacers") }
      if (gaps[0] - gaps[panel.bars]).abs() > 1 { panic("a panel's end gaps are uneven") }
    }
  }
}

// At corners of 165°, an inset of 500 takes 66 mm off each end of a side.
fn expect_the_widest_inset(api: web.Client, id: Str, address: Str) {
  _ = api.request("/surveys/{id}/withdraw", web.Request { method: "POST" })
  inset = web.Request { method: "PUT", body: :json(`{"inset_mm":500}`) }
  _ = api.request("/surveys/{id}/inset", inset)
  previewed = api.post_json<Order>("/surveys/{id}/preview", address)
  expect_railings(previewed, length_mm: 12_660)

  order_id = api.post_json<Receipt>("/surveys/{id}/send", address).order
  order = api.get_json<Order>("/orders/{order_id}")
  if order != previewed { panic("the order isn't what was previewed") }
  if api.get_json<Order>("/surveys/{id}/order") != order { panic("the installer's copy differs") }
}

fn main() {
  var server = start()
  api = join("ann")
  _ = api.request("/workshop", web.Request { method: "PUT", body: :json(finest) })

  id = start_survey(api)
  for mark in 24..48 {
    _ = api.post("/surveys/{id}/marks", :json(json.object().put("name", "P{mark}").finish()))
  }

  var count = 0
  for from in 0..48 {
    for to in (from + 1)..48 {
      if count < 999 {
        count = measure(api, id, from, to, error: if to == 1 { 90 } else { 0 })
      }
    }
  }

  disputed = api.get_json<Progress>("/surveys/{id}/progress")
  if disputed.status != "disagreeing" or disputed.suspects[0].reading != 1 {
    panic("the blunder wasn't found")
  }

  if measure(api, id, 0, 1) != 1_000 { panic("a reading is lost") }

  one_more = web.Request { method: "POST", body: :json(`{"from":"P0","to":"P1","mm":900}`) }
  :response(refusal) = api.send("/surveys/{id}/readings", one_more) else panic("there was no reply")
  if refusal.status != 409 { panic("the quota is ignored") }

  expect_an_answer_in_time(api)
  expect_no_crowding_out(api, id)

  address = json.object().put("workshop", api.get_json<Workshop>("/workshop").code).finish()
  order_id = api.post_json<Receipt>("/surveys/{id}/send", address).order
  _ = exec.stop(server, :kill, 0s)
  server = start()

  expect_railings(api.get_json<Order>("/orders/{order_id}"), length_mm: 12_792)
  expect_the_widest_inset(api, id, address)

  if exec.stop(server, :term, 10s) is not :exited(0) { panic("the server didn't stop cleanly") }
}
