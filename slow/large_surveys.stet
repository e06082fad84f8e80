// Follows the service's requests on balconies with 20 to 24 corners, where two lines always read
// long. Each answer has to come well within a request's time. This takes minutes, so the gate
// leaves it out. Run it with `stet build slow/large_surveys.stet -o tmp/large && tmp/large`.
import math { tau }
import random { Rng }
import vectors { vec2 }
import /src/assessment
import /src/fit { Position }
import /src/notebook { Length }
import /src/polygon
import /src/site { Line, Site }
import /src/survey { Survey }

const max_time = 15s

// `points` are where the corners and marks really are.
type Installer { rng: Rng, points: List<Position>, bent: List<Line>, survey: Survey }

fn Installer.new(seed: Int) -> Installer {
  var rng = random.new(seed), points = List<Position>()
  count = rng.between(20, 24)
  for i in 0..count {
    angle = tau * (F64(i) + 0.6 * rng.float()) / F64(count)
    points.push(vec2(angle.cos(), angle.sin()).scale(5_000.0 + 3_000.0 * rng.float()))
  }

  from = rng.below(count)
  bent = [rng.between(1, 2), count - rng.between(1, 2)].map(
    step => Line.between(from, (from + step) % count)
  )
  corners = List.filled_by(count, i => site.PointName("P{i}"))
  plan = Site { corners, direction: :counterclockwise }
  Installer { rng, points, bent, survey: Survey { name: "Terrace", site: plan, tolerance: 5 } }
}

fn Installer.floor(self) -> [Position] { @points[..@survey.site.corners.size] }

fn Installer.true_mm(self, line: Line) -> Int {
  (@points[line.to] - @points[line.from]).length().round().to_int() else panic("it's finite")
}

fn Installer.measure(edit self, line: Line) {
  is_clear = polygon.stays_on_floor(@floor(), @points[line.from], @points[line.to])
  if not is_clear and not @survey.site.sides().has(line) {
    return @survey.site.set_blocked(line, true)
  }

  error = @rng.below(3) - 1 + if @bent.has(line) { 60 } else { 0 }
  @survey.notebook.record(Length { line, mm: @true_mm(line) + error }, Moment.epoch())
}

// Chalks a mark somewhat nearer to the middle of the floor than this point is.
fn Installer.chalk(edit self, near: site.Point) {
  shift = vec2(@rng.float() - 0.5, @rng.float() - 0.5).scale(1_000.0)
  @points.push(@points[near].scale(0.55) + shift)
  @survey.site.add_mark(site.PointName.of("M{@points.size}") else panic("it's a name"))
}

fn Installer.strike_out(edit self, line: Line) {
  latest = @survey.notebook.readings.find_last_where(it => it.length.line == line)
  _ = @survey.notebook.strike_out(latest else panic("it was measured"))
}

fn follow(seed: Int) {
  var installer = Installer(seed), slowest = 0s
  loop {
    started = Clock.monotonic()
    answer = assessment.assess(installer.survey)
    slowest = max(slowest, Clock.monotonic() - started)
    if slowest > max_time { panic("an answer took too long") }

    match answer.task {
      :measure(lines) | :measure_again(lines) => installer.measure(lines[0])
      :add_mark(anchors) => installer.chalk(anchors[0].point)
      :strike_out(line) => installer.strike_out(line)
      else => return Console.print("{seed}: {answer.status}, and no answer took over {slowest}")
    }
  }
}

fn main() {
  for seed in 0..8 { follow(seed) }
}
