// What a workshop is sent: a confirmed outline, and the limits that the workshop had at the time.
import server/store
import ./center_line { CenterLine, Clash, Inset, wall_after, wall_before }
import ./outline { Outline }
import ./railing { Limits, Panel, Run, Sharing, is_laid_out, keeps_spacer_rules, setback }
import ./site { Corners, Direction, Line }
import ./survey { Survey, Title }
import ./workshop { Workshop }

// `is_wall` has an entry for each side. An order is laid out whenever it's shown, so it keeps the
// `sharing` that it was sent with. The default is for orders from before that was stored.
pub type Order {
  pub readonly name: Title,
  pub readonly installer_name: Text,
  pub readonly corners: Corners,
  pub readonly direction: Direction,
  pub readonly is_wall: List<Bool>,
  pub readonly outline: Outline,
  pub readonly limits: Limits,
  pub readonly inset: Inset = 0,
  pub readonly sharing: Sharing = :first_gaps,
}
  claim @outline.sides.size == @corners.size and @is_wall.size == @corners.size

pub Order is store.Row

// Why a side can't be railed.
pub type Misfit = misses_wall | overruns | no_layout | clash(Clash)

pub type OrderError =
  | tolerance_too_loose
  | inset_too_small(minimum: Inset)
  | does_not_fit(Size, Misfit)

// The order has this survey's name, corners, walls and inset, and is made to this workshop's
// limits, with one spacer for each panel.
pub spec fn Order.is_for(self, survey: Survey, workshop: Workshop) -> Bool {
  @name == survey.name
    and @corners == survey.site.corners
    and @direction == survey.site.direction
    and (every side, is_wall in @is_wall {
      is_wall == survey.site.walls.has(Line.between(side, (side + 1) % @corners.size))
    })
    and @inset == survey.inset
    and @limits == workshop.limits
    and @outline.tolerance <= workshop.max_tolerance
    and @inset >= workshop.min_inset
    and @sharing is :one_spacer
}

pub fn Order.new(
  survey: Survey,
  installer_name: Str,
  take outline: Outline,
  workshop: Workshop,
) -> Order {
  require outline.sides.size == survey.site.corners.size
  claim if succeeds {
    result.is_for(survey, workshop) and result.outline == old outline
  }

  // Each center line meets its walls, and has passed the check against the floor and its edges.
  claim if succeeds {
    every side in result.railed_sides() {
      result.center_line(side) is some(line)
        and line.clash(result.outline, result.direction, result.is_wall, side, result.inset) is none
    }
  }

  // No railing ends at a wall that's over 500 mm beyond either end of its side.
  claim if succeeds {
    every side in result.railed_sides() {
      (count, length) = (result.is_wall.size, result.outline.sides[side].length_mm)
      result.center_line(side) is some(line)
        and (not result.is_wall[(side + count - 1) % count]
          or -500 <= line.start_mm <= length + 500)
        and (not result.is_wall[(side + 1) % count] or -500 <= line.end_mm <= length + 500)
    }
  }

  if outline.tolerance > workshop.max_tolerance { fail OrderError.tolerance_too_loose }
  if survey.inset < workshop.min_inset { fail OrderError.inset_too_small(workshop.min_inset) }

  order = Order {
    name: survey.name,
    installer_name,
    corners: survey.site.corners,
    direction: survey.site.direction,
    is_wall: survey.site.sides().map(side => survey.site.walls.has(side)),
    outline,
    limits: workshop.limits,
    inset: survey.inset,
    sharing: :one_spacer,
  }

  for side in order.railed_sides() {
    if order.misfit(side) is some(why) { fail OrderError.does_not_fit(side, why) }
  }

  order
}

// How far past its side's corners a center line may end at a wall. `center_line` doesn't hold to
// this, since an order from before the limit has to be laid out as it was sent.
const max_overrun_mm = 500

fn Order.misfit(self, side: Size) -> Misfit? {
  require side < @is_wall.size

  line = @center_line(side) else return :misses_wall
  (least, most) = (-max_overrun_mm, @outline.sides[side].length_mm + max_overrun_mm)
  if @starts_at_wall(side) and not (least <= line.start_mm <= most) { return :overruns }
  if @ends_at_wall(side) and not (least <= line.end_mm <= most) { return :overruns }
  if @run(side) is none { return :no_layout }
  Misfit.clash(try line.clash(@outline, @direction, @is_wall, side, @inset))
}

pub fn Order.railed_sides(self) -> List<Size> {
  claim every side in result { side < @is_wall.size and not @is_wall[side] }
  claim every side, is_wall in @is_wall { is_wall or result.has(side) }
  claim every i in 1..result.size { result[i - 1] < result[i] }

  List.filled_by(@is_wall.size, side => Size(side)).filter(side => not @is_wall[side])
}

fn Order.starts_at_wall(self, side: Size) -> Bool {
  require side < @is_wall.size

  wall_before(@is_wall, side) is not none
}

fn Order.ends_at_wall(self, side: Size) -> Bool {
  require side < @is_wall.size

  wall_after(@is_wall, side) is not none
}

// `Order.new` has seen to it that each railed side has one.
pub fn Order.center_line(self, side: Size) -> CenterLine? {
  require side < @is_wall.size

  center_line.along(@outline, @is_wall, side, @inset)
}

// An end post is centered on the line's end, or is half its width back from it at a wall.
pub spec fn Order.is_filled_by(self, side: Size, line: CenterLine, run: Run) -> Bool {
  count = @is_wall.size
  if side >= count { return false }

  half_post = (@limits.post_width_mm + 1) / 2
  start = if @is_wall[(side + count - 1) % count] { half_post } else { 0 }
  end = if @is_wall[(side + 1) % count] { half_post } else { 0 }
  is_laid_out(run, line.start_mm + start, line.end_mm - end, @limits)
}

// The railing along one side. `Order.new` has seen to it that each railed side has one.
pub fn Order.run(self, side: Size) -> Run? {
  require side < @is_wall.size
  claim if result is some(run) {
    @center_line(side) is some(line) and @is_filled_by(side, line, run)
  }

  // No post stands beyond the line that was checked.
  claim if result is some(run) {
    @center_line(side) is some(line)
      and every post in run.posts_mm { line.start_mm <= post <= line.end_mm }
  }

  claim if @sharing is :one_spacer and result is some(run) {
    every panel in run.panels { keeps_spacer_rules(panel, @limits) }
  }

  line = try @center_line(side)
  first = line.start_mm + setback(@starts_at_wall(side), @limits)
  railing.lay_out(first, line.end_mm - setback(@ends_at_wall(side), @limits), @limits, @sharing)
}

pub type Part = post | rail | bar
pub data Cut { part: Part, length_mm: Int, count: Int }

// Every panel, side after side.
pub fn Order.panels(self) -> List<Panel> {
  @railed_sides().flat_map(side => (@run(side) else panic("an order's sides all fit")).panels)
}

spec fn pieces(cuts: [Cut], part: Part, length_mm: Int) -> Int {
  cuts.sum(cut => if cut.part == part and cut.length_mm == length_mm { cut.count } else { 0 })
}

// Each panel has a top and a bottom rail, and ends at a post. It starts at the last panel's, unless
// it starts at a wall.
pub fn Order.cutting_list(self) -> List<Cut> {
  claim every mm: Int {
    pieces(result, :rail, mm) == 2 * @panels().count(panel => panel.length_mm == mm)
  }

  claim every mm: Int {
    pieces(result, :bar, mm)
      == if mm == @limits.bar_length_mm { @panels().sum(panel => panel.bars) } else { 0 }
  }

  claim every mm: Int {
    needed = @panels().size + @railed_sides().count(side => @starts_at_wall(side))
    pieces(result, :post, mm) == if mm == @limits.post_length_mm { needed } else { 0 }
  }

  panels = @panels()
  posts = panels.size + @railed_sides().count(side => @starts_at_wall(side))
  var cuts: List<Cut> = [Cut { part: :post, length_mm: @limits.post_length_mm, count: posts }]
  cuts.append(rails(panels))

  bars = panels.sum(panel => panel.bars)
  if bars != 0 {
    cuts.push(Cut { part: :bar, length_mm: @limits.bar_length_mm, count: bars })
  }

  cuts
}

// The longest come first. A side's panels have two lengths at most, so there are few to count.
fn rails(panels: [Panel]) -> List<Cut> {
  claim every mm: Int {
    pieces(result, :rail, mm) == 2 * panels.count(panel => panel.length_mm == mm)
  }

  claim every mm: Int {
    pieces(result, :post, mm) == 0 and pieces(result, :bar, mm) == 0
  }

  var cuts = List<Cut>(), done = Set<Int>()
  for i, each_panel in panels {
    invariant every j in 0..i { done.has(panels[j].length_mm) }
    invariant every mm: Int { pieces(cuts, :post, mm) == 0 and pieces(cuts, :bar, mm) == 0 }
    invariant every mm: Int {
      pieces(cuts, :rail, mm)
        == if done.has(mm) { 2 * panels.count(panel => panel.length_mm == mm) } else { 0 }
    }

    length_mm = each_panel.length_mm
    if done.has(length_mm) { continue }
    done.add(length_mm)
    cuts.push(Cut {
      part: :rail,
      length_mm,
      count: 2 * panels.count(panel => panel.length_mm == length_mm),
    })
  }

  cuts.sort_by(cut => -cut.length_mm)
  cuts
}
