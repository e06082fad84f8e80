// What a workshop is sent: a confirmed outline, and the limits that the workshop had at the time.
import server/store
import ./outline { Outline }
import ./railing { Limits, Run, is_laid_out, setback }
import ./site { Corners, Direction, Line }
import ./survey { Survey, Title }
import ./workshop { Workshop }

// `is_wall` has an entry for each side.
pub type Order {
  pub readonly name: Title,
  pub readonly installer_name: Text,
  pub readonly corners: Corners,
  pub readonly direction: Direction,
  pub readonly is_wall: List<Bool>,
  pub readonly outline: Outline,
  pub readonly limits: Limits,
}
  claim @outline.sides.size == @corners.size and @is_wall.size == @corners.size

pub Order is store.Row

pub type OrderError = tolerance_too_loose | does_not_fit(Size)

// The order has this survey's name, corners and walls, and is made to this workshop's limits.
pub spec fn Order.is_for(self, survey: Survey, workshop: Workshop) -> Bool {
  @name == survey.name
    and @corners == survey.site.corners
    and @direction == survey.site.direction
    and (every side, is_wall in @is_wall {
      is_wall == survey.site.walls.has(Line.between(side, (side + 1) % @corners.size))
    })
    and @limits == workshop.limits
    and @outline.tolerance <= workshop.max_tolerance
}

pub fn Order.new(
  survey: Survey,
  installer_name: Str,
  take outline: Outline,
  workshop: Workshop,
) -> Order {
  require outline.sides.size == survey.site.corners.size
  claim if succeeds {
    result.outline.tolerance <= workshop.max_tolerance and result.limits == workshop.limits
  }

  claim if succeeds {
    result.is_for(survey, workshop) and result.outline == old outline
  }

  if outline.tolerance > workshop.max_tolerance { fail OrderError.tolerance_too_loose }

  order = Order {
    name: survey.name,
    installer_name,
    corners: survey.site.corners,
    direction: survey.site.direction,
    is_wall: survey.site.sides().map(side => survey.site.walls.has(side)),
    outline,
    limits: workshop.limits,
  }

  for side in order.railed_sides() {
    if order.run(side) is none { fail OrderError.does_not_fit(side) }
  }

  order
}

pub fn Order.railed_sides(self) -> List<Size> {
  claim every side in result { side < @is_wall.size and not @is_wall[side] }
  claim every side, is_wall in @is_wall { is_wall or result.has(side) }

  List.filled_by(@is_wall.size, side => Size(side)).filter(side => not @is_wall[side])
}

fn Order.starts_at_wall(self, side: Size) -> Bool {
  require side < @is_wall.size

  @is_wall[if side == 0 { @is_wall.size - 1 } else { side - 1 }]
}

fn Order.ends_at_wall(self, side: Size) -> Bool {
  require side < @is_wall.size

  @is_wall[if side == @is_wall.size - 1 { 0 } else { side + 1 }]
}

// An end post is centered on its corner, or is half its width in from a wall.
pub spec fn Order.is_filled_by(self, side: Size, run: Run) -> Bool {
  count = @is_wall.size
  if side >= count { return false }

  half_post = (@limits.post_width_mm + 1) / 2
  start = if @is_wall[(side + count - 1) % count] { half_post } else { 0 }
  end = if @is_wall[(side + 1) % count] { half_post } else { 0 }
  is_laid_out(run, start, @outline.sides[side].length_mm - end, @limits)
}

// The railing along one side. `Order.new` has seen to it that each railed side has one.
pub fn Order.run(self, side: Size) -> Run? {
  require side < @is_wall.size
  claim if result is some(run) {
    first = setback(@starts_at_wall(side), @limits)
    last = @outline.sides[side].length_mm - setback(@ends_at_wall(side), @limits)
    is_laid_out(run, first, last, @limits)
  }

  claim if result is some(run) { @is_filled_by(side, run) }

  last = @outline.sides[side].length_mm - setback(@ends_at_wall(side), @limits)
  railing.lay_out(setback(@starts_at_wall(side), @limits), last, @limits)
}

pub type Part = post | rail | bar
pub data Cut { part: Part, length_mm: Int, count: Int }

// Each panel has a top and a bottom rail. Two sides that meet share their corner post.
pub fn Order.cutting_list(self) -> List<Cut> {
  var posts = 0, bars = 0, rails = Map<Int, Int>()
  for side in @railed_sides() {
    run = @run(side) else panic("an order's sides all fit")
    posts += run.panels.size + if @starts_at_wall(side) { 1 } else { 0 }
    for panel in run.panels {
      bars += panel.bars
      rails.get_or_insert(panel.length_mm, 0) += 2
    }
  }

  var cuts: List<Cut> = [Cut { part: :post, length_mm: @limits.post_length_mm, count: posts }]
  for length_mm in rails.keys().sorted().reversed() {
    cuts.push(Cut { part: :rail, length_mm, count: rails[length_mm] })
  }

  if bars > 0 {
    cuts.push(Cut { part: :bar, length_mm: @limits.bar_length_mm, count: bars })
  }

  cuts
}
