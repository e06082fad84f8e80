// An order as its workshop and its installer see it.
import format { Flat }
import json { Json }
import ./center_line { CenterLine }
import ./order { Cut, Order }
import ./progress_view { CornerView, SideView }
import ./railing { Limits, Panel, Run, keeps_spacer_rules }
import ./site { Direction }
import ./state { Delivery }

pub type OrderStatus = sent | withdrawn

pub fn status(delivery: Delivery) -> OrderStatus {
  if delivery.withdrawn_at is none { :sent } else { :withdrawn }
}

pub data RailingView {
  from: Text,
  to: Text,
  start_mm: Int,
  end_mm: Int,
  length_mm: Int,
  posts_mm: List<Int>,
  panels: List<Panel>,
}

// What an order and its preview both show.
pub data Contents {
  name: Text,
  installer: Text,
  direction: Direction,
  tolerance_mm: Int,
  inset_mm: Int,
  limits: Limits,
  corners: List<CornerView>,
  sides: List<SideView>,
  railings: List<RailingView>,
  cutting_list: List<Cut>,
}

pub data OrderView is Json {
  id: Text,
  status: OrderStatus,
  sent_at: Moment,
  withdrawn_at: Moment?,
  contents: Flat<Contents>,
}

pub data Preview is Json { workshop_name: Text, contents: Flat<Contents> }

pub fn of(id: Str, delivery: Delivery, order: Order) -> OrderView {
  claim result.contents.value == contents(order)
  claim (result.status is :withdrawn) == (delivery.withdrawn_at is not none)

  OrderView {
    id,
    status: status(delivery),
    sent_at: delivery.sent_at,
    withdrawn_at: delivery.withdrawn_at,
    contents: Flat(contents(order)),
  }
}

pub fn preview(workshop_name: Str, order: Order) -> Preview {
  claim result.contents.value == contents(order)

  Preview { workshop_name, contents: Flat(contents(order)) }
}

// The railing names its side, and its posts and panels fill that side's center line from end to
// end.
spec fn is_railing_of(railing: RailingView, order: Order, side: Size) -> Bool {
  line = CenterLine { start_mm: railing.start_mm, end_mm: railing.end_mm }
  side < order.corners.size
    and railing.from == order.corners[side]
    and railing.to == order.corners[(side + 1) % order.corners.size]
    and order.center_line(side) == line
    and railing.length_mm == railing.end_mm - railing.start_mm
    and order.is_filled_by(side, line, Run { posts_mm: railing.posts_mm, panels: railing.panels })
}

fn contents(order: Order) -> Contents {
  claim if order.sharing is :one_spacer {
    every railing in result.railings {
      every panel in railing.panels { keeps_spacer_rules(panel, result.limits) }
    }
  }

  claim result.limits == order.limits and result.cutting_list == order.cutting_list()
  claim result.inset_mm == order.inset
  claim result.railings.size == order.railed_sides().size
  claim every i, side in order.railed_sides() { is_railing_of(result.railings[i], order, side) }

  // The panels that the cutting list counts are the ones that are shown.
  claim result.railings.flat_map(railing => railing.panels) == order.panels()

  // The corners and sides are the confirmed outline's.
  claim result.direction == order.direction and result.tolerance_mm == order.outline.tolerance
  claim result.corners.size == order.corners.size and result.sides.size == order.corners.size
  claim every i, corner in order.outline.corners {
    shown = result.corners[i]
    shown.name == order.corners[i]
      and (shown.x_mm, shown.y_mm, shown.angle) == (corner.x_mm, corner.y_mm, corner.angle)
  }

  claim every i, side in order.outline.sides {
    result.sides[i].length_mm == side.length_mm and result.sides[i].confirmed
  }

  railings = order.railed_sides().map(side => railing_along(order, side))
  proof flat_map_same(
    railings,
    railing => railing.panels,
    order.railed_sides(),
    side => order.run(side)?.panels else [],
  )

  outline = order.outline
  Contents {
    name: order.name,
    installer: order.installer_name,
    direction: order.direction,
    tolerance_mm: outline.tolerance,
    inset_mm: order.inset,
    limits: order.limits,
    corners: progress_view.corners(order.corners, outline.corners),
    sides: progress_view.sides(order.corners, outline.sides, outline.tolerance),
    railings,
    cutting_list: order.cutting_list(),
  }
}

fn railing_along(order: Order, side: Size) -> RailingView {
  require side < order.corners.size
  claim is_railing_of(result, order, side)
  claim order.run(side) is some(run) and result.panels == run.panels
  claim if order.sharing is :one_spacer {
    every panel in result.panels { keeps_spacer_rules(panel, order.limits) }
  }

  line = order.center_line(side) else panic("an order's sides all fit")
  run = order.run(side) else panic("an order's sides all fit")
  RailingView {
    from: order.corners[side],
    to: order.corners[(side + 1) % order.corners.size],
    start_mm: line.start_mm,
    end_mm: line.end_mm,
    length_mm: line.end_mm - line.start_mm,
    posts_mm: run.posts_mm,
    panels: run.panels,
  }
}
