// An order as its workshop sees it.
import json { Json }
import ./order { Cut, Order }
import ./progress_view { CornerView, SideView }
import ./railing { Limits, Panel, is_sound }
import ./site { Direction }
import ./state { Delivery }

pub type OrderStatus = sent | withdrawn

pub fn status(delivery: Delivery) -> OrderStatus {
  if delivery.withdrawn_at is none { :sent } else { :withdrawn }
}

pub data RailingView {
  from: Text,
  to: Text,
  length_mm: Int,
  posts_mm: List<Int>,
  panels: List<Panel>,
}

pub data OrderView is Json {
  id: Text,
  name: Text,
  installer: Text,
  status: OrderStatus,
  sent_at: Moment,
  withdrawn_at: Moment?,
  direction: Direction,
  tolerance_mm: Int,
  limits: Limits,
  corners: List<CornerView>,
  sides: List<SideView>,
  railings: List<RailingView>,
  cutting_list: List<Cut>,
}

pub fn of(id: Str, delivery: Delivery, order: Order) -> OrderView {
  claim every railing in result.railings {
    every panel in railing.panels { is_sound(panel, result.limits) }
  }

  outline = order.outline
  OrderView {
    id,
    name: order.name,
    installer: order.installer_name,
    status: status(delivery),
    sent_at: delivery.sent_at,
    withdrawn_at: delivery.withdrawn_at,
    direction: order.direction,
    tolerance_mm: outline.tolerance,
    limits: order.limits,
    corners: progress_view.corners(order.corners, outline.corners),
    sides: progress_view.sides(order.corners, outline.sides, outline.tolerance),
    railings: order.railed_sides().map(side => railing_along(order, side)),
    cutting_list: order.cutting_list(),
  }
}

fn railing_along(order: Order, side: Size) -> RailingView {
  require side < order.corners.size
  claim every panel in result.panels { is_sound(panel, order.limits) }

  run = order.run(side) else panic("an order's sides all fit")
  RailingView {
    from: order.corners[side],
    to: order.corners[(side + 1) % order.corners.size],
    length_mm: order.outline.sides[side].length_mm,
    posts_mm: run.posts_mm,
    panels: run.panels,
  }
}
