// How a day's order is put.
import ../rules/week { Order }

pub fn target(order: Order) -> Text { "{order.bound.words} {order.percent}%" }

pub fn in_full(order: Order) -> Text { "{order.subject} {target(order)}" }
