// What the printer still owes of each of an order's deliveries.
import json { Json }
import sql { Row }
import time { Date }
import ./books { Count, Quantity }

pub data Order is Row { id: Int, notes: Quantity, is_canceled: Bool }
pub data Delivery is Json, Row { to_branch_id: Int, due_day: Date, notes: Quantity }
pub data Line is Json { to_branch_id: Int, due_day: Date, notes: Quantity, outstanding: Count }

pub data Schedule {
  lines: List<Line>,
  unscheduled: Count,  // the unprinted notes that no line has outstanding
}

// `deliveries` are in the order that they're listed, and `printed` has each branch's printings.
pub fn fill(order: Order, deliveries: [Delivery], printed: Map<Int, Count>) -> Schedule {
  require printed.values().sum() <= order.notes

  var unscheduled = if order.is_canceled { 0 } else { order.notes - printed.values().sum() }
  var unassigned = copy printed, lines = List<Line>()
  for delivery in deliveries {
    Delivery { to_branch_id, due_day, notes } = delivery
    sent = unassigned.get(to_branch_id) else 0
    filled = min(notes, sent)
    unassigned[to_branch_id] = sent - filled

    // The unprinted notes go to the first lines, so any excess comes off the last.
    outstanding = min(notes - filled, unscheduled)
    unscheduled -= outstanding
    lines.push(Line { to_branch_id, due_day, notes, outstanding })
  }

  Schedule { lines, unscheduled }
}
