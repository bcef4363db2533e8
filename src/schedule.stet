// What the printer still owes of each of an order's deliveries.
import json { Json }
import sql { Row }
import time { Date }
import ./books { Count, Quantity }
import ./print_orders { PrintOrder }

pub data Delivery is Json, Row { to_branch_id: Int, due_day: Date, notes: Quantity }
pub data Line is Json { to_branch_id: Int, due_day: Date, notes: Quantity, outstanding: Count }

pub data Schedule {
  lines: List<Line>,
  unscheduled: Count,  // the unprinted notes that no line has outstanding
}

spec fn Line.is_for(self, delivery: Delivery) -> Bool {
  (@to_branch_id, @due_day, @notes) == (delivery.to_branch_id, delivery.due_day, delivery.notes)
}

spec fn total_for(deliveries: [Delivery], branch_id: Int) -> Int {
  deliveries.sum(delivery => if delivery.to_branch_id == branch_id { delivery.notes } else { 0 })
}

// What remains of a delivery, once its branch's printings have filled the earlier ones and then it.
spec fn unfilled(deliveries: [Delivery], at: Int, printed: Map<Int, Count>) -> Int {
  require 0 <= at < deliveries.size

  branch_id = deliveries[at].to_branch_id
  left_over = max((printed.get(branch_id) else 0) - total_for(deliveries[..at], branch_id), 0)
  max(deliveries[at].notes - left_over, 0)
}

// `deliveries` are in the order that they're listed, and `printed` has each branch's printings.
pub fn fill(order: PrintOrder, deliveries: [Delivery], printed: Map<Int, Count>) -> Schedule {
  require printed.values().sum() <= order.notes

  spec owed = if order.is_canceled { 0 } else { order.notes - printed.values().sum() }

  // No note is counted twice, or lost.
  claim result.lines.sum(line => line.outstanding) + result.unscheduled == owed

  // Each delivery has what's unfilled of it outstanding, as far as the notes that are owed go.
  claim result.lines.size == deliveries.size and every at, line in result.lines {
    earlier = result.lines[..at].sum(each => each.outstanding)
    line.is_for(deliveries[at])
      and line.outstanding == min(unfilled(deliveries, at, printed), owed - earlier)
  }

  var unscheduled = if order.is_canceled { 0 } else { order.notes - printed.values().sum() }
  var unassigned = copy printed, lines = List<Line>()
  for done, delivery in deliveries {
    invariant lines.size == done and lines.sum(line => line.outstanding) + unscheduled == owed
    invariant every id: Int {
      (unassigned.get(id) else 0)
        == max((printed.get(id) else 0) - total_for(deliveries[..done], id), 0)
    }

    invariant every at, line in lines {
      earlier = lines[..at].sum(each => each.outstanding)
      line.is_for(deliveries[at])
        and line.outstanding == min(unfilled(deliveries, at, printed), owed - earlier)
    }

    Delivery { to_branch_id, due_day, notes } = delivery
    sent = unassigned.get(to_branch_id) else 0
    filled = min(notes, sent)
    unassigned[to_branch_id] = sent - filled

    // The unprinted notes go to the first lines, so any excess comes off the last.
    outstanding = min(notes - filled, unscheduled)
    unscheduled -= outstanding
    lines.push(Line { to_branch_id, due_day, notes, outstanding })
  }

  Schedule { lines, unscheduled }
}
