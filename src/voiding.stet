// Who may void a movement, and until when. Whether the books allow it is in refusals.stet.
import error
import time { Date }
import ./entry { Entry, first_status }

// Why a void is refused, whatever the books hold.
pub type Obstacle = admins_only | already_void | too_late | settled | not_the_sender

pub fn Obstacle.error(self) -> error.Error {
  match self {
    :admins_only => error.forbidden("Only an admin can void an opening or a printing.")
    :already_void => error.conflict("It's already void.", code: "already_void")
    :too_late => error.conflict(
      "It was recorded before today, so only an admin can void it.",
      code: "too_late",
    )
    :settled => error.conflict("Void its sorting or its arrival first.", code: "settled")
    :not_the_sender => error.forbidden("Only the branch that sent it, or an admin, can void it.")
  }
}

// `cashier_at` is the branch of the cashier who asks, or none for an admin.
pub fn obstacle(entry: Entry, cashier_at: Int?, today: Date) -> Obstacle? {
  // It isn't void, and no sorting or arrival rests on it.
  spec is_free = if entry.movement.kind is :printing | :shipment | :deposit {
    entry.status == :pending
  } else {
    entry.status == :done
  }

  spec is_in_time =
    time.date(entry.recorded_at) >= today or (entry.movement.kind == :deposit and is_free)

  claim if cashier_at is none {
    (result is none) == is_free and result is none | some(:already_void | :settled)
  }

  claim if cashier_at is some(branch) {
    (result is none) == (entry.movement.is_work_of(branch) and is_free and is_in_time)
  }

  (kind, is_cashier) = (entry.movement.kind, cashier_at is not none)
  if is_cashier and kind is :opening | :printing { return :admins_only }
  if entry.status == :void { return :already_void }

  is_unsorted = kind == :deposit and entry.status == :pending
  if is_cashier and time.date(entry.recorded_at) < today and not is_unsorted { return :too_late }
  if entry.status != first_status(kind) { return :settled }

  // A shipment's receiver is shown it too, but voiding it makes notes ready in the sender's vault.
  if is_cashier and entry.movement.own_branch() != cashier_at { return :not_the_sender }
  none
}
