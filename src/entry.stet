// A movement as the journal keeps it, with what has become of it and who recorded it.
import json { Json }
import sql { Row }
import ./movement { Kind, Movement }

// A printing or a shipment is pending until it arrives, and a deposit until it's sorted.
pub type Status = pending | done | void
pub Status is Json
pub Status is Row

pub fn first_status(kind: Kind) -> Status {
  if kind is :printing | :shipment | :deposit { :pending } else { :done }
}

pub data Entry is Json, Row {
  id: Int,
  status: Status,
  movement: Movement,
  recorded_by: Int,
  recorded_at: Moment,
  voided_by: Int?,
  voided_at: Moment?,
}
