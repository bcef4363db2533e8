// What economists decide about a denomination.
import json { Json }
import sql { Row }
import ./books { Quantity }

pub type Percent = Decimal(1)

// 100%, in a Percent's `units`.
pub const whole = 1000

pub type Margin = Percent where 0 <= it <= 500
pub type Growth = Percent where -50 <= it <= 500
pub type AssumedLife = Int where 1 <= it <= 36_500

pub data Policy {
  batch_size: Quantity,
  reserve_percent: Margin,  // of the projected peak
  yearly_growth_percent: Growth = 0,
  assumed_life_days: AssumedLife,  // used until the life can be measured
}

pub Policy is Json
pub Policy is Row
