// Which lots a removal comes out of.
import json { Json }
import sql { Row }
import time { Date }
import ./amounts { Units }

// `lost` is for stock that froze, broke or can't be found. Only `used` counts as need.
pub type Reason = used | expired | lost
pub Reason is Json
pub Reason is Row

// A receipt that has something left.
pub data OpenLot is Row { id: Int, received_on: Date, expires_on: Date?, remaining: Units }

// On its last day, a lot may be either used or written off.
fn OpenLot.can_give(self, reason: Reason, on: Date) -> Bool {
  if on < @received_on { return false }
  match reason {
    :used | :lost => on <= (@expires_on else on)
    :expired => @expires_on is some(last_day) and last_day <= on
  }
}

// Returns how many units to take from each lot, emptying them in order, or none if they don't
// have enough.
pub fn pick(lots: [OpenLot], reason: Reason, on: Date, units: Units) -> List<Int>? {
  claim (result is none) == (available(lots, reason, on) < units)
  claim if result is some(taken) {
    taken.size == lots.size
      and taken.sum() == units
      and every at, lot in lots { 0 <= taken[at] <= lot.remaining }
  }

  // Nobody is recorded as having used expired goods.
  claim if result is some(taken) and reason is :used {
    every at, lot in lots {
      if lot.expires_on is some(last_day) and last_day < on { taken[at] == 0 }
    }
  }

  // Nothing leaves before it came, or is written off while it's still good.
  claim if result is some(taken) {
    every at, lot in lots {
      if taken[at] > 0 {
        lot.received_on <= on
          and (reason is not :expired or (lot.expires_on is some(last_day) and last_day <= on))
      }
    }
  }

  var taken = List<Int>(), wanted: Int = units
  for at, lot in lots {
    invariant taken.size == at and taken.sum() + wanted == units
    invariant wanted == max(units - available(lots[..at], reason, on), 0)

    share = if lot.can_give(reason, on) { min(lot.remaining, wanted) } else { 0 }
    taken.push(share)
    wanted -= share
  }

  if wanted == 0 { taken } else { none }
}

spec fn available(lots: [OpenLot], reason: Reason, on: Date) -> Int {
  lots.sum(lot => if lot.can_give(reason, on) { lot.remaining } else { 0 })
}
