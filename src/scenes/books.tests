// A plain list of the station's records, from NOTES.md, to compare the server's books with.
import time { Date }
import ../model { Shelved, Use }
import ../picking { Reason }

pub data Receipt { id: Int, supply_id: Int, on: Date, expires_on: Date?, units: Int }

// `sources` has the id of each unit's receipt.
pub data Removal { id: Int, supply_id: Int, reason: Reason, on: Date, sources: List<Int> }

pub data Books {
  receipts: List<Receipt> = [],
  removals: List<Removal> = [],
  shelf_life_days: Map<Int, Int> = Map(),  // For each supply that has one now.
}

// Returns the lot's last good day, or none if it keeps.
pub fn Books.last_day(self, receipt: Receipt) -> Date? {
  receipt.expires_on
    else @shelf_life_days.get(receipt.supply_id).map(days => model.after(receipt.on, days - 1))
}

pub fn Books.remaining(self, receipt: Receipt) -> Int {
  receipt.units - @removals.sum(removal => removal.sources.count(id => id == receipt.id))
}

// Returns the receipts that have anything left, starting with what expires first.
pub fn Books.open_lots(self, supply_id: Int) -> List<Receipt> {
  @receipts
    .filter(receipt => receipt.supply_id == supply_id and @remaining(receipt) > 0)
    .sorted_by(receipt => @last_day(receipt)?.day_number() else Int.max_value())
}

pub fn Books.usable(self, supply_id: Int, today: Date) -> Int {
  @open_lots(supply_id)
    .filter(receipt => not (@last_day(receipt) else today).is_before(today))
    .sum(receipt => @remaining(receipt))
}

// Returns the receipt of each unit that such a removal could take, in the order that it would.
pub fn Books.sources(self, supply_id: Int, reason: Reason, on: Date) -> List<Int> {
  var sources = List<Int>()
  for receipt in @open_lots(supply_id) {
    days_left = @last_day(receipt).map(last_day => time.days_between(on, last_day)) else 1
    is_allowed = if reason is :expired { days_left <= 0 } else { days_left >= 0 }
    if is_allowed and not on.is_before(receipt.on) {
      sources.grow_by(@remaining(receipt), receipt.id)
    }
  }

  sources
}

fn Books.shelved(self, receipt: Receipt) -> Shelved {
  var last_days = List<Date>()
  if @last_day(receipt) is some(last_good_day) { last_days.push(last_good_day) }
  removed_on = @removals.filter(each => each.sources.has(receipt.id)).map(each => each.on)
  if @remaining(receipt) == 0 and removed_on.max() is some(emptied_on) {
    last_days.push(emptied_on)
  }

  Shelved { received_on: receipt.on, last_days }
}

pub fn Books.forecast(self, supply_id: Int, estimate: Int?, today: Date) -> List<Int> {
  lots = @receipts.filter(each => each.supply_id == supply_id).map(each => @shelved(each))
  uses = @removals
    .filter(each => each.supply_id == supply_id and each.reason is :used)
    .map(each => Use { on: each.on, units: each.sources.size })
  model.forecast(lots, uses, estimate, today).0
}
