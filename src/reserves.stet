// Settles the weeks of reserve that each supply really gets, for both the order and the outlook.
import ./amounts { ReserveWeeks }
import ./inventory { Inventory }
import ./supplies { Details }

pub type ReserveLimit = shelf_life | heated_space

// `limited_by` is none if the supply gets all that it asked for.
pub data Reserve { weeks: ReserveWeeks, limited_by: ReserveLimit? }

pub fn settle(stock: Inventory) -> List<Reserve> {
  stock.items.map(item => reserve(item.details, stock.station.reserve_weeks))
}

// A flight's goods have to outlast the longest month and the reserve.
fn reserve(details: Details, station_weeks: ReserveWeeks) -> Reserve {
  asked = details.reserve_weeks else station_weeks
  if details.shelf_life_days is some(days) and (days - 31) / 7 < asked {
    return Reserve { weeks: (days - 31) / 7, limited_by: :shelf_life }
  }

  Reserve { weeks: asked, limited_by: none }
}
