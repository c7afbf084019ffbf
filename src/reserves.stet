// Settles the weeks of reserve that each supply really gets, for both the order and the outlook.
import ./amounts { ReserveWeeks, max_reserve_weeks }
import ./inventory { Holding, Inventory }
import ./planning
import ./supplies { Details }

pub type ReserveLimit = shelf_life | heated_space

// `limited_by` is none if the supply gets all that it asked for.
pub data Reserve { weeks: ReserveWeeks, limited_by: ReserveLimit? }

// The most that goods that must not freeze may have, by the station's figure and by their own.
data Ration { station: ReserveWeeks, own: ReserveWeeks }

// A supply, and the reserve that it gets.
pub data Settled { holding: read Holding, reserve: Reserve }

pub fn settle(inventory: Inventory) -> List<Settled> {
  claim result.size == inventory.holdings.size and every at, settled in result {
    settled.holding == inventory.holdings[at]
      and is_accounted_for(
        settled.reserve, settled.holding.details, inventory.station.reserve_weeks,
      )
  }

  ration = first_that_fits(inventory)
  inventory.holdings.map(holding => Settled {
    holding,
    reserve: reserve(holding.details, inventory.station.reserve_weeks, ration),
  })
}

// It's no more than was asked for, and if it's less, it gives a reason that applies to this supply.
spec fn is_accounted_for(settled: Reserve, details: Details, station_weeks: Int) -> Bool {
  asked = details.reserve_weeks else station_weeks
  keeps_longer = if details.shelf_life_days is some(days) {
    31 + 7 * (settled.weeks + 1) <= days
  } else {
    true
  }

  match settled.limited_by {
    none => settled.weeks == asked
    some(:shelf_life) => settled.weeks < asked and not keeps_longer
    some(:heated_space) => settled.weeks < asked and keeps_longer and details.must_not_freeze
  }
}

fn reserve(details: Details, station_weeks: ReserveWeeks, ration: Ration) -> Reserve {
  asked = details.reserve_weeks else station_weeks

  // A flight's goods have to outlast the longest month and the reserve.
  weeks = if details.shelf_life_days is some(days) { min(asked, (days - 31) / 7) } else { asked }
  rationed = if details.reserve_weeks is none { ration.station } else { ration.own }
  if details.must_not_freeze and rationed < weeks {
    return Reserve { weeks: rationed, limited_by: :heated_space }
  }

  Reserve { weeks, limited_by: if weeks < asked { :shelf_life } else { none } }
}

// Returns the steps that leave any reserve, in the order that they're tried.
fn rations(station_weeks: ReserveWeeks) -> List<Ration> {
  var steps = List<Ration>()
  for station in reverse 1..=station_weeks {
    steps.push(Ration { station, own: max_reserve_weeks })
  }

  for own in reverse 1..=max_reserve_weeks { steps.push(Ration { station: 0, own }) }
  steps
}

// The room that a supply takes in each month, with this reserve and nothing on the ship.
data Room { weeks: ReserveWeeks?, volumes: List<Int> }

// A smaller reserve can move a flight into a fuller month, so no step may be skipped. The last
// leaves no reserve, and is taken whether or not it fits. It's for the order to refuse that.
fn first_that_fits(inventory: Inventory) -> Ration {
  (station, holdings) = (inventory.station, inventory.holdings[..])
  indoors =
    List.filled_by(holdings.size, at => at).filter(at => holdings[at].details.must_not_freeze)
  var rooms = indoors.map(_ => Room { weeks: none, volumes: [] })
  for ration in rations(station.reserve_weeks) {
    weeks = indoors.map(at => reserve(holdings[at].details, station.reserve_weeks, ration).weeks)
    if weeks.all(each => each == 0) { break }

    // A supply is only projected again if this step cuts it.
    for nth, at in indoors {
      if rooms[nth].weeks == weeks[nth] { continue }
      goods = planning.goods(holdings[at], inventory.today, station, weeks[nth])
      rooms[nth] = Room { weeks: weeks[nth], volumes: goods.volumes_by_air() }
    }

    if fit(rooms, station.heated_litres.units) { return ration }
  }

  Ration { station: 0, own: 0 }
}

fn fit(rooms: [Room], space: Int) -> Bool {
  require not rooms.is_empty()

  taken = List.filled_by(rooms[0].volumes.size, month => rooms.sum(room => room.volumes[month]))
  taken.all(volume => volume <= space)
}
