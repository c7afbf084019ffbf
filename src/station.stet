// The station's heated space and reserve, and when its ships come.
import error
import json { Json }
import sql { Row }
import time { Date }
import server/db { Tx }
import server/http
import server/verbs { Verbs }
import ./access { Manager, Person, User }
import ./amounts { ReserveWeeks, Space }
import ./dates

pub fn add_routes(edit router: http.Router<Person>) {
  router.change("PUT /station", set_station)
  router.query("GET /station", show_station)
}

// A ship comes every year, so a longer wait than this is a mistyped date.
const max_wait_days = 731

data Settings is Json {
  heated_litres: Space,
  ship_on: Date,
  following_ship_on: Date? = none,
  reserve_weeks: ReserveWeeks?? = none,  // It may be left out, but can't be null.
}

pub data Station is Json, Row {
  heated_litres: Space,
  ship_on: Date,
  following_ship_on: Date,
  reserve_weeks: ReserveWeeks = 0,
}

fn set_station(manager: Manager, edit tx: Tx, new: Settings) -> Station {
  if not (0 <= time.days_between(dates.today(), new.ship_on) <= max_wait_days) {
    fail error.with_field(error.bad_request("The ship must come in the next two years."), "ship_on")
  }

  following_ship_on = new.following_ship_on
    else new.ship_on.plus_months(12)
    else panic("the ship comes long before the calendar ends")
  if not (1 <= time.days_between(new.ship_on, following_ship_on) <= max_wait_days) {
    fail error.with_field(
      error.bad_request("The following ship must come in the two years after that."),
      "following_ship_on",
    )
  }

  reserve_weeks: ReserveWeeks = if new.reserve_weeks is some(sent) {
    error.check_field("reserve_weeks", sent, "must be 0 to 13")
  } else {
    find(manager.user, edit tx)?.reserve_weeks else 0
  }

  tx.execute("""
    insert into {access.station_to_change(manager)}
      (id, heated_litres, ship_on, following_ship_on, reserve_weeks)
    values (1, {new.heated_litres}, {new.ship_on}, {following_ship_on}, {reserve_weeks})
    on conflict (id) do update set heated_litres = excluded.heated_litres,
      ship_on = excluded.ship_on, following_ship_on = excluded.following_ship_on,
      reserve_weeks = excluded.reserve_weeks
    """)
  Station {
    heated_litres: new.heated_litres,
    ship_on: new.ship_on,
    following_ship_on,
    reserve_weeks,
  }
}

fn show_station(user: User, edit tx: Tx) -> Station { error.found(find(user, edit tx)) }

pub fn find(user: User, edit tx: Tx) -> Station? {
  tx.one<Station>("select * from {access.station(user)}")
}
