// Reads the history of use from the database, and serves the forecasts that come from it.
import sql { Row }
import time { Date, YearMonth }
import server/db { Tx }
import server/http { SignedIn }
import server/verbs { Verbs }
import ./access
import ./amounts { MonthlyUse }
import ./dates
import ./seasons { Forecast, History }
import ./supplies { Supply }

pub fn add_routes(edit router: http.Router<Text>) {
  router.query("GET /supplies/:id/forecast", show_forecast)
}

fn show_forecast(user: SignedIn<Text>, edit tx: Tx, id: Int) -> Forecast {
  (supply, today) = (supplies.find(user, edit tx, id), dates.today())
  of(supply, histories(user, edit tx, [id], today).get(id), today)
}

pub fn of(supply: Supply, history: History?, today: Date) -> Forecast {
  details = supply.details.value
  if details.is_discontinued { return seasons.discontinued }
  seasons.forecast(history, details.estimated_monthly_use, today)
}

data Beginning is Row { id: Int, first_received_on: Date?, first_used_on: Date? }
data Total is Row { supply_id: Int, month: Date, units: MonthlyUse }

// Returns the history of each of these supplies that has ever been used.
pub fn histories(user: SignedIn<Text>, edit tx: Tx, ids: [Int], today: Date) -> Map<Int, History> {
  var found = Map<Int, History>()
  beginnings = tx.all<Beginning>("""
    select id,
      (select min(received_on) from {access.receipts(user)} where supply_id = supply.id)
        as first_received_on,
      (select min(removed_on) from {access.removals(user)}
       where supply_id = supply.id and reason = 'used') as first_used_on
    from {access.supplies(user)} where id = any({ids})
    """)
  for each in beginnings {
    first_received_on = each.first_received_on else continue
    first_used_on = each.first_used_on else continue
    found[each.id] = History { first_received_on, first_used_on, used: Map() }
  }

  totals = tx.all<Total>("""
    select supply_id, date_trunc('month', removed_on::timestamp)::date as month,
      sum(units)::bigint as units
    from {access.removals(user)}
    where supply_id = any({ids}) and reason = 'used'
      and removed_on >= {seasons.month_before(today, seasons.history_months).first_day()}
    group by 1, 2
    """)
  for total in totals {
    edit history = found.get(total.supply_id) else panic("what was used had been received")
    history.used[total.month.year_month()] = total.units
  }

  found
}
