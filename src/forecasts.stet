// Reads the history of use from the database, and serves the forecasts that come from it.
import sql { Row }
import time { Date, YearMonth }
import server/db { Tx }
import server/http
import server/verbs { Verbs }
import ./access { Person, User }
import ./amounts { MonthlyUse }
import ./dates
import ./receipts
import ./seasons { Forecast, History, Spell }
import ./supplies { Supply }

pub fn add_routes(edit router: http.Router<Person>) {
  router.query("GET /supplies/:id/forecast", show_forecast)
}

fn show_forecast(user: User, edit tx: Tx, id: Int) -> Forecast {
  (supply, today) = (supplies.find(user, edit tx, id), dates.today())
  of(supply, histories(user, edit tx, [id], today).get(id), today)
}

pub fn of(supply: Supply, history: History?, today: Date) -> Forecast {
  details = supply.details.value
  if details.is_discontinued { return seasons.discontinued }
  seasons.forecast(history, details.estimated_monthly_use, today)
}

data Beginning is Row { id: Int, first_received_on: Date?, first_used_on: Date? }
data Total is Row { supply_id: Int, month: Date, units: MonthlyUse }

// Returns the history of each of these supplies that has ever been used.
pub fn histories(user: User, edit tx: Tx, ids: [Int], today: Date) -> Map<Int, History> {
  var found = Map<Int, History>()
  beginnings = tx.all<Beginning>("""
    select id,
      (select min(received_on) from {access.receipts(user)} where supply_id = supply.id)
        as first_received_on,
      (select min(removed_on) from {access.removals(user)}
       where supply_id = supply.id and reason = 'used') as first_used_on
    from {access.supplies(user)} where id = any({ids})
    """)
  for each in beginnings {
    first_received_on = each.first_received_on else continue
    first_used_on = each.first_used_on else continue
    found[each.id] = History { first_received_on, first_used_on, used: Map(), stocked: [] }
  }

  since = seasons.month_before(today, seasons.history_months).first_day()
  totals = tx.all<Total>("""
    select supply_id, date_trunc('month', removed_on::timestamp)::date as month,
      sum(units)::bigint as units
    from {access.removals(user)}
    where supply_id = any({ids}) and reason = 'used' and removed_on >= {since}
    group by 1, 2
    """)
  for total in totals {
    edit history = found.get(total.supply_id) else panic("what was used had been received")
    history.used[total.month.year_month()] = total.units
  }

  for each in stocked(user, edit tx, found.keys(), since, today) {
    edit history = found.get(each.supply_id) else panic("only these were asked for")
    history.stocked.push(Spell { first_day: each.first_day, last_day: each.last_day })
  }

  found
}

data Stocked is Row { supply_id: Int, first_day: Date, last_day: Date }

// Returns the unbroken spells in which these supplies had a lot on the shelf, leaving out lots that
// had gone before `since`. A lot is there from its receipt through its last good day, or the latest
// date of its removals if they've emptied it.
fn stocked(user: User, edit tx: Tx, ids: [Int], since: Date, today: Date) -> List<Stocked> {
  lots = receipts.all_lots(user).where("supply_id = any({ids})")
  tx.all<Stocked>("""
    select supply_id, lower(spell) as first_day, upper(spell) - 1 as last_day
    from (
      select supply_id, unnest(range_agg(daterange(received_on, last_day, '[]'))) as spell
      from (
        select supply_id, received_on, least(expires_on, {today}) as last_day
        from {lots} lot where remaining > 0
        union all
        select lot.supply_id, received_on, least(expires_on, max(removed_on))
        from {lots} lot
          join {access.draws(user)} on draw.receipt_id = lot.id
          join {access.removals(user)} on removal.id = draw.removal_id
        where remaining = 0 and removed_on >= {since}
        group by lot.id, lot.supply_id, received_on, expires_on
      ) shelved
      where last_day >= greatest(received_on, {since})
      group by supply_id
    ) spells
    """)
}
