import random
import ./model { Dates }
import ./small_stations { Stocked, When }

fn check_supply(shown: SupplyOutlook, supply: Stocked, dates: Dates) {
  plain = supply.for_model(dates.today)
  life = model.live(plain, dates, 0)

  expect shown.on_hand == plain.stock.size and shown.left == life.left_at_ship
  expect shown.to_fly == life.before.sum(each => each.cases_flown) * supply.units_per_case
  expect shown.to_use == life.before.sum(each => each.used)
  expect shown.to_expire == life.before.sum(each => each.expired)
  expect shown.first_flight_on == life.before.first_where(each => each.cases_flown > 0)?.from
  expect shown.runs_out_on == model.runs_out_on(plain, dates)
  expect shown.reserve_weeks == plain.reserve_weeks()
}

test "the outlook has the model's figures" (supply: Stocked, when: When) {
  dates = when.dates()
  check_supply(
    build(small_stations.inventory([supply], dates, 1_000_000)).supplies[0],
    supply,
    dates,
  )
}

test "the outlook has the first reserves that fit, or none for heated goods if nothing does" (
  seed: u32,
) {
  var rng = random.new(seed)
  for _ in 0..5 {
    tight = small_stations.tight(edit rng)
    for at, shown in build(tight.inventory).supplies {
      check_supply(shown, tight.cut[at], tight.dates)
      expect shown.reserve_limited_by == tight.limits[at]
    }
  }
}
