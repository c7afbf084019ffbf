// Finds what every quantity of one supply by sea would do. There may be millions of them, so they
// come in runs, and only the first of each is projected.
//
// A case by sea usually takes the place of the earliest flown case, and changes nothing else. But
// old stock that outlasts the ship's goods is used after them, which makes two exceptions:
// - Once a flight has been put off, more of the old stock may be left after the next one. It can
//   then stand in for flown goods that would have expired, and so shift the later flights. A
//   flight leaves less than a case beyond its month and reserve, so only one further case by sea
//   can make that difference.
// - Beyond some quantity, a case only pushes old stock past its date. So do all further ones.
import ./shelf { Balance }
import ./split { Demand, Split }

// `year` has the books with `first` cases by sea. Each further case, through `last`, takes the
// place of the earliest flown case, and is held until then.
pub data Run { first: Size, last: Size, year: List<Balance> }

// Returns the runs in order, from no cases up. If they end partway through a crate, one more has
// just the quantity that fills it.
pub fn find(demand: Demand, unshipped: Split) -> List<Run> {
  runs = by_the_case(demand, unshipped)
  last = runs[runs.size - 1].last
  filled = last.round_up(demand.cases_per_crate)
  if filled == last { return runs }
  runs + [Run { first: filled, last: filled, year: year_with(filled, demand, unshipped) }]
}

// These stop at the limit by sea, or where further cases would leave the flights as they are.
fn by_the_case(demand: Demand, unshipped: Split) -> List<Run> {
  last_good_day = demand.packing.good_through(demand.ship_day)
  if unshipped.left.lots.all(lot => lot.good_through <= last_good_day) {
    last = min(unshipped.most_by_sea, unshipped.air_cases_with_no_ship)
    return [Run { first: 0, last, year: unshipped.year }]
  }

  at_limit = flights(year_with(unshipped.most_by_sea, demand, unshipped))
  var runs = List<Run>(), first: Size = 0, reached = 0
  loop {
    year = year_with(first, demand, unshipped)
    if flights(year) == at_limit { return runs + [Run { first, last: first, year }] }

    // The first and last cases to come off a flight are the ones that may be exceptions.
    month = year.find_where(balance => balance.air_cases > 0)
      else panic("if these cases need no flight, nor do more")
    further = if month > reached { 0 } else { max(year[month].air_cases - at_limit[month] - 1, 0) }
    runs.push(Run { first, last: first + further, year })
    (first, reached) = (first + further + 1, month)
  }
}

fn year_with(sea_cases: Size, demand: Demand, unshipped: Split) -> List<Balance> {
  var stock = unshipped.left
  stock.receive(sea_cases, demand.packing, demand.ship_day)
  stock.project(demand.year, demand.later, demand.packing)
}

fn flights(year: [Balance]) -> List<Size> { year.map(balance => balance.air_cases) }
