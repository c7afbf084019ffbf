// What both searches for the heated space start from, and what they end with. A candidate has the
// quantities of one supply that are worth shipping, with what each saves and the room it takes.
// Months count from the ship's.
import ../amounts { CrateSize }

// From `least` to `most` cases by sea. Each after the least takes the place of one flown case.
pub data Offer {
  least: Int,
  most: Int,
  saving: Int,  // With `least`, compared with flying everything.
  // These are for each month. It holds `shift` more cases than it would with none by sea, and also
  // any that are shipped beyond `needed_by`, since those would have been flown later.
  shift: List<Int>,
  needed_by: List<Int>,
}

pub fn Offer.extra_cases(self, cases: Int, month: Int) -> Int {
  @shift[month] + max(cases - @needed_by[month], 0)
}

// Narrows it to the whole crates in it, if there are any.
fn Offer.in_crates(self, cases_per_crate: CrateSize, case_saving: Int) -> Offer? {
  (least, most) = (@least.round_up(cases_per_crate), @most - @most % cases_per_crate)
  if least > most { return none }
  Offer { ..self, least, most, saving: @saving + (least - @least) * case_saving }
}

pub data Candidate {
  cases_per_crate: CrateSize,  // Its offers only stand for the multiples of this.
  case_volume: Int,
  case_saving: Int,  // For each case that goes by sea and not by air.
  // Each of their quantities saves more than any smaller one, and the least takes no extra room.
  offers: List<Offer>,
  // For each month, the most room that shipping more can free, by shifting the flights.
  may_free: List<Int>,
} where case_volume > 0

// `all` has every quantity that may be shipped, from none up.
pub fn Candidate.new(
  case_volume: Int,
  case_saving: Int,
  all: [Offer],
  cases_per_crate: CrateSize,
) -> Candidate {
  require not all.is_empty()

  crated = all.filter_map(offer => offer.in_crates(cases_per_crate, case_saving))
  Candidate {
    cases_per_crate,
    case_volume,
    case_saving,
    offers: worth_shipping(crated, case_saving, cases_per_crate),
    may_free: List.filled_by(all[0].shift.size, month => largest_drop(crated, month) * case_volume),
  }
}

fn worth_shipping(all: [Offer], case_saving: Int, cases_per_crate: CrateSize) -> List<Offer> {
  // Crates that would be flown on the ship's day anyway take no extra room, so fewer are no use.
  first_flight = all[0].needed_by[0]
  needed_at_once = min(first_flight - first_flight % cases_per_crate, all[all.size - 1].most)
  var offers = List<Offer>(), to_beat = max(needed_at_once * case_saving, 0) - 1
  for each in all {
    offer = if case_saving > 0 {
      too_few = max((to_beat - each.saving).floor_div(case_saving) + 1, 0)
      skipped = too_few.round_up(cases_per_crate)
      Offer { ..each, least: each.least + skipped, saving: each.saving + skipped * case_saving }
    } else {
      Offer { ..each, most: each.least }
    }

    if offer.least > offer.most or offer.saving <= to_beat { continue }
    to_beat = offer.saving + (offer.most - offer.least) * case_saving
    offers.push(offer)
  }

  offers
}

// Returns how many fewer cases this month can hold with a larger quantity than with a smaller one.
fn largest_drop(all: [Offer], month: Int) -> Int {
  var highest = 0, drop = 0
  for offer in all {
    drop = max(drop, highest - offer.extra_cases(offer.least, month))
    highest = max(highest, offer.extra_cases(offer.most, month))
  }

  drop
}

// Returns the quantity with the least freight, or in a tie the smallest.
pub fn Candidate.cheapest(self) -> Int { @offers[@offers.size - 1].most }

pub fn Candidate.saving(self, offer: Offer, cases: Int) -> Int {
  offer.saving + (cases - offer.least) * @case_saving
}

pub fn Candidate.extra_volume(self, offer: Offer, cases: Int, month: Int) -> Int {
  offer.extra_cases(cases, month) * @case_volume
}

// `free` is the room that's left in each month.
pub fn Candidate.most_that_fit(self, offer: Offer, free: [Int]) -> Int? {
  var most = offer.most
  for month, volume in free {
    spare_cases = volume.floor_div(@case_volume) - offer.shift[month]
    if spare_cases < 0 { return none }
    most = min(most, offer.needed_by[month] + spare_cases)
  }

  if most >= offer.least { most - most % @cases_per_crate } else { none }
}

// Returns the last of its offers that starts at `limit` cases or fewer.
pub fn Candidate.offer_up_to(self, limit: Int) -> read Offer {
  require limit >= @offers[0].least

  @offers.last_where(offer => offer.least <= limit) else panic("the first is one")
}

// `cases` has one of each candidate's quantities. No shares that fit save more than `ceiling`,
// unless they count on cases that make room.
pub data Outcome { cases: List<Int>, saving: Int, ceiling: Int }

pub fn total_saving(all: [Candidate], cases: [Int]) -> Int {
  var total = 0
  for at, each in all { total += each.saving(each.offer_up_to(cases[at]), cases[at]) }
  total
}
