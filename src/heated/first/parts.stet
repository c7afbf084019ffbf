// Cuts a supply's quantities into parts, for the first search to rank.
import ../candidates { Candidate, Offer }

// Returns its quantities in parts that can be ranked apart, each saving no more for a litre than
// the one before. A first crate may hold cases that need no extra room, and a last one may hold
// cases that spare no flight, so those two have parts of their own. Each part starts at the
// quantity where the one before ends, and counts its saving and its room from there.
pub fn of(whole: Candidate) -> List<Candidate> {
  (least, most) = (whole.offers[0].least, whole.cheapest())
  if whole.cases_per_crate == 1 or whole.case_saving <= 0 or least == most { return [whole] }

  // If more may fit where fewer don't, no quantity can be made to wait for a smaller one.
  if whole.may_free.any(volume => volume > 0) { return [whole] }

  second = within(whole, least + whole.cases_per_crate, most)[0].least
  var first = choice_of_two(whole, least, second)
  if second == most { return [first] }

  middle = within(whole, second, most - whole.cases_per_crate)
  var last = choice_of_two(whole, middle[middle.size - 1].most, most)

  // Flights that shift could otherwise put these out of order.
  first.case_saving = max(first.case_saving, whole.case_saving)
  last.case_saving = min(last.case_saving, whole.case_saving)
  [first, Candidate { ..whole, offers: from_the_least(middle) }, last]
}

// Returns a choice of just two quantities. Its `case_saving` is for each case of extra room in the
// ship's month, rounded up.
fn choice_of_two(whole: Candidate, fewer: Int, more: Int) -> Candidate {
  offers = from_the_least(within(whole, fewer, fewer) + within(whole, more, more))
  case_saving = offers[1].saving.ceil_div(offers[1].extra_cases(more, 0))
  Candidate { ..whole, case_saving, offers }
}

fn within(whole: Candidate, fewest: Int, most: Int) -> List<Offer> {
  whole.offers.filter(offer => offer.most >= fewest and offer.least <= most).map(offer => {
    least = max(offer.least, fewest)
    Offer { ..offer, least, most: min(offer.most, most), saving: whole.saving(offer, least) }
  })
}

// Returns what these save and hold beyond what the least of them does.
fn from_the_least(offers: [Offer]) -> List<Offer> {
  start = offers[0]
  offers.map(offer => Offer {
    ..offer,
    saving: offer.saving - start.saving,
    shift: List.filled_by(
      offer.shift.size,
      month => offer.shift[month] - start.extra_cases(start.least, month),
    ),
  })
}
